// A trainee crosses out a leg's whole run, to measure it from its first mark again.
import calls
import widgets/dialog { AlertDialog }
import ../../../src/books { OpenBook }
import ../../../src/entries
import ../layout { DialogButtons, Field }
import ./legs { RunId }

pub view FreshStartDialog(book: OpenBook, run: RunId, on.close) {
  live decision = calls.deciding_on(book.edition)
  live start = legs.first_mark(book.course, run.leg)
  live setups = run.find(book).lines.size.with_noun("setup", "setups")

  <AlertDialog aria-label="Start a leg again" on.close={on.close()}>
    <h2>"Start leg {run.leg + 1} again"</h2>
    <p>
      "Its {@setups} will be crossed out, and you'll begin again at {@start.name}. This counts as a correction, and {book.cover.surveyor} will see it with your reason."
    </p>
    <form
      key={(run.leg, run.number)}
      on.submit={
        await Server.entries.start_again(@decision.seen, run.leg, form)
        on.close()
      }
    >
      <Field label="Reason" name="reason" placeholder="Kicked the plate" required autofocus/>
      <DialogButtons accept="Cross out and start again" on.cancel={on.close()}/>
    </form>
  </AlertDialog>
}
