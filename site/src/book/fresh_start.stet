// A trainee crosses out a leg's whole run, to measure it from its first mark again.
import calls
import widgets/dialog { AlertDialog }
import ../../../src/books { OpenBook }
import ../../../src/entries
import ../layout { DialogButtons, Field }
import ./legs

pub view FreshStartDialog(book: OpenBook, leg: Int, on.close) {
  live decision = calls.deciding_on(book.edition)
  live runs = book.legs[leg].runs
  live setups = @runs.current.lines.size.with_noun("setup", "setups")

  <AlertDialog aria-label="Start a leg again" on.close={on.close()}>
    <h2>"Start leg {leg + 1} again"</h2>
    <p>
      "Its {@setups} will be crossed out, and you'll begin again at {legs.behind(book.course, leg, 0)}. This counts as a correction, and {book.cover.surveyor} will see it with your reason."
    </p>
    <form
      key={(leg, @runs.crossed_out.size)}
      on.submit={
        await Server.entries.start_again(@decision.seen, leg, form)
        on.close()
      }
    >
      <Field label="Reason" name="reason" placeholder="Kicked the plate" required autofocus/>
      <DialogButtons accept="Cross out and start again" on.cancel={on.close()}/>
    </form>
  </AlertDialog>
}
