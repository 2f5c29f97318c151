// A trainee crosses out one reading, and writes another in its place.
import calls
import widgets/dialog { AlertDialog }
import ../../../src/books { OpenBook }
import ../../../src/entries
import ../layout { DialogButtons, Field }
import ./legs { Place }
import ./setup_form { ReadingField }

pub view CorrectionDialog(book: OpenBook, place: Place, on.close) {
  live decision = calls.deciding_on(book.edition)
  live run = place.run.find(book)

  <AlertDialog aria-label="Correct a reading" on.close={on.close()}>
    (leg, setup, side) = (place.run.leg, place.setup, place.side)
    point = legs.sighted(book.course, leg, @run, setup, side)
    <h2>"Correct a reading"</h2>
    <p>
      "On {legs.setup_name(leg, @run, setup)}, the {legs.direction(side)} reading to {point} is "
      <span class="ink">"{@run.reading(setup, side) else 0}"</span>
      ". It will be crossed out, and {book.cover.surveyor} will see it with your reason."
    </p>
    <form
      key={(leg, place.run.number, setup, side)}
      on.submit={
        await Server.entries.correct(@decision.seen, leg, setup, side, form)
        on.close()
      }
    >
      <ReadingField label="Correct reading (mm)" name="reading" autofocus/>
      <Field label="Reason" name="reason" placeholder="Swapped two digits" required/>
      <DialogButtons accept="Cross out and correct" on.cancel={on.close()}/>
    </form>
  </AlertDialog>
}
