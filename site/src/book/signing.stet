// A trainee signs for their readings, without knowing yet how well they close.
import calls
import icons { Icon }
import widgets/dialog { AlertDialog }
import ../../../src/books { OpenBook }
import ../../../src/entries
import ../layout { DialogButtons }

pub view SigningCard(book: OpenBook) {
  live decision = calls.deciding_on(book.edition)
  var is_signing = false
  var remark = ""  // This outlasts the dialog, since they may go back to correct a reading.

  <div class="card stack task">
    <h2>
      if book.order is none {
        "You're back at {book.course.points[0].name}"
      } else {
        "The leg is measured again"
      }
    </h2>
    <p>
      "Check your readings below, and press any that's wrong to correct it. Signing closes the book, and shows you how closely the loop closes."
    </p>
    <div>
      <button class="primary" on.click={@is_signing = true}>
        <Icon name={icons.signature}/>"Sign the book"
      </button>
    </div>
  </div>
  if @is_signing {
    <AlertDialog aria-label="Sign the book" on.close={@is_signing = false}>
      <h2>"Sign the book"</h2>
      <p>
        "I took these readings myself, and wrote them as I read them. I can't correct them after I sign."
      </p>
      <p class="signature">{book.cover.trainee}</p>
      <form on.submit={await Server.entries.sign(@decision.seen, form)}>
        <label>
          "Remarks (optional)"
          <textarea
            name="remark"
            value={edit @remark}
            placeholder="Weather, instrument, who held the staff"
          ></textarea>
        </label>
        <DialogButtons
          accept="Sign and see the result"
          cancel="Not yet"
          on.cancel={@is_signing = false}
        />
      </form>
    </AlertDialog>
  }
}
