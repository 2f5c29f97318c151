// A surveyor accepts a signed book, or orders one leg measured again.
import calls
import icons { Icon }
import widgets/dialog { AlertDialog }
import ../../../src/book { Order }
import ../../../src/books { OpenBook }
import ../../../src/entries
import ../figures { signed }
import ../layout { DialogButtons, Field, Words }
import ../walks { Walk }
import ./legs
import ./result { against_allowance }

type Choice = accept | order

pub view ReviewCard(book: OpenBook) {
  live decision = calls.deciding_on(book.edition)
  var choice: Choice? = none

  <div class="card stack task">
    <h2><Words text={book.cover.trainee}/>" has signed"</h2>
    <p>
      "Look over the result and any crossed-out readings. Then accept the book, or send one leg back."
    </p>
    <div class="row">
      <button class="primary" on.click={@choice = :accept}>
        <Icon name={icons.stamp}/>"Accept"
      </button>
      <button on.click={@choice = :order}>
        <Icon name={icons.rotate_ccw}/>"Order a leg again"
      </button>
    </div>
  </div>
  if @choice == :accept {
    <AlertDialog aria-label="Accept the book" on.close={@choice = none}>
      <h2>"Accept the book"</h2>
      <p>"This is final. No leg can be measured again afterward."</p>
      <form on.submit={await Server.entries.accept(@decision.seen, form)}>
        <label>"Remarks (optional)" <textarea name="remark"></textarea></label>
        <DialogButtons accept="Accept the book" on.cancel={@choice = none}/>
      </form>
    </AlertDialog>
  }
  if @choice == :order {
    <AlertDialog aria-label="Order a leg again" on.close={@choice = none}>
      <h2>"Order a leg again"</h2>
      <p>
        "Only that leg reopens. The result is hidden from "<Words text={book.cover.trainee}/>
        " until they sign again."
      </p>
      // allow(unchecked-edit): The leg is only a suggestion, and the decision is checked.
      <form on.submit={await Server.entries.order_again(@decision.seen, form)}>
        <LegChoice book={book}/>
        <Field label="Reason" name="reason" placeholder="Check that the staff is upright" required/>
        <DialogButtons accept="Send the order" on.cancel={@choice = none}/>
      </form>
    </AlertDialog>
  }
}

// This suggests the leg that's furthest outside its allowance, or else nearest to it. It's
// drawn even while the result is withheld, so that it keeps the leg that was chosen.
view LegChoice(book: OpenBook) {
  live compared = book.report?.legs else []
  live excesses = @compared.map(it => it.difference.abs() - it.allowance)

  <label>
    "Leg"
    <select name="leg" value="{@excesses.find(@excesses.max() else 0) else 0}">
      for leg in 0..book.legs.size {
        how_far =
          @compared.get(leg).map(it => " ({signed(it.difference)} mm, {against_allowance(it)})")
        <option value="{leg}">
          "{leg + 1}. {walks.text(legs.ends(book.course, leg))}{how_far else ""}"
        </option>
      }
    </select>
  </label>
}

pub view OrderNotice(book: OpenBook, order: Order) {
  <div class="alert warning" role="status">
    <Icon name={icons.rotate_ccw}/>
    <div class="prose">
      <strong>
        <Words text={book.cover.surveyor}/>" ordered leg {order.leg + 1}, "
        <Walk names={legs.ends(book.course, order.leg)}/>", measured again."
      </strong>
      <p>{order.reason}</p>
    </div>
  </div>
}

pub view AcceptanceNotice(book: OpenBook, remark: Str) {
  <div class="alert success" role="status">
    <Icon name={icons.stamp}/>
    <div class="prose">
      <strong>"{book.cover.surveyor} accepted this book."</strong>
      if not remark.is_blank() { <p>{remark}</p> }
    </div>
  </div>
}
