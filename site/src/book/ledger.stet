// The page of readings, with every crossed-out one still on it.
import calls
import fields
import icons { Icon }
import locale
import extra/data_table
import widgets/dialog { AlertDialog }
import ../../../share/measures { Side }
import ../../../src/book { Ink }
import ../../../src/books { OpenBook }
import ../../../src/entries
import ../layout { Field }
import ../tables
import ./legs
import ./setup_form { ReadingField }

data LedgerRow { leg: Int, name: Text }

LedgerRow is fields.Fields

fn inks_at(open: OpenBook, leg: Int, side: Side) -> List<Ink> {
  if side is :back { open.legs[leg].back } else { open.legs[leg].fore }
}

// No rises or totals are shown here, since they would tell the trainee how the loop is closing.
pub view Ledger(book: OpenBook) {
  live rows =
    List.filled_by(book.legs.size, leg => LedgerRow { leg, name: legs.name(book.course, leg) })
  live columns = [
    data_table.column("name", "Leg", sortable: false, cell_class: "wrap"),
    data_table.column("back", "Back (mm)", numeric: true, cell_class: "wrap", has_data: false),
    data_table.column("fore", "Forward (mm)", numeric: true, cell_class: "wrap", has_data: false),
  ]
  live table = data_table.table(@rows, row => "{row.leg}", @columns, tables.whole_loop)
  var correcting: (Int, Side)? = none

  <section>
    <h2>"Readings"</h2>
    <data_table.Table id="ledger" table={@table} label="Readings" cards={false}>
      view cell(row, field) {
        if Side.from_name(field) is some(side) {
          <Readings
            book={book}
            leg={row.leg}
            side={side}
            on.correct={@correcting = (row.leg, side)}
          />
        } else {
          <legs.LegLabel shown={book.course} leg={row.leg} is_next={book.next_leg == row.leg}/>
        }
      }
    </data_table.Table>
    if @correcting is some((leg, side)) {
      <CorrectionDialog book={book} leg={leg} side={side} on.close={@correcting = none}/>
    }
  </section>
}

view Readings(book: OpenBook, leg: Int, side: Side, on.correct) {
  live inks = inks_at(book, leg, side)

  <div class="readings">
    for i, ink in @inks key i {
      if i + 1 < @inks.size {
        <span class="crossed">
          // A trainee can type any words, so an order is told by its badge.
          if @inks[i + 1].reason is some(reason) {
            <small class="words"><q>{reason}</q></small>
          } else {
            <span class="badge warning">"Measured again"</span>
          }
          <del class="ink" title="Written {locale.date_time(ink.at)}">"{ink.reading}"</del>
        </span>
      } else if book.legs[leg].may_correct {
        <button
          class="plain current"
          aria-label="Correct the {legs.direction(side)} reading of leg {leg + 1}, {ink.reading}"
          on.click={on.correct()}
        >
          <Icon name={icons.pencil}/><span class="ink">"{ink.reading}"</span>
        </button>
      } else {
        <span class="current"><span class="ink">"{ink.reading}"</span></span>
      }
    }
  </div>
}

view CorrectionDialog(book: OpenBook, leg: Int, side: Side, on.close) {
  live decision = calls.deciding_on(book.edition)

  <AlertDialog aria-label="Correct a reading" on.close={on.close()}>
    <h2>"Correct a reading"</h2>
    <p>
      "On leg {leg + 1}, the {legs.direction(side)} reading to {legs.sighted(book.course, leg, side).name} is "
      <span class="ink">"{inks_at(book, leg, side).last()?.reading else 0}"</span>
      ". It will be crossed out, and {book.cover.surveyor} will see it with your reason."
    </p>
    <form
      key={(leg, side)}
      on.submit={
        await Server.entries.correct(@decision.seen, leg, side, form)
        on.close()
      }
    >
      <ReadingField label="Correct reading (mm)" name="reading" autofocus/>
      <Field label="Reason" name="reason" placeholder="Swapped two digits" required/>
      <footer>
        <button type="button" on.click={on.close()}>"Cancel"</button>
        <button class="primary">"Cross out and correct"</button>
      </footer>
    </form>
  </AlertDialog>
}
