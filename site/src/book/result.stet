// What signing reveals: the closing error, and how each leg compares with the reference heights.
import fields
import icons { Icon }
import extra/data_table
import ../../../src/books { OpenBook }
import ../../../src/course { Course }
import ../../../src/report { LegResult, Report }
import ../figures { meters, signed }
import ../layout { Words }
import ../tables
import ../walks
import ./drift_chart { DriftChart }
import ./legs

pub view Result(book: OpenBook, found: Report) {
  <section id="result">
    <h2>"Result"</h2>
    if book.cover.status is :measuring | :remeasuring {
      <p class="muted">
        "This may still change, and "<Words text={book.cover.trainee}/>
        " can't see it until they sign."
      </p>
    }
    <Verdict shown={book.course} found={found}/>
    <DriftChart shown={book.course} found={found}/>
    <Comparison shown={book.course} found={found}/>
  </section>
}

view Verdict(shown: Course, found: Report) {
  <div class="card verdict" class.closes={found.closes}>
    <dl class="sum">
      <div><dt>"Sum of backward"</dt><dd>"{found.back_total}"</dd></div>
      <div><dt>"Sum of forward"</dt><dd>"{found.fore_total}"</dd></div>
      <div><dt>"Closing error"</dt><dd>"{signed(found.closing_error)} mm"</dd></div>
    </dl>
    <div>
      <h3>
        if found.closes {
          <Icon name={icons.circle_check}/>"Closes within ±{shown.closing_allowance} mm"
        } else {
          <Icon name={icons.circle_alert}/>"Doesn't close within ±{shown.closing_allowance} mm"
        }
      </h3>
      <p>{about_the_legs(found.closes, found.legs.count(leg => not leg.is_within))}</p>
      if found.first_error != found.closing_error {
        <p>
          "As first written, by each leg's first finished run before any correction, it was {signed(found.first_error)} mm."
        </p>
      }
    </div>
  </div>
}

fn about_the_legs(closes: Bool, outside: Int) -> Text {
  off = outside.with_noun("leg is outside its allowance.", "legs are outside their allowances.")
  match (closes, outside == 0) {
    (true, true) => "Every leg is within its allowance too."
    (false, true) => "Every leg is within its allowance, but the small errors add up."
    (true, false) => "But {off} A loop can close and still hold errors."
    (false, false) => off
  }
}

expect about_the_legs(true, 0) == "Every leg is within its allowance too."
expect about_the_legs(false, 0).ends_with("but the small errors add up.")
expect about_the_legs(false, 2) == "2 legs are outside their allowances."

data ComparisonRow {
  leg: Int,
  name: Text,
  height: Text,
  reference: Text,
  measured: Text,
  difference: Text,
}

ComparisonRow is fields.Fields

fn comparison_rows(shown: Course, found: Report) -> List<ComparisonRow> {
  List.filled_by(found.legs.size, leg => ComparisonRow {
    leg,
    name: walks.text(legs.ends(shown, leg)),
    height: meters(found.legs[leg].reference_height),
    reference: signed(found.legs[leg].reference_rise),
    measured: signed(found.legs[leg].measured_rise),
    difference: signed(found.legs[leg].difference),
  })
}

pub fn against_allowance(compared: LegResult) -> Text {
  "{if compared.is_within { "within" } else { "outside" }} ±{compared.allowance}"
}

view Comparison(shown: Course, found: Report) {
  live columns = [
    data_table.column("name", "Leg", sortable: false, cell_class: "wrap"),
    data_table.column("height", "Ends at", sortable: false, numeric: true),
    data_table.column("reference", "Reference", sortable: false, numeric: true),
    data_table.column("measured", "Measured", sortable: false, numeric: true),
    data_table.column("difference", "Difference", sortable: false, numeric: true),
  ]
  live table =
    data_table.table(comparison_rows(shown, found), row => "{row.leg}", @columns, tables.whole_loop)

  <data_table.Table id="comparison" table={@table} label="Each leg against the reference">
    view cell(row, field) {
      compared = found.legs[row.leg]
      match field {
        "name" => <div>
          <legs.LegLabel shown={shown} leg={row.leg}/>
          <small class="setup-count">{compared.setup_count.with_noun("setup", "setups")}</small>
        </div>
        "difference" => <div>
          <span class="closure" class.danger={not compared.is_within}>
            if not compared.is_within { <span class="badge danger">"Out"</span>" " }
            {row.difference}
          </span>
          <small class="leg-allowance">{against_allowance(compared)}</small>
        </div>
        else => "{@table.cell_text(row, field)}"
      }
    }
  </data_table.Table>
  <small class="muted">
    "Each leg ends at the surveyor's height, in meters. The other columns give its rise or fall, in millimeters. Its allowance is ±{shown.leg_allowance} mm times the square root of its number of setups, rounded down."
  </small>
}
