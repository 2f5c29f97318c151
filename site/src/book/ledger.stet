// The page of readings, with every crossed-out one still on it.
import fields
import icons { Icon }
import locale
import extra/data_table
import ../../../share/measures { Side }
import ../../../share/runs { Ink, Run }
import ../../../src/books { OpenBook }
import ../../../src/course { Course }
import ../../../src/levels { Level }
import ../figures { meters, signed }
import ../tables
import ../walks { Walk }
import ./correction { CorrectionDialog }
import ./fresh_start { FreshStartDialog }
import ./legs { Place, RunId }

data LedgerRow { leg: Int }

LedgerRow is fields.Fields

// The rises and heights tell how the loop is closing, so they're never worked out here. The server
// sends them to whoever may see them.
pub view Ledger(book: OpenBook) {
  live rows = List.filled_by(book.legs.size, leg => LedgerRow { leg })
  live columns = columns_of(book)
  live table = data_table.table(@rows, row => "{row.leg}", @columns, tables.whole_loop)
  var correcting: Place? = none
  var restarting: RunId? = none

  <section>
    <h2>"Readings"</h2>
    <data_table.Table
      id="ledger"
      class.reduced={book.levels is not none}
      table={@table}
      label="Readings"
      cards={false}
    >
      view row(_, row) {
        leg = row.record.leg
        if leg == 0 and book.levels is some(levels) {
          <tr class="start">
            <td colspan="4">"Starts at {legs.first_mark(book.course, 0).name}"</td>
            <td class="level"><span>{meters(levels.start)}</span></td>
          </tr>
        }
        <LegRows
          book={book}
          leg={leg}
          column_count={@columns.size}
          on.correct={@correcting = value}
          on.start_again={@restarting = value}
        />
      }
    </data_table.Table>
    if book.levels is none {
      <small class="muted">"Each setup's rise and height are added when you sign."</small>
    }

    // Another device may have crossed out the run since a dialog was opened.
    if @correcting is some(place) and place.run.is_current(book) {
      <CorrectionDialog book={book} place={place} on.close={@correcting = none}/>
    }
    if @restarting is some(run) and run.is_current(book) {
      <FreshStartDialog book={book} run={run} on.close={@restarting = none}/>
    }
  </section>
}

fn columns_of(book: OpenBook) -> List<data_table.Column> {
  var columns: List<data_table.Column> = [
    data_table.column("setup", "Setup", has_data: false),
    data_table.column("back", "Back (mm)", numeric: true, has_data: false),
    data_table.column("fore", "Forward (mm)", numeric: true, has_data: false),
  ]
  if book.levels is not none {
    columns.push(data_table.column("rise", "Rise (mm)", numeric: true, has_data: false))
    columns.push(data_table.column("height", "Height (m)", numeric: true, has_data: false))
  }

  columns
}

// A leg's heading, and then each of its runs.
view LegRows(
  book: OpenBook,
  leg: Int,
  column_count: Int,
  on.correct: Place,
  on.start_again: RunId,
) {
  live runs = book.legs[leg].runs
  live current = legs.current_run(book, leg)
  live levels = book.levels.map(all => all.legs[leg])

  <tr class="leg-heading">
    <th colspan={column_count}>
      <div>
        <legs.LegLabel shown={book.course} leg={leg} is_next={book.next_leg == leg}/>
        if book.legs[leg].may_correct {
          <button
            class="ghost small screen-only"
            aria-label="Start leg {leg + 1} again"
            on.click={on.start_again(@current)}
          >
            <Icon name={icons.rotate_ccw}/>"Start again"
          </button>
        }
      </div>
    </th>
  </tr>
  for i, run in @runs.crossed_out key i {
    <RunRows shown={book.course} leg={leg} run={run} levels={@levels} standing={:crossed_out}/>
    <tr class="crossed_out why" data-leg="{leg + 1}">
      <td colspan={column_count}>
        // A trainee can type any words, so an order is told by its badge.
        if run.reason is some(reason) {
          <small>"Started again: "<span class="words"><q>{reason}</q></span></small>
        } else {
          <span class="badge warning">"Measured again"</span>
        }
      </td>
    </tr>
  }
  <RunRows
    shown={book.course}
    leg={leg}
    run={@runs.current}
    levels={@levels}
    standing={if book.legs[leg].may_correct { :open } else { :closed }}
    on.correct={on.correct(Place { run: @current, setup: value.0, side: value.1 })}
  />
}

// A current run is open if the reader may correct it.
type Standing = crossed_out | open | closed

// `levels` are those of the leg's current run, if the reader may see them.
view RunRows(
  shown: Course,
  leg: Int,
  run: Run,
  levels: List<Level>?,
  standing: Standing,
  on.correct: (Int, Side),
) {
  for setup, line in run.lines key setup {
    <tr class="setup" class.crossed_out={standing is :crossed_out} data-leg="{leg + 1}">
      <td><Walk names={Side.all.map(side => legs.sighted(shown, leg, run, setup, side))}/></td>
      for side in Side.all {
        <td>
          <Readings
            inks={line.inks(side)}
            standing={standing}
            name="the {legs.direction(side)} reading of {legs.setup_name(leg, run, setup)}"
            on.correct={on.correct((setup, side))}
          />
        </td>
      }
      if levels is some(current) {
        level = if standing is :crossed_out { none } else { some(current[setup]) }
        <td class="level">
          if level?.rise is some(rise) { <span>{signed(rise)}</span> }
        </td>
        <td class="level">
          if level?.height is some(height) { <span>{meters(height)}</span> }
        </td>
      }
    </tr>
  }
}

view Readings(inks: [Ink], standing: Standing, name: Str, on.correct) {
  <div class="readings">
    for i, ink in inks key i {
      if i + 1 < inks.size or standing is :crossed_out {
        <span class="crossed">
          if inks.get(i + 1)?.reason is some(reason) {
            <small class="words"><q>{reason}</q></small>
          }
          <del class="ink" title="Written {locale.date_time(ink.at)}">"{ink.reading}"</del>
        </span>
      } else if standing is :open {
        <button
          class="plain current"
          aria-label="Correct {name}, {ink.reading}"
          on.click={on.correct()}
        >
          <Icon name={icons.pencil}/><span class="ink">"{ink.reading}"</span>
        </button>
      } else {
        <span class="current"><span class="ink">"{ink.reading}"</span></span>
      }
    }
  </div>
}
