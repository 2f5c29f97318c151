// How the page refers to a leg, its runs, their setups and the points that they sight.
import ../../../share/measures { end_of, Side, Target }
import ../../../share/runs { Run }
import ../../../src/books { OpenBook }
import ../../../src/course { Course, Point }
import ../walks { Walk }

// ## Runs and readings

// One of a leg's runs. `number` counts the runs above it, so it stays when the run is crossed out.
pub data RunId { leg: Int, number: Int }

// Where a reading is.
pub data Place { run: RunId, setup: Int, side: Side }

pub fn current_run(open: OpenBook, leg: Int) -> RunId {
  RunId { leg, number: open.legs[leg].runs.crossed_out.size }
}

pub fn RunId.is_current(self, open: OpenBook) -> Bool { self == current_run(open, @leg) }

pub fn RunId.find(self, open: OpenBook) -> read Run {
  from open

  if @is_current(open) {
    open.legs[@leg].runs.current
  } else {
    open.legs[@leg].runs.crossed_out[@number]
  }
}

// ## Points

pub fn first_mark(shown: Course, leg: Int) -> Point { shown.points[leg] }

pub fn end_mark(shown: Course, leg: Int) -> Point { shown.points[end_of(leg, shown.points.size)] }

// The names of a leg's two marks, in walking order.
pub fn ends(shown: Course, leg: Int) -> List<Text> {
  [first_mark(shown, leg).name, end_mark(shown, leg).name]
}

// The point to which a setup reads forward. Change points are numbered within their run.
pub fn ahead(shown: Course, leg: Int, setup: Int, to: Target) -> Text {
  if to is :mark { end_mark(shown, leg).name } else { "change point {setup + 1}" }
}

// The point to which a setup reads back.
pub fn behind(shown: Course, leg: Int, setup: Int) -> Text {
  if setup == 0 { first_mark(shown, leg).name } else { ahead(shown, leg, setup - 1, :change_point) }
}

// The point on which the staff stood for this reading.
pub fn sighted(shown: Course, leg: Int, run: Run, setup: Int, side: Side) -> Text {
  if side is :back { return behind(shown, leg, setup) }
  is_last = run.is_finished and setup + 1 == run.lines.size
  ahead(shown, leg, setup, if is_last { :mark } else { :change_point })
}

// ## Words

// A run whose first setup reached the mark goes by the name of its leg alone.
pub fn numbers_its_setups(run: Run) -> Bool { not (run.is_finished and run.lines.size == 1) }

// As in "leg 2, setup 3", or just "leg 2".
pub fn setup_name(leg: Int, run: Run, setup: Int) -> Text {
  if numbers_its_setups(run) { "leg {leg + 1}, setup {setup + 1}" } else { "leg {leg + 1}" }
}

pub table direction(side: Side) -> Str {
  :back => "backward"
  :fore => "forward"
}

// A leg's number and name in a table.
pub view LegLabel(shown: Course, leg: Int, is_next: Bool = false) {
  <span class="leg" class.next={is_next}>
    <b>"{leg + 1}"</b>
    <span><Walk names={ends(shown, leg)}/></span>
  </span>
}
