// What the page calls a leg, its setups and the points that they sight.
import ../../../share/measures { end_of, Side, Target }
import ../../../share/runs { Run }
import ../../../src/course { Course, Point }
import ../walks { Walk }

// The mark at which a leg begins or ends.
pub fn mark(shown: Course, leg: Int, side: Side) -> Point {
  shown.points[if side is :back { leg } else { end_of(leg, shown.points.size) }]
}

// The names of a leg's two marks, in walking order.
pub fn ends(shown: Course, leg: Int) -> List<Text> {
  [mark(shown, leg, :back).name, mark(shown, leg, :fore).name]
}

// The point to which a setup reads forward. Change points are numbered within their run.
pub fn ahead(shown: Course, leg: Int, setup: Int, to: Target) -> Text {
  if to is :mark { mark(shown, leg, :fore).name } else { "change point {setup + 1}" }
}

pub fn behind(shown: Course, leg: Int, setup: Int) -> Text {
  if setup == 0 {
    mark(shown, leg, :back).name
  } else {
    ahead(shown, leg, setup - 1, :change_point)
  }
}

// The point on which the staff stood for this reading.
pub fn sighted(shown: Course, leg: Int, run: Run, setup: Int, side: Side) -> Text {
  if side is :back { return behind(shown, leg, setup) }
  is_last = run.is_finished and setup + 1 == run.lines.size
  ahead(shown, leg, setup, if is_last { :mark } else { :change_point })
}

// As in "leg 2, setup 3", or just "leg 2" if its first setup reached the mark.
pub fn place(leg: Int, run: Run, setup: Int) -> Text {
  if run.is_finished and run.lines.size == 1 {
    "leg {leg + 1}"
  } else {
    "leg {leg + 1}, setup {setup + 1}"
  }
}

pub table direction(side: Side) -> Str {
  :back => "backward"
  :fore => "forward"
}

// A leg's number and name in a table.
pub view LegLabel(shown: Course, leg: Int, is_next: Bool = false) {
  <span class="leg" class.next={is_next}>
    <b>"{leg + 1}"</b>
    <span><Walk names={ends(shown, leg)}/></span>
  </span>
}
