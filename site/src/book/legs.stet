// What the page calls a leg and its two ends.
import ../../../share/measures { end_of, Side }
import ../../../src/course { Course, Point }

// The point on which the staff stands for this reading.
pub fn sighted(shown: Course, leg: Int, side: Side) -> Point {
  shown.points[if side is :back { leg } else { end_of(leg, shown.points.size) }]
}

pub fn name(shown: Course, leg: Int) -> Text {
  "{sighted(shown, leg, :back).name} → {sighted(shown, leg, :fore).name}"
}

pub table direction(side: Side) -> Str {
  :back => "backward"
  :fore => "forward"
}

// A leg's number and name in a table. It wraps at the arrow, and not inside a point's name.
pub view LegLabel(shown: Course, leg: Int, is_next: Bool = false) {
  <span class="leg" class.next={is_next}>
    <b>"{leg + 1}"</b>
    <span>
      <span>"{sighted(shown, leg, :back).name} →"</span>" "
      <span>{sighted(shown, leg, :fore).name}</span>
    </span>
  </span>
}
