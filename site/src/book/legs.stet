// What the page calls a leg and its two ends.
import ../../../share/measures { end_of, Side }
import ../../../src/course { Course, Point }

// The point on which the staff stands for this reading.
pub fn sighted(shown: Course, leg: Int, side: Side) -> Point {
  shown.points[if side is :back { leg } else { end_of(leg, shown.points.size) }]
}

pub fn name(shown: Course, leg: Int) -> Text {
  "{sighted(shown, leg, :back).name} → {sighted(shown, leg, :fore).name}"
}

pub table direction(side: Side) -> Str {
  :back => "backward"
  :fore => "forward"
}
