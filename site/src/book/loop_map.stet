// The loop drawn as a ring, walked clockwise from the top. It isn't to scale.
import math
import ../../../src/books { OpenBook }
import ./lettering { edge, Name, Span }

const center_x = 190.0
const center_y = 125.0
const radius = 92.0
const name_size = 14.0

// With more points than this, the ring is crowded. It then has smaller dots, no numbers on its legs
// and only some of its names.
const max_roomy_points = 14

// A crowded ring has no more names than this, evenly spaced.
const max_crowded_names = 8

// The first point's name is centered over the top of the ring, and reaches back over the last few
// points. So a crowded ring names none that's fewer legs than this before it.
const legs_kept_clear = 3

fn is_crowded(point_count: Int) -> Bool { point_count > max_roomy_points }

fn is_named(point: Int, point_count: Int) -> Bool {
  if not is_crowded(point_count) { return true }
  spacing = point_count.ceil_div(max_crowded_names)
  point % spacing == 0 and point_count - point >= legs_kept_clear
}

type LegState = to_do | next | measured | within | outside

fn state_of(open: OpenBook, leg: Int) -> LegState {
  if open.next_leg == leg { return :next }
  if open.report is some(found) {
    return if found.legs[leg].is_within { :within } else { :outside }
  }

  if open.legs[leg].runs.current.is_finished { :measured } else { :to_do }
}

data Spot { x: F64, y: F64 }

// `step` counts legs from the first point, and may be between two points.
fn spot(step: F64, leg_count: Int, distance: F64) -> Spot {
  angle = math.tau * step / F64(leg_count)
  Spot { x: center_x + distance * angle.sin(), y: center_y - distance * angle.cos() }
}

pub view LoopMap(book: OpenBook) {
  live count = book.legs.size
  live progress = "{book.cover.legs_measured} of {@count}"

  <svg class="loop-map" viewBox="0 0 380 250" role="img" aria-label="{@progress} legs measured">
    for leg in 0..@count {
      (from, to) = (spot(F64(leg), @count, radius), spot(F64(leg + 1), @count, radius))
      <path
        class={state_of(book, leg).name}
        d="M {from.x} {from.y} A {radius} {radius} 0 0 1 {to.x} {to.y}"
      />
      if not is_crowded(@count) {
        middle = spot(F64(leg) + 0.5, @count, radius - 18.0)
        <text class="leg-number" x={middle.x} y={middle.y}>"{leg + 1}"</text>
      }
    }
    for i, point in book.course.points {
      at = spot(F64(i), @count, radius)
      <circle class.start={i == 0} cx={at.x} cy={at.y} r={if is_crowded(@count) { 4 } else { 6 }}/>
      if is_named(i, @count) {
        <PointLabel name={point.name} point={i} count={@count}/>
      }
    }
    <text class="progress" x={center_x} y={center_y - 6.0}>{@progress}</text>
    <text class="leg-number" x={center_x} y={center_y + 18.0}>"legs measured"</text>
  </svg>
}

// A name runs away from the ring, on whichever side it is. It's left out if it has no room there.
view PointLabel(name: Str, point: Int, count: Int) {
  at = spot(F64(point), count, radius + 17.0)
  room = if at.x < center_x - 5.0 {
    Span { left: edge, right: at.x }
  } else if at.x > center_x + 5.0 {
    Span { left: at.x, right: 2.0 * center_x - edge }
  } else {
    // From 11 points up, the names on either side are level with one at the top or the bottom, so
    // it has to stay between them. A crowded ring leaves those two out.
    reach = if count > 10 and not is_crowded(count) { 42.0 } else { center_x }
    Span { left: center_x - reach, right: center_x + reach }
  }

  span = lettering.place(name, name_size, at.x, room) else return

  <Name class="point-name" name={name} at={span} y={at.y} font-size={name_size}/>
}
