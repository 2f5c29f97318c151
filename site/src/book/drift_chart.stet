// How far the trainee's heights have drifted from the reference at each point. The line starts at
// zero and ends at the closing error, so a step shows where the error came in.
import ../../../src/course { Course }
import ../../../src/report { Report }
import ../figures { signed }
import ./lettering { edge, Name, Span }

// These are in the drawing's own units.
const width = 660.0
const left = 36.0
const right = 590.0
const zero_line = 95.0
const half_height = 66.0
const axis_line = 208.0

// With more legs than this, the chart is crowded. It then has no names along the bottom, and only
// the ends of the line have their figures.
const max_roomy_legs = 12

// Where the legs are numbered in place of the names, no more than this many are, evenly spaced.
const max_leg_numbers = 12

// No font's figures are wider than this, as a share of its size.
const figure_width = 0.75

// Gives a figure for each point, and one more for the return to the first.
fn drifts(found: Report) -> List<Int> {
  var running: List<Int> = [0]
  for i, leg in found.legs { running.push(running[i] + leg.difference) }
  running
}

// Where the points and their drifts go. `extent` is the drift at the top of the drawing.
data Scale { last: Int, extent: Int }

fn Scale.is_crowded(self) -> Bool { @last > max_roomy_legs }
fn Scale.step(self) -> F64 { (right - left) / F64(@last) }
fn Scale.x(self, point: Int) -> F64 { left + @step() * F64(point) }
fn Scale.y(self, drift: Int) -> F64 { zero_line - half_height * F64(drift) / F64(@extent) }

pub view DriftChart(shown: Course, found: Report) {
  live values = drifts(found)
  live scale = Scale {
    last: found.legs.size,
    extent: max(max(@values.map(it => it.abs()).max() else 0, shown.closing_allowance), 1),
  }

  <figure>
    <svg
      viewBox="0 -8 {width} 230"
      role="img"
      aria-label="Drift from the reference at each point: {@values.map(it => signed(it)).join(", ")} mm"
    >
      <line class="zero" x1={left} x2={right} y1={zero_line} y2={zero_line}/>
      top = @scale.y(shown.closing_allowance)
      <rect
        class="target"
        x={right - 12.0}
        y={top}
        width="24"
        height={2.0 * (zero_line - top)}
        rx="3"
      />
      for i, leg in found.legs key i {
        <line
          class="step"
          class.outside={not leg.is_within}
          x1={@scale.x(i)}
          y1={@scale.y(@values[i])}
          x2={@scale.x(i + 1)}
          y2={@scale.y(@values[i + 1])}
        />
      }
      for i, drift in @values key i { <circle cx={@scale.x(i)} cy={@scale.y(drift)} r="4"/> }

      // The drawing shrinks on a phone, so its text has to grow, and less of it may fit.
      <Labels class="for-desks" shown={shown} values={@values} scale={@scale} size={12.0}/>
      <Labels class="for-phones" shown={shown} values={@values} scale={@scale} size={19.0}/>
    </svg>
    <figcaption>
      "Drift from the reference heights along the loop, in millimeters. It has to end inside the green box."
    </figcaption>
  </figure>
}

// Where each point's name goes along the bottom, if there's room for them all.
fn name_spans(shown: Course, scale: Scale, size: F64) -> List<Span>? {
  if scale.is_crowded() { return none }
  var spans = List<Span>()
  for i in 0..=scale.last {
    (x, reach) = (scale.x(i), (scale.step() - size / 2.0) / 2.0)
    room = Span { left: max(x - reach, edge), right: min(x + reach, width - edge) }
    spans.push(try lettering.place(shown.points[i % scale.last].name, size, x, room))
  }

  spans
}

// How many legs apart the figures have to be, so that they don't run into each other.
fn figure_spacing(values: [Int], scale: Scale, size: F64) -> Int {
  if scale.is_crowded() { return scale.last }
  longest = values.map(it => signed(it).char_count()).max() else 0
  (F64(longest) * figure_width * size / scale.step()).ceil().to_int_clamped(1, scale.last)
}

// `size` is the font's.
view Labels(shown: Course, values: List<Int>, scale: Scale, size: F64, ...g) {
  live spacing = figure_spacing(values, scale, size)

  <g font-size={size} ...>
    <text class="allowance" x={right + 15.0} y={zero_line}>"±{shown.closing_allowance}"</text>
    for i, drift in values key i {
      // The closing error is always given, so a figure that would be too near to it is left out.
      if i == scale.last or i % @spacing == 0 and i + @spacing <= scale.last {
        offset = if drift < 0 { 1.25 * size } else { -1.25 * size }
        <text class="drift" x={scale.x(i)} y={scale.y(drift) + offset}>{signed(drift)}</text>
      }
    }

    // If the points' names don't fit, the legs are numbered instead.
    if name_spans(shown, scale, size) is some(spans) {
      for i, span in spans key i {
        <Name class="name" name={shown.points[i % scale.last].name} at={span} y={axis_line}/>
      }
    } else {
      for leg in 1..=scale.last if leg % scale.last.ceil_div(max_leg_numbers) == 0 {
        <text class="name" x={scale.x(leg) - scale.step() / 2.0} y={axis_line}>"{leg}"</text>
      }
    }
  </g>
}
