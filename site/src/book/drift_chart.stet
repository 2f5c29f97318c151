// How far the trainee's heights have drifted from the reference at each point. The line starts at
// zero and ends at the closing error, so a step shows where the error came in.
import ../../../src/course { Course }
import ../../../src/report { Report }
import ../figures { signed }

// These are in the drawing's own units.
const left = 36.0
const right = 590.0
const zero_line = 95.0
const half_height = 66.0

// With more legs than this, only the ends of the line have their figures.
const max_labeled = 12

// About this many characters fit along the bottom. If the points' names don't, the legs are
// numbered instead.
const axis_characters = 60

// Gives a figure for each point, and one more for the return to the first.
fn drifts(found: Report) -> List<Int> {
  var running: List<Int> = [0]
  for i, leg in found.legs { running.push(running[i] + leg.difference) }
  running
}

pub view DriftChart(shown: Course, found: Report) {
  live values = drifts(found)
  live last = found.legs.size
  live longest_name = shown.points.map(point => point.name.char_count()).max() else 0
  live has_names = @longest_name * @last <= axis_characters and @last <= max_labeled
  live extent = max(max(@values.map(it => it.abs()).max() else 0, shown.closing_allowance), 1)

  fn x(point: Int) -> F64 { left + (right - left) * F64(point) / F64(@last) }
  fn y(drift: Int) -> F64 { zero_line - half_height * F64(drift) / F64(@extent) }

  <figure>
    <svg
      viewBox="0 0 660 205"
      role="img"
      aria-label="Drift from the reference at each point: {@values.map(it => signed(it)).join(", ")} mm"
    >
      <line class="zero" x1={left} x2={right} y1={zero_line} y2={zero_line}/>
      top = y(shown.closing_allowance)
      <rect
        class="target"
        x={right - 12.0}
        y={top}
        width="24"
        height={2.0 * (zero_line - top)}
        rx="3"
      />
      <text class="allowance" x={right + 18.0} y={zero_line}>"±{shown.closing_allowance}"</text>
      for i, leg in found.legs key i {
        <line
          class="step"
          class.outside={not leg.is_within}
          x1={x(i)}
          y1={y(@values[i])}
          x2={x(i + 1)}
          y2={y(@values[i + 1])}
        />
      }
      for i, drift in @values key i {
        <circle cx={x(i)} cy={y(drift)} r="4"/>
        if @last <= max_labeled or i == 0 or i == @last {
          <text class="drift" x={x(i)} y={y(drift) + if drift < 0 { 17.0 } else { -16.0 }}>
            {signed(drift)}
          </text>
        }
        if @has_names {
          <text class="name" x={x(i)} y="197">{shown.points[i % @last].name}</text>
        } else if i > 0 and i % @last.ceil_div(max_labeled) == 0 {
          <text class="name" x={(x(i - 1) + x(i)) / 2.0} y="197">"{i}"</text>
        }
      }
    </svg>
    <figcaption>
      "Drift from the reference heights along the loop, in millimeters. It has to end inside the green box."
    </figcaption>
  </figure>
}
