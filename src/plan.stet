// A loop as its surveyor sets it out, with a height beside each point. It's saved in two pieces,
// so that the course can be shown to trainees without the heights.
import calls
import unicode
import ../share/measures { Allowance, end_of, Height, max_points, min_points }
import ./course { Course, Point, PointName, Remark, Title }
import ./legible { check_legible }

pub data PlannedPoint { key id: Int, name: PointName, description: Remark, height: Height }

pub data Plan {
  title: Title,
  instructions: Remark,
  closing_allowance: Allowance,
  leg_allowance: Allowance,
  points: List<PlannedPoint>,
}

// Whether the two pieces say just what this plan does, with each height at its own point.
pub spec fn Plan.consists_of(self, shown: Course, heights: [Height]) -> Bool {
  (shown.title, shown.instructions) == (@title, @instructions)
    and (shown.closing_allowance, shown.leg_allowance) == (@closing_allowance, @leg_allowance)
    and shown.points.size == @points.size
    and every i, point in @points {
      heights.get(i) == point.height
        and shown.points[i]
          == Point { id: point.id, name: point.name, description: point.description }
    }
}

pub fn Plan.new(saved: Course, heights: [Height]) -> Plan {
  claim result.consists_of(saved, heights)

  Course { title, instructions, closing_allowance, leg_allowance, points } = saved
  planned = List.filled_by(points.size, i => PlannedPoint {
    id: points[i].id,
    name: points[i].name,
    description: points[i].description,
    height: heights[i],
  })

  Plan { title, instructions, closing_allowance, leg_allowance, points: planned }
}

// Returns the part that trainees may see, and the heights. Fails if the loop couldn't be read or
// measured.
pub fn Plan.split(self) -> (Course, List<Height>) {
  claim if succeeds { result.0.points.size == result.1.size }
  claim if succeeds { @consists_of(result.0, result.1) }

  if not (min_points <= @points.size <= max_points) {
    fail calls.invalid("A loop needs from {min_points} to {max_points} points.")
  }

  check_legible(@title, "title")
  for i, point in @points { check_legible(point.name, "points[{i}].name") }
  check_distinct(@points)
  check_within_reach(@points)
  shown = Course {
    title: @title,
    instructions: @instructions,
    closing_allowance: @closing_allowance,
    leg_allowance: @leg_allowance,
    points: @points.map(it => Point { id: it.id, name: it.name, description: it.description }),
  }

  (shown, @points.map(point => point.height))
}

fn check_distinct(points: [PlannedPoint]) {
  var ids = Set<Int>(), names = Set<Text>()
  for i, point in points {
    name = unicode.name_key(point.name)
    if ids.has(point.id) or names.has(name) {
      fail calls.invalid(
        "That point is already listed. The loop returns to its first point by itself.",
        field: "points[{i}].name",
      )
    }

    ids.add(point.id)
    names.add(name)
  }
}

// How many millimeters apart in height neighboring marks may be.
const max_rise = 100_000

// This also catches some misplaced decimal points.
fn check_within_reach(points: [PlannedPoint]) {
  for leg, start in points {
    end = end_of(leg, points.size)
    if (points[end].height.units - start.height.units).abs() > max_rise {
      fail calls.invalid(
        "One leg can't reach here from {start.name}, which is more than 100 m above or below.",
        field: "points[{end}].height",
      )
    }
  }
}

// ## Related loops

spec fn Plan.has_point_like(self, point: PlannedPoint) -> Bool {
  any own in @points {
    own.height == point.height and unicode.name_key(own.name) == unicode.name_key(point.name)
  }
}

// Whether two or more points have the same name and height in both. Signing for either loop then
// shows a rise that the other has too.
pub fn Plan.matches_at_two_points(self, other: Plan) -> Bool {
  claim result == any first in @points {
    any second in @points {
      unicode.name_key(first.name) != unicode.name_key(second.name)
        and other.has_point_like(first)
        and other.has_point_like(second)
    }
  }

  theirs = other.named_heights()
  common = @named_heights().filter(it => theirs.has(it))
  common.any(it => it.name != common[0].name)
}

data NamedHeight { height: Height, name: Text }

fn Plan.named_heights(self) -> List<NamedHeight> {
  @points.map(point => NamedHeight { height: point.height, name: unicode.name_key(point.name) })
}

// So if one book's page lists another, the other's lists it too.
pub proof fn matching_is_mutual(one: Plan, other: Plan) {
  claim one.matches_at_two_points(other) == other.matches_at_two_points(one)
}
