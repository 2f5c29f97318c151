// A loop as its trainees may know it. Its reference heights are kept elsewhere.
import ../share/measures { Allowance, max_points, min_points }

pub type Title = Text
  where not it.is_blank() and it.char_count() <= 80, "Enter a title of up to 80 characters."

pub type PointName = Text
  where not it.is_blank() and it.char_count() <= 12, "Enter a name of up to 12 characters."

pub type Remark = Text where it.char_count() <= 500, "Keep this to 500 characters."

// `description` says where to find the mark on the ground.
pub data Point { key id: Int, name: PointName, description: Remark }

// Leg 0 runs from the first point to the second, and the last leg returns to the first point. So
// there are as many legs as points, and a course can't fail to end where it began.
pub data Course {
  title: Title,
  instructions: Remark,
  closing_allowance: Allowance,
  leg_allowance: Allowance,
  points: List<Point>,
} where min_points <= points.size <= max_points
