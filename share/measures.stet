// The quantities of leveling. A form shows the message that follows each `where`.

// How many millimeters an error may be, either way, and still be good work.
pub type Allowance = Int where 0 <= it <= 999, "Enter whole millimeters, from 0 to 999."

pub const min_points = 2
pub const max_points = 40
