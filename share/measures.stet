// The quantities of leveling. A form shows the message that follows each `where`.

pub const min_points = 2
pub const max_points = 40

// The most setups that one run of a leg may have.
pub const max_setups = 20

// A leveling staff is read to four digits.
pub const max_reading = 9_999

pub type Reading = Int where 0 <= it <= max_reading, "Enter whole millimeters, from 0 to 9999."

// At each setup, the staff is read back to the last point, and then forward to the next.
pub type Side = back | fore

// Where the forward staff stands. A setup that goes to its leg's end mark finishes the leg.
pub type Target = mark | change_point

// Heights are quoted in meters, and `units` gives them in millimeters.
pub type Meters = Decimal(3)

pub type Height = Meters
  where -1_000_000 <= it.units <= 9_000_000, "Enter a height in meters, from -1000.000 to 9000.000."

// How many millimeters an error may be, either way, and still be good work.
pub type Allowance = Int where 0 <= it <= 999, "Enter whole millimeters, from 0 to 999."

// The point at which a leg ends. The last leg returns to the first point.
pub fn end_of(leg: Int, leg_count: Int) -> Int {
  if leg + 1 == leg_count { 0 } else { leg + 1 }
}
