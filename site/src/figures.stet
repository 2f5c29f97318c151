// How measurements are written.

// A rise or an error, which always shows its direction.
pub fn signed(millimeters: Int) -> Text {
  sign = if millimeters > 0 { "+" } else if millimeters < 0 { "−" } else { "" }
  "{sign}{millimeters.abs()}"
}

// A height, given in millimeters.
pub fn meters(millimeters: Int) -> Text {
  sign = if millimeters < 0 { "−" } else { "" }
  "{sign}{millimeters.abs() / 1000}.{(millimeters.abs() % 1000).zero_pad(3)}"
}

pub fn terms(leg_count: Int, closing_allowance: Int, leg_allowance: Int) -> Text {
  each_leg = "each leg within ±{leg_allowance} mm × √setups"
  "{leg_count} legs · close within ±{closing_allowance} mm · {each_leg}"
}

expect [signed(12), signed(0), signed(-1875)] == ["+12", "0", "−1875"]
expect [meters(42_005), meters(0), meters(-250)] == ["42.005", "0.000", "−0.250"]
