// Points' names in a drawing, where they can't wrap. A name's width depends on the reader's fonts,
// so it's given one here, and the browser stretches or squeezes it to just that.
import unicode

// A stretch across the drawing, in its own units.
pub data Span { left: F64, right: F64 }

// A letter's ink can stick out a little, so a name keeps this far from a drawing's edge.
pub const edge = 2.0

// A name is hard to read at less than this share of its usual width.
const tightest = 0.65

// About how wide a character is, as a share of the font's size.
fn usual_width(c: Char) -> F64 {
  match c {
    'I' | 'f' | 'i' | 'j' | 'l' | 'r' | 't' | ' ' | '-' | '.' | ',' | '\'' => 0.33
    'M' | 'W' | 'm' | 'w' => 0.88
    'A'..='Z' => 0.68
    else => 0.55 * F64(unicode.char_width(c))
  }
}

// Puts a name within `room`, with its middle as near to `x` as it can be. Returns none if there's
// too little room.
pub fn place(name: Str, font_size: F64, x: F64, room: Span) -> Span? {
  var usual = 0.0
  for c in unicode.words(name).join(" ").chars { usual += font_size * usual_width(c) }
  width = min(usual, room.right - room.left)
  if width < tightest * usual { return none }
  left = max(room.left, min(x - width / 2.0, room.right - width))
  Span { left, right: left + width }
}

// "10" is usually 110 wide at a size of 100.
test "a name is moved or squeezed into its room, or else left out" {
  room = Span { left: 0.0, right: 100.0 }
  expect place("10", 50.0, 5.0, room)?.left == 0.0
  expect place("10", 100.0, 5.0, room) == room
  expect place("10", 150.0, 50.0, room) is none
}

pub view Name(name: Str, at: Span, ...text) {
  <text
    x={(at.left + at.right) / 2.0}
    textLength={at.right - at.left}
    lengthAdjust="spacingAndGlyphs"
    ...
  >
    {name}
  </text>
}
