// How a leg, a setup or a route is written. It runs from left to right in walking order, and each
// name reads in its own direction. Two Hebrew or Arabic names that were simply joined by an arrow
// would change places, and leave it pointing at the first.

// Each name has a box of its own, so a line wraps at an arrow before it wraps inside a name.
pub view Walk(names: [Text]) {
  for i, name in names key i {
    if i > 0 { " → " }
    <span class="stop" dir="auto">{name}</span>
  }
}

// The same for an option, which can only have text.
pub fn text(names: [Text]) -> Text { names.map(name => isolated(name)).join(" → ") }

// Puts a name between Unicode's invisible isolate marks, unless it's ASCII and has no need of them.
fn isolated(name: Str) -> Text {
  if name.bytes.all(byte => byte < 128) { return name }
  var inside = ""
  for c in name.chars {
    match c {
      // Its own such marks, or the end of a paragraph, would end the isolation too soon or too
      // late.
      '\u{2066}'..='\u{2069}' => {}
      '\n' | '\r' | '\u{1c}'..='\u{1e}' | '\u{85}' | '\u{2029}' => inside.push(' ')
      else => inside.push_char(c)
    }
  }

  "\u{2068}{inside}\u{2069}"
}

expect text(["BM1", "\u{2069}א\nב"]) == "BM1 → \u{2068}א ב\u{2069}"
