// A reason, a name or a title has to say something. Their types can't require that, since older
// rows that don't still have to open. So it's a rule for new ones (rules.stet).
import calls
import unicode

pub fn is_legible(text: Str) -> Bool { text.chars.any(c => is_visible_letter_or_digit(c)) }

// Refuses the call, at the form's field that has this name.
pub fn check_legible(text: Str, field: Str) {
  if not is_legible(text) {
    fail calls.invalid("Include at least one letter or digit.", field: field)
  }
}

// Some scripts have digits that aren't decimal, such as Ethiopic's, so any numeral counts.
fn is_visible_letter_or_digit(c: Char) -> Bool {
  is_numeral = unicode.category(c) is :decimal_number | :letter_number | :other_number
  (unicode.is_letter(c) or is_numeral) and not is_drawn_blank(c)
}

// Unicode counts Hangul's fillers as letters, and also these two blank hieroglyphs.
fn is_drawn_blank(c: Char) -> Bool {
  unicode.is_default_ignorable(c) or c is '\u{13441}' | '\u{13442}'
}
