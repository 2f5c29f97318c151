// A field for a height, which is read by one rule in every language. A field that's simply tied to
// a number is read by the browser's, where a point or a comma may separate thousands.
import editing { Draft }
import unicode
import ../../share/measures { Height }
import ./layout { Field }
import ./withheld

// Spells a typed height as a program would. Any point or comma is the decimal mark, so text that
// has two of them doesn't read as a number.
fn respelled(typed: Str) -> Text {
  var plain = ""
  for c in unicode.trim(typed).chars {
    match c {
      // These are the ASCII, Arabic and full-width forms.
      '.' | ',' | '\u{66b}' | '\u{60c}' | '\u{ff0e}' | '\u{ff0c}' => plain.push('.')
      '-' | '−' | '\u{ff0d}' => plain.push('-')
      else => if unicode.digit_value(c) is some(digit) {
        plain.add("{digit}")
      } else {
        plain.push_char(c)
      }
    }
  }

  plain
}

expect [" 43,566 ", "−0.25", "٤٢٫٣", "1,210.315"].map(it => respelled(it))
  == ["43.566", "-0.25", "42.3", "1.210.315"]

// The device may be a shared one, which a trainee takes into the field next. So a height isn't
// stored, and has no field while the page is signed out, though the draft still has it.
pub view HeightField(edit height: Draft<Height>, ...Field) {
  fn read_again() {
    typed = Text(@height.text())
    editing.enter(edit @height, respelled(typed), shown: typed)
  }

  <withheld.Heights>
    // If the field had this handler itself, the page would warn that its text was lost when it
    // goes.
    <div on.input={read_again()}>
      <Field
        label="Height (m)"
        value={edit @height}
        required
        autocomplete="off"
        data-never-store=""
        ...
      />
    </div>
  </withheld.Heights>
}
