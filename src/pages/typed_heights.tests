// A typed height means the same whatever the browser's language.
import test_tabs { BrowserTab, css, open_blank_tab }
import server/scenarios
import ../account { sign_in_by_form, signed_in }
import ../loops
import ../main { play }
import ./page_helpers { type_point }

with scenarios, test_tabs

const languages: List<Text> = ["en-US", "de-DE", "es-ES", "pt-BR", "fr-FR"]

fn editor_in(language: Str) -> BrowserTab {
  tab = open_blank_tab()
  tab.set_language(language)
  tab.visit("/loops/new")
  sign_in_by_form(tab, "admin", "a-password")
  tab
}

fn set_out(tab: BrowserTab, heights: [Str]) {
  tab.type("Title", "Yard")
  for i, height in heights { type_point(tab, i + 1, "P{i + 1}", height) }
  tab.click("Save the loop")
}

fn points(tab: BrowserTab) -> List<Text> { tab.texts(css("#points tbody tr")) }

test "a point or a comma is the decimal mark, and a copy keeps its heights" {
  play(() => {
    tab = editor_in(each(languages))
    set_out(tab, ["42.315", "43,566", "-0,25"])
    expected: List<Text> = ["P1 42.315 +1251", "P2 43.566 −43816", "P3 −0.250 +42565"]
    expect points(tab) == expected

    original = tab.address()
    tab.click("Copy")
    expect tab.value("Height of point 2 (m)") == "43.566"
    tab.click("Save the loop")
    expect tab.address() != original and points(tab) == expected

    tab.visit("/loops/new")
    set_out(tab, ["1,250", "1.250", "1"])
    expect points(tab) == ["P1 1.250 0", "P2 1.250 −250", "P3 1.000 +250"]
  })
}

fn expect_refused(tab: BrowserTab, typed: Str) {
  set_out(tab, ["1", typed, "1"])
  expect tab.count(css(".field-error")) == 1
  expect tab.attribute("Height of point 2 (m)", "aria-invalid") == "true"
  expect tab.value("Height of point 2 (m)") == typed and tab.value("Title") == "Yard"
}

test "a height with two marks, a fourth decimal or nothing in it is refused at its field" {
  play(() => {
    tab = editor_in(each(languages))
    for typed in ["1,210.315", "1.210,315", "42.3151", ""] { expect_refused(tab, typed) }
    expect signed_in("admin").send(Server.loops.list()).is_empty()
  })
}

table Language | tag: Str {
  english      | "en-US"
  german       | "de-DE"
  swiss        | "de-CH"
  french       | "fr-FR"
  portuguese   | "pt-BR"
  arabic       | "ar-EG"
  hindi        | "hi-IN"
}

// Each has a decimal mark, a minus sign and the code of its zero.
table Spelling | mark: Str  | minus: Str | zero: Int {
  point        | "."        | "-"        | 0x30
  comma        | ","        | "-"        | 0x30
  as_shown     | "."        | "−"        | 0x30
  arabic       | "\u{66b}"  | "-"        | 0x660
  full_width   | "\u{ff0c}" | "\u{ff0d}" | 0xff10
}

fn Spelling.digits(self, ascii: Str) -> Text {
  ascii.bytes.map(digit => "{Char(@zero + Int(digit - '0'))}").join("")
}

type WholeMeters = Int where 0 <= it < 1000
type Millimeters = Int where 0 <= it < 1000

test "a height is saved as the number that was typed, whatever the language and the spelling" (
  language: Language,
  is_negative: Bool,
  whole: WholeMeters,
  part: Millimeters,
) {
  set_time_limit(2m)
  play(() => {
    tab = editor_in(language.tag)
    typed = Spelling.all.map(it => {
      sign = if is_negative { it.minus } else { "" }
      "{sign}{it.digits("{whole}")}{it.mark}{it.digits(part.zero_pad(3))}"
    })

    for _ in 3..typed.size { tab.click("Add a point") }
    set_out(tab, typed.map(it => it[..]))
    admin = signed_in("admin")
    saved = admin.send(Server.loops.list())
      .flat_map(it => admin.send(Server.loops.one(it.id)).plan.points)
    meant = (1000 * whole + part) * if is_negative { -1 } else { 1 }
    expect saved.map(it => it.height.units) == List.filled(typed.size, meant)
  })
}

test "no mark separates thousands, and the limits on a height stay" {
  set_time_limit(2m)
  play(() => {
    tab = editor_in(each(Language.all).tag)
    for typed in ["1,000,000", "1.000.000", "1,000.0", "1.000,0", "1 000", "1'000", "1,,5"] {
      expect_refused(tab, typed)
    }

    for typed in ["9000,001", "-1000.001"] {
      expect_refused(tab, typed)
      expect tab.texts(css(".field-error"))
        == ["Enter a height in meters, from -1000.000 to 9000.000."]
    }

    expect signed_in("admin").send(Server.loops.list()).is_empty()
  })
}

test "a height may begin or end with its mark, or have a plus sign, but not a fourth decimal of 0" {
  play(() => {
    tab = editor_in(each(languages))
    set_out(tab, [",5", "5.", "+2,25"])
    expect points(tab) == ["P1 0.500 +4500", "P2 5.000 −2750", "P3 2.250 −1750"]

    tab.click("Edit")
    expect_refused(tab, "42.3150")
  })
}
