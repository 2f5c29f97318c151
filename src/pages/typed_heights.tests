// A typed height means the same whatever the browser's language.
import test_tabs { BrowserTab, css, open_blank_tab }
import server/scenarios
import ../account { sign_in_by_form, signed_in }
import ../loops
import ../main { play }
import ./loop_editor { type_point }

with scenarios, test_tabs

const languages: List<Text> = ["en-US", "de-DE", "es-ES", "pt-BR", "fr-FR"]

fn editor_in(language: Str) -> BrowserTab {
  tab = open_blank_tab()
  tab.set_language(language)
  tab.visit("/loops/new")
  sign_in_by_form(tab, "admin", "a-password")
  tab
}

fn set_out(tab: BrowserTab, heights: [Str]) {
  tab.type("Title", "Yard")
  for i, height in heights { type_point(tab, i + 1, "P{i + 1}", height) }
  tab.click("Save the loop")
}

fn points(tab: BrowserTab) -> List<Text> { tab.texts(css("#points tbody tr")) }

test "a point or a comma is the decimal mark, and a copy keeps its heights" {
  play(() => {
    tab = editor_in(each(languages))
    set_out(tab, ["42.315", "43,566", "-0,25"])
    expected: List<Text> = ["P1 42.315 +1251", "P2 43.566 −43816", "P3 −0.250 +42565"]
    expect points(tab) == expected

    original = tab.address()
    tab.click("Copy")
    expect tab.value("Height of point 2 (m)") == "43.566"
    tab.click("Save the loop")
    expect tab.address() != original and points(tab) == expected

    tab.visit("/loops/new")
    set_out(tab, ["1,250", "1.250", "1"])
    expect points(tab) == ["P1 1.250 0", "P2 1.250 −250", "P3 1.000 +250"]
  })
}

fn expect_refused(tab: BrowserTab, typed: Str) {
  set_out(tab, ["1", typed, "1"])
  expect tab.count(css(".field-error")) == 1
  expect tab.attribute("Height of point 2 (m)", "aria-invalid") == "true"
  expect tab.value("Height of point 2 (m)") == typed and tab.value("Title") == "Yard"
  expect signed_in("admin").send(Server.loops.list()).is_empty()
}

test "a height with two marks, a fourth decimal or nothing in it is refused at its field" {
  play(() => {
    tab = editor_in(each(languages))
    for typed in ["1,210.315", "1.210,315", "42.3151", ""] { expect_refused(tab, typed) }
  })
}
