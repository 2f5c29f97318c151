// What the scenes do on a page, and read back from it. Legs and points are numbered from 1, as they
// are on the page. ../helpers.tests has the loops and books to start from.
import test_tabs { BoundingBox, BrowserTab, css }

// ## Steps

pub fn type_point(tab: BrowserTab, number: Int, name: Str, height: Str) {
  tab.type("Point {number}", name)
  tab.type("Height of point {number} (m)", height)
}

// This fails unless the form already has the forward staff on `to`.
pub fn write_setup(tab: BrowserTab, from: Str, back: Str, to: Str, fore: Str) {
  tab.type("Back to {from} (mm)", back)
  tab.type("Forward to {to} (mm)", fore)
  tab.click("Write in ink")
}

// Chooses where the forward staff stands first.
pub fn choose_and_write(tab: BrowserTab, from: Str, back: Str, to: Str, fore: Str) {
  tab.click(css(".targets label", text: to))
  write_setup(tab, from, back, to, fore)
}

pub fn start_again_by_form(tab: BrowserTab, leg: Int, reason: Str) {
  tab.click("Start leg {leg} again")
  tab.type("Reason", reason)
  tab.click("Cross out and start again")
}

pub fn sign_by_form(tab: BrowserTab) {
  tab.click("Sign the book")
  tab.click("Sign and see the result")
}

// ## The table of readings

// Each leg has a heading, and then its lines.
pub fn ledger(tab: BrowserTab) -> List<Text> {
  headings = tab.texts(css("#ledger .leg"))
  var found = List<Text>()
  for i, heading in headings { found += [heading] + lines_of(tab, i + 1) }
  found
}

// The lines under one heading, without the rises and heights, which only some readers have.
pub fn lines_of(tab: BrowserTab, leg: Int) -> List<Text> {
  List
    .filled_by(tab.count(css("#ledger tbody tr")), i => {
      tab.texts(css("#ledger tr:nth-child({i + 1})[data-leg='{leg}'] > :not(.level)")).join(" ")
    })
    .filter(line => not line.is_empty())
}

pub fn start_line(tab: BrowserTab) -> List<Text> { tab.texts(css("#ledger tbody tr:first-child")) }

// These have a text for every setup, which is empty if it has no such figure.
pub fn rises(tab: BrowserTab) -> List<Text> { tab.texts(css("#ledger .setup > :nth-child(4)")) }

pub fn heights(tab: BrowserTab) -> List<Text> { tab.texts(css("#ledger .setup > :nth-child(5)")) }

// ## Drawings and layout

// How each leg of a loop of three is drawn.
pub fn ring(tab: BrowserTab) -> List<Text> {
  states = ["to_do", "next", "measured", "within", "outside"]
  List.filled_by(3, leg => {
    drawn = tab.attribute(css(".loop-map path:nth-of-type({leg + 1})"), "class") else ""
    Text(states.first_where(state => drawn.words().list().has(state)) else "")
  })
}

// Whether each of these is within the width of `frame`, so that none of it is cut off.
pub fn fit_across(boxes: [BoundingBox], frame: BoundingBox) -> Bool {
  boxes.all(box => box.x >= frame.x - 0.5 and box.x + box.width <= frame.x + frame.width + 0.5)
}
