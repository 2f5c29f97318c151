// A correction always leaves the old reading visible, however many follow it.
import test_tabs { BoundingBox, BrowserTab, css }
import server/scenarios { wait }
import ../../share/measures { Reading }
import ../book { Reason }
import ../helpers { Job, measured_yard }
import ../main { play }
import ./page_helpers { fit_across, ledger }

with scenarios, test_tabs

// Leg 2's forward reading is corrected three times, and once back to its first value.
fn corrected_yard() -> Job {
  job = measured_yard()
  job.correct(1, 0, :fore, 2401, "Swapped")
  job.correct(0, 0, :back, 2101, "Parallax")
  job.correct(1, 0, :fore, 2410, "Was right")
  job.correct(1, 0, :fore, 2408, "Misread")
  job
}

test "every reading stays in its place with its reason, at each stage and for both people" {
  play(() => {
    job = corrected_yard()
    stages_passed = each(0..=3)
    if stages_passed >= 1 { job.sign() }
    if stages_passed == 2 { job.order_again(1) }

    if stages_passed == 3 { job.accept() }

    for tab in job.open_for_both() {
      expect ledger(tab) == [
        "1 BM1 → Gate",
        "BM1 → Gate Parallax 2100 2101 848",
        "2 Gate → Pump",
        "Gate → Pump 530 Swapped 2410 Was right 2401 Misread 2410 2408",
        "3 Pump → BM1",
        "Pump → BM1 1726 1100",
      ]
      expect tab.texts(css("#ledger del")) == ["2100", "2410", "2401", "2410"]
      expect tab.texts(css(".history .crossing_out q"))
        == ["Swapped", "Parallax", "Was right", "Misread"]
    }
  })
}

test "a crossed-out reading says when it was written, and not when it was crossed out" {
  play(() => {
    job = measured_yard()
    for reading in [1101, 1102] {
      wait(1h)
      job.correct(2, 0, :fore, Reading(reading), "Misread")
    }

    tab = job.surveyor.open_tab("/books/{job.id}")
    for (reading, written) in [("1100", "9:0"), ("1101", "10:0")] {
      expect tab.attribute(css("#ledger del", text: reading), "title") is some(title)
        and title.starts_with("Written Mar 1, 2027, {written}")
    }
  })
}

test "each button corrects its own place, and names the reading that's there now" {
  play(() => {
    job = corrected_yard()
    tab = job.trainee.open_tab("/books/{job.id}")
    places = [
      (1, "backward", "BM1", 2101), (1, "forward", "Gate", 848),
      (2, "backward", "Gate", 530), (2, "forward", "Pump", 2408),
      (3, "backward", "Pump", 1726), (3, "forward", "BM1", 1100),
    ]
    for (leg, direction, point, reading) in places {
      tab.click("Correct the {direction} reading of leg {leg}, {reading}")
      expect tab.has_text(
        css("dialog"),
        "On leg {leg}, the {direction} reading to {point} is {reading}.",
      )
      tab.type("Correct reading (mm)", "{reading + 10}")
      tab.type("Reason", "Misread")
      tab.click("Cross out and correct")
    }

    expect tab.texts(css("#ledger .current")) == ["2111", "858", "540", "2418", "1736", "1110"]
  })
}

test "a leg that's measured again twice keeps every round, on a phone and on paper too" {
  play(() => {
    job = corrected_yard()
    job.sign()
    rounds: List<(Reading, Reading)> = [(600, 2475), (710, 2586)]
    for (back, fore) in rounds {
      job.order_again(1)
      job.record(1, back, fore)
      job.sign()
    }

    for tab in job.open_for_both() {
      for (width, is_printing) in [(1280, false), (390, false), (800, true)] {
        tab.resize(width, 800)
        tab.set_printing(is_printing)
        expect tab.texts(css("#ledger del"))
          == ["2100", "530", "2410", "2401", "2410", "2408", "600", "2475"]
        expect tab.texts(css("#ledger .current")) == ["2101", "848", "710", "2586", "1726", "1100"]
      }
    }
  })
}

test "a book that's full of corrections shows all 200, in its readings and in its history" {
  set_time_limit(2m)
  play(() => {
    job = measured_yard()
    for reading in 1..=200 { job.correct(2, 0, :back, reading, "Try {reading}") }

    crossed_out = List.filled_by(200, i => if i == 0 { "1726" } else { "{i}" })
    for tab in job.open_for_both() {
      expect tab.texts(css("#ledger del")) == crossed_out
      expect tab.texts(css("#ledger small")) == List.filled_by(200, i => "Try {i + 1}")
      expect tab.texts(css(".history p"))[3..]
        == List.filled_by(200, i => "Leg 3: backward {crossed_out[i]} corrected to {i + 1}")
    }
  })
}

test "a reason that's too wide to wrap doesn't push the readings out of their cell" {
  play(() => {
    job = measured_yard()

    // This is one letter with 199 marks on it, so it has nowhere to break.
    reason = Reason("a" + "\u{0489}".repeat(199))
    job.correct(0, 0, :back, 2121, reason)

    tab = job.surveyor.open_tab("/books/{job.id}")
    cell = css("#ledger tr[data-leg='1'] > :nth-child(2)")
    readings = css("#ledger tr[data-leg='1'] > :nth-child(2) .ink")
    expect tab.texts(readings) == ["2100", "2121"]
    expect fit_across(tab.bounding_boxes(readings), tab.bounding_box(cell))
  })
}

test "a correction can't pass for a leg that the surveyor ordered again" {
  play(() => {
    job = measured_yard()
    job.correct(0, 0, :back, 2200, "Measured again")
    job.correct(0, 0, :fore, 950, "Measured again")
    job.sign()
    job.order_again(1)
    job.record(1, 600, 2475)

    tab = job.surveyor.open_tab("/books/{job.id}")
    by_leg = [1, 2].map(
      leg => (
        tab.count(css("#ledger tr[data-leg='{leg}'] q")),
        tab.count(css("#ledger tr[data-leg='{leg}'] .badge")),
      )
    )

    // The trainee's words are in quotes, and only an order has a badge.
    expect by_leg == [(2, 0), (0, 1)]

    tab.resize(320, 800)
    cell = "#ledger .why > td"
    expect fit_across(tab.bounding_boxes(css("{cell} .badge")), tab.bounding_box(css(cell)))
  })
}
