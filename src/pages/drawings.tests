import test_tabs { BrowserTab, css }
import server/scenarios
import ../helpers { hill, issued_yard, Job, point, signed, signed_yard, yard }
import ../main { play }
import ../people { invited }
import ../course { PointName }
import ../plan { Plan }
import ./page_helpers { ring }

with scenarios, test_tabs

test "the ring shows how far the trainee has come, and judges legs only once they've signed" {
  play(() => {
    job = issued_yard()
    job.record(0, 2100, 848)
    tab = job.trainee.open_tab("/books/{job.id}")
    expect ring(tab) == ["measured", "next", "to_do"]
    expect tab.texts(css(".loop-map .point-name")) == ["BM1", "Gate", "Pump"]
    expect tab.texts(css(".loop-map .progress")) == ["1 of 3"]

    job.record(1, 530, 2410)
    job.record(2, 1726, 1100)
    tab.reload()
    expect ring(tab) == ["measured", "measured", "measured"]
    job.sign()
    tab.reload()
    expect ring(tab) == ["within", "outside", "within"]
  })
}

fn figure(tab: BrowserTab, selector: Str, attribute: Str) -> F64 {
  tab.attribute(css("figure {selector}"), attribute)?.to_float() else panic("it's drawn")
}

test "the drift starts at zero, adds each leg's difference, and ends at the closing error" {
  play(() => {
    job = signed_yard()
    tab = job.trainee.open_tab("/books/{job.id}")
    expect tab.texts(css("figure .drift")) == ["0", "+2", "−3", "−2"]
    expect tab.texts(css("figure .name")) == ["BM1", "Gate", "Pump", "BM1"]

    // The allowance of 6 mm fills the chart, so a millimeter is 11 units, and up is higher.
    expect (figure(tab, ".target", "y"), figure(tab, ".target", "height")) == (29.0, 132.0)
    expect (figure(tab, ".outside", "y1"), figure(tab, ".outside", "y2")) == (73.0, 128.0)
  })
}

// Tom has signed for a level loop, and is out by +1 mm on every leg.
fn level_loop(leg_count: Size) -> Job {
  points = List.filled_by(leg_count, i => point(i, PointName("Milestone {i}"), -2.5))
  signed(Plan { ..yard(), points }, List.filled(leg_count, [(9999, 9998)]))
}

test "the shortest and the longest loops are shown whole" {
  play(() => {
    leg_count: Size = each(2, 40)
    job = level_loop(leg_count)
    tab = job.trainee.open_tab("/books/{job.id}")
    for part in ["#ledger .setup", "#comparison tbody tr", ".loop-map path", "figure .step"] {
      expect tab.count(css(part)) == leg_count
    }

    expect tab.texts(css("figure .drift")).last() == "+{leg_count}"
    expect tab.texts(css("#comparison tbody tr")).last()
      == "{leg_count} Milestone {leg_count - 1} → Milestone 0 1 setup −2.500 0 +1 +1 within ±3"
  })
}

test "a loop of 15 points has only some of its names, numbers and figures drawn" {
  play(() => {
    points = List.filled_by(15, i => point(i, PointName("P{i + 1}"), 1.000))
    job = signed(Plan { ..hill(), points }, List.filled(15, [(1001, 1000)]))
    tab = job.trainee.open_tab("/books/{job.id}")
    expect tab.texts(css("figure .drift")) == ["0", "+15"]
    expect tab.texts(css("figure .name")) == ["2", "4", "6", "8", "10", "12", "14"]
    expect tab.texts(css(".loop-map .point-name")) == ["P1", "P3", "P5", "P7", "P9", "P11", "P13"]
    expect tab.texts(css(".loop-map .leg-number")) == ["legs measured"]
    expect tab.is_visible("Every leg is within its allowance, but the small errors add up.")
  })
}
