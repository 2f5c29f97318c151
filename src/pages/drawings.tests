import test_tabs { BrowserTab, css }
import server/scenarios
import ../entries
import ../helpers { issued_yard, measured_yard, signed_yard }
import ../main { play }

with scenarios, test_tabs

fn ring(tab: BrowserTab) -> List<Text> {
  states = ["to_do", "next", "measured", "within", "outside"]
  List.filled_by(3, leg => {
    drawn = tab.attribute(css(".loop-map path:nth-of-type({leg + 1})"), "class") else ""
    Text(states.first_where(state => drawn.words().list().has(state)) else "")
  })
}

test "the ring shows how far the trainee has come, and judges legs only once they've signed" {
  play(() => {
    job = issued_yard()
    job.tom.send(Server.entries.record(job.seen(), 0, 2100, 848))
    tab = job.tom.open_tab("/books/{job.id}")
    expect ring(tab) == ["measured", "next", "to_do"]
    expect tab.texts(css(".loop-map .point-name")) == ["BM1", "Gate", "Pump"]
    expect tab.texts(css(".loop-map .progress")) == ["1 of 3"]

    job.tom.send(Server.entries.record(job.seen(), 1, 530, 2410))
    job.tom.send(Server.entries.record(job.seen(), 2, 1726, 1100))
    tab.reload()
    expect ring(tab) == ["measured", "measured", "measured"]
    job.tom.send(Server.entries.sign(job.seen(), ""))
    tab.reload()
    expect ring(tab) == ["within", "outside", "within"]
  })
}

fn figure(tab: BrowserTab, selector: Str, attribute: Str) -> F64 {
  tab.attribute(css("figure {selector}"), attribute)?.to_float() else panic("it's drawn")
}

test "the drift starts at zero, adds each leg's difference, and ends at the closing error" {
  play(() => {
    job = signed_yard()
    tab = job.tom.open_tab("/books/{job.id}")
    expect tab.texts(css("figure .drift")) == ["0", "+2", "−3", "−2"]
    expect tab.texts(css("figure .name")) == ["BM1", "Gate", "Pump", "BM1"]

    // The allowance of 6 mm fills the chart, so a millimeter is 11 units, and up is higher.
    expect (figure(tab, ".target", "y"), figure(tab, ".target", "height")) == (29.0, 132.0)
    expect (figure(tab, ".outside", "y1"), figure(tab, ".outside", "y2")) == (73.0, 128.0)
  })
}
