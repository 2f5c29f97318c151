// Signing one book shows a trainee the heights for any other whose loop shares them.
import test_tabs { BrowserTab, css }
import server/scenarios { TestClient, wait }
import ../course { Title }
import ../entries
import ../helpers { Job, point, surveyor, yard }
import ../issuing
import ../loops
import ../main { play }
import ../people { invited }
import ../plan { Plan, PlannedPoint }

with scenarios, test_tabs

fn set_out(owner: TestClient, title: Title, points: List<PlannedPoint>) -> Text {
  owner.send(Server.loops.add(Plan { ..yard(title), points }))
}

const yard_points: List<PlannedPoint> = [
  point(1, "BM1", 10.000), point(2, "Gate", 11.250), point(3, "Pump", 9.375),
]

// Sue has Yard, and Yard 2 in which the pump's height is mended. Tom has a blank book for Yard, and
// Una has no book.
data Class { toms: Job, una: TestClient, una_id: Text, mended_id: Text }

fn Class.new() -> Class {
  (sue, (tom, tom_id), (una, una_id)) = (surveyor("sue"), invited("tom"), invited("una"))
  sue.send(Server.issuing.issue(set_out(sue, "Yard", yard_points), [tom_id], none))
  mended_id = set_out(sue, "Yard 2", yard_points[..2] + [point(3, "Pump", 9.380)])
  Class { toms: Job.of(sue, tom), una, una_id, mended_id }
}

// The lines of the notice on a book's page, or in the form for issuing books.
fn notice(tab: BrowserTab) -> List<Text> {
  lines = tab.texts(css(".shared-heights li"))
  expect tab.count(css(".shared-heights")) == min(lines.size, 1)
  lines
}

fn listed(reader: TestClient, job: Job) -> List<Text> { notice(reader.open_tab("/books/{job.id}")) }

test "the surveyor's page for each book lists the trainee's other, with its first signature" {
  play(() => {
    Class { toms, una, una_id, mended_id } = Class()
    (sue, tom) = (copy toms.sue, copy toms.tom)
    sue.send(Server.issuing.issue(mended_id, [toms.tom_id, una_id], none))
    (second, unas) = (Job.of(sue, tom), Job.of(sue, una))

    for leg in 0..3 { tom.send(Server.entries.record(toms.seen(), leg, 0, 0)) }
    tom.send(Server.entries.sign(toms.seen(), ""))
    wait(1h)
    sue.send(Server.entries.order_again(toms.seen(), 0, "Again"))
    expect listed(sue, second) == ["Yard, first signed Mar 1, 2027, 9:00 AM"]
    tom.send(Server.entries.record(toms.seen(), 0, 2100, 850))
    tom.send(Server.entries.sign(toms.seen(), ""))

    tab = sue.open_tab("/books/{second.id}")
    expect notice(tab) == ["Yard, first signed Mar 1, 2027, 9:00 AM"]
    tab.click("Yard")
    expect tab.address() == "/books/{toms.id}" and notice(tab) == ["Yard 2, not signed"]
    expect listed(sue, unas).is_empty()
    expect listed(tom, toms).is_empty() and listed(tom, second).is_empty()
  })
}
