// Signing one book shows a trainee the heights for any other whose loop shares them.
import test_tabs { BrowserTab, css }
import unicode
import server/scenarios { TestClient, wait }
import ../course { PointName, Title }
import ../helpers { Job, point, surveyor, yard }
import ../issuing
import ../loops
import ../main { play }
import ../people { invited }
import ../plan { Plan, PlannedPoint }

with scenarios, test_tabs

fn set_out(owner: TestClient, title: Title, points: List<PlannedPoint>) -> Text {
  owner.send(Server.loops.add(Plan { ..yard(title), points }))
}

const yard_points: List<PlannedPoint> = [
  point(1, "BM1", 10.000), point(2, "Gate", 11.250), point(3, "Pump", 9.375),
]

// Sue has Yard, and Yard 2 in which the pump's height is mended. Tom has a blank book for Yard, and
// Una has no book.
data Class { toms: Job, una: TestClient, una_id: Text, mended_id: Text }

fn Class.new() -> Class {
  (sue, (tom, tom_id), (una, una_id)) = (surveyor("sue"), invited("tom"), invited("una"))
  sue.send(Server.issuing.issue(set_out(sue, "Yard", yard_points), [tom_id], none))
  mended_id = set_out(sue, "Yard 2", yard_points[..2] + [point(3, "Pump", 9.380)])
  Class { toms: Job.of(sue, tom), una, una_id, mended_id }
}

// The lines of the notice on a book's page, or in the form for issuing books.
fn notice(tab: BrowserTab) -> List<Text> {
  lines = tab.texts(css(".shared-heights li"))
  expect tab.count(css(".shared-heights")) == min(lines.size, 1)
  lines
}

fn listed(reader: TestClient, job: Job) -> List<Text> { notice(reader.open_tab("/books/{job.id}")) }

// Opens the form for issuing books, and chooses these trainees.
fn choosing(owner: TestClient, loop_id: Str, names: [Str]) -> BrowserTab {
  tab = owner.open_tab("/loops/{loop_id}")
  tab.click("Issue books")
  for name in names { choose(tab, name) }
  tab
}

fn choose(tab: BrowserTab, name: Str) {
  tab.type("Trainees", name)
  tab.click(css("[role=option]", text: "{name} ({name}@example.com)"))
}

fn button(tab: BrowserTab) -> Text { tab.texts(css("dialog .primary")).join("") }

test "the form names each chosen trainee who has a book that shares heights, and still issues" {
  play(() => {
    class = Class()
    tab = choosing(class.toms.surveyor, class.mended_id, ["tom", "una"])
    expect notice(tab) == ["tom (tom@example.com): Yard"] and button(tab) == "Issue anyway"

    tab.click(css(".chip:first-of-type .chip-remove"))
    expect notice(tab).is_empty() and button(tab) == "Issue"

    choose(tab, "tom")
    tab.click("Issue anyway")
    expect tab.texts(css("#books .row-link")).sorted() == ["tom", "una"]
  })
}

test "the form warns of a book at any stage, gives every title, and follows new books" {
  play(() => {
    Class { toms, una_id, mended_id, .. } = Class()
    toms.measure()
    toms.sign()
    toms.accept()
    tab = choosing(toms.surveyor, set_out(toms.surveyor, "Yard 3", yard_points), [])
    tab.click("Choose all who have no book (2)")
    expect notice(tab) == ["tom (tom@example.com): Yard"]

    toms.surveyor.send(Server.issuing.issue(mended_id, [toms.trainee_id, una_id], none))
    wait(15s)
    expect notice(tab) == ["tom (tom@example.com): Yard, Yard 2", "una (una@example.com): Yard 2"]
  })
}

test "the form can't be sent until it knows whom to warn of" {
  play(() => {
    class = Class()
    tab = class.toms.surveyor.open_tab("/loops/{class.mended_id}")
    tab.set_network(:offline)
    tab.click("Issue books")
    expect tab.is_disabled("Issue")
    tab.set_network(:ok)
    wait(15s)
    expect not tab.is_disabled("Issue")
  })
}

test "loops that each share heights with a third needn't share them with each other" {
  play(() => {
    Class { toms, .. } = Class()
    sue = copy toms.surveyor
    lane_id = set_out(sue, "Lane", [
      point(1, "gate", 11.250), point(2, "Oak", 12.000), point(3, "bm1", 10.000),
    ])
    field_id = set_out(sue, "Field", [
      point(1, "BM1", 10.000), point(2, "Gate", 11.251), point(3, "Oak", 12.000),
    ])
    first = choosing(sue, field_id, ["tom"])
    expect notice(first).is_empty() and button(first) == "Issue"

    tab = choosing(sue, lane_id, ["tom"])
    expect notice(tab) == ["tom (tom@example.com): Yard"]
    tab.click("Issue anyway")
    expect notice(choosing(sue, field_id, ["tom"])) == ["tom (tom@example.com): Lane"]
  })
}

test "another surveyor's loop never counts" {
  play(() => {
    (Class { toms, mended_id, .. }, sam) = (Class(), surveyor("sam"))
    tab = choosing(sam, set_out(sam, "Sam's yard", yard_points), ["tom"])
    expect notice(tab).is_empty()
    tab.click("Issue")

    sams = Job.of(sam, toms.trainee)
    expect listed(sam, sams).is_empty() and listed(toms.surveyor, toms).is_empty()
    expect notice(choosing(toms.surveyor, mended_id, ["tom"])) == ["tom (tom@example.com): Yard"]
    expect sam.send(Server.issuing.related(each(toms.loop_id, mended_id))).is_empty()
  })
}

test "the surveyor's page for each book lists the trainee's other, with its first signature" {
  play(() => {
    Class { toms, una, una_id, mended_id } = Class()
    (sue, tom) = (copy toms.surveyor, copy toms.trainee)
    sue.send(Server.issuing.issue(mended_id, [toms.trainee_id, una_id], none))
    (second, unas) = (Job.of(sue, tom), Job.of(sue, una))

    for leg in 0..3 { toms.record(leg, 0, 0) }

    toms.sign()
    wait(1h)
    toms.order_again(0)
    expect listed(sue, second) == ["Yard, first signed Mar 1, 2027, 9:00 AM"]
    toms.record(0, 2100, 850)
    toms.sign()

    tab = sue.open_tab("/books/{second.id}")
    expect notice(tab) == ["Yard, first signed Mar 1, 2027, 9:00 AM"]
    tab.click("Yard")
    expect tab.address() == "/books/{toms.id}" and notice(tab) == ["Yard 2, not signed"]
    expect listed(sue, unas).is_empty()
    expect listed(tom, toms).is_empty() and listed(tom, second).is_empty()
  })
}

// Four marks stand on a site. A loop leaves each out, or gives it one of two heights.
type Use = low | high | left_out

data DrawnLoop {
  marks: [Use; 4],
  is_sams: Bool,
  is_walked_backward: Bool,
  is_in_capitals: Bool,
  is_toms: Bool,
  is_unas: Bool,
}

type DrawnLoops = List<DrawnLoop> where it.size <= 4

// It begins with two points that no other loop has, at a height that the marks use too.
fn DrawnLoop.points(self, number: Int) -> List<PlannedPoint> {
  var points: List<PlannedPoint> = [
    point(8, PointName("A{number}"), 10.000),
    point(9, PointName("B{number}"), 10.000),
  ]
  for i, name in ["bm1", "gate", "\u{e9}cluse", "oak"] {
    if @marks[i] is :left_out { continue }
    spelling = if @is_in_capitals { " {unicode.nfd(unicode.upper(name))}" } else { Text(name) }
    points.push(point(i, PointName(spelling), if @marks[i] is :low { 10.000 } else { 10.001 }))
  }

  if @is_walked_backward { points.reversed() } else { points }
}

fn DrawnLoop.shares_heights_with(self, other: DrawnLoop) -> Bool {
  @is_sams == other.is_sams
    and [0, 1, 2, 3].count(i => @marks[i] is not :left_out and @marks[i] == other.marks[i]) >= 2
}

test "each book's page lists just its trainee's books for loops that share heights" (
  drawn: DrawnLoops,
) {
  set_time_limit(3m)
  play(() => {
    (sue, sam, tom, una) = (surveyor("sue"), surveyor("sam"), invited("tom"), invited("una"))
    var issued = List<(Int, Job)>()
    for i, one in drawn {
      owner = if one.is_sams { sam } else { sue }
      loop_id = set_out(owner, Title("Loop {i}"), one.points(i))
      for (is_issued, (trainee, id)) in [(one.is_toms, copy tom), (one.is_unas, copy una)] {
        if not is_issued { continue }
        owner.send(Server.issuing.issue(loop_id, [id], none))
        issued.push((i, Job.of(owner, trainee)))
      }
    }

    for (i, job) in issued {
      others = issued.filter(((other, theirs)) => {
        other != i
          and theirs.trainee_id == job.trainee_id
          and drawn[i].shares_heights_with(drawn[other])
      })

      expect listed(job.surveyor, job) == others.reversed().map(it => "Loop {it.0}, not signed")
    }
  })
}
