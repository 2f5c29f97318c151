// The loops and books that scenes start from. pages/page_helpers.tests has the steps on a page.
import calls { Seen }
import test_tabs { BrowserTab }
import server/scenarios { TestClient }
import ../share/measures { Height, Reading, Target }
import ./course { PointName, Title }
import ./book { Edition }
import ./books
import ./covers
import ./entries
import ./issuing
import ./loops
import ./people { invited }
import ./plan { Plan, PlannedPoint }

pub fn surveyor(name: Str) -> TestClient { invited(name, :surveyor).0 }

// ## Loops

pub fn point(id: Int, name: PointName, height: Height) -> PlannedPoint {
  PlannedPoint { id, name, description: "", height }
}

// Its legs rise 1,250 mm, fall 1,875 mm and rise 625 mm.
pub fn yard(title: Title = "Yard") -> Plan {
  Plan {
    title,
    instructions: "Keep the sights equal.",
    closing_allowance: 6,
    leg_allowance: 3,
    points: [point(1, "BM1", 42.315), point(2, "Gate", 43.565), point(3, "Pump", 41.690)],
  }
}

// Its legs rise 1,250 mm, rise 12,150 mm and fall 13,400 mm, so two of them need change points.
pub fn hill() -> Plan {
  Plan {
    title: "Hill",
    instructions: "",
    closing_allowance: 8,
    leg_allowance: 3,
    points: [point(1, "BM1", 10.000), point(2, "Gate", 11.250), point(3, "Tower", 23.400)],
  }
}

// ## Readings
// Each of these measures a whole loop, and is named by its closing error.

// One leg's pairs of back and forward readings.
pub type Readings = List<(Reading, Reading)>

// The legs are out by +2, −5 and +1 mm.
pub const yard_at_minus_2: List<Readings> = [[(2100, 848)], [(530, 2410)], [(1726, 1100)]]

// The legs are out by +10, 0 and 0 mm.
pub const hill_at_plus_10: List<Readings> = [
  [(2100, 840)],
  [(6075, 0), (6075, 0)],
  [(0, 6700), (0, 6700)],
]

// The legs are out by +2, +6 and −7 mm.
pub const hill_at_plus_1: List<Readings> = [
  [(2100, 848)],
  [(3600, 400), (3500, 450), (3400, 500), (3300, 294)],
  [(400, 3200), (450, 3150), (500, 3100), (550, 3250), (600, 3207)],
]

// The legs are out by +2, +6 and −9 mm.
pub const hill_at_minus_1: List<Readings> = [
  [(2100, 848)],
  [(3600, 400), (3500, 450), (3400, 500), (3300, 294)],
  [(400, 4900), (450, 4850), (500, 5009)],
]

// ## Books

// The surveyor Sue has issued the book `id` to the trainee Tom.
pub data Job { sue: TestClient, tom: TestClient, tom_id: Text, loop_id: Text, id: Text }

pub fn issued_yard() -> Job { issued(yard()) }

pub fn issued(plan: Plan) -> Job {
  (sue, (tom, tom_id)) = (surveyor("sue"), invited("tom"))
  loop_id = sue.send(Server.loops.add(plan))
  sue.send(Server.issuing.issue(loop_id, [tom_id], none))
  Job.of(sue, tom)
}

// The newest book that the trainee has been issued.
pub fn Job.of(sue: TestClient, tom: TestClient) -> Job {
  newest = copy tom.send(Server.covers.mine())[0]
  Job { sue, tom, tom_id: newest.trainee_id, loop_id: newest.loop_id, id: newest.id }
}

// The book as it is now, for the next call.
pub fn Job.seen(self) -> Seen<Edition> { Seen.of(@tom.send(Server.books.one(@id)).edition) }

// Writes each pair of back and forward readings. All but the last go to change points.
pub fn Job.run(self, leg: Int, pairs: [(Reading, Reading)], last_to: Target = :mark) {
  for i, (back, fore) in pairs {
    to: Target = if i + 1 == pairs.size { last_to } else { :change_point }
    @tom.send(Server.entries.record(@seen(), leg, back, fore, to))
  }
}

// Finishes each leg in turn, from the first.
pub fn Job.measure(self, runs: [Readings] = yard_at_minus_2) {
  for leg, pairs in runs { @run(leg, pairs) }
}

pub fn Job.open_for_both(self) -> List<BrowserTab> {
  [@tom.open_tab("/books/{@id}"), @sue.open_tab("/books/{@id}")]
}

pub fn signed(plan: Plan, runs: [Readings]) -> Job {
  job = issued(plan)
  job.measure(runs)
  job.tom.send(Server.entries.sign(job.seen(), ""))
  job
}

pub fn measured_yard() -> Job {
  job = issued_yard()
  job.measure()
  job
}

pub fn signed_yard() -> Job { signed(yard(), yard_at_minus_2) }
