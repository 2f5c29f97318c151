// The loops and books that scenes start from. pages/page_helpers.tests has the steps on a page.
import calls { Seen }
import test_tabs { BrowserTab }
import time
import server/scenarios { TestClient }
import ../share/measures { Height, Reading, Side, Target }
import ./course { PointName, Remark, Title }
import ./book { Edition, Reason }
import ./books
import ./covers { Cover }
import ./entries
import ./issuing
import ./loops
import ./people { invited }
import ./plan { Plan, PlannedPoint }

pub fn surveyor(name: Str) -> TestClient { invited(name, :surveyor).0 }

// ## Loops

pub fn point(id: Int, name: PointName, height: Height) -> PlannedPoint {
  PlannedPoint { id, name, description: "", height }
}

// Its legs rise 1,250 mm, fall 1,875 mm and rise 625 mm.
pub fn yard(title: Title = "Yard") -> Plan {
  Plan {
    title,
    instructions: "Keep the sights equal.",
    closing_allowance: 6,
    leg_allowance: 3,
    points: [point(1, "BM1", 42.315), point(2, "Gate", 43.565), point(3, "Pump", 41.690)],
  }
}

// Its legs rise 1,250 mm, rise 12,150 mm and fall 13,400 mm, so two of them need change points.
pub fn hill() -> Plan {
  Plan {
    title: "Hill",
    instructions: "",
    closing_allowance: 8,
    leg_allowance: 3,
    points: [point(1, "BM1", 10.000), point(2, "Gate", 11.250), point(3, "Tower", 23.400)],
  }
}

// ## Readings
// Each of these measures a whole loop, and is named by its closing error.

// One leg's pairs of back and forward readings.
pub type Readings = List<(Reading, Reading)>

// The legs are out by +2, −5 and +1 mm.
pub const yard_at_minus_2: List<Readings> = [[(2100, 848)], [(530, 2410)], [(1726, 1100)]]

// The legs are out by +10, 0 and 0 mm.
pub const hill_at_plus_10: List<Readings> = [
  [(2100, 840)],
  [(6075, 0), (6075, 0)],
  [(0, 6700), (0, 6700)],
]

// The legs are out by +2, +6 and −7 mm.
pub const hill_at_plus_1: List<Readings> = [
  [(2100, 848)],
  [(3600, 400), (3500, 450), (3400, 500), (3300, 294)],
  [(400, 3200), (450, 3150), (500, 3100), (550, 3250), (600, 3207)],
]

// The legs are out by +2, +6 and −9 mm.
pub const hill_at_minus_1: List<Readings> = [
  [(2100, 848)],
  [(3600, 400), (3500, 450), (3400, 500), (3300, 294)],
  [(400, 4900), (450, 4850), (500, 5009)],
]

// ## Books

// The surveyor has issued the book `id` to the trainee.
pub data Job {
  surveyor: TestClient,
  trainee: TestClient,
  trainee_id: Text,
  loop_id: Text,
  id: Text,
}

// The newest book that the trainee has been issued.
pub fn Job.of(issuer: TestClient, trainee: TestClient) -> Job {
  Cover { trainee_id, loop_id, id, .. } = copy trainee.send(Server.covers.mine())[0]
  Job { surveyor: issuer, trainee, trainee_id, loop_id, id }
}

// Sue sets out the loop, and issues it to Tom.
pub fn issued(plan: Plan, due: time.Date? = none) -> Job {
  (sue, (tom, tom_id)) = (surveyor("sue"), invited("tom"))
  loop_id = sue.send(Server.loops.add(plan))
  sue.send(Server.issuing.issue(loop_id, [tom_id], due))
  Job.of(sue, tom)
}

pub fn signed(plan: Plan, runs: [Readings]) -> Job {
  job = issued(plan)
  job.measure(runs)
  job.sign()
  job
}

pub fn issued_yard() -> Job { issued(yard()) }

pub fn measured_yard() -> Job {
  job = issued_yard()
  job.measure()
  job
}

pub fn signed_yard() -> Job { signed(yard(), yard_at_minus_2) }

pub fn Job.open_for_both(self) -> List<BrowserTab> {
  [@trainee.open_tab("/books/{@id}"), @surveyor.open_tab("/books/{@id}")]
}

// ## Entries
// Each is sent by the person whose entry it is. Legs and setups are numbered from 0, as in a call.

// The book as it is now, for the next call.
pub fn Job.seen(self) -> Seen<Edition> { Seen.of(@trainee.send(Server.books.one(@id)).edition) }

pub fn Job.record(self, leg: Int, back: Reading, fore: Reading, to: Target = :mark) {
  @trainee.send(Server.entries.record(@seen(), leg, back, fore, to))
}

// Writes each pair of back and forward readings. All but the last go to change points.
pub fn Job.run(self, leg: Int, pairs: [(Reading, Reading)], last_to: Target = :mark) {
  for i, (back, fore) in pairs {
    @record(leg, back, fore, to: if i + 1 == pairs.size { last_to } else { :change_point })
  }
}

// Finishes each leg in turn, from the first.
pub fn Job.measure(self, runs: [Readings] = yard_at_minus_2) {
  for leg, pairs in runs { @run(leg, pairs) }
}

pub fn Job.correct(self, leg: Int, setup: Int, side: Side, reading: Reading, reason: Reason) {
  @trainee.send(Server.entries.correct(@seen(), leg, setup, side, reading, reason))
}

pub fn Job.start_again(self, leg: Int, reason: Reason) {
  @trainee.send(Server.entries.start_again(@seen(), leg, reason))
}

pub fn Job.sign(self, remark: Remark = "") { @trainee.send(Server.entries.sign(@seen(), remark)) }

pub fn Job.order_again(self, leg: Int, reason: Reason = "Again") {
  @surveyor.send(Server.entries.order_again(@seen(), leg, reason))
}

pub fn Job.accept(self, remark: Remark = "") {
  @surveyor.send(Server.entries.accept(@seen(), remark))
}
