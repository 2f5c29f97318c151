// What the scenes share.
import calls { Seen }
import server/scenarios { TestClient }
import ../share/measures { Height, Reading, Target }
import ./course { PointName, Title }
import ./book { Edition }
import ./books
import ./covers
import ./entries
import ./issuing
import ./loops
import ./people { invited }
import ./plan { Plan, PlannedPoint }

pub fn surveyor(name: Str) -> TestClient { invited(name, :surveyor).0 }

pub fn point(id: Int, name: PointName, height: Height) -> PlannedPoint {
  PlannedPoint { id, name, description: "", height }
}

// Its legs rise 1,250 mm, fall 1,875 mm and rise 625 mm.
pub fn yard(title: Title = "Yard") -> Plan {
  Plan {
    title,
    instructions: "Keep the sights equal.",
    closing_allowance: 6,
    leg_allowance: 3,
    points: [point(1, "BM1", 42.315), point(2, "Gate", 43.565), point(3, "Pump", 41.690)],
  }
}

// Its legs rise 1,250 mm, rise 12,150 mm and fall 13,400 mm, so two of them need change points.
pub fn hill() -> Plan {
  Plan {
    title: "Hill",
    instructions: "",
    closing_allowance: 8,
    leg_allowance: 3,
    points: [point(1, "BM1", 10.000), point(2, "Gate", 11.250), point(3, "Tower", 23.400)],
  }
}

// The surveyor Sue has issued the book `id` to the trainee Tom.
pub data Job { sue: TestClient, tom: TestClient, tom_id: Text, loop_id: Text, id: Text }

pub fn issued_yard() -> Job { issued(yard()) }

pub fn issued(plan: Plan) -> Job {
  (sue, (tom, tom_id)) = (surveyor("sue"), invited("tom"))
  loop_id = sue.send(Server.loops.add(plan))
  sue.send(Server.issuing.issue(loop_id, [tom_id], none))
  Job.of(sue, tom)
}

// The newest book that the trainee has been issued.
pub fn Job.of(sue: TestClient, tom: TestClient) -> Job {
  newest = copy tom.send(Server.covers.mine())[0]
  Job { sue, tom, tom_id: newest.trainee_id, loop_id: newest.loop_id, id: newest.id }
}

// The book as it is now, for the next call.
pub fn Job.seen(self) -> Seen<Edition> { Seen.of(@tom.send(Server.books.one(@id)).edition) }

// Writes each pair of back and forward readings. All but the last go to change points.
pub fn Job.run(self, leg: Int, pairs: [(Reading, Reading)], last_to: Target = :mark) {
  for i, (back, fore) in pairs {
    to: Target = if i + 1 == pairs.size { last_to } else { :change_point }
    @tom.send(Server.entries.record(@seen(), leg, back, fore, to))
  }
}

// The legs are out by +2, −5 and +1 mm, so the closing error is −2 mm.
pub fn Job.measure(self) {
  @tom.send(Server.entries.record(@seen(), 0, 2100, 848, :mark))
  @tom.send(Server.entries.record(@seen(), 1, 530, 2410, :mark))
  @tom.send(Server.entries.record(@seen(), 2, 1726, 1100, :mark))
}

// The hill's legs are out by +10, 0 and 0 mm, and Tom signs for that.
pub fn Job.sign_for_hill(self) {
  @run(0, [(2100, 840)])
  @run(1, [(6075, 0), (6075, 0)])
  @run(2, [(0, 6700), (0, 6700)])
  @tom.send(Server.entries.sign(@seen(), ""))
}

pub fn measured_yard() -> Job {
  job = issued_yard()
  job.measure()
  job
}

pub fn signed_yard() -> Job {
  job = measured_yard()
  job.tom.send(Server.entries.sign(job.seen(), ""))
  job
}
