// What the scenes share.
import server/scenarios { TestClient }
import ../share/measures { Height }
import ./course { PointName, Title }
import ./covers
import ./issuing
import ./loops
import ./people { invited }
import ./plan { Plan, PlannedPoint }

pub fn surveyor(name: Str) -> TestClient { invited(name, :surveyor).0 }

pub fn point(id: Int, name: PointName, height: Height) -> PlannedPoint {
  PlannedPoint { id, name, description: "", height }
}

// Its legs rise 1,250 mm, fall 1,875 mm and rise 625 mm.
pub fn yard(title: Title = "Yard") -> Plan {
  Plan {
    title,
    instructions: "Keep the sights equal.",
    closing_allowance: 6,
    leg_allowance: 3,
    points: [point(1, "BM1", 42.315), point(2, "Gate", 43.565), point(3, "Pump", 41.690)],
  }
}

// The surveyor Sue has issued the book `id` to the trainee Tom.
pub data Job { sue: TestClient, tom: TestClient, tom_id: Text, loop_id: Text, id: Text }

pub fn issued_yard() -> Job {
  (sue, (tom, tom_id)) = (surveyor("sue"), invited("tom"))
  loop_id = sue.send(Server.loops.add(yard()))
  sue.send(Server.issuing.issue(loop_id, [tom_id], none))
  id = copy tom.send(Server.covers.mine())[0].id
  Job { sue, tom, tom_id, loop_id, id }
}
