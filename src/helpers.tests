// What the scenes share.
import server/scenarios { TestClient }
import ../share/measures { Height }
import ./course { PointName, Title }
import ./people { invited }
import ./plan { Plan, PlannedPoint }

pub fn surveyor(name: Str) -> TestClient { invited(name, :surveyor).0 }

pub fn point(id: Int, name: PointName, height: Height) -> PlannedPoint {
  PlannedPoint { id, name, description: "", height }
}

// Its legs rise 1,250 mm, fall 1,875 mm and rise 625 mm.
pub fn yard(title: Title = "Yard") -> Plan {
  Plan {
    title,
    instructions: "Keep the sights equal.",
    closing_allowance: 6,
    leg_allowance: 3,
    points: [point(1, "BM1", 42.315), point(2, "Gate", 43.565), point(3, "Pump", 41.690)],
  }
}
