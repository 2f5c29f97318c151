import ./helpers { point, yard }

fn with_points(points: List<PlannedPoint>) -> Plan { Plan { ..yard(), points } }

fn level_points(count: Size) -> List<PlannedPoint> {
  List.filled_by(count, i => point(i, PointName.of("P{i}") else panic("that's short"), 1.0))
}

test "a plan is put together again from its course and its heights" {
  (shown, heights) = yard().split()
  expect Plan(shown, heights) == yard()
}

test "a loop has from 2 to 40 points" {
  _ = with_points(level_points(each(2, 40))).split()
  expect with_points(level_points(each(0, 1, 41))).split() fails e
    and e.message == "A loop needs from 2 to 40 points."
}

test "a point isn't listed twice, however it's spelled" {
  repeated = with_points([point(1, "BM1", 1.0), point(2, "Gate", 2.0), point(3, "bm1 ", 1.0)])
  expect repeated.split() fails e and e.field == "points[2].name"
}

test "neighboring marks differ by up to 100 m, including the last and the first" {
  _ = with_points([point(1, "A", 0.0), point(2, "B", each(100.0, -100.0))]).split()
  expect with_points([point(1, "A", 0.0), point(2, "B", each(100.001, -100.001))]).split() fails e
    and e.field == "points[1].height"
  expect with_points([point(1, "A", 0.0), point(2, "B", 60.0), point(3, "C", 120.0)])
      .split() fails e
    and e.field == "points[0].height"
}

test "loops match if two points have the same name and height, in any order" {
  first = with_points([point(1, "BM1", 10.000), point(2, "Gate", 11.250), point(3, "Pump", 9.375)])
  lane = with_points([point(1, "gate", 11.250), point(2, "Oak", 12.000), point(3, "bm1", 10.000)])
  field = with_points([point(1, "BM1", 10.000), point(2, "Gate", 11.251), point(3, "Oak", 12.000)])
  expect lane.matches_at_two_points(first) and lane.matches_at_two_points(field)
  expect not field.matches_at_two_points(first)

  // Both the names and the heights are there, but not at the same points.
  swapped =
    with_points([point(1, "BM1", 11.250), point(2, "Gate", 10.000), point(3, "Pump", 9.375)])
  expect not swapped.matches_at_two_points(first)
}
