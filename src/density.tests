const rule = Density { grid: Grid { radius: 10 }, min_neighbors: 3 }
const origin = Point { x: 0, y: 0 }

fn report(number: ReportNumber, x: grid.Coordinate, neighbors: Size) -> Report {
  Report { number, at: Point { x, y: 0 }, neighbors }
}

test "the nearest core wins, whatever its number, and a nearer report that's no core doesn't" {
  others = [report(1, 9, 3), report(2, -8, 3), report(3, 1, 2)]
  expect rule.nearest_core(origin, others)?.number == 2
}

test "a tie goes to the lower number, in either order" {
  expect rule.nearest_core(origin, [report(7, 9, 3), report(4, -9, 3)])?.number == 4
  expect rule.nearest_core(origin, [report(4, -9, 3), report(7, 9, 3)])?.number == 4
}

test "with no core in reach, a report stands alone" {
  expect rule.nearest_core(origin, []) is none
  expect rule.nearest_core(origin, [report(1, 11, 3)]) is none
}
