// Lemmas about the fresh calculation.
part of city

pub proof fn crowd_is_counted(city: City, point: Point, numbers: [ReportNumber]) {
  require numbers.all_distinct(number => number)
  require every number: ReportNumber { numbers.has(number) == city.is_within_reach(point, number) }
  claim numbers.size == city.crowd(point)

  spec near = city.places.keys().filter(number => city.is_within_reach(point, number))
  unfold city.crowd(point)
  pigeonhole(numbers, number => number, near)
  pigeonhole(near, number => number, numbers)
}

pub proof fn a_report_adds_to_crowds(city: City, number: ReportNumber, at: Point) {
  require not city.is_open(number)
  claim every point: Point {
    city.with_report(number, at).crowd(point)
      == city.crowd(point) + Int(grid.are_near(city.rule.grid, point, at))
  } by {
    crowds_differ_by_one(city, city.with_report(number, at), number, point)
  }
}

pub proof fn a_closure_takes_from_crowds(city: City, number: ReportNumber) {
  claim every point: Point {
    city.without(number).crowd(point)
      == city.crowd(point) - Int(city.is_within_reach(point, number))
  } by {
    crowds_differ_by_one(city.without(number), city, number, point)
  }
}

proof fn crowds_differ_by_one(smaller: City, larger: City, number: ReportNumber, point: Point) {
  require smaller.rule == larger.rule, not smaller.is_open(number)
  require every other: ReportNumber {
    other == number or smaller.places.get(other) == larger.places.get(other)
  }

  claim larger.crowd(point) == smaller.crowd(point) + Int(larger.is_within_reach(point, number))

  spec near = smaller.places.keys().filter(other => smaller.is_within_reach(point, other))
  crowd_is_counted(smaller, point, near)
  crowd_is_counted(
    larger,
    point,
    if larger.is_within_reach(point, number) { near + [number] } else { near },
  )
}
