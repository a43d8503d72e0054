// Lemmas about the fresh calculation.
part of city

pub proof fn crowd_is_counted(city: City, point: Point, numbers: [ReportNumber]) {
  require numbers.all_distinct(number => number)
  require every number: ReportNumber { numbers.has(number) == city.is_within_reach(point, number) }
  claim numbers.size == city.crowd(point)

  spec near = city.places.keys().filter(number => city.is_within_reach(point, number))
  pigeonhole(numbers, number => number, near)
  pigeonhole(near, number => number, numbers)
}

pub proof fn a_report_adds_to_crowds(city: City, number: ReportNumber, at: Point) {
  require not city.is_open(number)
  claim every point: Point {
    city.with_report(number, at).crowd(point)
      == city.crowd(point) + Int(grid.are_near(city.rule.grid, point, at))
  } by {
    crowds_differ_by_one(city, city.with_report(number, at), number, point)
  }
}

pub proof fn a_closure_takes_from_crowds(city: City, number: ReportNumber) {
  claim every point: Point {
    city.without(number).crowd(point)
      == city.crowd(point) - Int(city.is_within_reach(point, number))
  } by {
    crowds_differ_by_one(city.without(number), city, number, point)
  }
}

pub proof fn equal_cities_have_equal_crowds(one: City, other: City) {
  require one.rule == other.rule, one.places == other.places
  claim every point: Point { one.crowd(point) == other.crowd(point) } by {
    spec near = one.places.keys().filter(number => one.is_within_reach(point, number))
    crowd_is_counted(other, point, near)
  }
}

proof fn crowds_differ_by_one(smaller: City, larger: City, number: ReportNumber, point: Point) {
  require smaller.rule == larger.rule, not smaller.is_open(number)
  require every other: ReportNumber {
    other == number or smaller.places.get(other) == larger.places.get(other)
  }

  claim larger.crowd(point) == smaller.crowd(point) + Int(larger.is_within_reach(point, number))

  spec near = smaller.places.keys().filter(other => smaller.is_within_reach(point, other))
  crowd_is_counted(
    larger,
    point,
    if larger.is_within_reach(point, number) { near + [number] } else { near },
  )
}

pub proof fn clusters_are_connected(city: City, a: ReportNumber, b: ReportNumber) {
  about city.are_connected(a, b)
  claim if city.is_open(a) and city.is_open(b) {
    city.are_connected(a, b) == (city.cluster(a) == city.cluster(b))
  }
}

pub proof fn links_stay_in_clusters(city: City) {
  claim every a: ReportNumber {
    every b: ReportNumber {
      if city.are_linked(a, b) { city.cluster(a) == city.cluster(b) }
    }
  }
}

// A set that no link leads out of has all of a cluster or none of it.
pub proof fn closed_sets_hold_clusters(city: City, side: SpecSet<ReportNumber>) {
  require city.is_closed(side)
  claim every a: ReportNumber {
    every b: ReportNumber {
      if side.has(a)
          and city.is_open(a)
          and city.is_open(b)
          and city.cluster(a) == city.cluster(b) {
        side.has(b)
      }
    }
  }
}

pub spec fn City.cores(self) -> SpecSet<ReportNumber> {
  claim every number: ReportNumber { result.has(number) == @is_core(number) }

  SpecSet.of(@places.keys()).filter(number => @is_core(number))
}

// Whether the other city has each of this one's cores, at the same place.
pub spec fn City.is_within(self, larger: City) -> Bool {
  @rule == larger.rule and every core: ReportNumber {
    if @is_core(core) { larger.is_core(core) and larger.place(core) == @place(core) }
  }
}

pub proof fn more_cores_part_no_cluster(smaller: City, larger: City) {
  require smaller.is_within(larger)
  claim every a: ReportNumber {
    every b: ReportNumber {
      if smaller.is_core(a) and smaller.is_core(b) and smaller.cluster(a) == smaller.cluster(b) {
        larger.cluster(a) == larger.cluster(b)
      }
    }
  } by {
    links_stay_in_clusters(larger)
    closed_sets_hold_clusters(
      smaller,
      smaller.cores().filter(core => larger.cluster(core) == larger.cluster(a)),
    )
  }
}

pub spec fn City.are_cells_linked(self, one: grid.Cell, other: grid.Cell) -> Bool {
  any a: ReportNumber {
    any b: ReportNumber { @are_linked(a, b) and @cell(a) == one and @cell(b) == other }
  }
}

pub proof fn a_cell_links_its_cores(city: City) {
  claim every a: ReportNumber {
    every b: ReportNumber {
      if city.is_core(a) and city.is_core(b) and city.cell(a) == city.cell(b) {
        city.are_linked(a, b)
      }
    }
  } by {
    grid.a_cell_holds_only_neighbors(city.rule.grid, city.place(a), city.place(b))
  }
}

pub proof fn links_stay_in_windows(city: City) {
  claim every a: ReportNumber {
    every b: ReportNumber {
      if city.is_within_reach(city.place(a), b) { grid.is_around(city.cell(a), city.cell(b)) }
    }
  } by {
    grid.no_neighbor_is_outside_the_window(city.rule.grid, city.place(a), city.place(b))
  }
}
