// The fresh calculation, as definitions for claims to use. Nothing here is built into the program.
part proofs/city

import ./density { Density, ReportNumber }
import ./grid { Area, Point, gap }

// The open reports' places, and the settings. It knows nothing of how they came to be there.
pub spec data City { rule: Density, places: SpecMap<ReportNumber, Point> }

pub spec fn City.with_report(self, number: ReportNumber, at: Point) -> City {
  City { ..self, places: @places.with_entry(number, at) }
}

pub spec fn City.without(self, number: ReportNumber) -> City {
  City { ..self, places: @places.without(number) }
}

// Whether this is the other city, without the reports that are `closed`.
pub spec fn City.is_left_of(self, before: City, closed: Map<ReportNumber, Point>) -> Bool {
  @rule == before.rule and every number: ReportNumber {
    @places.get(number) == if closed.has(number) { none } else { before.places.get(number) }
  }
}

pub spec fn City.is_open(self, number: Int) -> Bool { @places.has(number) }

pub spec fn City.place(self, number: Int) -> Point { @places.get(number) else Point { x: 0, y: 0 } }

pub spec fn City.cell(self, number: Int) -> grid.Cell { @rule.grid.cell_of(@place(number)) }

pub spec fn City.is_within_reach(self, point: Point, number: Int) -> Bool {
  @is_open(number) and grid.are_near(@rule.grid, point, @place(number))
}

// Whether the report is open and in the area. It's written apart from the code that it judges.
pub spec fn City.is_inside(self, area: Area, number: Int) -> Bool {
  @places.get(number) is some(at)
    and area.low.x <= at.x <= area.high.x
    and area.low.y <= at.y <= area.high.y
}

// How many reports are within reach of the point, including any that's at it.
pub spec fn City.crowd(self, point: Point) -> Int {
  opaque
  @places.keys().count(number => @is_within_reach(point, number))
}

pub spec fn City.neighbors(self, number: Int) -> Int { @crowd(@place(number)) - 1 }

pub spec fn City.is_core(self, number: Int) -> Bool {
  @is_open(number) and @neighbors(number) >= @rule.min_neighbors
}

pub spec fn City.is_core_near(self, point: Point, core: Int) -> Bool {
  @is_core(core) and @is_within_reach(point, core)
}

// Whether a report at this point belongs to this core, or with 0, stands alone.
pub spec fn City.is_nearest_core(self, point: Point, core: Int) -> Bool {
  opaque
  (core == 0 or @is_core_near(point, core)) and every other: ReportNumber {
    if @is_core_near(point, other) {
      (chosen, rival) = (gap(point, @place(core)), gap(point, @place(other)))
      core != 0 and (chosen < rival or (chosen == rival and core <= other))
    }
  }
}

pub spec fn City.are_linked(self, a: Int, b: Int) -> Bool {
  @is_core(a) and @is_core_near(@place(a), b)
}

// Whether no link leads out of this set.
pub spec fn City.is_closed(self, side: SpecSet<ReportNumber>) -> Bool {
  every a: ReportNumber {
    every b: ReportNumber {
      if side.has(a) and @are_linked(a, b) { side.has(b) }
    }
  }
}

// Whether a chain of links joins two cores, which is to say that they can't be parted without
// cutting a link.
pub spec fn City.are_connected(self, a: Int, b: Int) -> Bool {
  opaque
  every side: SpecSet<ReportNumber> {
    if @is_closed(side) { side.has(a) == side.has(b) }
  }
}

// Names a report's cluster by one of its cores, so that proofs can use == for `are_connected`.
pub spec fn City.cluster(self, core: Int) -> Int {
  opaque
  @places.keys().first_where(other => @are_connected(other, core)) else 0
}
