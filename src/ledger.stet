// What a store holds, as the proofs see it. Nothing here is built into the program.
//
// A proof can't know what the disk will return. So a Store notes each report that's put or removed
// in a ledger, and notes whether every read so far has agreed with that. The claims about clusters
// are for runs in which they all did, and store.tests checks that they do.
part proofs/ledger

import ./city { City }
import ./density { Membership, Report, ReportNumber }
import ./grid

pub spec type Ledger {
  pub readonly city: City,
  pub readonly counts: SpecMap<ReportNumber, Size>,
  pub readonly memberships: SpecMap<ReportNumber, Membership>,
}
  claim every number, _ in @memberships { @city.is_open(number) }

pub spec fn empty(rule: density.Density) -> Ledger {
  Ledger {
    city: City { rule, places: SpecMap<ReportNumber, grid.Point>() },
    counts: SpecMap<ReportNumber, Size>(),
    memberships: SpecMap<ReportNumber, Membership>(),
  }
}

// The order and the core that a report is stored with, or 0 if it has none.
pub spec fn Ledger.order(self, number: Int) -> Int { @memberships.get(number)?.order else 0 }
pub spec fn Ledger.core(self, number: Int) -> Int { @memberships.get(number)?.core else 0 }

pub spec fn Ledger.holds(self, report: Report) -> Bool {
  @city.places.get(report.number) == report.at
    and @counts.get(report.number) == report.neighbors
    and @memberships.get(report.number) == report.membership
}

// Whether these are stored reports, with none twice.
pub spec fn Ledger.holds_each(self, reports: [Report]) -> Bool {
  reports.all_distinct(report => report.number) and every report in reports { @holds(report) }
}

pub spec fn has_number(reports: [Report], number: Int) -> Bool {
  any report in reports { report.number == number }
}

// Whether these are just the reports whose cells are in the window.
pub spec fn Ledger.lists_window(self, window: grid.Window, found: [Report]) -> Bool {
  @holds_each(found)
    and (every report in found { grid.covers(window, @city.cell(report.number)) })
    and every number: ReportNumber {
      if @city.is_open(number) and grid.covers(window, @city.cell(number)) {
        has_number(found, number)
      }
    }
}

// Whether these are just the reports within reach of the point.
pub spec fn Ledger.lists_reach(self, point: grid.Point, found: [Report]) -> Bool {
  @holds_each(found)
    and (every report in found { @city.is_within_reach(point, report.number) })
    and every number: ReportNumber {
      if @city.is_within_reach(point, number) { has_number(found, number) }
    }
}

// Whether these are just the reports in the area.
pub spec fn Ledger.lists_area(self, area: grid.Area, found: [Report]) -> Bool {
  @holds_each(found)
    and (every report in found { @city.is_inside(area, report.number) })
    and every number: ReportNumber {
      if @city.is_inside(area, number) { has_number(found, number) }
    }
}

// Whether these are just the order's reports.
pub spec fn Ledger.lists_order(self, order: Int, found: [Report]) -> Bool {
  @holds_each(found)
    and (every report in found { @order(report.number) == order })
    and every number: ReportNumber {
      if @order(number) == order { has_number(found, number) }
    }
}

pub spec fn Ledger.with_report(self, report: Report) -> Ledger {
  number = report.number
  Ledger {
    city: if @city.places.get(number) == report.at {
      @city
    } else {
      @city.with_report(number, report.at)
    },
    counts: if @counts.get(number) == report.neighbors {
      @counts
    } else {
      @counts.with_entry(number, report.neighbors)
    },
    memberships: match report.membership {
      some(membership) => @memberships.with_entry(number, membership)
      none => @memberships.without(number)
    },
  }
}

pub spec fn Ledger.without(self, number: ReportNumber) -> Ledger {
  Ledger {
    city: @city.without(number),
    counts: @counts.without(number),
    memberships: @memberships.without(number),
  }
}

// Whether the two differ only in what the reports belong to.
pub spec fn Ledger.has_reports_of(self, other: Ledger) -> Bool {
  identical(@city, other.city) and identical(@counts, other.counts)
}

pub spec fn Ledger.has_right_count(self, number: Int) -> Bool {
  @counts.get(number) is some(count) and count == @city.neighbors(number)
}

pub spec fn Ledger.has_right_counts(self) -> Bool {
  every number: ReportNumber {
    if @city.is_open(number) { @has_right_count(number) }
  }
}

// Whether a report is stored with its nearest core and that core's order, or else as alone.
pub spec fn Ledger.is_attached(self, number: Int) -> Bool {
  @city.is_nearest_core(@city.place(number), @core(number))
    and @order(number) == @order(@core(number))
}

// Whether the counts are right, and each core is stored as belonging to itself.
pub spec fn Ledger.has_right_cores(self) -> Bool {
  @has_right_counts() and every number: ReportNumber {
    if @city.is_core(number) { @core(number) == number }
  }
}

pub spec fn Ledger.is_unmoved(self, before: Ledger, number: Int) -> Bool {
  @memberships.get(number) == before.memberships.get(number)
}

// Whether what's stored is what a fresh calculation gives for the open reports.
pub spec fn Ledger.matches_fresh_calculation(self) -> Bool {
  @has_right_cores()
    and (every a: ReportNumber {
      every b: ReportNumber {
        if @city.is_core(a) and @city.is_core(b) {
          (@order(a) == @order(b)) == (@city.cluster(a) == @city.cluster(b))
        }
      }
    })
    and every number: ReportNumber {
      if @city.is_open(number) and not @city.is_core(number) { @is_attached(number) }
    }
}

pub spec fn Ledger.has_no_order_above(self, last: Int) -> Bool {
  every number: ReportNumber { @order(number) <= last }
}

// The same open reports have the same clusters, whatever order they came in, and whatever was
// closed.
pub proof fn history_is_ignored(one: Ledger, other: Ledger) {
  require one.matches_fresh_calculation(), other.matches_fresh_calculation()
  require one.city.rule == other.city.rule, one.city.places == other.city.places
  claim every a: ReportNumber { one.core(a) == other.core(a) }
  claim every a: ReportNumber {
    every b: ReportNumber {
      (one.order(a) == one.order(b)) == (other.order(a) == other.order(b))
    }
  }

  city.equal_cities_have_equal_crowds(one.city, other.city)
  city.more_cores_part_no_cluster(one.city, other.city)
  city.more_cores_part_no_cluster(other.city, one.city)
  prove every a: ReportNumber {
    one.core(a) == other.core(a) and (one.core(a) == 0 or one.city.is_core(one.core(a)))
  } by {
    unfold one.city.is_nearest_core(one.city.place(a), one.core(a))
  }
}
