// What holds between the steps of a change, and how that relates to a fresh calculation.
part of ledger

// Whether these are just the cores that the city has and `other` hasn't.
pub spec fn Ledger.lists_cores_beyond(self, other: City, cores: [Report]) -> Bool {
  @holds_each(cores)
    and (every core in cores {
      @city.is_core(core.number) and not other.is_core(core.number)
    })
    and every number: ReportNumber {
      if @city.is_core(number) and not other.is_core(number) { has_number(cores, number) }
    }
}

// Partway through a change, a new core isn't yet stored as one.
pub spec fn Ledger.is_placed(self, number: Int) -> Bool { @core(number) == number }

// What holds between the steps of a change: linked cores that have been placed share an order, and
// a report has the order of the core that it's stored with, unless that has stopped being a core.
pub spec fn Ledger.is_coherent(self) -> Bool {
  @has_right_counts()
    and (every number: ReportNumber { @follows_its_core(number) })
    and every a: ReportNumber {
      every b: ReportNumber {
        if @is_placed(a) and @is_placed(b) and @city.are_linked(a, b) { @order(a) == @order(b) }
      }
    }
}

pub spec fn Ledger.follows_its_core(self, number: Int) -> Bool {
  core = @core(number)
  if @city.is_core(core) {
    @is_placed(core)
      and @order(number) == @order(core)
      and @city.is_within_reach(@city.place(core), number)
  } else {
    core != number
  }
}

// Whether the cores that have been placed in this order are all in one cluster.
pub spec fn Ledger.is_in_one_piece(self, order: Int) -> Bool {
  every a: ReportNumber {
    every b: ReportNumber {
      if @is_placed(a) and @is_placed(b) and @order(a) == order and @order(b) == order {
        @city.cluster(a) == @city.cluster(b)
      }
    }
  }
}

pub spec fn Ledger.has_orders_in_one_piece(self) -> Bool {
  every order: density.OrderNumber { @is_in_one_piece(order) }
}

// Whether each report that's no core is stored with its nearest core, unless it's near these
// points, or has the number `but`.
pub spec fn Ledger.has_right_borders_but_near(self, points: [grid.Point], but: Int) -> Bool {
  every number: ReportNumber {
    if @city.is_open(number) and not @city.is_core(number) and number != but {
      @city.is_nearest_core(@city.place(number), @core(number))
        or any point in points { @city.is_within_reach(point, number) }
    }
  }
}

// Whether all that's left to do is to reattach the reports that aren't cores.
pub spec fn Ledger.has_settled_cores(self) -> Bool {
  @has_right_cores() and @is_coherent() and @has_orders_in_one_piece()
}

// Whether the reports that aren't cores are still stored with the same cores.
pub spec fn Ledger.has_only_relabeled(self, before: Ledger) -> Bool {
  @has_reports_of(before) and every number: ReportNumber {
    @city.is_core(number) or @core(number) == before.core(number)
  }
}

pub proof fn a_search_counts_the_crowd(stored: Ledger, point: grid.Point, found: [Report]) {
  require stored.lists_reach(point, found)
  claim found.size == stored.city.crowd(point)

  city.crowd_is_counted(stored.city, point, found.map(report => report.number))
}

pub proof fn a_fresh_ledger_is_coherent(stored: Ledger) {
  require stored.matches_fresh_calculation()
  claim stored.is_coherent(), stored.has_orders_in_one_piece()

  city.links_stay_in_clusters(stored.city)
  prove every number: ReportNumber { stored.follows_its_core(number) }
}

pub proof fn orders_are_clusters(stored: Ledger) {
  require stored.is_coherent(), stored.has_right_cores(), stored.has_orders_in_one_piece()
  claim every a: ReportNumber {
    every b: ReportNumber {
      if stored.city.is_core(a) and stored.city.is_core(b) {
        (stored.order(a) == stored.order(b)) == (stored.city.cluster(a) == stored.city.cluster(b))
      }
    }
  } by {
    city.closed_sets_hold_clusters(
      stored.city,
      stored.city.cores().filter(core => stored.order(core) == stored.order(a)),
    )
  }
}

pub proof fn reattaching_finishes(before: Ledger, now: Ledger, points: [grid.Point], added: Int) {
  require before.has_settled_cores(),
    before.has_right_borders_but_near(points, added),
    now.has_reports_of(before)
  require every number: ReportNumber {
    if now.city.is_open(number)
        and not now.city.is_core(number)
        and (number == added or any point in points { now.city.is_within_reach(point, number) }) {
      now.is_attached(number)
    } else {
      now.is_unmoved(before, number)
    }
  }

  claim now.matches_fresh_calculation()
  claim every last: Int {
    if last >= 0 and before.has_no_order_above(last) { now.has_no_order_above(last) }
  }

  orders_are_clusters(before)
}

pub spec fn Ledger.is_core_of(self, order: Int, number: Int) -> Bool {
  @city.is_core(number) and @order(number) == order
}
