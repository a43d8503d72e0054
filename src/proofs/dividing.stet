// What holds partway through a closure.
part of dividing

spec fn count_near(map: City, point: Point, closed: [Report]) -> Int {
  closed.count(gone => grid.are_near(map.rule.grid, point, gone.at))
}

// Just these reports have gone, and the others are stored as they were.
spec fn has_removed(start: Ledger, now: Ledger, closed: [Report]) -> Bool {
  now.city.rule == start.city.rule
    and start.holds_each(closed)
    and (every point: Point {
      now.city.crowd(point) == start.city.crowd(point) - count_near(start.city, point, closed)
    })
    and every number: ReportNumber {
      if has_number(closed, number) {
        not now.city.is_open(number)
      } else {
        now.city.places.get(number) == start.city.places.get(number)
          and now.counts.get(number) == start.counts.get(number)
          and now.is_unmoved(start, number)
      }
    }
}

// Each open report has lost a neighbor for each closed one that's near it, and one more if it's
// among those `seen` beside the next.
spec fn are_bystanders(
  stored: Ledger,
  closed: [Report],
  seen: [Report],
  found: Map<ReportNumber, Bystander>,
) -> Bool {
  (every number, each in found { each.report.number == number and stored.holds(each.report) })
    and every number: ReportNumber {
      if stored.city.is_open(number) {
        (found.get(number)?.neighbors_lost else 0)
          == count_near(stored.city, stored.city.place(number), closed)
            + Int(has_number(seen, number))
      }
    }
}

// The closed reports and the lost cores belong to nothing, and no other report has moved.
spec fn has_dropped(
  start: Ledger,
  now: Ledger,
  closed: Map<ReportNumber, Point>,
  lost_cores: [Report],
) -> Bool {
  every number: ReportNumber {
    if closed.has(number) or has_number(lost_cores, number) {
      not now.memberships.has(number)
    } else {
      now.is_unmoved(start, number)
    }
  }
}

// All the counts are right but those of the `waiting` reports, which are as they were.
spec fn is_counting_out(
  start: Ledger,
  now: Ledger,
  waiting: SpecMap<ReportNumber, Bystander>,
  lost_cores: [Report],
) -> Bool {
  start.holds_each(lost_cores)
    and (every _, bystander in waiting { now.holds(bystander.report) })
    and (every core in lost_cores {
      start.city.is_core(core.number)
        and not now.city.is_core(core.number)
        and not waiting.has(core.number)
    })
    and every number: ReportNumber {
      if not waiting.has(number) {
        (now.has_right_count(number) or not now.city.is_open(number))
          and (now.city.is_core(number)
            or not start.city.is_core(number)
            or has_number(lost_cores, number))
      }
    }
}

// The ledger is as `count_out` leaves one that was right.
spec fn is_counted_out(
  start: Ledger,
  now: Ledger,
  closed: Map<ReportNumber, Point>,
  lost_cores: [Report],
) -> Bool {
  start.matches_fresh_calculation()
    and now.city.is_left_of(start.city, closed)
    and now.city.is_within(start.city)
    and now.has_right_counts()
    and start.lists_cores_beyond(now.city, lost_cores)
    and has_dropped(start, now, closed, lost_cores)
}

proof fn counting_leaves_borders(
  start: Ledger,
  now: Ledger,
  closed: Map<ReportNumber, Point>,
  lost_cores: [Report],
) {
  require is_counted_out(start, now, closed, lost_cores)
  claim now.has_right_borders_but_near(lost_cores.map(core => core.at), 0)
  claim pieces.is_searchable(now)

  ledger.a_fresh_ledger_is_coherent(start)
  prove every number: ReportNumber { now.follows_its_core(number) }

  prove every number: ReportNumber {
    if now.city.is_open(number)
        and not now.city.is_core(number)
        and not is_beside(now.city, lost_cores, number) {
      now.city.is_nearest_core(now.city.place(number), now.core(number))
    }
  }
}

spec fn is_beside(map: City, lost_cores: [Report], number: Int) -> Bool {
  any lost in lost_cores { map.is_within_reach(lost.at, number) }
}

// Whether the core's cluster has a core that's beside a lost one.
spec fn leads_to_a_loss(map: City, lost_cores: [Report], core: Int) -> Bool {
  any seed: ReportNumber {
    map.is_core(seed)
      and is_beside(map, lost_cores, seed)
      and map.cluster(seed) == map.cluster(core)
  }
}

// The cores beside the lost ones are the order's, and each of its pieces has one of them.
spec fn is_cut_at(stored: Ledger, last_order: Int, order: Int, lost_cores: [Report]) -> Bool {
  order <= last_order
    and (every core: ReportNumber {
      if stored.city.is_core(core) and is_beside(stored.city, lost_cores, core) {
        stored.order(core) == order
      }
    })
    and every core: ReportNumber {
      if stored.is_core_of(order, core) { leads_to_a_loss(stored.city, lost_cores, core) }
    }
}

// Only the `waiting` orders may be in several pieces.
spec fn is_dividing(
  stored: Ledger,
  last_order: Int,
  losses: Map<OrderNumber, List<Report>>,
  waiting: [OrderNumber],
) -> Bool {
  pieces.is_searchable(stored)
    and stored.has_no_order_above(last_order)
    and waiting.all_distinct(order => order)
    and (every order in waiting {
      losses.get(order) is some(lost) and is_cut_at(stored, last_order, order, lost)
    })
    and every order: OrderNumber { waiting.has(order) or stored.is_in_one_piece(order) }
}

// If a piece had no core beside a lost one, no link would have led out of it before.
proof fn each_piece_is_beside_a_loss(
  start: Ledger,
  now: Ledger,
  order: Int,
  lost_cores: [Report],
  core: ReportNumber,
) {
  require start.matches_fresh_calculation(), now.city.is_within(start.city)
  require now.city.is_core(core), start.order(core) == order
  require every lost: ReportNumber {
    if start.is_core_of(order, lost) and not now.city.is_core(lost) {
      any each in lost_cores { each.at == start.city.place(lost) }
    }
  }

  claim leads_to_a_loss(now.city, lost_cores, core) or every other: ReportNumber {
    if start.is_core_of(order, other) {
      now.city.is_core(other) and now.city.cluster(other) == now.city.cluster(core)
    }
  }

  if not leads_to_a_loss(now.city, lost_cores, core) {
    spec piece = now.city.cores().filter(
      other => now.city.cluster(other) == now.city.cluster(core) and start.order(other) == order
    )
    city.links_stay_in_clusters(start.city)
    city.links_stay_in_clusters(now.city)
    prove start.city.is_closed(piece)  // So it was already a whole cluster.
    city.closed_sets_hold_clusters(start.city, piece)
  }
}

spec fn are_by_order(cores: [Report], groups: Map<OrderNumber, List<Report>>) -> Bool {
  (every core in cores {
    core.membership is some(was) and groups.get(was.order) is some(group) and group.has(core)
  })
    and every order, group in groups {
      group.size > 0 and every core in group { cores.has(core) and core.membership?.order == order }
    }
}

proof fn counting_cuts_orders(
  start: Ledger,
  now: Ledger,
  last_order: Int,
  closed: Map<ReportNumber, Point>,
  lost_cores: [Report],
  losses: Map<OrderNumber, List<Report>>,
  orders: [OrderNumber],
) {
  require is_counted_out(start, now, closed, lost_cores),
    start.has_no_order_above(last_order),
    last_order >= 0
  require orders.all_distinct(order => order),
    every order: OrderNumber { orders.has(order) == losses.has(order) }
  require are_by_order(lost_cores, losses)
  claim is_dividing(now, last_order, losses, orders)

  counting_leaves_borders(start, now, closed, lost_cores)

  prove every order, group in losses { is_cut_at(now, last_order, order, group) } by {
    city.links_stay_in_clusters(start.city)
    prove every lost: ReportNumber {
      if start.is_core_of(order, lost) and not now.city.is_core(lost) {
        any each in group { each.at == start.city.place(lost) }
      }
    } by {
      if lost_cores.first_where(each => each.number == lost) is some(report) {
        prove group.has(report)
      }
    }

    prove start.is_core_of(order, group[0].number) and not now.city.is_core(group[0].number)
    prove every core: ReportNumber {
      if now.is_core_of(order, core) { leads_to_a_loss(now.city, group, core) }
    } by {
      each_piece_is_beside_a_loss(start, now, order, group, core)
    }

    prove every lost in group {
      every core: ReportNumber {
        if now.city.is_core_near(lost.at, core) { now.order(core) == order }
      }
    } by {
      prove start.city.are_linked(lost.number, core)
    }
  }

  prove every order: OrderNumber {
    if not losses.has(order) { now.is_in_one_piece(order) }
  } by {
    prove every core: ReportNumber {
      if now.is_core_of(order, core) {
        every other: ReportNumber {
          if now.is_core_of(order, other) { now.city.cluster(other) == now.city.cluster(core) }
        }
      }
    } by {
      each_piece_is_beside_a_loss(start, now, order, [], core)
    }
  }
}

// Some of the order's cores have gone to new orders, each of which is in one piece.
spec fn has_divided(start: Ledger, now: Ledger, made_before: Int, made: Int, order: Int) -> Bool {
  now.has_only_relabeled(start)
    and pieces.is_searchable(now)
    and made >= made_before
    and now.has_no_order_above(made)
    and (every new: OrderNumber { new <= made_before or now.is_in_one_piece(new) })
    and every core: ReportNumber {
      if now.city.is_core(core) {
        now.order(core) == start.order(core)
          or (start.order(core) == order and now.order(core) > made_before)
      }
    }
}

proof fn a_division_keeps_the_rules(
  before: Ledger,
  now: Ledger,
  made_before: Int,
  made: Int,
  losses: Map<OrderNumber, List<Report>>,
  waiting: [OrderNumber],
) {
  require waiting.size > 0, is_dividing(before, made_before, losses, waiting)
  require has_divided(before, now, made_before, made, waiting[0]), now.is_in_one_piece(waiting[0])
  claim is_dividing(now, made, losses, waiting[1..])

  prove every order: OrderNumber { waiting[1..].has(order) or now.is_in_one_piece(order) }
}

spec fn are_only_beside(map: City, lost_cores: [Report], cells: Set<Cell>) -> Bool {
  every cell in cells {
    any core: ReportNumber {
      map.is_core(core) and is_beside(map, lost_cores, core) and map.cell(core) == cell
    }
  }
}

spec fn are_all_beside(map: City, lost_cores: [Report], cells: Set<Cell>) -> Bool {
  every core: ReportNumber {
    if map.is_core(core) and is_beside(map, lost_cores, core) { cells.has(map.cell(core)) }
  }
}

proof fn seeds_reach_each_piece(
  stored: Ledger,
  last_order: Int,
  order: Int,
  lost_cores: [Report],
  seeds: Set<Cell>,
) {
  require pieces.is_searchable(stored), is_cut_at(stored, last_order, order, lost_cores)
  require are_only_beside(stored.city, lost_cores, seeds),
    are_all_beside(stored.city, lost_cores, seeds)
  claim pieces.are_seeds(stored, order, seeds)

  city.a_cell_links_its_cores(stored.city)
}

spec fn have_left(stored: Ledger, order: Int, leaving: [Piece]) -> Bool {
  every piece in leaving {
    every core in piece.cores { stored.order(core) != order }
  }
}

// Only reports of the piece's cores have moved, and all have whose cores are in these cells.
spec fn has_moved(start: Ledger, now: Ledger, piece: Piece, order: Int, cells: [Cell]) -> Bool {
  now.has_reports_of(start) and every number: ReportNumber {
    core = start.core(number)
    now.core(number) == core
      and if not piece.cores.has(core) {
        now.order(number) == start.order(number)
      } else {
        now.order(number) == order or not cells.has(start.city.cell(core))
      }
  }
}

proof fn a_move_keeps_the_rules(
  start: Ledger,
  before: Ledger,
  now: Ledger,
  made_before: Int,
  new_order: Int,
  order: Int,
  piece: Piece,
) {
  require has_divided(start, before, made_before, new_order - 1, order),
    order <= made_before,
    new_order > 0
  require piece.is_a_cluster(start),
    piece.is_in(start, order),
    has_moved(before, now, piece, new_order, piece.cells)
  claim has_divided(start, now, made_before, new_order, order)
  claim every core: ReportNumber {
    if now.city.is_core(core) {
      now.order(core) == if piece.cores.has(core) { new_order } else { before.order(core) }
    }
  }

  prove every number: ReportNumber { now.follows_its_core(number) } by {
    prove before.follows_its_core(number)
  }

  prove every new: OrderNumber { new <= made_before or now.is_in_one_piece(new) } by {
    prove new <= made_before or before.is_in_one_piece(new)
  }
}
