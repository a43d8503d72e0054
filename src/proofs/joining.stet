// What holds partway through an addition.
part of joining

// All the counts are right but those of the `waiting` reports, which are as they were.
spec fn is_counting_in(start: Ledger, now: Ledger, waiting: [Report], new_cores: [Report]) -> Bool {
  (every number: ReportNumber { now.is_unmoved(start, number) })
    and now.holds_each(new_cores)
    and (every report in waiting { now.holds(report) })
    and (every core in new_cores {
      now.city.is_core(core.number)
        and not start.city.is_core(core.number)
        and not has_number(waiting, core.number)
    })
    and every number: ReportNumber {
      if now.city.is_open(number) and not has_number(waiting, number) {
        now.has_right_count(number)
          and (start.city.is_core(number)
            or not now.city.is_core(number)
            or has_number(new_cores, number))
      }
    }
}

// These orders' reports have moved to `order`, these cores have been placed there, and that's all.
spec fn has_joined(
  start: Ledger,
  now: Ledger,
  orders: [OrderNumber],
  cores: [Report],
  order: Int,
) -> Bool {
  now.has_reports_of(start) and every number: ReportNumber {
    if has_number(cores, number) {
      now.core(number) == number and now.order(number) == order
    } else {
      now.core(number) == start.core(number)
        and now.order(number)
          == if has_order(orders, start.order(number)) { order } else { start.order(number) }
    }
  }
}

// The group's cores are stored, whatever they now belong to.
spec fn can_join(stored: Ledger, group: Group) -> Bool {
  group.cores.size > 0 and every core in group.cores {
    stored.city.places.get(core.number) == core.at
      and stored.counts.get(core.number) == core.neighbors
  }
}

spec fn has_order(orders: [OrderNumber], number: Int) -> Bool {
  any order in orders { order == number }
}

spec fn Group.leader(self) -> Int { @cores.first()?.number else 0 }

// These are the cores that haven't been placed, and the rest are as they should be.
spec fn awaits_cores(stored: Ledger, new_cores: [Report]) -> Bool {
  stored.is_coherent()
    and stored.has_orders_in_one_piece()
    and stored.holds_each(new_cores)
    and (every core in new_cores {
      stored.city.is_core(core.number) and not stored.is_placed(core.number)
    })
    and every number: ReportNumber {
      if stored.city.is_core(number) { stored.is_placed(number) or has_number(new_cores, number) }
    }
}

spec fn Links.set_of(self, at: Int) -> Int { @sets.smallest_in_set(at) }

// Only what's in one cluster has been put together.
spec fn Links.are_sound(self, stored: Ledger, new_cores: [Report]) -> Bool {
  (every i, a in new_cores {
    every j, b in new_cores {
      if @set_of(i) == @set_of(j) {
        stored.city.cluster(a.number) == stored.city.cluster(b.number)
      }
    }
  })
    and every order, at in @first_to_reach {
      at < new_cores.size and any core: ReportNumber {
        stored.is_placed(core)
          and stored.order(core) == order
          and stored.city.cluster(core) == stored.city.cluster(new_cores[at].number)
      }
    }
}

// If this report is a core, it's in the set of the new core at this position, or its order is.
spec fn Links.follow(self, stored: Ledger, new_cores: [Report], at: Int, number: Int) -> Bool {
  (every i, core in new_cores {
    if core.number == number { @set_of(i) == @set_of(at) }
  })
    and (not stored.is_placed(number)
      or (@first_to_reach.get(stored.order(number)) is some(first)
        and @set_of(first) == @set_of(at)))
}

// Each link from the first `count` new cores has been followed.
spec fn Links.are_complete(self, stored: Ledger, new_cores: [Report], count: Int) -> Bool {
  every at, core in new_cores {
    every number: ReportNumber {
      if at < count and stored.city.are_linked(core.number, number) {
        @follow(stored, new_cores, at, number)
      }
    }
  }
}

// A new core's neighbor leads only to new cores of its own cluster.
proof fn a_link_is_sound(
  stored: Ledger,
  new_cores: [Report],
  links: Links,
  at: Int,
  other: Report,
) {
  require awaits_cores(stored, new_cores),
    links.are_sound(stored, new_cores),
    0 <= at < new_cores.size
  require stored.holds(other), stored.city.is_within_reach(new_cores[at].at, other.number)
  claim if stored.city.is_core(other.number) {
    stored.city.cluster(other.number) == stored.city.cluster(new_cores[at].number)
  }

  claim if stored.is_placed(other.number)
      and other.membership is some(membership)
      and links.first_to_reach.get(membership.order) is some(first) {
    stored.city.cluster(new_cores[first].number) == stored.city.cluster(new_cores[at].number)
  }

  city.links_stay_in_clusters(stored.city)
}

// The group has nothing from outside this set.
spec fn Group.is_of_set(self, links: Links, new_cores: [Report], set: Int) -> Bool {
  @cores.size > 0
    and (every core in @cores {
      any at, each in new_cores { each == core and links.set_of(at) == set }
    })
    and every order in @orders {
      links.first_to_reach.get(order) is some(at) and links.set_of(at) == set
    }
}

// There's one group for each set.
spec fn are_by_set(links: Links, new_cores: [Report], groups: Map<Size, Group>) -> Bool {
  (every set, group in groups { group.is_of_set(links, new_cores, set) })
    and (every at, core in new_cores {
      groups.get(links.set_of(at)) is some(group) and group.cores.has(core)
    })
    and every order, at in links.first_to_reach {
      groups.get(links.set_of(at)) is some(group) and group.orders.has(order)
    }
}

proof fn counting_leaves_new_cores(
  start: Ledger,
  now: Ledger,
  added: ReportNumber,
  at: Point,
  new_cores: [Report],
) {
  require start.matches_fresh_calculation(), not start.city.is_open(added)
  require identical(now.city, start.city.with_report(added, at)), now.has_right_counts()
  require now.lists_cores_beyond(start.city, new_cores)
  require every number: ReportNumber { now.is_unmoved(start, number) }
  claim awaits_cores(now, new_cores)
  claim now.has_right_borders_but_near(new_cores.map(core => core.at), added)

  ledger.a_fresh_ledger_is_coherent(start)
  city.a_report_adds_to_crowds(start.city, added, at)
  city.more_cores_part_no_cluster(start.city, now.city)
  prove every number: ReportNumber { now.follows_its_core(number) } by {
    unfold start.city.is_nearest_core(start.city.place(number), start.core(number))
  }

  prove every order: OrderNumber { now.is_in_one_piece(order) } by {
    prove start.is_in_one_piece(order)
  }

  prove every number: ReportNumber {
    if start.city.is_open(number)
        and not now.city.is_core(number)
        and not any core in new_cores { now.city.is_within_reach(core.at, number) } {
      now.city.is_nearest_core(now.city.place(number), now.core(number))
    }
  }
}

// The group has one cluster's cores, and whatever they're linked to.
spec fn Group.is_ready(self, stored: Ledger, last_order: Int) -> Bool {
  cluster = stored.city.cluster(@leader())
  can_join(stored, self)
    and (every order in @orders { order <= last_order })
    and (every core in @cores {
      stored.city.is_core(core.number)
        and not stored.is_placed(core.number)
        and stored.city.cluster(core.number) == cluster
    })
    and (every core: ReportNumber {
      if @has_order_of(stored, core) { stored.city.cluster(core) == cluster }
    })
    and every core in @cores {
      every other: ReportNumber {
        if stored.city.are_linked(core.number, other) {
          has_number(@cores, other) or @has_order_of(stored, other)
        }
      }
    }
}

spec fn Group.has_order_of(self, stored: Ledger, core: Int) -> Bool {
  stored.is_placed(core) and has_order(@orders, stored.order(core))
}

spec fn Group.is_apart_from(self, other: Group) -> Bool {
  (every core in @cores { not has_number(other.cores, core.number) })
    and every order in @orders { not has_order(other.orders, order) }
}

// The cores that haven't been placed are in the `waiting` groups.
spec fn is_joining(stored: Ledger, last_order: Int, waiting: SpecMap<Size, Group>) -> Bool {
  stored.is_coherent()
    and stored.has_orders_in_one_piece()
    and stored.has_no_order_above(last_order)
    and (every _, group in waiting { group.is_ready(stored, last_order) })
    and (every a, one in waiting {
      every b, other in waiting { a == b or one.is_apart_from(other) }
    })
    and every core: ReportNumber {
      if stored.city.is_core(core) {
        stored.is_placed(core) or any _, group in waiting { has_number(group.cores, core) }
      }
    }
}

proof fn groups_are_ready(
  stored: Ledger,
  last_order: Int,
  new_cores: [Report],
  links: Links,
  groups: Map<Size, Group>,
) {
  require awaits_cores(stored, new_cores), stored.has_no_order_above(last_order)
  require links.are_sound(stored, new_cores), links.are_complete(stored, new_cores, new_cores.size)
  require are_by_set(links, new_cores, groups)
  claim is_joining(stored, last_order, SpecMap.of(groups))

  prove every set, group in groups { group.is_ready(stored, last_order) } by {
    prove every at, core in new_cores {
      every other: ReportNumber {
        if links.set_of(at) == set and stored.city.are_linked(core.number, other) {
          has_number(group.cores, other) or group.has_order_of(stored, other)
        }
      }
    } by {
      prove links.follow(stored, new_cores, at, other)
      prove groups.get(set) == group
    }
  }
}

proof fn a_join_keeps_the_rules(before: Ledger, now: Ledger, group: Group, made: Int, order: Int) {
  require before.is_coherent(), before.has_orders_in_one_piece(), before.has_no_order_above(made)
  require group.is_ready(before, made), has_order(group.orders, order) or order > made, made >= 0
  require has_joined(before, now, group.orders, group.cores, order)
  claim now.is_coherent(), now.has_orders_in_one_piece(), now.has_only_relabeled(before)
  claim every other: Group {
    if other.is_ready(before, made) and other.is_apart_from(group) { other.is_ready(now, made) }
  }

  prove every number: ReportNumber { now.follows_its_core(number) } by {
    prove before.follows_its_core(number)
  }

  prove every each: OrderNumber { now.is_in_one_piece(each) }
}
