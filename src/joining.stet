// Adds a report. That can only make more cores, so orders are created, grow and merge.
part proofs/joining

import graph
import ./borders
import ./city
import ./density { Membership, OrderNumber, Report, ReportNumber }
import ./grid { Point }
import ./history { Announcement }
import ./ledger { Ledger, has_number }
import ./store { Store }

// New cores that end up in one cluster, and the orders that they reach.
data Group { cores: List<Report> = [], orders: List<OrderNumber> = [] }

// Sets of new cores, by their positions in a list, and the first of those that reaches each order.
data Links {
  sets: graph.UnionFind = graph.UnionFind.new(),
  first_to_reach: Map<OrderNumber, Size> = Map(),
}

// No open report may have this number.
pub fn add(edit db: Store, number: ReportNumber, at: Point) -> List<Announcement> {
  spec start = old db.stored
  spec is_ready = (old db).is_sound() and not start.city.is_open(number)
  claim if db.reads_agree { old db.reads_agree }
  claim if succeeds and db.reads_agree and is_ready {
    identical(db.stored.city, start.city.with_report(number, at)) and db.is_sound()
  }

  new_cores = count_in(edit db, number, at)
  spec counted = db.stored
  proof if db.reads_agree and is_ready {
    counting_leaves_new_cores(start, counted, number, at, new_cores)
  }

  announcements = place(edit db, new_cores)
  spec placed = db.stored
  points = new_cores.map(core => core.at)
  borders.reattach_near(edit db, points)
  if not new_cores.any(core => core.number == number) {
    borders.reattach(edit db, db.report(number, at))
  }

  proof if db.reads_agree and is_ready {
    ledger.reattaching_finishes(placed, db.stored, points, number)
  }

  announcements
}

// Stores the report, and adds it to its neighbors' counts. Returns the new cores, by number.
fn count_in(edit db: Store, number: ReportNumber, at: Point) -> List<Report> {
  spec start = old db.stored
  spec is_ready = start.has_right_counts() and not start.city.is_open(number)
  claim if db.reads_agree { old db.reads_agree }
  claim if succeeds and db.reads_agree and is_ready {
    identical(db.stored.city, start.city.with_report(number, at))
      and db.stored.has_right_counts()
      and db.stored.lists_cores_beyond(start.city, result)
      and every other: ReportNumber { db.stored.is_unmoved(start, other) }
  }

  neighbors = db.reports_near(at)
  added = Report { number, at, neighbors: neighbors.size }
  db.put_report(added)
  spec agreed = db.reads_agree
  spec grown = db.stored.city
  proof if agreed and is_ready {
    ledger.a_search_counts_the_crowd(start, at, neighbors)
    city.a_report_adds_to_crowds(start.city, number, at)
  }

  var new_cores = List<Report>()
  if db.density.is_core(added) { new_cores.push(added) }
  for done, before in neighbors {
    invariant db.reads_agree == agreed
    invariant if agreed and is_ready {
      identical(db.stored.city, grown)
        and is_counting_in(start, db.stored, neighbors[done..], new_cores)
    }

    after = Report { ..before, neighbors: before.neighbors + 1 }
    db.put_report(after)
    if db.density.is_core(after) and not db.density.is_core(before) { new_cores.push(after) }
  }

  new_cores.sort_by(core => core.number)
  new_cores
}

// Gives each new core its order.
fn place(edit db: Store, new_cores: [Report]) -> List<Announcement> {
  spec start = old db.stored
  spec is_ready = awaits_cores(start, new_cores) and start.has_no_order_above(old db.orders_made)
  claim if db.reads_agree { old db.reads_agree }
  claim if succeeds and db.reads_agree and is_ready {
    db.stored.has_only_relabeled(start)
      and db.stored.has_settled_cores()
      and db.stored.has_no_order_above(db.orders_made)
  }

  links = links_of(edit db, new_cores)
  groups = groups_of(new_cores, links)
  spec agreed = db.reads_agree
  proof if agreed and is_ready {
    groups_are_ready(start, db.orders_made, new_cores, links, groups)
  }

  var announcements = List<Announcement>()
  for _, group in groups {
    invariant if db.reads_agree { agreed }
    invariant if db.reads_agree and is_ready {
      db.stored.has_only_relabeled(start) and is_joining(db.stored, db.orders_made, _rest)
    }

    spec before = db.stored
    spec made = db.orders_made
    join(edit db, group, edit announcements)
    proof if db.reads_agree and is_ready {
      a_join_keeps_the_rules(before, db.stored, group, made, db.stored.order(group.leader()))
    }
  }

  announcements
}

// Puts new cores in one set if they're neighbors, or reach the same order.
fn links_of(edit db: Store, new_cores: [Report]) -> Links {
  spec stored = old db.stored
  claim identical(db.stored, stored), db.orders_made == old db.orders_made
  claim if db.reads_agree { old db.reads_agree }
  claim if succeeds and db.reads_agree and awaits_cores(stored, new_cores) {
    result.are_sound(stored, new_cores) and result.are_complete(stored, new_cores, new_cores.size)
  }

  var positions = Map<ReportNumber, Size>()
  for at, core in new_cores {
    invariant every number, position in positions {
      position < at and new_cores[position].number == number
    }

    invariant every earlier in 0..at { positions.has(new_cores[earlier].number) }

    positions[core.number] = at
  }

  var links = Links {}
  for at, core in new_cores {
    invariant if db.reads_agree and awaits_cores(stored, new_cores) {
      links.are_sound(stored, new_cores) and links.are_complete(stored, new_cores, at)
    }

    near = db.reports_near(core.at)
    for done, other in near {
      invariant if db.reads_agree and awaits_cores(stored, new_cores) {
        links.are_sound(stored, new_cores)
          and links.are_complete(stored, new_cores, at)
          and every seen in near[..done] { links.follow(stored, new_cores, at, seen.number) }
      }

      proof if db.reads_agree and awaits_cores(stored, new_cores) {
        a_link_is_sound(stored, new_cores, links, at, other)
      }

      if positions.get(other.number) is some(position) {
        _ = links.sets.union(at, position)
      } else if db.density.is_core(other) {
        first = links.first_to_reach.get_or_insert(borders.membership_of(other).order, at)
        _ = links.sets.union(at, first)
      }
    }
  }

  links
}

// There can be several, since a report that's no core itself can make cores on both sides of it.
// They're in the order of their first cores.
fn groups_of(new_cores: [Report], links: Links) -> Map<Size, Group> {
  claim if every _, at in links.first_to_reach { at < new_cores.size } {
    are_by_set(links, new_cores, result)
  }

  var sets = copy links.sets, groups = Map<Size, Group>()
  for at, core in new_cores {
    invariant every k: Size { sets.smallest_in_set(k) == links.set_of(k) }
    invariant every set, group in groups { group.is_of_set(links, new_cores, set) }
    invariant every done in 0..at {
      groups.get(links.set_of(done)) is some(group) and group.cores.has(new_cores[done])
    }

    groups.get_or_insert(sets.find(at), Group {}).cores.push(core)
  }

  for order, at in links.first_to_reach {
    invariant every k: Size { sets.smallest_in_set(k) == links.set_of(k) }
    invariant if every _, first in links.first_to_reach { first < new_cores.size } {
      every set, group in groups { group.is_of_set(links, new_cores, set) }
    }

    invariant every done in 0..new_cores.size {
      groups.get(links.set_of(done)) is some(group) and group.cores.has(new_cores[done])
    }

    invariant every done, first in links.first_to_reach {
      _rest.has(done) or (groups.get(links.set_of(first)) is some(group) and group.orders.has(done))
    }

    groups.get_or_insert(sets.find(at), Group {}).orders.push(order)
  }

  groups
}

fn join(edit db: Store, group: Group, edit announcements: List<Announcement>) {
  spec start = old db.stored
  claim if db.reads_agree { old db.reads_agree }
  claim if succeeds { db.orders_made >= old db.orders_made }
  claim if succeeds and db.reads_agree and can_join(start, group) {
    joined = db.stored.order(group.leader())
    (has_order(group.orders, joined) or old db.orders_made < joined <= db.orders_made)
      and has_joined(start, db.stored, group.orders, group.cores, joined)
  }

  // The order with the most cores stays, so a merger rewrites the smaller ones.
  numbers = group.orders.sorted()
  reached = numbers.map(number => db.open_order(number))
  kept = reached.min_by(order => (-order.cores, order.number))?.number
  order = kept else db.new_order_number()
  if kept is none { announcements.push(:created(order)) }

  spec agreed = db.reads_agree
  for done, other in numbers {
    invariant if db.reads_agree {
      agreed and has_joined(start, db.stored, numbers[..done], [], order)
    }

    if other == order { continue }
    move_order(edit db, other, order)
    announcements.push(:merged(other, order))
  }

  spec merged = db.reads_agree
  for done, core in group.cores {
    invariant if merged and can_join(start, group) {
      has_joined(start, db.stored, group.orders, group.cores[..done], order)
    }

    db.put_report(Report { ..core, membership: Membership { order, core: core.number } })
  }

  prove if merged {
    has_order(group.orders, order) or old db.orders_made < order <= db.orders_made
  }
}

fn move_order(edit db: Store, from: OrderNumber, order: OrderNumber) {
  spec start = old db.stored
  claim if db.reads_agree { old db.reads_agree }
  claim if succeeds and db.reads_agree { has_joined(start, db.stored, [from], [], order) }

  members = db.members(from)
  spec agreed = db.reads_agree
  for done, report in members {
    invariant if agreed {
      db.stored.has_reports_of(start) and every number: ReportNumber {
        db.stored.core(number) == start.core(number)
          and db.stored.order(number)
            == if has_number(members[..done], number) { order } else { start.order(number) }
      }
    }

    db.put_report(Report {
      ..report,
      membership: report.membership.map(was => Membership { ..was, order }),
    })
  }
}
