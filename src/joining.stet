// Adds a report. That can only make more cores, so orders are created, grow and merge.
part proofs/joining

import graph
import ./borders
import ./city
import ./density { Membership, OrderNumber, Report, ReportNumber }
import ./grid { Point }
import ./history { Announcement }
import ./ledger { Ledger, has_number }
import ./store { Store }

// New cores that end up in one cluster, and the orders that they reach.
data Group { cores: List<Report> = [], orders: List<OrderNumber> = [] }

// No open report may have this number.
pub fn add(edit db: Store, number: ReportNumber, at: Point) -> List<Announcement> {
  new_cores = count_in(edit db, number, at)
  var announcements = List<Announcement>()
  for group in groups_of(edit db, new_cores) { join(edit db, group, edit announcements) }

  borders.reattach_near(edit db, new_cores.map(core => core.at))
  if not new_cores.any(core => core.number == number) {
    borders.reattach(edit db, db.report(number, at))
  }

  announcements
}

// Stores the report, and adds it to its neighbors' counts. Returns the new cores, by number.
fn count_in(edit db: Store, number: ReportNumber, at: Point) -> List<Report> {
  spec start = old db.stored
  spec is_ready = start.has_right_counts() and not start.city.is_open(number)
  claim if db.reads_agree { old db.reads_agree }
  claim if succeeds and db.reads_agree and is_ready {
    identical(db.stored.city, start.city.with_report(number, at))
      and db.stored.has_right_counts()
      and db.stored.lists_cores_beyond(start.city, result)
      and every other: ReportNumber { db.stored.is_unmoved(start, other) }
  }

  neighbors = db.reports_near(at)
  added = Report { number, at, neighbors: neighbors.size }
  db.put_report(added)
  spec agreed = db.reads_agree
  spec grown = db.stored.city
  proof if agreed and is_ready {
    ledger.a_search_counts_the_crowd(start, at, neighbors)
    city.a_report_adds_to_crowds(start.city, number, at)
  }

  var new_cores = List<Report>()
  if db.density.is_core(added) { new_cores.push(added) }
  for done, before in neighbors {
    invariant db.reads_agree == agreed
    invariant if agreed and is_ready {
      identical(db.stored.city, grown)
        and is_counting_in(start, db.stored, neighbors[done..], new_cores)
    }

    after = Report { ..before, neighbors: before.neighbors + 1 }
    db.put_report(after)
    if db.density.is_core(after) and not db.density.is_core(before) { new_cores.push(after) }
  }

  new_cores.sort_by(core => core.number)
  new_cores
}

// There can be several, since a report that's no core itself can make cores on both sides of it.
// They're in the order of their first cores.
fn groups_of(edit db: Store, new_cores: [Report]) -> List<Group> {
  var positions = Map<ReportNumber, Size>()
  for at, core in new_cores { positions[core.number] = at }

  var links = graph.UnionFind.new(), first_to_reach = Map<OrderNumber, Size>()
  for at, core in new_cores {
    for other in db.reports_near(core.at) {
      if positions.get(other.number) is some(position) {
        _ = links.union(at, position)
      } else if db.density.is_core(other) {
        _ = links.union(at, first_to_reach.get_or_insert(borders.membership_of(other).order, at))
      }
    }
  }

  var groups = Map<Size, Group>()
  for at, core in new_cores {
    groups.get_or_insert(links.find(at), Group {}).cores.push(core)
  }

  for order, at in first_to_reach {
    groups.get_or_insert(links.find(at), Group {}).orders.push(order)
  }

  groups.values()
}

fn join(edit db: Store, group: Group, edit announcements: List<Announcement>) {
  // The order with the most cores stays, so a merger rewrites the smaller ones.
  reached = group.orders.sorted().map(number => db.open_order(number))
  kept = reached.min_by(order => (-order.cores, order.number))?.number
  order = kept else db.new_order_number()
  if kept is none { announcements.push(:created(order)) }

  for other in reached {
    if other.number == order { continue }
    for report in db.members(other.number) {
      db.put_report(Report {
        ..report,
        membership: report.membership.map(was => Membership { ..was, order }),
      })
    }

    announcements.push(:merged(other.number, order))
  }

  for core in group.cores {
    db.put_report(Report { ..core, membership: Membership { order, core: core.number } })
  }
}
