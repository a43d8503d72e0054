// Adds a report. That can only make more cores, so orders are created, grow and merge.
import graph
import ./borders
import ./density { Membership, OrderNumber, Report, ReportNumber }
import ./grid { Point }
import ./history { Announcement }
import ./store { Store }

// New cores that end up in one cluster, and the orders that they reach.
data Group { cores: List<Report> = [], orders: List<OrderNumber> = [] }

// No open report may have this number.
pub fn add(edit db: Store, number: ReportNumber, at: Point) -> List<Announcement> {
  neighbors = db.reports_near(at)
  added = Report { number, at, neighbors: neighbors.size }
  db.put_report(added)

  var new_cores = List<Report>()
  if db.density.is_core(added) { new_cores.push(added) }
  for before in neighbors {
    after = Report { ..before, neighbors: before.neighbors + 1 }
    db.put_report(after)
    if db.density.is_core(after) and not db.density.is_core(before) { new_cores.push(after) }
  }

  new_cores.sort_by(core => core.number)
  var announcements = List<Announcement>()
  for group in groups_of(edit db, new_cores) { join(edit db, group, edit announcements) }

  borders.reattach_near(edit db, new_cores.map(core => core.at))
  if not db.density.is_core(added) { borders.reattach(edit db, db.report(number, at)) }
  announcements
}

// There can be several, since a report that's no core itself can make cores on both sides of it.
// They're in the order of their first cores.
fn groups_of(edit db: Store, new_cores: [Report]) -> List<Group> {
  var positions = Map<ReportNumber, Size>()
  for at, core in new_cores { positions[core.number] = at }

  var links = graph.UnionFind.new(), first_to_reach = Map<OrderNumber, Size>()
  for at, core in new_cores {
    for other in db.reports_near(core.at) {
      if positions.get(other.number) is some(position) {
        _ = links.union(at, position)
      } else if db.density.is_core(other) {
        _ = links.union(at, first_to_reach.get_or_insert(borders.membership_of(other).order, at))
      }
    }
  }

  var groups = Map<Size, Group>()
  for at, core in new_cores {
    groups.get_or_insert(links.find(at), Group {}).cores.push(core)
  }

  for order, at in first_to_reach {
    groups.get_or_insert(links.find(at), Group {}).orders.push(order)
  }

  groups.values()
}

fn join(edit db: Store, group: Group, edit announcements: List<Announcement>) {
  // The order with the most cores stays, so a merger rewrites the smaller ones.
  reached = group.orders.sorted().map(number => db.open_order(number))
  kept = reached.min_by(order => (-order.cores, order.number))?.number
  order = kept else db.new_order_number()
  if kept is none { announcements.push(:created(order)) }

  for other in reached {
    if other.number == order { continue }
    for report in db.members(other.number) {
      db.put_report(Report {
        ..report,
        membership: report.membership.map(was => Membership { ..was, order }),
      })
    }

    announcements.push(:merged(other.number, order))
  }

  for core in group.cores {
    db.put_report(Report { ..core, membership: Membership { order, core: core.number } })
  }
}
