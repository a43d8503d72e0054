// Checks a whole store: its pages, its clusters against a fresh calculation, and its log.
import graph
import ./density { Density, OrderNumber, Report, ReportNumber }
import ./grid { Cell, Point }
import ./history { Announcement, Filing }
import ./pages { Damaged }
import ./store { Order, Store }

pub data Totals { reports: Size, orders: Size, changes: Size }

// Fails with the first thing that's wrong.
pub fn check(edit db: Store) -> Totals {
  db.check_pages()
  (rows, reports, orders) = (db.check_rows(), db.reports(), db.orders())
  check_clusters(db.density, reports)
  check_orders(edit db, reports, orders, rows.members)
  check_log(edit db, reports, orders, rows.filings)
  Totals { reports: reports.size, orders: orders.size, changes: db.changes_made }
}

fn wrong(what: Str) -> Damaged { Damaged { what } }

fn check_clusters(rule: Density, reports: [Report]) {
  var by_cell = Map<Cell, List<Size>>()
  for at, report in reports {
    by_cell.get_or_insert(rule.grid.cell_of(report.at), []).push(at)
  }

  // Each report is judged by its neighbors' stored values, which are judged in their own turn.
  var links = graph.UnionFind.new()
  for _, positions in by_cell {
    for at in positions {
      report = reports[at]
      near = positions_near(rule, reports, by_cell, report.at)
      if report.neighbors != near.size - 1 {
        fail wrong("report {report.number} has the wrong count of neighbors")
      }

      if rule.is_core(report) {
        if report.membership?.core != report.number { fail misplaced(report) }
        for other in near {
          if rule.is_core(reports[other]) { _ = links.union(at, other) }
        }
      } else {
        core = rule.nearest_core(report.at, near.map(other => reports[other]))
        if report.membership != core?.membership { fail misplaced(report) }
      }
    }
  }

  // A cluster has one order, and an order has one cluster.
  var order_of_cluster = Map<Size, OrderNumber>(), cluster_of_order = Map<OrderNumber, Size>()
  for at, report in reports {
    if rule.is_core(report) and report.membership is some(member) {
      cluster = links.find(at)
      if order_of_cluster.get_or_insert(cluster, member.order) != member.order
          or cluster_of_order.get_or_insert(member.order, cluster) != cluster {
        fail misplaced(report)
      }
    }
  }
}

fn misplaced(report: Report) -> Damaged {
  wrong("report {report.number} isn't where a fresh calculation puts it")
}

fn positions_near(
  rule: Density,
  reports: [Report],
  by_cell: Map<Cell, List<Size>>,
  point: Point,
) -> List<Size> {
  window = rule.grid.around_point(point)
  var near = List<Size>()
  for column in window.low.column..=window.high.column {
    for row in window.low.row..=window.high.row {
      positions = by_cell.get(Cell { column, row }) else continue
      for at in positions {
        if rule.grid.is_near(point, reports[at].at) { near.push(at) }
      }
    }
  }

  near
}

fn check_orders(edit db: Store, reports: [Report], orders: [Order], member_rows: Int) {
  by_order =
    reports.filter(each => each.membership is not none).group_by(each => each.membership?.order)
  if by_order.size != orders.size { fail wrong("the list of orders doesn't match the reports") }
  for order in orders {
    members = db.members(order.number)
    if by_order.get(order.number) != members
        or order.reports != members.size
        or order.cores != members.count(each => db.density.is_core(each)) {
      fail wrong("order {order.number} doesn't match its reports")
    }
  }

  if member_rows != orders.sum(order => Int(order.reports)) {
    fail wrong("an order that isn't open has reports")
  }
}

// Replaying the log has to give the reports and the orders that there are now.
fn check_log(edit db: Store, reports: [Report], orders: [Order], filing_rows: Int) {
  entries = db.log_after(0)
  if entries.size != db.changes_made { fail wrong("the log isn't complete") }
  var filings = Map<ReportNumber, Filing>(), announced = Announced {}
  for at, entry in entries {
    impossible = Damaged { what: "change {at + 1} doesn't follow from those before it" }
    if entry.number != at + 1 { fail impossible }
    match entry.change {
      :add(number, point) => {
        if filings.has(number) { fail impossible }
        filings[number] = Filing { at: point, added_by: entry.number }
      }
      :close(number) => {
        edit filing = filings.get(number) else fail impossible
        if replace(edit filing.closed_by, entry.number) is not none { fail impossible }
      }
    }

    for announcement in entry.announcements {
      if not announced.follow(announcement) { fail impossible }
    }
  }

  for number, filing in filings {
    if db.filing(number) != filing { fail wrong("report {number} doesn't match the log") }
  }

  if filing_rows != filings.size { fail wrong("a report is on file that the log doesn't have") }
  filings.retain((_, filing) => filing.closed_by is none)
  if filings.size != reports.size or reports.any(each => filings.get(each.number)?.at != each.at) {
    fail wrong("the open reports don't match the log")
  }

  if announced.made != db.orders_made
      or announced.open != Set.of(orders.map(order => order.number)) {
    fail wrong("the open orders don't match the announcements")
  }
}

// What someone knows who has read every announcement so far.
type Announced { made: Int = 0, open: Set<OrderNumber> = Set() }

// Returns false if the announcement can't come next.
fn Announced.follow(edit self, announcement: Announcement) -> Bool {
  match announcement {
    :created(order) => @begin(order)
    :divided(order, out_of) => @open.has(out_of) and @begin(order)
    :merged(order, into) => @end(order) and @open.has(into)
    :dissolved(order) => @end(order)
  }
}

fn Announced.begin(edit self, order: OrderNumber) -> Bool {
  @made += 1
  @open.add(order)
  order == @made
}

fn Announced.end(edit self, order: OrderNumber) -> Bool {
  was_open = @open.has(order)
  _ = @open.swap_remove(order)
  was_open
}
