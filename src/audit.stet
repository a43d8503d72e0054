// Checks a whole store: its pages, its clusters against a fresh calculation, its jobs and its log.
import graph
import ./density { Density, OrderNumber, Report, ReportNumber }
import ./grid { Area, Cell, Point }
import ./history { Announcement, ChangeNumber, Entry, Filing, Job, JobNumber, JobState, Target }
import ./pages { Damaged }
import ./store { Order, Store }

pub data Totals { reports: Size, orders: Size, changes: Size }

// Fails with the first thing that's wrong.
pub fn check(edit db: Store) -> Totals {
  db.check_pages()
  db.check_cells()
  (reports, orders) = (db.reports(), db.orders())
  check_clusters(db.density, reports)
  check_orders(edit db, reports, orders)
  replay = replay_log(edit db)
  check_log(edit db, replay, reports, orders)
  check_jobs(edit db, replay)
  Totals { reports: reports.size, orders: orders.size, changes: db.changes_made }
}

fn wrong(what: Str) -> Damaged { Damaged { what } }

fn check_clusters(rule: Density, reports: [Report]) {
  var by_cell = Map<Cell, List<Size>>()
  for at, report in reports {
    by_cell.get_or_insert(rule.grid.cell_of(report.at), []).push(at)
  }

  // Each report is judged by its neighbors' stored values, which are judged in their own turn.
  var links = graph.UnionFind.new()
  for _, positions in by_cell {
    for at in positions {
      report = reports[at]
      near = positions_near(rule, reports, by_cell, report.at)
      if report.neighbors != near.size - 1 {
        fail wrong("report {report.number} has the wrong count of neighbors")
      }

      if rule.is_core(report) {
        if report.membership?.core != report.number { fail misplaced(report) }
        for other in near {
          if rule.is_core(reports[other]) { _ = links.union(at, other) }
        }
      } else {
        core = rule.nearest_core(report.at, near.map(other => reports[other]))
        if report.membership != core?.membership { fail misplaced(report) }
      }
    }
  }

  // A cluster has one order, and an order has one cluster.
  var order_of_cluster = Map<Size, OrderNumber>(), cluster_of_order = Map<OrderNumber, Size>()
  for at, report in reports {
    if rule.is_core(report) and report.membership is some(member) {
      cluster = links.find(at)
      if order_of_cluster.get_or_insert(cluster, member.order) != member.order
          or cluster_of_order.get_or_insert(member.order, cluster) != cluster {
        fail misplaced(report)
      }
    }
  }
}

fn misplaced(report: Report) -> Damaged {
  wrong("report {report.number} isn't where a fresh calculation puts it")
}

fn positions_near(
  rule: Density,
  reports: [Report],
  by_cell: Map<Cell, List<Size>>,
  point: Point,
) -> List<Size> {
  window = rule.grid.around_point(point)
  var near = List<Size>()
  for column in window.low.column..=window.high.column {
    for row in window.low.row..=window.high.row {
      positions = by_cell.get(Cell { column, row }) else continue
      for at in positions {
        if rule.grid.is_near(point, reports[at].at) { near.push(at) }
      }
    }
  }

  near
}

fn check_orders(edit db: Store, reports: [Report], orders: [Order]) {
  by_order =
    reports.filter(each => each.membership is not none).group_by(each => each.membership?.order)
  if by_order.size != orders.size { fail wrong("the list of orders doesn't match the reports") }
  for order in orders {
    members = db.members(order.number)
    if by_order.get(order.number) != members
        or order.reports != members.size
        or order.cores != members.count(each => db.density.is_core(each)) {
      fail wrong("order {order.number} doesn't match its reports")
    }
  }

  if db.count_rows(:members) != orders.sum(order => Int(order.reports)) {
    fail wrong("an order that isn't open has reports")
  }
}

fn replay_log(edit db: Store) -> Replay {
  entries = db.log_after(0)
  if entries.size != db.changes_made { fail wrong("the log isn't complete") }
  var replay = Replay {}
  for at, entry in entries {
    if entry.number != at + 1 or not replay.follow(entry) {
      fail wrong("change {at + 1} doesn't follow from those before it")
    }
  }

  replay
}

// Replaying the log has to give the reports and the orders that there are now.
fn check_log(edit db: Store, replay: Replay, reports: [Report], orders: [Order]) {
  filings = replay.filings
  for number, filing in filings {
    if db.filing(number) != filing { fail wrong("report {number} doesn't match the log") }
  }

  if db.count_rows(:filings) != filings.size {
    fail wrong("a report is on file that the log doesn't have")
  }

  if filings.count((_, filing) => filing.closed_by is none) != reports.size
      or reports.any(
        each => not replay.is_open(each.number) or filings.get(each.number)?.at != each.at
      ) {
    fail wrong("the open reports don't match the log")
  }

  if replay.orders.made != db.orders_made
      or replay.orders.open != Set.of(orders.map(order => order.number)) {
    fail wrong("the open orders don't match the announcements")
  }
}

// It has to give the jobs too, each with the open reports that it was given.
fn check_jobs(edit db: Store, replay: Replay) {
  if db.jobs() != replay.jobs
      or db.count_rows(:areas) != replay.jobs.count((_, job) => job.target is :area(_)) {
    fail wrong("the list of jobs doesn't match the log")
  }

  for job, _ in replay.jobs {
    listed = db.job_list(job)
    if listed != replay.reports_in(job) or listed.any(report => db.assignment(report) != job) {
      fail wrong("job {job} doesn't match its reports")
    }
  }

  if db.count_rows(:job_lists) != replay.assignments.size
      or db.count_rows(:assignments) != replay.assignments.size {
    fail wrong("a report is in a job that the log doesn't have it in")
  }
}

// What the log says so far.
type Replay {
  filings: Map<ReportNumber, Filing> = Map(),
  orders: Announced = Announced {},
  jobs: Map<JobNumber, Job> = Map(),
  given: Map<JobNumber, List<ReportNumber>> = Map(),
  assignments: Map<ReportNumber, JobNumber> = Map(),
}

fn Replay.is_open(self, report: ReportNumber) -> Bool {
  @filings.get(report) is some(filing) and filing.closed_by is none
}

fn Replay.reports_in(self, job: JobNumber) -> List<ReportNumber> {
  given = @given.get(job) else panic("only a known job is asked for")
  given.filter(report => @assignments.get(report) == job)
}

fn Replay.lies_inside(self, job: JobNumber, area: Area) -> Bool {
  @reports_in(job).all(report => @filings.get(report) is some(filing) and area.has(filing.at))
}

// This and the methods that it calls return false if the change can't come next.
fn Replay.follow(edit self, entry: Entry) -> Bool {
  match entry.change {
    :add(number, at) => {
      if @filings.has(number) { return false }
      @filings[number] = Filing { at, added_by: entry.number }
      @follow_orders(entry.announcements)
    }
    :close(number) => @close(number, entry.number) and @follow_orders(entry.announcements)
    :dispatch(job, order) => @orders.open.has(order) and @begin(job, :order(order), entry)
    :sweep(job, area) => @begin(job, :area(area), entry) and @lies_inside(job, area)
    :finish(job) => {
      reports = @end(job, :finished(entry.number)) else return false
      closures = reports.map(report => Announcement.closed(report))
      entry.announcements.starts_with(closures)
        and reports.all(report => @close(report, entry.number))
        and @follow_orders(entry.announcements[closures.size..])
    }
    :cancel(job) => {
      reports = @end(job, :canceled(entry.number)) else return false
      entry.announcements == reports.map(report => Announcement.released(report))
    }
  }
}

fn Replay.follow_orders(edit self, announcements: [Announcement]) -> Bool {
  announcements.all(announcement => @orders.follow(announcement))
}

fn Replay.close(edit self, report: ReportNumber, change: ChangeNumber) -> Bool {
  edit filing = @filings.get(report) else return false
  _ = @assignments.swap_remove(report)
  replace(edit filing.closed_by, change) is none
}

fn Replay.begin(edit self, number: JobNumber, target: Target, entry: Entry) -> Bool {
  if @jobs.has(number) { return false }
  var given = List<ReportNumber>()
  for announcement in entry.announcements {
    :assigned(report) = announcement else return false
    if not @is_open(report) or @assignments.has(report) { return false }
    @assignments[report] = number
    given.push(report)
  }

  @jobs[number] = Job { target, dispatched_by: entry.number }
  @given[number] = given
  not given.is_empty() and given.is_sorted()
}

// Returns the job's open reports, or none if it isn't out.
fn Replay.end(edit self, number: JobNumber, state: JobState) -> List<ReportNumber>? {
  edit job = try @jobs.get(number)
  if replace(edit job.state, state) is not :out { return none }
  reports = @reports_in(number)
  for report in reports { _ = @assignments.swap_remove(report) }
  reports
}

// What someone knows who has read every announcement so far.
type Announced { made: Int = 0, open: Set<OrderNumber> = Set() }

// Returns false if the announcement can't come next.
fn Announced.follow(edit self, announcement: Announcement) -> Bool {
  match announcement {
    :created(order) => @begin(order)
    :divided(order, out_of) => @open.has(out_of) and @begin(order)
    :merged(order, into) => @end(order) and @open.has(into)
    :dissolved(order) => @end(order)
    :assigned(_) | :closed(_) | :released(_) => false
  }
}

fn Announced.begin(edit self, order: OrderNumber) -> Bool {
  @made += 1
  @open.add(order)
  order == @made
}

fn Announced.end(edit self, order: OrderNumber) -> Bool {
  was_open = @open.has(order)
  _ = @open.swap_remove(order)
  was_open
}
