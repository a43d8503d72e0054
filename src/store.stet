// The store's tables, and what their rows mean. Nothing here is durable until `commit`.
import ./density { Density, Membership, OrderNumber, Report, ReportNumber, Threshold }
import ./grid { Area, Cell, Coordinate, Grid, Point, Radius, Window, max_coordinate }
import ./history {
  Announcement, Change, ChangeNumber, Entry, Filing, Job, JobNumber, JobState, Target,
}
import ./ledger { Ledger }
import ./pager { Pager }
import ./pages { Damaged, Page }
import ./roster { Roster }
import ./tree { Tree }

// In each comment, the key comes before the bar. A 0 stands for none.

// 0 | radius, min_neighbors, orders made, changes made
// 1 | the roots of the four tables of jobs
const summary = Tree { root: 1, key_columns: 1, columns: 5 }

// column, row, report | x, y, neighbors, order, core
// These are the grid cell pages. A crowded cell takes several, and quiet cells share one.
const cells = Tree { root: 2, key_columns: 3, columns: 8 }

// order | reports, cores
const orders = Tree { root: 3, key_columns: 1, columns: 3 }

// order, report | x, y
const members = Tree { root: 4, key_columns: 2, columns: 4 }

// report | x, y, added by, closed by
const filings = Tree { root: 5, key_columns: 1, columns: 5 }

// change, line | kind, and up to three values. Line 0 is the change, and the rest announce.
// Each corner of a sweep is packed into one value.
const log = Tree { root: 6, key_columns: 2, columns: 6 }

const trees = [summary, cells, orders, members, filings, log]

// These are made in whichever pages are free: `areas` for a store's first sweep, and the others for
// its first job. A job has either an order or a row in `areas`.
data JobTables {
  jobs: Tree,         // job | order, dispatched by, finished by, canceled by
  lists: Tree,        // job, report
  assignments: Tree,  // report | job
  areas: Tree?,       // job | lowest x and y, highest x and y
}

fn JobTables.at(roots: [Int]) -> JobTables {
  JobTables {
    jobs: Tree { root: roots[0], key_columns: 1, columns: 5 },
    lists: Tree { root: roots[1], key_columns: 2, columns: 2 },
    assignments: Tree { root: roots[2], key_columns: 1, columns: 2 },
    areas: if roots[3] == 0 { none } else { Tree { root: roots[3], key_columns: 1, columns: 5 } },
  }
}

pub data Order { number: OrderNumber, reports: Size = 0, cores: Size = 0 }

pub type Store {
  file: Pager,
  job_tables: JobTables?,
  pub readonly density: Density,
  pub readonly orders_made: Size,
  pub readonly changes_made: Size,

  // For proofs: what has been stored, and whether each read so far has agreed with that.
  pub readonly stored: ProofOnly<Ledger>,
  pub readonly filed: ProofOnly<SpecMap<ReportNumber, Filing>> =
    proof_only(SpecMap<ReportNumber, Filing>()),
  pub readonly roster: ProofOnly<Roster> = proof_only(Roster {}),
  pub readonly reads_agree: ProofOnly<Bool> = proof_only(true),
}
  claim @stored.city.rule == @density
  claim every method {
    if @reads_agree { old @reads_agree }
  }

  // The count that numbers new orders never goes back.
  claim every method { @orders_made >= old @orders_made }

// Whether the orders are the right ones, and the next order's number is one that none of them has.
pub spec fn Store.is_sound(self) -> Bool {
  @stored.matches_fresh_calculation() and @stored.has_no_order_above(@orders_made)
}

pub spec fn Store.has_filed_its_reports(self) -> Bool {
  every number: ReportNumber {
    if @stored.city.is_open(number) { @filed.has(number) }
  }
}

pub spec fn Store.has_sound_jobs(self) -> Bool { @roster.is_sound(@stored.city) }

pub fn create(folder: Path, rule: Density) {
  first_row = [0, rule.grid.radius, rule.min_neighbors, 0, 0]
  pager.create(
    folder,
    trees.map(each => each.page(if each == summary { first_row[..] } else { [] })),
  )
}

// The ledger starts as a new store's. The claims about a change cover a later run too, since they
// hold for any ledger, including the one that the last commit left, and no code can read it.
pub fn open(folder: Path, access: pager.Access, limits: pager.Limits = pager.Limits {}) -> Store {
  claim if succeeds {
    result.is_sound() and result.has_filed_its_reports() and result.has_sound_jobs()
  }

  var file = pager.open(folder, access, limits)
  row = summary.get(edit file, [0]) else fail bad_row("the summary")
  rule = rule_of(row) else fail bad_row("the summary")
  orders_made = Size.of(row[3]) else fail bad_row("the summary")
  changes_made = Size.of(row[4]) else fail bad_row("the summary")
  job_tables = summary.get(edit file, [1]).map(roots => JobTables.at(roots[1..]))
  Store {
    file,
    job_tables,
    density: rule,
    orders_made,
    changes_made,
    stored: proof_only(ledger.empty(rule)),
  }
}

fn rule_of(row: [Int]) -> Density? {
  if row[0] != 0 { return none }
  Density { grid: Grid { radius: try Radius.of(row[1]) }, min_neighbors: try Threshold.of(row[2]) }
}

// Shows the settings. If the store is damaged, it shows them before it fails, so long as the
// summary's one page is readable. They never change, so any copy of that page will do.
pub fn show_settings(folder: Path, show: fn(Density)) {
  var salvaged: Page? = none
  row = {
    var file = pager.open_and_salvage(folder, summary.root, edit salvaged)
    summary.get(edit file, [0]) else fail bad_row("the summary")
  } catch Damaged(damage) {
    if salvaged is some(page)
        and summary.first_row(page) is some(first)
        and rule_of(first) is some(rule) {
      show(rule)
    }

    fail damage
  }

  show(rule_of(row) else fail bad_row("the summary"))
}

fn bad_row(what: Str) -> Damaged { Damaged { what: "the row for {what} is missing or invalid" } }

pub fn Store.commit(edit self) { @file.commit() }
pub fn Store.is_checkpoint_due(self) -> Bool { @file.is_checkpoint_due() }
pub fn Store.checkpoint(edit self) { @file.checkpoint() }

// Reads every page, and checks that each is either free or in its place in one table.
pub fn Store.check_pages(edit self) {
  var seen = @file.free_pages()
  for each in trees { each.check(edit @file, edit seen) }
  if @job_tables is some(tables) {
    for each in [tables.jobs, tables.lists, tables.assignments] {
      each.check(edit @file, edit seen)
    }

    if tables.areas is some(areas) { areas.check(edit @file, edit seen) }
  }

  if seen.size != @file.page_count() - 1 {
    fail Damaged { what: "a page is neither free nor in use" }
  }
}

// How many rows these tables have, including any that no lookup would reach.
pub data RowCounts {
  members: Int = 0,
  filings: Int = 0,
  job_lists: Int = 0,
  assignments: Int = 0,
  areas: Int = 0,
}

// Also checks that each report is under its own cell, where a search will look for it.
pub fn Store.check_rows(edit self) -> RowCounts {
  map = @density.grid
  cells.scan(edit @file, [], [], row => {
    if row != row_of(map, report_of(row)) { fail bad_row("report {row[2]}") }
  })

  var counts = RowCounts {}
  members.scan(edit @file, [], [], _ => counts.members += 1)
  filings.scan(edit @file, [], [], _ => counts.filings += 1)
  if @job_tables is some(tables) {
    tables.lists.scan(edit @file, [], [], _ => counts.job_lists += 1)
    tables.assignments.scan(edit @file, [], [], _ => counts.assignments += 1)
    if tables.areas is some(areas) { areas.scan(edit @file, [], [], _ => counts.areas += 1) }
  }

  counts
}

// Reports

fn point_of(x: Int, y: Int) -> Point? { Point { x: try Coordinate.of(x), y: try Coordinate.of(y) } }

fn try_report_of(row: [Int]) -> Report? {
  var report = Report {
    number: try ReportNumber.of(row[2]),
    at: try point_of(row[3], row[4]),
    neighbors: try Size.of(row[5]),
  }

  if row[6] != 0 {
    report.membership = Membership {
      order: try OrderNumber.of(row[6]),
      core: try ReportNumber.of(row[7]),
    }
  }

  report
}

fn report_of(row: [Int]) -> Report { try_report_of(row) else fail bad_row("report {row[2]}") }

fn row_of(map: Grid, report: Report) -> [Int; 8] {
  Cell { column, row } = map.cell_of(report.at)
  (order, core) = (report.membership?.order else 0, report.membership?.core else 0)
  [column, row, report.number, report.at.x, report.at.y, report.neighbors, order, core]
}

pub proof fn a_report_reads_back(map: Grid, report: Report) {
  claim try_report_of(row_of(map, report)) == report
}

fn Store.key_of(self, number: ReportNumber, at: Point) -> [Int; 3] {
  cell = @density.grid.cell_of(at)
  [cell.column, cell.row, number]
}

// The report has to be open, at this point.
pub fn Store.report(edit self, number: ReportNumber, at: Point) -> Report {
  claim if succeeds and @reads_agree {
    @stored.holds(result) and result.number == number and result.at == at
  }

  row = cells.get(edit @file, @key_of(number, at)) else fail bad_row("report {number}")
  report = report_of(row)
  if report.at != at { fail bad_row("report {number}") }
  @reads_agree = proof_only(@reads_agree and report.number == number and @stored.holds(report))
  report
}

pub fn Store.reports_in(edit self, window: Window) -> List<Report> {
  claim if succeeds and @reads_agree { @stored.lists_window(window, result) }

  var found = List<Report>()
  for column in window.low.column..=window.high.column {
    (low, high) = ([column, window.low.row], [column, window.high.row])
    cells.scan(edit @file, low, high, row => found.push(report_of(row)))
  }

  @reads_agree = proof_only(@reads_agree and @stored.lists_window(window, found))
  found
}

// Includes any report at the point itself.
pub fn Store.reports_near(edit self, point: Point) -> List<Report> {
  // It finds each report within reach once, and no other.
  claim if succeeds and @reads_agree { @stored.lists_reach(point, result) }

  map = @density.grid
  var found = @reports_in(map.around_point(point))
  prove every number: ReportNumber {
    if @stored.city.is_within_reach(point, number) {
      grid.covers(map.around_point(point), @stored.city.cell(number))
    }
  } by {
    grid.no_neighbor_is_outside_the_window(map, point, @stored.city.place(number))
  }

  found.retain(report => map.is_near(point, report.at))
  found
}

// Returns the area's open reports, in no useful order.
pub fn Store.reports_inside(edit self, area: Area) -> List<Report> {
  claim if succeeds and @reads_agree { @stored.lists_area(area, result) }

  // This is one scan, and not one for each column as in `reports_in`, since an area can be two
  // billion columns wide. So it also passes the other rows of those columns.
  window = @density.grid.cells_under(area)
  var found = List<Report>()
  cells.scan(edit @file, [window.low.column], [window.high.column], row => {
    if window.low.row <= row[1] <= window.high.row { found.push(report_of(row)) }
  })

  @reads_agree = proof_only(@reads_agree and @stored.lists_window(window, found))
  prove every number: ReportNumber {
    if @stored.city.is_inside(area, number) { grid.covers(window, @stored.city.cell(number)) }
  } by {
    grid.no_point_is_outside_its_areas_window(@density.grid, area, @stored.city.place(number))
  }

  found.retain(report => area.has(report.at))
  found
}

// Returns every open report, by number.
pub fn Store.reports(edit self) -> List<Report> {
  var found = List<Report>()
  cells.scan(edit @file, [], [], row => found.push(report_of(row)))
  found.sort_by_int(report => report.number)
  found
}

// Adds or replaces the report, and keeps the work orders' lists and totals in step with it.
pub fn Store.put_report(edit self, report: Report) {
  claim identical(@stored, (old @stored).with_report(report))

  @stored = proof_only(@stored.with_report(report))
  row = row_of(@density.grid, report)
  before = cells.get(edit @file, row[..cells.key_columns]).map(old_row => report_of(old_row))
  cells.put(edit @file, row)
  if before?.membership == report.membership { return }
  if before is some(earlier) { @leave_order(earlier) }
  @enter_order(report)
}

pub fn Store.remove_report(edit self, number: ReportNumber, at: Point) -> Report {
  claim if succeeds { identical(@stored, (old @stored).without(number)) }
  claim if succeeds and @reads_agree {
    (old @stored).holds(result) and result.number == number and result.at == at
  }

  report = @report(number, at)
  @stored = proof_only(@stored.without(number))
  cells.remove(edit @file, @key_of(number, at))
  @leave_order(report)
  report
}

// Work orders. Each has a row for as long as it has a report.

fn Store.enter_order(edit self, report: Report) {
  Membership { order: number, core } = report.membership else return
  order = @order(number) else Order { number }
  orders.put(edit @file, [number, order.reports + 1, order.cores + Int(core == report.number)])
  members.put(edit @file, [number, report.number, report.at.x, report.at.y])
}

fn Store.leave_order(edit self, report: Report) {
  Membership { order: number, core } = report.membership else return
  order = @open_order(number)
  members.remove(edit @file, [number, report.number])
  if order.reports == 1 {
    orders.remove(edit @file, [number])
  } else {
    orders.put(edit @file, [number, order.reports - 1, order.cores - Int(core == report.number)])
  }
}

fn order_of(number: Int, row: [Int]) -> Order {
  if number < 1 or not 0 <= row[2] <= row[1] <= 1 << 48 { fail bad_row("order {number}") }
  Order { number, reports: row[1], cores: row[2] }
}

pub fn Store.order(edit self, number: OrderNumber) -> Order? {
  order_of(number, try orders.get(edit @file, [number]))
}

// For an order that some report belongs to.
pub fn Store.open_order(edit self, number: OrderNumber) -> Order {
  claim if succeeds { result.number == number }

  @order(number) else fail bad_row("order {number}")
}

pub fn Store.orders(edit self) -> List<Order> {
  var found = List<Order>()
  orders.scan(edit @file, [], [], row => found.push(order_of(row[0], row)))
  found
}

// Returns the order's reports, by number.
pub fn Store.members(edit self, order: OrderNumber) -> List<Report> {
  claim identical(@stored, old @stored)
  claim if succeeds and @reads_agree { @stored.lists_order(order, result) }

  var places = List<(ReportNumber, Point)>()
  members.scan(edit @file, [order], [order], row => {
    number = ReportNumber.of(row[1]) else fail bad_row("order {order}")
    places.push((number, point_of(row[2], row[3]) else fail bad_row("order {order}")))
  })

  found = places.map(((number, at)) => @report(number, at))
  @reads_agree = proof_only(@reads_agree and @stored.lists_order(order, found))
  found
}

pub fn Store.new_order_number(edit self) -> OrderNumber {
  claim if succeeds { result == old @orders_made + 1 and @orders_made == result }

  @orders_made += 1
  @put_summary()
  @orders_made
}

fn Store.put_summary(edit self) {
  summary.put(edit @file, [
    0,
    @density.grid.radius,
    @density.min_neighbors,
    @orders_made,
    @changes_made,
  ])
}

// Filings

fn try_filing_of(row: [Int]) -> Filing? {
  var filing = Filing { at: try point_of(row[1], row[2]), added_by: try ChangeNumber.of(row[3]) }
  if row[4] != 0 { filing.closed_by = try ChangeNumber.of(row[4]) }
  filing
}

pub fn Store.filing(edit self, number: ReportNumber) -> Filing? {
  claim if succeeds and @reads_agree { result == @filed.get(number) }

  found = filings.get(edit @file, [number])
    .map(row => try_filing_of(row) else fail bad_row("report {number}"))
  @reads_agree = proof_only(@reads_agree and found == @filed.get(number))
  found
}

// For a report that has to be open, as those in a job are.
pub fn Store.open_filing(edit self, number: ReportNumber) -> Filing {
  claim if succeeds and @reads_agree { @filed.get(number) == result and result.closed_by is none }

  filing = @filing(number) else fail bad_row("report {number}")
  if filing.closed_by is not none { fail bad_row("report {number}") }
  filing
}

pub fn Store.put_filing(edit self, number: ReportNumber, filing: Filing) {
  claim identical(@filed, (old @filed).with_entry(number, filing))

  @filed = proof_only(@filed.with_entry(number, filing))
  filings.put(edit @file, [
    number,
    filing.at.x,
    filing.at.y,
    filing.added_by,
    filing.closed_by else 0,
  ])
}

// Jobs. A report is on a job's list, and assigned to it, only while it's open and the job is out.

fn Store.job_tables_to_write(edit self) -> JobTables {
  if @job_tables is some(tables) { return tables }
  roots = List.filled_by(3, _ => tree.plant(edit @file))
  @file.raise_version(pager.version_with_jobs)
  @put_job_roots([roots[0], roots[1], roots[2], 0])
}

fn Store.areas_to_write(edit self) -> Tree {
  JobTables { jobs, lists, assignments, areas } = @job_tables_to_write()
  if areas is some(made) { return made }
  root = tree.plant(edit @file)
  @file.raise_version(pager.version_with_sweeps)
  @put_job_roots([jobs.root, lists.root, assignments.root, root]).areas else panic("it has a root")
}

fn Store.put_job_roots(edit self, roots: [Int; 4]) -> JobTables {
  summary.put(edit @file, [1, roots[0], roots[1], roots[2], roots[3]])
  tables = JobTables.at(roots)
  @job_tables = tables
  tables
}

fn Store.target_of(edit self, job_row: [Int]) -> Target? {
  if job_row[1] != 0 { return :order(try OrderNumber.of(job_row[1])) }
  areas = try @job_tables?.areas
  row = try areas.get(edit @file, job_row[..1])
  :area(try Area.between(try point_of(row[1], row[2]), try point_of(row[3], row[4])))
}

fn Store.try_job_of(edit self, row: [Int]) -> Job? {
  state: JobState = match (row[3], row[4]) {
    (0, 0) => :out
    (change, 0) => :finished(try ChangeNumber.of(change))
    (0, change) => :canceled(try ChangeNumber.of(change))
    else => return none
  }

  Job { target: try @target_of(row), dispatched_by: try ChangeNumber.of(row[2]), state }
}

fn Store.job_of(edit self, row: [Int]) -> Job { @try_job_of(row) else fail bad_row("job {row[0]}") }

pub fn Store.job(edit self, number: JobNumber) -> Job? {
  claim if succeeds and @reads_agree { result == @roster.jobs.get(number) }

  var found: Job? = none
  if @job_tables is some(tables) {
    found = tables.jobs.get(edit @file, [number]).map(row => @job_of(row))
  }

  @reads_agree = proof_only(@reads_agree and found == @roster.jobs.get(number))
  found
}

// Returns every job that there has been, by number.
pub fn Store.jobs(edit self) -> Map<JobNumber, Job> {
  var found = Map<JobNumber, Job>()
  tables = @job_tables else return found
  var rows = List<List<Int>>()
  tables.jobs.scan(edit @file, [], [], row => rows.push(copy row))
  for row in rows {
    number = JobNumber.of(row[0]) else fail bad_row("job {row[0]}")
    found[number] = @job_of(row)
  }

  found
}

pub fn Store.put_job(edit self, number: JobNumber, job: Job) {
  claim identical(@roster, (old @roster).with_job(number, job))

  @roster = proof_only(@roster.with_job(number, job))
  order: Int = match job.target {
    :order(sent_to) => sent_to
    :area(Area { low, high }) => {
      areas = @areas_to_write()
      areas.put(edit @file, [number, low.x, low.y, high.x, high.y])
      0
    }
  }

  tables = @job_tables_to_write()
  tables.jobs.put(edit @file, match job.state {
    :out => [number, order, job.dispatched_by, 0, 0]
    :finished(change) => [number, order, job.dispatched_by, change, 0]
    :canceled(change) => [number, order, job.dispatched_by, 0, change]
  })
}

// Returns the numbers on the job's list, lowest first.
pub fn Store.job_list(edit self, job: JobNumber) -> List<ReportNumber> {
  claim if succeeds and @reads_agree { @roster.lists_job(job, result) }

  var found = List<ReportNumber>()
  if @job_tables is some(tables) {
    tables.lists.scan(edit @file, [job], [job], row => {
      found.push(ReportNumber.of(row[1]) else fail bad_row("job {job}"))
    })
  }

  @reads_agree = proof_only(@reads_agree and @roster.lists_job(job, found))
  found
}

// Returns the job that the report is in, if there is one.
pub fn Store.assignment(edit self, report: ReportNumber) -> JobNumber? {
  claim if succeeds and @reads_agree { result == @roster.assignments.get(report) }

  var found: JobNumber? = none
  if @job_tables is some(tables) {
    found = tables.assignments.get(edit @file, [report])
      .map(row => JobNumber.of(row[1]) else fail bad_row("report {report}"))
  }

  @reads_agree = proof_only(@reads_agree and found == @roster.assignments.get(report))
  found
}

// The report has to be free.
pub fn Store.assign(edit self, job: JobNumber, report: ReportNumber) {
  claim identical(@roster, (old @roster).with_report(job, report))

  @roster = proof_only(@roster.with_report(job, report))
  tables = @job_tables_to_write()
  tables.lists.put(edit @file, [job, report])
  tables.assignments.put(edit @file, [report, job])
}

// The report has to be in this job.
pub fn Store.unassign(edit self, job: JobNumber, report: ReportNumber) {
  claim identical(@roster, (old @roster).without(job, report))

  @roster = proof_only(@roster.without(job, report))
  tables = @job_tables_to_write()
  tables.lists.remove(edit @file, [job, report])
  tables.assignments.remove(edit @file, [report])
}

// The log

const map_side = 2 * max_coordinate + 1

fn pack(point: Point) -> Int {
  (point.x + max_coordinate) * map_side + (point.y + max_coordinate)
}

fn unpack(packed: Int) -> Point? {
  point_of(packed.floor_div(map_side) - max_coordinate, packed.floor_mod(map_side) - max_coordinate)
}

pub proof fn a_corner_reads_back(point: Point) { claim unpack(pack(point)) == point }

pub fn Store.append_to_log(edit self, change: Change, announcements: [Announcement]) -> Entry {
  claim if succeeds {
    result.number == old @changes_made + 1 and @changes_made == result.number
  }

  @changes_made += 1
  @put_summary()
  number = @changes_made
  log.put(edit @file, match change {
    :add(report, at) => [number, 0, 1, report, at.x, at.y]
    :close(report) => [number, 0, 2, report, 0, 0]
    :dispatch(job, order) => [number, 0, 7, job, order, 0]
    :sweep(job, area) => [number, 0, 13, job, pack(area.low), pack(area.high)]
    :finish(job) => [number, 0, 9, job, 0, 0]
    :cancel(job) => [number, 0, 11, job, 0, 0]
  })

  for at, announcement in announcements {
    log.put(edit @file, match announcement {
      :created(order) => [number, at + 1, 3, order, 0, 0]
      :merged(order, into) => [number, at + 1, 4, order, into, 0]
      :divided(order, out_of) => [number, at + 1, 5, order, out_of, 0]
      :dissolved(order) => [number, at + 1, 6, order, 0, 0]
      :assigned(report) => [number, at + 1, 8, report, 0, 0]
      :closed(report) => [number, at + 1, 10, report, 0, 0]
      :released(report) => [number, at + 1, 12, report, 0, 0]
    })
  }

  Entry { number, change, announcements }
}

fn change_of(row: [Int]) -> Change? {
  match row[2] {
    1 => :add(try ReportNumber.of(row[3]), try point_of(row[4], row[5]))
    2 => :close(try ReportNumber.of(row[3]))
    7 => :dispatch(try JobNumber.of(row[3]), try OrderNumber.of(row[4]))
    9 => :finish(try JobNumber.of(row[3]))
    11 => :cancel(try JobNumber.of(row[3]))
    13 => :sweep(try JobNumber.of(row[3]), try Area.between(try unpack(row[4]), try unpack(row[5])))
    else => none
  }
}

fn announcement_of(row: [Int]) -> Announcement? {
  match row[2] {
    3 => :created(try OrderNumber.of(row[3]))
    4 => :merged(try OrderNumber.of(row[3]), try OrderNumber.of(row[4]))
    5 => :divided(try OrderNumber.of(row[3]), try OrderNumber.of(row[4]))
    6 => :dissolved(try OrderNumber.of(row[3]))
    8 => :assigned(try ReportNumber.of(row[3]))
    10 => :closed(try ReportNumber.of(row[3]))
    12 => :released(try ReportNumber.of(row[3]))
    else => none
  }
}

// Visits the changes that came after this many. Only the start of the next change, or the end of
// the log, shows that a change is whole. So the one just before any damage isn't visited.
pub fn Store.scan_log(edit self, count: Int, visit: fn(Entry)) {
  // An empty answer says that the caller is up to date, so it can't be given to one who's ahead.
  proved require 0 <= count <= @changes_made

  if count == @changes_made { return }
  var latest: Entry? = none
  log.scan(edit @file, [count + 1], [], row => {
    number = ChangeNumber.of(row[0]) else fail bad_row("change {row[0]}")
    if row[1] == 0 {
      next = Entry { number, change: change_of(row) else fail bad_row("change {number}") }
      if replace(edit latest, next) is some(whole) { visit(whole) }
    } else if edit latest is some(entry) and entry.number == number {
      entry.announcements.push(announcement_of(row) else fail bad_row("change {number}"))
    } else {
      fail bad_row("change {number}")
    }
  })

  if latest is some(whole) { visit(whole) }
}

pub fn Store.log_after(edit self, count: Int) -> List<Entry> {
  proved require 0 <= count <= @changes_made

  var entries = List<Entry>()
  @scan_log(count, entry => entries.push(entry))
  entries
}
