// The open reports, filed by where they are.
part of store

// column, row, report | x, y, neighbors, order, core
// These are the grid cell pages. A crowded cell takes several, and quiet cells share one.
const cells = Tree { root: 2, key_columns: 3, columns: 8 }

fn try_report_of(row: [Int]) -> Report? {
  var report = Report {
    number: try ReportNumber.of(row[2]),
    at: try point_of(row[3], row[4]),
    neighbors: try Size.of(row[5]),
  }

  if row[6] != 0 {
    report.membership = Membership {
      order: try OrderNumber.of(row[6]),
      core: try ReportNumber.of(row[7]),
    }
  }

  report
}

fn report_of(row: [Int]) -> Report { try_report_of(row) else fail bad_row("report {row[2]}") }

fn row_of(map: Grid, report: Report) -> [Int; 8] {
  Cell { column, row } = map.cell_of(report.at)
  (order, core) = (report.membership?.order else 0, report.membership?.core else 0)
  [column, row, report.number, report.at.x, report.at.y, report.neighbors, order, core]
}

pub proof fn a_report_reads_back(map: Grid, report: Report) {
  claim try_report_of(row_of(map, report)) == report
}

fn Store.key_of(self, number: ReportNumber, at: Point) -> [Int; 3] {
  cell = @density.grid.cell_of(at)
  [cell.column, cell.row, number]
}

// The report has to be open, at this point.
pub fn Store.report(edit self, number: ReportNumber, at: Point) -> Report {
  claim if succeeds and @reads_agree {
    @stored.holds(result) and result.number == number and result.at == at
  }

  row = cells.get(edit @file, @key_of(number, at)) else fail bad_row("report {number}")
  report = report_of(row)
  if report.at != at { fail bad_row("report {number}") }
  @reads_agree = proof_only(@reads_agree and report.number == number and @stored.holds(report))
  report
}

pub fn Store.reports_in(edit self, window: Window) -> List<Report> {
  claim if succeeds and @reads_agree { @stored.lists_window(window, result) }

  var found = List<Report>()
  for column in window.low.column..=window.high.column {
    (low, high) = ([column, window.low.row], [column, window.high.row])
    cells.scan(edit @file, low, high, row => found.push(report_of(row)))
  }

  @reads_agree = proof_only(@reads_agree and @stored.lists_window(window, found))
  found
}

// Includes any report at the point itself.
pub fn Store.reports_near(edit self, point: Point) -> List<Report> {
  // It finds each report within reach once, and no other.
  claim if succeeds and @reads_agree { @stored.lists_reach(point, result) }

  map = @density.grid
  var found = @reports_in(map.around_point(point))
  prove every number: ReportNumber {
    if @stored.city.is_within_reach(point, number) {
      grid.covers(map.around_point(point), @stored.city.cell(number))
    }
  } by {
    grid.no_neighbor_is_outside_the_window(map, point, @stored.city.place(number))
  }

  found.retain(report => map.is_near(point, report.at))
  found
}

// Returns the area's open reports, in no useful order.
pub fn Store.reports_inside(edit self, area: Area) -> List<Report> {
  claim if succeeds and @reads_agree { @stored.lists_area(area, result) }

  // This is one scan, and not one for each column as in `reports_in`, since an area can be two
  // billion columns wide. So it also passes the other rows of those columns.
  window = @density.grid.cells_under(area)
  var found = List<Report>()
  cells.scan(edit @file, [window.low.column], [window.high.column], row => {
    if window.low.row <= row[1] <= window.high.row { found.push(report_of(row)) }
  })

  @reads_agree = proof_only(@reads_agree and @stored.lists_window(window, found))
  prove every number: ReportNumber {
    if @stored.city.is_inside(area, number) { grid.covers(window, @stored.city.cell(number)) }
  } by {
    grid.no_point_is_outside_its_areas_window(@density.grid, area, @stored.city.place(number))
  }

  found.retain(report => area.has(report.at))
  found
}

// Returns every open report, by number.
pub fn Store.reports(edit self) -> List<Report> {
  var found = List<Report>()
  cells.scan(edit @file, [], [], row => found.push(report_of(row)))
  found.sort_by_int(report => report.number)
  found
}

// Adds or replaces the report, and keeps the work orders' lists and totals in step with it.
pub fn Store.put_report(edit self, report: Report) {
  claim identical(@stored, (old @stored).with_report(report))

  @stored = proof_only(@stored.with_report(report))
  row = row_of(@density.grid, report)
  before = cells.get(edit @file, row[..cells.key_columns]).map(old_row => report_of(old_row))
  cells.put(edit @file, row)
  if before?.membership == report.membership { return }
  if before is some(earlier) { @leave_order(earlier) }
  @enter_order(report)
}

pub fn Store.remove_report(edit self, number: ReportNumber, at: Point) -> Report {
  claim if succeeds { identical(@stored, (old @stored).without(number)) }
  claim if succeeds and @reads_agree {
    (old @stored).holds(result) and result.number == number and result.at == at
  }

  report = @report(number, at)
  @stored = proof_only(@stored.without(number))
  cells.remove(edit @file, @key_of(number, at))
  @leave_order(report)
  report
}
