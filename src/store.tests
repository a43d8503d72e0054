import system { FakeDisk }

with Fs, Disk, FileInfo, FileControl = FakeDisk.new()

const rule = Density { grid: Grid { radius: 10 }, min_neighbors: 2 }

fn new_store() -> Store {
  create("db", rule)
  open("db", :writing)
}

fn member(number: ReportNumber, x: Coordinate, order: OrderNumber, core: ReportNumber) -> Report {
  Report { number, at: Point { x, y: -3 }, neighbors: 2, membership: Membership { order, core } }
}

test "the settings, the reports and the count of orders outlast the run" (report: Report) {
  {
    var store = new_store()
    store.put_report(report)
    expect store.new_order_number() == 1
    store.commit()
  }

  var store = open("db", :writing)
  expect store.density == rule and store.reports() == [report]
  expect store.new_order_number() == 2
}

test "a search finds the reports within the radius, in whichever cells they are" {
  var store = new_store()
  for x in -20..=20 { store.put_report(member(x + 21, x, 1, 1)) }
  found = store.reports_near(Point { x: -1, y: -3 }).map(report => Int(report.at.x))
  expect found == List.filled_by(21, at => at - 11)
}

test "an order's list and totals follow its reports" {
  var store = new_store()
  store.put_report(member(2, 50, 1, 1))
  store.put_report(member(1, 55, 1, 1))
  expect store.orders() == [Order { number: 1, reports: 2, cores: 1 }]
  expect store.members(1) == [member(1, 55, 1, 1), member(2, 50, 1, 1)]

  store.put_report(member(2, 50, 7, 2))
  expect store.remove_report(1, Point { x: 55, y: -3 }) == member(1, 55, 1, 1)
  expect store.orders() == [Order { number: 7, reports: 1, cores: 1 }]
  expect store.order(1) is none and store.members(1).is_empty()
}

test "a filing reads back" (number: ReportNumber, filing: Filing) {
  var store = new_store()
  expect store.filing(number) is none
  store.put_filing(number, filing)
  expect store.filing(number) == filing
}

test "the log reads back from any point" (
  changes: List<(Change, List<Announcement>)>,
  skipped: u8,
) {
  var store = new_store()
  entries = changes.map(((change, announcements)) => store.append_to_log(change, announcements))
  expect entries.map(entry => (entry.change, copy entry.announcements)) == changes
  expect store.log_after(skipped) == entries.filter(entry => entry.number > skipped)
  expect store.log_after(Int.max_value()).is_empty()
}
