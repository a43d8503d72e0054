import io
import random
import system { FakeDisk }
import ./samples { create_store, new_store }

with Fs, Disk, FileInfo, FileControl = FakeDisk.new()

fn member(number: ReportNumber, x: Coordinate, order: OrderNumber, core: ReportNumber) -> Report {
  Report { number, at: Point { x, y: -3 }, neighbors: 2, membership: Membership { order, core } }
}

test "the settings, the reports and the count of orders outlast the run" (report: Report) {
  {
    var store = new_store(10, 2)
    store.put_report(report)
    expect store.new_order_number() == 1
    store.commit()
  }

  var store = open("db", :writing)
  expect store.density == Density { grid: Grid { radius: 10 }, min_neighbors: 2 }
  expect store.reports() == [report]
  expect store.new_order_number() == 2
}

test "settings that were committed out of range aren't replaced by the page file's older copy" {
  {
    var store = new_store(10, 2)
    summary.put(edit store.file, [settings_key, 0, 2, 0, 0])
    store.commit()
  }

  expect read_settings("db") fails Damaged { what: "the row for the summary is missing or invalid" }
}

test "a search finds the reports within the radius, in whichever cells they are" {
  var store = new_store(10, 2)
  for x in -20..=20 { store.put_report(member(x + 21, x, 1, 1)) }
  found = store.reports_near(Point { x: -1, y: -3 }).map(report => Int(report.at.x))
  expect found == List.filled_by(21, at => at - 11)
}

test "an area's reports are found at once, with its edges, however many cells it has" {
  var store = new_store(each(1, 10, grid.max_coordinate), 2)
  marks: List<Coordinate> = [-grid.max_coordinate, -1, 0, 1, grid.max_coordinate]
  places = marks.flat_map(x => marks.map(y => Point { x, y }))
  for at, place in places {
    store.put_report(Report { number: at + 1, at: place, neighbors: 0 })
  }

  (first, last) = each((0, 4), (1, 3), (2, 2), (4, 4), (0, 1))
  area = Area { low: places[5 * first + 1], high: places[5 * last + 4] }
  expect store.reports_inside(area).map(report => report.at).sorted_by(at => (at.x, at.y))
    == marks[first..last + 1].flat_map(x => marks[1..].map(y => Point { x, y }))
}

test "an order's list and totals follow its reports" {
  var store = new_store(10, 2)
  store.put_report(member(2, 50, 1, 1))
  store.put_report(member(1, 55, 1, 1))
  expect store.orders() == [Order { number: 1, reports: 2, cores: 1 }]
  expect store.members(1) == [member(1, 55, 1, 1), member(2, 50, 1, 1)]

  store.put_report(member(2, 50, 7, 2))
  expect store.remove_report(1, Point { x: 55, y: -3 }) == member(1, 55, 1, 1)
  expect store.orders() == [Order { number: 7, reports: 1, cores: 1 }]
  expect store.order(1) is none and store.members(1).is_empty()
}

// The proofs take this for granted, as `reads_agree`.
test "reads agree with a map of what was put, in a store of many pages" (seed: u16) {
  var rng = random.new(seed), model = Map<ReportNumber, Report>()
  create_store(10, 2)
  for _ in 0..3 {
    var store = open("db", :writing, pager.Limits { cache: 3 })
    for step in 0..400 {
      put_or_remove(edit rng, edit store, edit model)
      if step % 40 == 0 { expect_agreement(edit rng, edit store, model) }
    }

    store.commit()
  }
}

fn put_or_remove(edit rng: random.Rng, edit store: Store, edit model: Map<ReportNumber, Report>) {
  number = 1 + rng.below(500)
  if rng.below(4) == 0 and model.swap_remove(number) is some(report) {
    expect store.remove_report(number, report.at) == report
    return
  }

  at = model.get(number)?.at else Point { x: rng.below(60) - 30, y: rng.below(200) - 100 }
  var report = Report { number, at, neighbors: rng.below(4) }
  if rng.below(4) > 0 {
    report.membership = Membership { order: 1 + rng.below(2), core: number + rng.below(2) }
  }

  store.put_report(report)
  model[number] = report
}

fn expect_agreement(edit rng: random.Rng, edit store: Store, model: Map<ReportNumber, Report>) {
  all = model.values().sorted_by(report => report.number)
  for report in all { expect store.report(report.number, report.at) == report }

  low = Cell { column: rng.below(10) - 5, row: rng.below(30) - 15 }
  high = Cell { column: low.column + rng.below(5), row: low.row + rng.below(9) }
  expect store.reports_in(Window { low, high }).sorted_by(report => report.number)
    == all.filter(report => {
      Cell { column, row } = Grid { radius: 10 }.cell_of(report.at)
      low.column <= column <= high.column and low.row <= row <= high.row
    })

  corner = Point { x: rng.below(70) - 40, y: rng.below(220) - 120 }
  far = Point { x: corner.x + rng.below(40), y: corner.y + rng.below(80) }
  expect store.reports_inside(Area { low: corner, high: far }).sorted_by(report => report.number)
    == all.filter(each => corner.x <= each.at.x <= far.x and corner.y <= each.at.y <= far.y)

  for number in 1..=3 {
    listed = all.filter(report => report.membership?.order == number)
    cores = listed.count(report => report.membership?.core == report.number)
    expect store.members(number) == listed
    expect (store.order(number) else Order { number })
      == Order { number, reports: listed.size, cores }
  }
}

test "a filing reads back" (number: ReportNumber, filing: Filing) {
  var store = new_store(10, 2)
  expect store.filing(number) is none
  store.put_filing(number, filing)
  expect store.filing(number) == filing
}

test "jobs read back in the next run" (number: JobNumber, job: Job, others: Map<JobNumber, Job>) {
  var all = copy others
  all[number] = job
  {
    var store = new_store(10, 2)
    expect store.job(number) is none and store.jobs().is_empty()
    for key, each in all { store.put_job(key, each) }
    store.commit()
  }

  var store = open("db", :reading)
  expect store.job(number) == job and store.jobs() == all
  store.check_pages()
}

// The proofs take this for granted too.
test "the jobs' lists and the assignments agree with a map, in a store of many pages" (seed: u16) {
  var rng = random.new(seed), model = Map<ReportNumber, JobNumber>()
  create_store(10, 2)
  for _ in 0..3 {
    var store = open("db", :writing, pager.Limits { cache: 3 })
    for report in 1..=900 { expect store.assignment(report) == model.get(report) }
    for _ in 0..600 {
      (job, report) = (1 + rng.below(3), 1 + rng.below(900))
      if model.swap_remove(report) is some(earlier) {
        store.unassign(earlier, report)
      } else {
        store.assign(job, report)
        model[report] = job
      }
    }

    for job in 1..=4 {
      expect store.job_list(job) == model.keys().filter(each => model.get(each) == job).sorted()
    }

    store.check_pages()
    store.commit()
  }
}

const spot = Area { low: Point { x: 0, y: 0 }, high: Point { x: 0, y: 0 } }

// Builds from before jobs open just version 1, and those from before sweeps open version 2 as well.
test "a store keeps version 1 until its first job, and version 2 until its first sweep" {
  create_store(10, 2)
  steps: List<(Target?, Int)> = if each(false, true) {
    [(none, 1), (:order(1), 2), (none, 2), (:area(spot), 3), (:order(1), 3)]
  } else {
    [(:area(spot), 3), (:order(1), 3)]
  }

  for at, (sent_to, version) in steps {
    var store = open("db", :writing)
    _ = store.new_order_number()
    _ = (store.job(1), store.jobs(), store.job_list(1), store.assignment(1))
    if sent_to is some(target) { store.put_job(at + 1, Job { target, dispatched_by: 1 }) }
    store.commit()
    store.checkpoint()
    expect io.read("db/pages").le64(8) == u64(version)
  }
}

test "the log reads back from any point" (changes: List<(Change, List<Announcement>)>) {
  var store = new_store(10, 2)
  entries = changes.map(((change, announcements)) => store.append_to_log(change, announcements))
  expect entries.map(entry => (entry.change, copy entry.announcements)) == changes
  for count in 0..=entries.size {
    expect store.log_after(count) == entries.filter(entry => entry.number > count)
  }
}
