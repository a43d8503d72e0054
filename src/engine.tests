import random
import system { FakeDisk }
import ./audit
import ./model { Model }
import ./samples { create_store, new_store }
import ./waiting

with Fs, Disk, FileInfo, FileControl = FakeDisk.new()

const here = Point { x: 3, y: 4 }

test "a change is announced once, however often it's sent" {
  var db = new_store(10, 0)
  added = Entry { number: 1, change: :add(7, here), announcements: [:created(1)] }
  closed = Entry { number: 2, change: :close(7), announcements: [:dissolved(1)] }
  expect record(edit db, added.change) == :recorded(added)
  expect record(edit db, added.change) == :repeated(1, added.change)
  expect record(edit db, closed.change) == :recorded(closed)
  expect record(edit db, closed.change) == :repeated(2, closed.change)
  expect record(edit db, added.change) == :repeated(1, added.change)
  expect db.log_after(0) == [added, closed] and db.reports().is_empty()
}

test "a number isn't used for another place, even once it's closed" {
  var db = new_store(10, 0)
  _ = record(edit db, :add(7, here))
  if each(false, true) { _ = record(edit db, :close(7)) }
  before = (db.log_after(0), db.reports())
  expect record(edit db, :add(7, Point { x: 3, y: 5 })) fails Refusal.number_taken(7, here)
  expect record(edit db, :close(8)) fails Refusal.unknown_report(8)
  expect (db.log_after(0), db.reports()) == before
}

// The reports are on a lattice of `columns` by `rows` places, `step` apart, so that ties are
// common. Each kind has about as many neighbors as make its orders large and easy to divide.
table Town | radius: Int | min_neighbors: Int | step: Int  | columns: Int | rows: Int {
  suburb   | 30          | 3                  | 1          | 480          | 480
  avenue   | 1000        | 4                  | 200        | 20           | 320
  center   | 250         | 12                 | 50         | 50           | 50
  country  | 120_000_000 | 2                  | 24_000_000 | 82           | 82
}

fn Town.place(self, edit rng: random.Rng) -> Point {
  Point {
    x: (rng.below(@columns) - @columns / 2) * @step,
    y: (rng.below(@rows) - @rows / 2) * @step,
  }
}

// With so little room, pages leave the cache and the journal all the time.
const cramped = pager.Limits { cache: 4, journal: 60 }

// Makes up to 40 changes in one run, and loses those that came after its last commit. It adds more
// often the further the town is below `target` open reports.
fn run_against_model(edit rng: random.Rng, town: Town, target: Int, edit committed: Model) {
  var db = store.open("db", :writing, cramped), plain = copy committed
  expect db.reports() == plain.reports() and db.orders() == plain.orders()
  for _ in 0..40 {
    (change, announcements) = if plain.places.size + rng.below(40) < target {
      (number, at) = (1 + rng.below(Int.max_value()), town.place(edit rng))
      (Change.add(number, at), plain.add(number, at))
    } else {
      number = rng.choice(plain.places.keys()) else break
      (Change.close(number), plain.close(number))
    }

    entry = Entry { number: db.changes_made + 1, change, announcements }
    expect record(edit db, change) == :recorded(entry)
    expect db.reports() == plain.reports() and db.orders() == plain.orders()
    if rng.below(3) == 0 {
      db.commit()
      committed = copy plain
      if db.is_checkpoint_due() { db.checkpoint() }
    }
  }

  _ = audit.check(edit db)
}

test "a town that fills, empties and fills again agrees with the model, through commits and crashes" {
  set_time_limit(120s)
  town = each(Town.all)
  create_store(town.radius, town.min_neighbors)

  var rng = random.new(Int(town))
  var plain = Model { radius: town.radius, min_neighbors: town.min_neighbors }
  for target in [420, 0, 200] {
    while not target - 20 <= plain.places.size <= target {
      run_against_model(edit rng, town, target, edit plain)
      if rng.below(2) == 0 { Disk.restart(rng.below(10)) }
    }
  }

  var db = store.open("db", :reading)
  announcements = db.log_after(0).flat_map(entry => copy entry.announcements)
  expect announcements.count(each => each is :merged(_, _)) >= 5
  expect announcements.count(each => each is :divided(_, _)) >= 5
}

// Makes a change to the model, and returns it with what it announces.
fn draw_change(
  edit rng: random.Rng,
  edit plain: Model,
  width: Int,
) -> (Change, List<Announcement>) {
  (kind, fresh) = (rng.below(26), 1 + rng.below(Int.max_value()))
  if kind < 3 and rng.choice(plain.order_of_core.values()) is some(order) {
    return (:dispatch(fresh, order), plain.dispatch(fresh, order))
  }

  if kind >= 24 {
    low = Point { x: rng.below(width) - 35, y: rng.below(16) - 12 }
    high = Point { x: low.x + rng.below(width / 2), y: low.y + rng.below(20) }
    return (:sweep(fresh, Area { low, high }), plain.sweep(fresh, low, high))
  }

  if kind == 3 and rng.choice(plain.jobs_out.keys()) is some(job) {
    if rng.below(4) == 0 { return (:cancel(job), plain.cancel(job)) }
    return (:finish(job), plain.finish(job))
  }

  if kind < 7 and rng.choice(plain.places.keys()) is some(number) {
    return (:close(number), plain.close(number))
  }

  at = Point { x: rng.below(width) - 30, y: rng.below(16) - 8 }
  (:add(fresh, at), plain.add(fresh, at))
}

fn expect_same_jobs(edit db: Store, plain: Model) {
  for number, job in db.jobs() {
    expect (job.state is :out) == plain.jobs_out.has(number)
    expect db.job_list(number).map(report => Int(report)) == plain.reports_in(number)
  }

  for number, _ in plain.places { expect db.assignment(number) == plain.job_of(number) }
  expect waiting.orders(edit db) == plain.waiting()
}

test "a street with crews agrees with the model, through commits and crashes" (seed: u16) {
  set_time_limit(120s)
  var rng = random.new(seed)
  (min_neighbors, width) = (rng.below(5), 20 + rng.below(130))
  create_store(10, min_neighbors)
  var committed = Model { radius: 10, min_neighbors }
  for _ in 0..4 {
    var db = store.open("db", :writing, cramped), plain = copy committed
    for _ in 0..50 {
      (change, announcements) = draw_change(edit rng, edit plain, width)
      if change is :dispatch(_, order) and announcements.is_empty() {
        expect record(edit db, change) fails Refusal.nothing_free(order)
      } else if change is :sweep(_, area) and announcements.is_empty() {
        expect record(edit db, change) fails Refusal.nothing_to_sweep(area)
      } else {
        entry = Entry { number: db.changes_made + 1, change, announcements }
        expect record(edit db, change) == :recorded(entry)
      }

      expect db.reports() == plain.reports() and db.orders() == plain.orders()
      expect_same_jobs(edit db, plain)
      if rng.below(8) == 0 {
        db.commit()
        committed = copy plain
      }
    }

    for entry in db.log_after(0) {
      expect record(edit db, entry.change) == :repeated(entry.number, entry.change)
    }

    _ = audit.check(edit db)
  }
}
