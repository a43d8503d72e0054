import system { FakeDisk }
import ./density { Density }
import ./grid { Grid }

with Fs, Disk, FileInfo, FileControl = FakeDisk.new()

const here = Point { x: 3, y: 4 }

fn new_store() -> Store {
  store.create("db", Density { grid: Grid { radius: 10 }, min_neighbors: 0 })
  store.open("db", :writing)
}

test "a change is announced once, however often it's sent" {
  var db = new_store()
  added = Entry { number: 1, change: :add(7, here), announcements: [:created(1)] }
  closed = Entry { number: 2, change: :close(7), announcements: [:dissolved(1)] }
  expect record(edit db, added.change) == :recorded(added)
  expect record(edit db, added.change) == :repeated(1, added.change)
  expect record(edit db, closed.change) == :recorded(closed)
  expect record(edit db, closed.change) == :repeated(2, closed.change)
  expect record(edit db, added.change) == :repeated(1, added.change)
  expect db.log_after(0) == [added, closed] and db.reports().is_empty()
}

test "a number isn't used for another place, even once it's closed" {
  var db = new_store()
  _ = record(edit db, :add(7, here))
  if each(false, true) { _ = record(edit db, :close(7)) }
  before = (db.log_after(0), db.reports())
  expect record(edit db, :add(7, Point { x: 3, y: 5 })) fails Refusal.number_taken(7, here)
  expect record(edit db, :close(8)) fails Refusal.unknown_report(8)
  expect (db.log_after(0), db.reports()) == before
}
