import system { FakeDisk }
import ./density { Membership }
import ./engine
import ./grid { Grid }

with Fs, Disk, FileInfo, FileControl = FakeDisk.new()

// Order 1 has the cores 2 and 3, and order 2 the core 6. Report 8 is closed.
fn sound_store() -> Store {
  store.create("db", Density { grid: Grid { radius: 10 }, min_neighbors: 2 })
  var db = store.open("db", :writing)
  for at, x in [0, 10, 20, 30, 100, 110, 120, 500] {
    _ = engine.record(edit db, :add(at + 1, Point { x, y: 0 }))
  }

  _ = engine.record(edit db, :close(8))
  db
}

fn reassign(edit db: Store, number: Int, order: Int, core: Int) {
  db.put_report(Report { ..db.reports()[number - 1], membership: Membership { order, core } })
}

table Fault         | message: Str {
  count             | "report 2 has the wrong count of neighbors"
  farther_core      | "report 1 isn't where a fresh calculation puts it"
  attached_core     | "report 2 isn't where a fresh calculation puts it"
  needless_division | "report 3 isn't where a fresh calculation puts it"
  missed_division   | "report 6 isn't where a fresh calculation puts it"
  announced_twice   | "change 10 doesn't follow from those before it"
  added_twice       | "change 10 doesn't follow from those before it"
  closed_twice      | "change 10 doesn't follow from those before it"
  closed_unknown    | "change 10 doesn't follow from those before it"
  merged_into_none  | "change 10 doesn't follow from those before it"
  divided_from_none | "change 10 doesn't follow from those before it"
  dissolved_unknown | "change 10 doesn't follow from those before it"
  skipped_number    | "the open orders don't match the announcements"
  never_announced   | "the open orders don't match the announcements"
  reopened          | "report 8 doesn't match the log"
  unlogged_report   | "the open reports don't match the log"
}

test "a sound store passes" {
  var db = sound_store()
  expect check(edit db) == Totals { reports: 7, orders: 2, changes: 9 }
}

test "each kind of fault is found" {
  var db = sound_store()
  fault = each(Fault.all)
  match fault {
    :count => db.put_report(Report { ..db.reports()[1], neighbors: 3 })
    :farther_core => reassign(edit db, 1, order: 1, core: 3)
    :attached_core => for number in [1, 2] { reassign(edit db, number, order: 1, core: 3) }
    :needless_division => for number in [3, 4] { reassign(edit db, number, order: 3, core: 3) }
    :missed_division => for number in [5, 6, 7] { reassign(edit db, number, order: 1, core: 6) }
    :announced_twice => _ = db.append_to_log(:close(7), [:created(2)])
    :added_twice => _ = db.append_to_log(:add(8, Point { x: 500, y: 0 }), [])
    :closed_twice => _ = db.append_to_log(:close(8), [])
    :closed_unknown => _ = db.append_to_log(:close(9), [])
    :merged_into_none => _ = db.append_to_log(:close(7), [:merged(2, 3)])
    :divided_from_none => _ = db.append_to_log(:close(7), [:divided(3, 4)])
    :dissolved_unknown => _ = db.append_to_log(:close(7), [:dissolved(3)])
    :skipped_number => _ = db.new_order_number()
    :never_announced => for number in [5, 6, 7] { reassign(edit db, number, order: 3, core: 6) }
    :reopened => db.put_filing(8, Filing { at: Point { x: 500, y: 0 }, added_by: 8 })
    :unlogged_report =>
      db.put_report(Report { number: 9, at: Point { x: 900, y: 0 }, neighbors: 0 })
  }

  found = ("{check(edit db)}") catch Damaged(damage) { copy damage.what }
  expect found == fault.message
}
