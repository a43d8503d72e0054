import system { FakeDisk }
import ./density { Membership }
import ./engine
import ./samples { new_store, record_all }

with Fs, Disk, FileInfo, FileControl = FakeDisk.new()

// Order 1 has the cores 2 and 3, and order 2 the core 6. Report 8 is closed.
fn store_with_two_orders() -> Store {
  var db = new_store(10, 2, [0, 10, 20, 30, 100, 110, 120, 500].map(x => (x, 0)))
  _ = engine.record(edit db, :close(8))
  db
}

fn reassign(edit db: Store, number: Int, order: Int, core: Int) {
  db.put_report(Report { ..db.reports()[number - 1], membership: Membership { order, core } })
}

table Fault         | message: Str {
  count             | "report 2 has the wrong count of neighbors"
  farther_core      | "report 1 isn't where a fresh calculation puts it"
  attached_core     | "report 2 isn't where a fresh calculation puts it"
  needless_division | "report 3 isn't where a fresh calculation puts it"
  missed_division   | "report 6 isn't where a fresh calculation puts it"
  announced_twice   | "change 10 doesn't follow from those before it"
  added_twice       | "change 10 doesn't follow from those before it"
  closed_twice      | "change 10 doesn't follow from those before it"
  closed_unknown    | "change 10 doesn't follow from those before it"
  merged_into_none  | "change 10 doesn't follow from those before it"
  divided_from_none | "change 10 doesn't follow from those before it"
  dissolved_unknown | "change 10 doesn't follow from those before it"
  skipped_number    | "the open orders don't match the announcements"
  never_announced   | "the open orders don't match the announcements"
  reopened          | "report 8 doesn't match the log"
  unlogged_report   | "the open reports don't match the log"
}

test "a sound store passes" {
  var db = store_with_two_orders()
  expect check(edit db) == Totals { reports: 7, orders: 2, changes: 9 }
}

test "each kind of fault among the reports and the orders is found" {
  var db = store_with_two_orders()
  fault = each(Fault.all)
  match fault {
    :count => db.put_report(Report { ..db.reports()[1], neighbors: 3 })
    :farther_core => reassign(edit db, 1, order: 1, core: 3)
    :attached_core => for number in [1, 2] { reassign(edit db, number, order: 1, core: 3) }
    :needless_division => for number in [3, 4] { reassign(edit db, number, order: 3, core: 3) }
    :missed_division => for number in [5, 6, 7] { reassign(edit db, number, order: 1, core: 6) }
    :announced_twice => _ = db.append_to_log(:close(7), [:created(2)])
    :added_twice => _ = db.append_to_log(:add(8, Point { x: 500, y: 0 }), [])
    :closed_twice => _ = db.append_to_log(:close(8), [])
    :closed_unknown => _ = db.append_to_log(:close(9), [])
    :merged_into_none => _ = db.append_to_log(:close(7), [:merged(2, 3)])
    :divided_from_none => _ = db.append_to_log(:close(7), [:divided(3, 4)])
    :dissolved_unknown => _ = db.append_to_log(:close(7), [:dissolved(3)])
    :skipped_number => _ = db.new_order_number()
    :never_announced => for number in [5, 6, 7] { reassign(edit db, number, order: 3, core: 6) }
    :reopened => db.put_filing(8, Filing { at: Point { x: 500, y: 0 }, added_by: 8 })
    :unlogged_report =>
      db.put_report(Report { number: 9, at: Point { x: 900, y: 0 }, neighbors: 0 })
  }

  found = ("{check(edit db)}") catch Damaged(damage) { copy damage.what }
  expect found == fault.message
}

// Job 1 is out with the reports 1, 2 and 3. It was given report 4 too, which is closed.
fn store_with_a_job() -> Store {
  var db = store_with_two_orders()
  record_all(edit db, [:dispatch(1, 1), :close(4)])
  db
}

const stretch = Area { low: Point { x: 20, y: 0 }, high: Point { x: 109, y: 0 } }
const cannot_follow = "change 12 doesn't follow from those before it"

table JobFault          | message: Str {
  unlogged_job          | "the list of jobs doesn't match the log"
  ended_quietly         | "the list of jobs doesn't match the log"
  gained_report         | "job 1 doesn't match its reports"
  lost_report           | "job 1 doesn't match its reports"
  kept_closed_report    | "job 1 doesn't match its reports"
  in_two_jobs           | "job 1 doesn't match its reports"
  in_unknown_job        | "a report is in a job that the log doesn't have it in"
  dispatched_twice      | cannot_follow
  unknown_order         | cannot_follow
  given_nothing         | cannot_follow
  given_a_taken_report  | cannot_follow
  given_a_closed_report | cannot_follow
  given_out_of_order    | cannot_follow
  swept_from_outside    | cannot_follow
  swept_a_taken_report  | cannot_follow
  swept_a_known_job     | cannot_follow
  swept_nothing         | cannot_follow
  assigned_by_a_closure | cannot_follow
  finished_unknown      | cannot_follow
  finished_in_part      | cannot_follow
  finished_too_much     | cannot_follow
  canceled_in_part      | cannot_follow
  ended_twice           | "change 13 doesn't follow from those before it"
  still_out             | "the list of jobs doesn't match the log"
}

test "each kind of fault among the jobs is found" {
  var db = store_with_a_job()
  expect check(edit db) == Totals { reports: 6, orders: 2, changes: 11 }
  fault = each(JobFault.all)
  match fault {
    :unlogged_job => db.put_job(2, Job { target: :order(2), dispatched_by: 10 })
    :ended_quietly =>
      db.put_job(1, Job { target: :order(1), dispatched_by: 10, state: :canceled(11) })
    :gained_report => db.assign(1, 5)
    :lost_report => db.unassign(1, 2)
    :kept_closed_report => db.assign(1, 4)
    :in_two_jobs => db.assign(2, 1)
    :in_unknown_job => db.assign(2, 5)
    :dispatched_twice => _ = db.append_to_log(:dispatch(1, 2), [:assigned(5)])
    :unknown_order => _ = db.append_to_log(:dispatch(2, 3), [:assigned(5)])
    :given_nothing => _ = db.append_to_log(:dispatch(2, 2), [])
    :given_a_taken_report => _ = db.append_to_log(:dispatch(2, 1), [:assigned(1)])
    :given_a_closed_report => _ = db.append_to_log(:dispatch(2, 1), [:assigned(4)])
    :given_out_of_order => _ = db.append_to_log(:dispatch(2, 2), [:assigned(6), :assigned(5)])
    :swept_from_outside => _ = db.append_to_log(:sweep(2, stretch), [:assigned(5), :assigned(6)])
    :swept_a_taken_report => _ = db.append_to_log(:sweep(2, stretch), [:assigned(3), :assigned(5)])
    :swept_a_known_job => _ = db.append_to_log(:sweep(1, stretch), [:assigned(5)])
    :swept_nothing => _ = db.append_to_log(:sweep(2, stretch), [])
    :assigned_by_a_closure => _ = db.append_to_log(:close(7), [:assigned(5)])
    :finished_unknown => _ = db.append_to_log(:finish(2), [])
    :finished_in_part => _ = db.append_to_log(:finish(1), [:closed(1), :closed(2)])
    :finished_too_much =>
      _ = db.append_to_log(:finish(1), [:closed(1), :closed(2), :closed(3), :closed(5)])
    :canceled_in_part => _ = db.append_to_log(:cancel(1), [:released(1), :released(3)])
    :ended_twice => {
      _ = engine.record(edit db, :cancel(1))
      _ = db.append_to_log(:finish(1), [])
    }
    :still_out => _ = db.append_to_log(:cancel(1), [:released(1), :released(2), :released(3)])
  }

  expect check(edit db) fails Damaged { what: fault.message }
}
