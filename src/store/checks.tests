import io
import system { FakeDisk }
import ../audit { Totals }
import ../samples { new_store, record_all }

with Fs, Disk, FileInfo, FileControl = FakeDisk.new()

// It has cores, attached, lone and closed reports, and each kind of announcement. The orders 1 and
// 4 are open before the `later` changes.
fn store_with_a_history(later: [Change] = []) -> Store {
  var store = new_store(10, 2, [-30, -20, -10, 10, 20, 30, 0, 100, 110, 120, 500].map(x => (x, 3)))
  record_all(edit store, [:close(7), :close(8)])
  record_all(edit store, later)
  store.commit()
  store.checkpoint()
  store
}

type Slip = wrong_number(column: Int) | lost_row | extra_row(column: Int)

// Makes the slip in one row, with a sound checksum as a bug would, and runs check.
fn is_found_by_check(table_of_row: Tree, row: [Int], slip: Slip) -> Bool {
  sound = io.read("db/pages")
  {
    var file = pager.open("db", :writing), altered = copy row
    if slip is not :extra_row(_) {
      table_of_row.remove(edit file, row[..table_of_row.key_columns])
    }

    if slip is :wrong_number(column) | :extra_row(column) {
      altered[column] += if slip is :wrong_number(_) { 1 } else { 1000 }
      table_of_row.put(edit file, altered)
    }

    file.commit()
    file.checkpoint()
  }

  is_found = {
    var store = open("db", :reading)
    _ = audit.check(edit store)
    false
  } catch Damaged(_) {
    true
  }

  io.save("db/pages", sound)
  is_found
}

// Makes each slip in each row of the chosen table, and returns how many rows that has.
fn expect_each_slip_found(later: [Change], totals: Totals, choose: fn(Store) -> Tree?) -> Int {
  var rows = List<List<Int>>()
  tried = {
    var store = store_with_a_history(later)
    expect audit.check(edit store) == totals
    chosen = choose(store) else panic("the changes have made that table")
    chosen.scan(edit store.file, [], [], row => rows.push(copy row))
    chosen
  }

  slips = [Slip.lost_row]
    + List.filled_by(tried.columns, column => Slip.wrong_number(column))
    + List.filled_by(tried.key_columns, column => Slip.extra_row(column))
  for row in rows {
    for slip in slips { expect is_found_by_check(tried, row, slip) }
  }

  rows.size
}

test "check finds any wrong number, lost row or extra row among the reports and the orders" {
  totals = Totals { reports: 9, orders: 2, changes: 13 }
  rows = expect_each_slip_found([], totals, _ => each(cells, orders, members, filings))
  expect rows > 0
}

test "check finds any wrong number, lost row or extra row among the jobs" {
  later = [Change.dispatch(1, 1), :cancel(1), :dispatch(2, 1), :finish(2), :dispatch(4, 4)]
  rows = expect_each_slip_found(later, Totals { reports: 6, orders: 1, changes: 18 }, store => {
    store.job_tables.map(tables => each(tables.jobs, tables.lists, tables.assignments))
  })

  expect rows == 3
}

fn stretch_from(x: Coordinate) -> Area {
  Area { low: Point { x, y: 3 }, high: Point { x: x + 15, y: 3 } }
}

test "check finds any wrong number, lost row or extra row among the sweeps" {
  later = [Change.sweep(1, stretch_from(-30)), :sweep(3, stretch_from(500)), :finish(3)]
  rows = expect_each_slip_found(later, Totals { reports: 8, orders: 2, changes: 16 }, store => {
    each(store.job_tables?.jobs, store.job_tables?.areas)
  })

  expect rows == 2
}

test "check finds a page that no table has, and a log that lacks a change" {
  var store = store_with_a_history()
  log.remove(edit store.file, [11, 0])
  expect audit.check(edit store) fails Damaged { what: "the log isn't complete" }
  _ = store.file.allocate(log.page([]))
  expect audit.check(edit store) fails Damaged { what: "a page is neither free nor in use" }
}
