// The command: it reads its arguments, drives the store, and chooses the exit code.
import cli
import io
import system
import ./density { Density, OrderNumber, ReportNumber, Threshold }
import ./engine { Refusal }
import ./grid { Coordinate, Grid, Point, Radius }
import ./history { Change }
import ./lines
import ./pager
import ./pages { Damaged }
import ./store { Store }

// Keeps one work order for each dense patch of pothole reports.
data Options {
  folder: cli.File,  // the store's folder
  command: Command,
}

type Command =
  | init(Settings)                                           // make a new store
  | add(report: ReportNumber, x: Coordinate, y: Coordinate)  // add a report
  | close(report: ReportNumber)                              // close a repaired report
  | orders                                                   // list the work orders
  | order(order: OrderNumber)                                // show a work order and its reports
  | reports                                                  // list the open reports
  | report(report: ReportNumber)                             // show a report
  | log(LogOptions)                                          // list the changes and announcements

data Settings {
  radius: Radius,        // reports at most this far apart are neighbors
  neighbors: Threshold,  // a report with at least this many neighbors is a core
}

data LogOptions {
  after: Count = 0,  // leave out the changes up to this number
}

type Count = Int where it >= 0, "can't be negative"

Options is cli.Cli { folder as "STORE", command as "COMMAND" }

type NoSuchOrder { number: OrderNumber }

fn make_change(folder: Path, change: Change) {
  // Nothing is announced before it's on the disk.
  claim before io.write_stdout(_) {
    after engine.record(_, _) returned _ { Store.commit returned _ }
  }

  var db = store.open(folder, :writing), out = ""
  lines.add_outcome(edit out, engine.record(edit db, change))
  db.commit()
  io.write_stdout(out)
  db.checkpoint()
}

// The store is let go before the answer is printed, so a slow reader of that holds nobody up.
fn query<E>(folder: Path, answer: fn(edit Store, edit Text) fails E) {
  var out = ""
  {
    var db = store.open(folder, :reading)
    answer(edit db, edit out)
  }

  io.write_stdout(out)
}

fn run(folder: Path, command: Command) {
  match command {
    :init(settings) => {
      store.create(folder, Density {
        grid: Grid { radius: settings.radius },
        min_neighbors: settings.neighbors,
      })
    }
    :add(number, x, y) => make_change(folder, :add(number, Point { x, y }))
    :close(number) => make_change(folder, :close(number))
    :orders => query(folder, (edit db, edit out) => {
      for order in db.orders() { lines.add_order(edit out, order) }
    })
    :order(number) => query(folder, (edit db, edit out) => {
      lines.add_order(edit out, db.order(number) else fail NoSuchOrder { number })
      for report in db.members(number) { lines.add_report(edit out, report) }
    })
    :reports => query(folder, (edit db, edit out) => {
      for report in db.reports() { lines.add_report(edit out, report) }
    })
    :report(number) => query(folder, (edit db, edit out) => {
      out = lines.of_report(edit db, number) else fail Refusal.unknown_report(number)
    })
    :log(options) => query(folder, (edit db, edit out) => {
      for entry in db.log_after(options.after) { lines.add_entry(edit out, entry) }
    })
  }
}

table Exit  | code: u8 {
  refused   | 1
  misused   | 2
  io_failed | 3
  damaged   | 4
}

fn stop(exit: Exit, message: Str) -> u8 {
  io.report(exit.code, "potholes: {system.unquoted_line(message)}")
}

fn main() -> u8 {
  options = cli.read<Options>("potholes") catch e { return cli.report(e) }
  run(options.folder.path(), options.command) catch e {
    return match e {
      Refusal(refusal) => stop(:refused, "{refusal}")
      NoSuchOrder(missing) => stop(:refused, "there's no open order {missing.number}")
      pager.Problem(:already_a_store) => stop(:refused, "there's a store there already")
      pager.Problem(:no_store) => stop(:misused, "there's no store there. Make one with init")
      pager.Problem(:unknown_version) => stop(:damaged, "the store's format is unknown")
      Damaged(damage) => stop(:damaged, "the store is damaged: {damage.what}")
      io.Error(error) => stop(:io_failed, "{error}")
    }
  }

  0
}
