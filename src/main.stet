// The command: it reads its arguments, drives the store, and chooses the exit code.
import cli
import io
import system
import ./audit
import ./batch { Request }
import ./density { Density, OrderNumber, ReportNumber, Threshold }
import ./engine { Refusal }
import ./grid { Area, Coordinate, Grid, Point, Radius }
import ./history { JobNumber }
import ./lines
import ./pager
import ./pages { Damaged }
import ./printer { Backlog }
import ./store { Store }
import ./waiting

// A store changes only by `engine.record`, so every command keeps that function's claims.
claim never uses Store.put_report except [engine.record]
claim never uses Store.remove_report except [engine.record]
claim never uses Store.new_order_number except [engine.record]
claim never uses Store.put_filing except [engine.record]
claim never uses Store.put_job except [engine.record]
claim never uses Store.assign except [engine.record]
claim never uses Store.unassign except [engine.record]
claim never uses Store.append_to_log except [engine.record]

// Nothing else writes in place, so these functions' claims cover every such write to the page file.
// Those of `commit` go to the journal.
claim never uses io.File.write_at except [pager.Pager.commit, pager.Pager.write_back]
claim never uses io.File.add except [pager.Pager.commit, io.Folder.save]
claim never uses io.File.resize except [pager.Pager.replay]

// No run goes around the queue for a store, except to make one.
claim never uses io.Folder.lock except [pager.lock_in_turn, pager.create]

// Recovery writes, so even a query has the store alone for that.
claim before pager.recover(_, _) {
  last io.Folder.lock(shared: is_shared) returned _ and not is_shared
}

// Keeps one work order for each dense patch of pothole reports.
data Options {
  folder: cli.File,  // the store's folder
  command: Command,
}

type Command =
  | init(Settings)  // make a new store
  | add(report: ReportNumber, x: Coordinate, y: Coordinate)  // add a report
  | close(report: ReportNumber)  // close a repaired report
  | dispatch(job: JobNumber, order: OrderNumber)  // put an order's free reports in a new job
  | sweep(job: JobNumber, Corners)  // put a rectangle's free reports in a new job
  | finish(job: JobNumber)  // close a job's open reports
  | cancel(job: JobNumber)  // free a job's open reports
  | apply(ApplyOptions)  // make the changes on standard input
  | orders  // list the work orders
  | order(order: OrderNumber)  // show a work order and its reports
  | reports  // list the open reports
  | report(report: ReportNumber)  // show a report
  | waiting  // list the orders that have free reports
  | jobs  // list the jobs that are out
  | job(job: JobNumber)  // show a job and its reports
  | log(LogOptions)  // list the changes and announcements
  | settings  // show the options that the store was made with
  | check  // compare all with a fresh calculation

data Settings {
  radius: Radius,        // reports at most this far apart are neighbors
  neighbors: Threshold,  // a report with at least this many neighbors is a core
}

data Corners {
  x1: Coordinate,  // the lowest X
  y1: Coordinate,  // the lowest Y
  x2: Coordinate,  // the highest X
  y2: Coordinate,  // the highest Y
} where x1 <= x2 and y1 <= y2, "X1 can't be above X2, or Y1 above Y2"

data ApplyOptions {
  group: GroupSize = 1,  // how many changes share a commit, for a faster load
}

data LogOptions {
  after: Count = 0,  // leave out the changes up to this number
}

type GroupSize = Int where it >= 1, "has to be 1 or more"
type Count = Int where it >= 0, "can't be negative"

Options is cli.Cli { folder as "STORE", command as "COMMAND" }
Corners is cli.Cli { x1 as "X1", y1 as "Y1", x2 as "X2", y2 as "Y2" }

type RefusedRequest { line: Int?, refusal: Refusal }
type BeyondTheLog { last: Size }

fn make_changes(folder: Path, requests: [Request], group: GroupSize = 1) {
  with Backlog = printer.new_backlog() {
    refused = printer.run(() => record_all(folder, requests, group))
    if refused is some(request) { fail request }
  }
}

// Makes the changes in order, until the output fails or one is refused, and returns that one. Each
// commit has `group` of them.
fn record_all(folder: Path, requests: [Request], group: GroupSize) -> RefusedRequest? {
  // It holds the store, so it mustn't wait for a reader.
  claim never uses Stdout

  // Nothing is announced before it's on the disk.
  claim before printer.print(_) {
    after engine.record(_, _) returned _ { pager.Pager.commit returned _ }
  }

  // A change that failed halfway is never committed.
  claim before pager.Pager.commit(_) {
    engine.record never failed Damaged and engine.record never failed io.Error
  }

  // After a commit, no change is made while a checkpoint is due, so the journal stays short.
  claim before engine.record(_, _) {
    after pager.Pager.commit(_) returned _ {
      pager.Pager.is_checkpoint_due returned false or pager.Pager.checkpoint returned _
    }
  }

  var db = store.open(folder, :writing), refused: RefusedRequest? = none
  for together in requests.chunks(group) {
    var out = ""
    for request in together {
      outcome = engine.record(edit db, request.change) catch Refusal(refusal) {
        refused = RefusedRequest { line: request.line, refusal }
        break
      }

      lines.add_outcome(edit out, outcome)
    }

    db.commit()
    if not printer.print(out) or refused is not none { break }
    if db.is_checkpoint_due() { db.checkpoint() }
  }

  db.checkpoint()
  refused
}

type OnDamage = print_nothing | print_what_was_read

// The store is let go before the answer is printed, so a slow reader of that holds nobody up.
fn query<E>(
  folder: Path,
  answer: fn(edit Store, edit Text) fails E | Damaged,
  on_damage: OnDamage = :print_nothing,
) {
  var out = ""
  {
    var db = store.open(folder, :reading)
    answer(edit db, edit out)
  } catch Damaged(damage) {
    if on_damage is :print_what_was_read { io.write_stdout(out) }
    fail damage
  }

  io.write_stdout(out)
}

fn show_log(folder: Path, after: Count) {
  query(folder, on_damage: :print_what_was_read, answer: (edit db, edit out) => {
    if after > db.changes_made { fail BeyondTheLog { last: db.changes_made } }
    db.scan_log(after, entry => lines.add_entry(edit out, entry))
  })
}

// This is no `query`, since it answers even from a store that won't open.
fn show_settings(folder: Path) {
  found = store.read_settings(folder)
  io.write_stdout(lines.of_settings(found.rule))
  if found.damage is some(damage) { fail damage }
}

fn run(folder: Path, command: Command) {
  match command {
    :init(settings) => {
      store.create(folder, Density {
        grid: Grid { radius: settings.radius },
        min_neighbors: settings.neighbors,
      })
    }
    :add(number, x, y) => make_changes(folder, [Request { change: :add(number, Point { x, y }) }])
    :close(number) => make_changes(folder, [Request { change: :close(number) }])
    :dispatch(job, order) => make_changes(folder, [Request { change: :dispatch(job, order) }])
    :sweep(job, Corners { x1, y1, x2, y2 }) => {
      area = Area { low: Point { x: x1, y: y1 }, high: Point { x: x2, y: y2 } }
      make_changes(folder, [Request { change: :sweep(job, area) }])
    }
    :finish(job) => make_changes(folder, [Request { change: :finish(job) }])
    :cancel(job) => make_changes(folder, [Request { change: :cancel(job) }])
    :apply(options) => make_changes(folder, batch.parse(io.read_stdin()), options.group)
    :orders => query(folder, (edit db, edit out) => {
      for order in db.orders() { lines.add_order(edit out, order) }
    })
    :order(number) => query(folder, (edit db, edit out) => {
      lines.add_order(edit out, db.order(number) else fail Refusal.unknown_order(number))
      for report in db.members(number) { lines.add_report(edit out, edit db, report) }
    })
    :reports => query(folder, (edit db, edit out) => {
      for report in db.reports() { lines.add_report(edit out, edit db, report) }
    })
    :report(number) => query(folder, (edit db, edit out) => {
      out = lines.of_report(edit db, number) else fail Refusal.unknown_report(number)
    })
    :waiting => query(folder, (edit db, edit out) => {
      for order in waiting.orders(edit db) { lines.add_waiting(edit out, order) }
    })
    :jobs => query(folder, (edit db, edit out) => {
      for number, job in db.jobs() {
        if job.state is :out { lines.add_job(edit out, edit db, number, job) }
      }
    })
    :job(number) => query(folder, (edit db, edit out) => {
      job = db.job(number) else fail Refusal.unknown_job(number)
      lines.add_job(edit out, edit db, number, job)
      for listed in db.job_list(number) {
        filing = db.open_filing(listed)
        report = db.report(listed, filing.at)
        lines.add_report(edit out, edit db, report)
      }
    })
    :log(options) => show_log(folder, options.after)
    :settings => show_settings(folder)
    :check => query(folder, (edit db, edit out) => lines.add_totals(edit out, audit.check(edit db)))
  }
}

table Exit  | code: u8 {
  refused   | 1
  misused   | 2
  io_failed | 3
  damaged   | 4
}

fn stop(exit: Exit, message: Str) -> u8 {
  io.report(exit.code, "potholes: {system.unquoted_line(message)}")
}

fn main() -> u8 {
  options = cli.read<Options>("potholes") catch e { return cli.report(e) }
  run(options.folder.path(), options.command) catch e {
    return match e {
      Refusal(refusal) => stop(:refused, "{refusal}")
      RefusedRequest(request) => {
        place = if request.line is some(line) { "line {line}: " } else { "" }
        stop(:refused, "{place}{request.refusal}")
      }
      BeyondTheLog(beyond) => stop(:refused, "the store's last change is {beyond.last}")
      batch.BadLine(bad) => stop(:misused, "line {bad.line}: {bad.flaw.message}")
      pager.Problem(:already_a_store) => stop(:refused, "there's a store there already")
      pager.Problem(:no_store) => stop(:misused, "there's no store there. Make one with init")
      pager.Problem(:unknown_version) => stop(:damaged, "the store's format is unknown")
      pager.Problem(:hard_linked) => stop(
        :io_failed,
        "the file pages has another hard link, so it can't be changed. Make a real copy of the store's folder, as cp -R does, and use that",
      )
      Damaged(damage) => stop(:damaged, "the store is damaged: {damage.what}")
      io.Error(error) => stop(:io_failed, "{error}")
    }
  }

  0
}
