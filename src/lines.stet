// The lines that the command prints.
import ./audit { Totals }
import ./density { Density, Report, ReportNumber }
import ./engine { Outcome }
import ./history { Entry, Job, JobNumber }
import ./store { Order, Store }
import ./waiting { Waiting }

pub fn add_entry(edit out: Text, entry: Entry) {
  out.add("change {entry.number}: {entry.change}\n")
  for announcement in entry.announcements { out.add("change {entry.number}: {announcement}\n") }
}

pub fn add_outcome(edit out: Text, outcome: Outcome) {
  match outcome {
    :recorded(entry) => add_entry(edit out, entry)
    :repeated(number, change) => out.add("repeat of change {number}: {change}\n")
  }
}

pub fn add_order(edit out: Text, order: Order) {
  (reports, cores) =
    (order.reports.with_noun("report", "reports"), order.cores.with_noun("core", "cores"))
  out.add("order {order.number}: {reports}, {cores}\n")
}

pub fn add_waiting(edit out: Text, free: Waiting) {
  count = free.reports.with_commas()
  out.add("order {free.order}: {count} waiting, from {free.low} to {free.high}\n")
}

pub fn add_report(edit out: Text, edit db: Store, report: Report) {
  neighbors = report.neighbors.with_noun("neighbor", "neighbors")
  out.add("report {report.number} at {report.at}: {neighbors}, ")
  match report.membership {
    none => out.add("alone")
    some(member) if member.core == report.number => out.add("core of order {member.order}")
    some(member) => out.add("attached to core {member.core} of order {member.order}")
  }

  if db.assignment(report.number) is some(job) { out.add(", in job {job}") }
  out.add("\n")
}

pub fn add_job(edit out: Text, edit db: Store, number: JobNumber, job: Job) {
  match job.state {
    :out => {
      reports = db.job_list(number).size.with_noun("report", "reports")
      out.add("job {number}: out since change {job.dispatched_by}, {reports}\n")
    }
    :finished(change) => out.add("job {number}: finished by change {change}\n")
    :canceled(change) => out.add("job {number}: canceled by change {change}\n")
  }
}

pub fn add_totals(edit out: Text, totals: Totals) {
  reports = totals.reports.with_noun("open report", "open reports")
  orders = totals.orders.with_noun("order", "orders")
  out.add("ok: {reports}, {orders}, {totals.changes.with_noun("change", "changes")}\n")
}

// These are the words that `init` takes, so the numbers have no commas.
pub fn of_settings(rule: Density) -> Text {
  "--radius {rule.grid.radius} --neighbors {rule.min_neighbors}\n"
}

// Describes a report whether it's open or closed. Returns none if there has never been one.
pub fn of_report(edit db: Store, number: ReportNumber) -> Text? {
  filing = try db.filing(number)
  if filing.closed_by is some(change) {
    return "report {number} at {filing.at}: closed by change {change}\n"
  }

  var out = ""
  report = db.report(number, filing.at)
  add_report(edit out, edit db, report)
  out
}
