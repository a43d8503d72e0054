// The lines that the command prints.
import ./audit { Totals }
import ./density { Report, ReportNumber }
import ./engine { Outcome }
import ./history { Entry }
import ./store { Order, Store }

pub fn add_entry(edit out: Text, entry: Entry) {
  out.add("change {entry.number}: {entry.change}\n")
  for announcement in entry.announcements { out.add("change {entry.number}: {announcement}\n") }
}

pub fn add_outcome(edit out: Text, outcome: Outcome) {
  match outcome {
    :recorded(entry) => add_entry(edit out, entry)
    :repeated(number, change) => out.add("repeat of change {number}: {change}\n")
  }
}

pub fn add_order(edit out: Text, order: Order) {
  (reports, cores) =
    (order.reports.with_noun("report", "reports"), order.cores.with_noun("core", "cores"))
  out.add("order {order.number}: {reports}, {cores}\n")
}

pub fn add_report(edit out: Text, report: Report) {
  neighbors = report.neighbors.with_noun("neighbor", "neighbors")
  out.add("report {report.number} at {report.at}: {neighbors}, ")
  match report.membership {
    none => out.add("alone\n")
    some(member) if member.core == report.number => out.add("core of order {member.order}\n")
    some(member) => out.add("attached to core {member.core} of order {member.order}\n")
  }
}

pub fn add_totals(edit out: Text, totals: Totals) {
  reports = totals.reports.with_noun("open report", "open reports")
  orders = totals.orders.with_noun("order", "orders")
  out.add("ok: {reports}, {orders}, {totals.changes.with_noun("change", "changes")}\n")
}

// Describes a report whether it's open or closed. Returns none if there has never been one.
pub fn of_report(edit db: Store, number: ReportNumber) -> Text? {
  filing = try db.filing(number)
  if filing.closed_by is some(change) {
    return "report {number} at {filing.at}: closed by change {change}\n"
  }

  var out = ""
  add_report(edit out, db.report(number, filing.at))
  out
}
