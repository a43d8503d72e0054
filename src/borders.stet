// Keeps each report that isn't a core with its nearest core.
import ./density { Membership, Report, ReportNumber }
import ./grid { Point }
import ./pages { Damaged }
import ./store { Store }

// Chooses again for the reports near these points, where a core has appeared or gone. The cores'
// own orders have to be settled first.
pub fn reattach_near(edit db: Store, points: [Point]) {
  var borders = Map<ReportNumber, Report>()
  for point in points {
    for report in db.reports_near(point) {
      if not db.density.is_core(report) { borders[report.number] = report }
    }
  }

  for _, report in borders { reattach(edit db, report) }
}

pub fn reattach(edit db: Store, report: Report) {
  others = db.reports_near(report.at)
  membership = db.density.nearest_core(report.at, others).map(core => membership_of(core))
  if membership != report.membership { db.put_report(Report { ..report, membership }) }
}

pub fn membership_of(core: Report) -> Membership {
  core.membership else fail Damaged { what: "report {core.number} is a core with no order" }
}
