// Keeps each report that isn't a core with its nearest core.
import ./density { Membership, Report, ReportNumber }
import ./grid { Point }
import ./ledger { Ledger }
import ./pages { Damaged }
import ./store { Store }

// Chooses again for the reports near these points, where a core has appeared or gone. The cores'
// own orders have to be settled first.
pub fn reattach_near(edit db: Store, points: [Point]) {
  spec before = old db.stored
  claim if db.reads_agree { old db.reads_agree }
  claim if succeeds and db.reads_agree and before.has_right_cores() {
    db.stored.has_reports_of(before) and every number: ReportNumber {
      if is_border_near(before, points, number) {
        db.stored.is_attached(number)
      } else {
        db.stored.is_unmoved(before, number)
      }
    }
  }

  borders = borders_near(edit db, points)
  spec agreed = db.reads_agree
  for _, report in borders {
    invariant if db.reads_agree { agreed }
    invariant if db.reads_agree and before.has_right_cores() {
      db.stored.has_reports_of(before) and every number: ReportNumber {
        if borders.has(number) and not _rest.has(number) {
          db.stored.is_attached(number)
        } else {
          db.stored.is_unmoved(before, number)
        }
      }
    }

    reattach(edit db, report)
  }
}

pub spec fn is_border_near(stored: Ledger, points: [Point], number: Int) -> Bool {
  not stored.city.is_core(number)
    and any point in points { stored.city.is_within_reach(point, number) }
}

fn borders_near(edit db: Store, points: [Point]) -> Map<ReportNumber, Report> {
  claim identical(db.stored, old db.stored)
  claim if db.reads_agree { old db.reads_agree }
  claim if succeeds and db.reads_agree and db.stored.has_right_counts() {
    has_only_borders(db.stored, points, result) and has_all_borders(db.stored, points, result)
  }

  var borders = Map<ReportNumber, Report>()
  for done, point in points {
    invariant if db.reads_agree and db.stored.has_right_counts() {
      has_only_borders(db.stored, points, borders)
        and has_all_borders(db.stored, points[..done], borders)
    }

    near = db.reports_near(point)
    for at, report in near {
      invariant if db.reads_agree and db.stored.has_right_counts() {
        has_only_borders(db.stored, points, borders)
          and has_all_borders(db.stored, points[..done], borders)
          and every seen in near[..at] {
            db.stored.city.is_core(seen.number) or borders.has(seen.number)
          }
      }

      if not db.density.is_core(report) { borders[report.number] = report }
    }
  }

  borders
}

spec fn has_only_borders(
  stored: Ledger,
  points: [Point],
  found: Map<ReportNumber, Report>,
) -> Bool {
  every number, report in found {
    report.number == number and stored.holds(report) and is_border_near(stored, points, number)
  }
}

spec fn has_all_borders(stored: Ledger, points: [Point], found: Map<ReportNumber, Report>) -> Bool {
  every number: ReportNumber {
    if is_border_near(stored, points, number) { found.has(number) }
  }
}

// Stores the report with the nearest of all the cores, and changes nothing else.
pub fn reattach(edit db: Store, report: Report) {
  spec before = old db.stored
  spec is_border = before.holds(report) and not before.city.is_core(report.number)
  claim if db.reads_agree { old db.reads_agree }
  claim if succeeds and db.reads_agree and before.has_right_cores() and is_border {
    db.stored.has_reports_of(before)
      and db.stored.is_attached(report.number)
      and every other: ReportNumber {
        other == report.number or db.stored.is_unmoved(before, other)
      }
  }

  others = db.reports_near(report.at)
  membership = db.density.nearest_core(report.at, others).map(core => membership_of(core))
  if membership != report.membership { db.put_report(Report { ..report, membership }) }
}

pub fn membership_of(core: Report) -> Membership {
  core.membership else fail Damaged { what: "report {core.number} is a core with no order" }
}
