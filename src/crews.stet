// The steps of a change to a job that go through its reports one by one.
import ./density { OrderNumber, Report, ReportNumber }
import ./grid { Area, Point }
import ./history { ChangeNumber, Filing, JobNumber }
import ./ledger { has_number }
import ./store { Store }

pub spec fn is_waiting(db: Store, order: OrderNumber, number: ReportNumber) -> Bool {
  db.stored.order(number) == order and db.roster.is_free(number)
}

pub spec fn is_free_inside(db: Store, area: Area, number: ReportNumber) -> Bool {
  db.stored.city.is_inside(area, number) and db.roster.is_free(number)
}

// Returns the order's free reports, by number.
pub fn free_reports(edit db: Store, order: OrderNumber) -> List<ReportNumber> {
  claim identical(db.stored, old db.stored)
  claim if db.reads_agree { old db.reads_agree }
  claim if succeeds and db.reads_agree and db.has_sound_jobs() {
    every number: ReportNumber { result.has(number) == is_waiting(db, order, number) }
  }

  members = db.members(order)
  free_among(edit db, members)
}

// Returns the area's free reports, by number.
pub fn free_reports_inside(edit db: Store, area: Area) -> List<ReportNumber> {
  claim identical(db.stored, old db.stored)
  claim if db.reads_agree { old db.reads_agree }
  claim if succeeds and db.reads_agree and db.has_sound_jobs() {
    every number: ReportNumber { result.has(number) == is_free_inside(db, area, number) }
  }

  var inside = db.reports_inside(area)
  inside.sort_by_int(report => report.number)
  free_among(edit db, inside)
}

fn free_among(edit db: Store, reports: [Report]) -> List<ReportNumber> {
  claim identical(db.stored, old db.stored)
  claim if db.reads_agree { old db.reads_agree }
  claim if succeeds and db.reads_agree and db.has_sound_jobs() {
    every number: ReportNumber {
      result.has(number) == (has_number(reports, number) and db.roster.is_free(number))
    }
  }

  var free = List<ReportNumber>()
  for report in reports {
    if db.assignment(report.number) is none { free.push(report.number) }
  }

  // A report that's assigned to a job is on its list, so it isn't free.
  prove if db.has_sound_jobs() {
    every number, job in db.roster.assignments { db.roster.has(job, number) }
  }

  free
}

pub fn assign_all(edit db: Store, job: JobNumber, reports: [ReportNumber]) {
  claim if succeeds {
    db.roster.has_moved(old db.roster, job, reports, are_in: true)
  }

  for done, report in reports {
    invariant db.roster.has_moved(old db.roster, job, reports[..done], are_in: true)

    db.assign(job, report)
  }
}

pub fn unassign_all(edit db: Store, job: JobNumber, reports: [ReportNumber]) {
  claim if succeeds {
    db.roster.has_moved(old db.roster, job, reports, are_in: false)
  }

  for done, report in reports {
    invariant db.roster.has_moved(old db.roster, job, reports[..done], are_in: false)

    db.unassign(job, report)
  }
}

pub fn file_as_closed(edit db: Store, reports: [ReportNumber], change: ChangeNumber) {
  claim if db.reads_agree { old db.reads_agree }
  claim every number: ReportNumber {
    db.filed.get(number) == (old db.filed).get(number)
      or (reports.has(number) and db.filed.get(number)?.closed_by == change)
  }

  claim if succeeds {
    every number in reports { db.filed.get(number)?.closed_by == change }
  }

  for done, report in reports {
    invariant every number: ReportNumber {
      if reports[..done].has(number) {
        db.filed.get(number)?.closed_by == change
      } else {
        db.filed.get(number) == (old db.filed).get(number)
      }
    }

    filing = db.open_filing(report)
    db.put_filing(report, Filing { ..filing, closed_by: change })
  }
}

// The reports have to be open.
pub fn places_of(edit db: Store, reports: [ReportNumber]) -> Map<ReportNumber, Point> {
  claim if db.reads_agree { old db.reads_agree }
  claim if succeeds {
    every number: ReportNumber { result.has(number) == reports.has(number) }
  }

  var places = Map<ReportNumber, Point>()
  for done, report in reports {
    invariant every number: ReportNumber { places.has(number) == reports[..done].has(number) }

    places[report] = db.open_filing(report).at
  }

  places
}
