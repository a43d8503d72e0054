// The one path by which a store changes.
import ./density { OrderNumber, ReportNumber }
import ./dividing
import ./grid { Point }
import ./history { Announcement, Change, ChangeNumber, Entry, Filing, Job, JobNumber }
import ./joining
import ./pager
import ./store { Store }

// A change that has been recorded before is a repeat, and does nothing. So a caller who doesn't
// know whether a change got through can send it again.
pub type Outcome = recorded(Entry) | repeated(ChangeNumber, Change)

pub type Refusal =
  | number_taken(ReportNumber, Point)
  | unknown_report(ReportNumber)
  | unknown_order(OrderNumber)
  | nothing_free(OrderNumber)
  | job_taken(JobNumber, OrderNumber)
  | unknown_job(JobNumber)
  | already_finished(JobNumber, ChangeNumber)
  | already_canceled(JobNumber, ChangeNumber)

pub Refusal is Shown {
  fn text(self) -> Text {
    match self {
      :number_taken(number, at) => "report {number} was already added, at {at}"
      :unknown_report(number) => "there's no report {number}"
      :unknown_order(order) => "there's no open order {order}"
      :nothing_free(order) => "order {order} has no free report"
      :job_taken(job, order) => "job {job} was already dispatched, to order {order}"
      :unknown_job(job) => "there's no job {job}"
      :already_finished(job, change) => "job {job} was finished by change {change}"
      :already_canceled(job, change) => "job {job} was canceled by change {change}"
    }
  }
}

// Updates the clusters and logs the change with its announcements, all for the next commit.
pub fn record(edit db: Store, change: Change) -> Outcome {
  spec was_right = (old db).is_sound() and (old db).has_filed_its_reports()
  spec earlier = old db.stored.city

  // Rules 1 and 2: the orders still match a fresh calculation, for just the reports that are open.
  claim if db.reads_agree and was_right and (succeeds or fails Refusal) {
    db.is_sound() and db.has_filed_its_reports()
  }

  claim if db.reads_agree and was_right and succeeds and result is :recorded(_) {
    match change {
      :add(number, at) => identical(db.stored.city, earlier.with_report(number, at))
      :close(number) => db.stored.city == earlier.without(number)
      :finish(job) => db.stored.city.rule == earlier.rule and every number: ReportNumber {
        db.stored.city.places.get(number)
          == if (old db.roster).has(job, number) { none } else { earlier.places.get(number) }
      }
      :dispatch(_, _) | :cancel(_) => identical(db.stored, old db.stored)
    }
  }

  claim if fails Refusal or (succeeds and result is :repeated(_, _)) {
    identical(db.stored, old db.stored)
  }

  // A report's number stays on file for good, and a report is added just if its number is new.
  claim every number: ReportNumber {
    if (old db.filed).has(number) { db.filed.has(number) }
  }

  claim if db.reads_agree and (succeeds or fails Refusal) and change is :add(number, _) {
    db.filed.has(number) and (succeeds and result is :recorded(_)) == not (old db.filed).has(number)
  }

  // Closing a report takes effect just if it's on file as open.
  claim if db.reads_agree and (succeeds or fails Refusal) and change is :close(number) {
    (succeeds and result is :recorded(_))
      == ((old db.filed).get(number) is some(filing) and filing.closed_by is none)
  }

  // A report that has been closed stays closed.
  claim every number: ReportNumber {
    if db.reads_agree and is_closed(old db.filed, number) { is_closed(db.filed, number) }
  }

  claim if db.reads_agree and succeeds and change is :close(number) { is_closed(db.filed, number) }

  // A report is added only if its number has never been used, and closed only if it's open.
  claim before joining.add(_, number, _) { last Store.filing(_, number) returned none }
  claim before dividing.close(_, places) {
    every number, _ in places {
      last Store.filing(_, number) returned some(filing) and filing.closed_by is none
    }
  }

  // What's logged is this change and just what it caused, and it's logged exactly once.
  claim before Store.append_to_log(_, logged, announcements) {
    logged == change and match change {
      :add(_, _) => joining.add returned announcements
      :close(_) => dividing.close returned announcements
      :finish(_) => any dividing.close returned orders { announcements.ends_with(orders) }
      :dispatch(_, _) | :cancel(_) => joining.add never called and dividing.close never called
    }
  }

  claim if succeeds {
    Store.append_to_log.calls.size == Int(result is :recorded(_))
  }

  // A repeat or a refusal changes no cluster, and nothing is committed halfway.
  claim if fails Refusal or (succeeds and result is :repeated(_, _)) {
    joining.add never called and dividing.close never called
  }

  claim pager.Pager.commit never called

  match change {
    :add(number, at) => add(edit db, number, at)
    :close(number) => close(edit db, number)
    :dispatch(job, order) => dispatch(edit db, job, order)
    :finish(job) => finish(edit db, job)
    :cancel(job) => cancel(edit db, job)
  }
}

fn add(edit db: Store, number: ReportNumber, at: Point) -> Outcome {
  change = Change.add(number, at)
  if db.filing(number) is some(filing) {
    if filing.at != at { fail Refusal.number_taken(number, filing.at) }
    return :repeated(filing.added_by, change)
  }

  entry = db.append_to_log(change, joining.add(edit db, number, at))
  db.put_filing(number, Filing { at, added_by: entry.number })
  :recorded(entry)
}

fn close(edit db: Store, number: ReportNumber) -> Outcome {
  change = Change.close(number)
  filing = db.filing(number) else fail Refusal.unknown_report(number)
  if filing.closed_by is some(earlier) { return :repeated(earlier, change) }
  entry = db.append_to_log(change, dividing.close(edit db, Map.of_pairs([(number, filing.at)])))
  db.put_filing(number, Filing { ..filing, closed_by: entry.number })
  if db.assignment(number) is some(job) { db.unassign(job, number) }
  :recorded(entry)
}

fn dispatch(edit db: Store, number: JobNumber, order: OrderNumber) -> Outcome {
  change = Change.dispatch(number, order)
  if db.job(number) is some(job) {
    if job.order != order { fail Refusal.job_taken(number, job.order) }
    return :repeated(job.dispatched_by, change)
  }

  members = db.members(order)
  if members.is_empty() { fail Refusal.unknown_order(order) }
  free = members.map(report => report.number).filter(report => db.assignment(report) is none)
  if free.is_empty() { fail Refusal.nothing_free(order) }

  entry = db.append_to_log(change, free.map(report => Announcement.assigned(report)))
  db.put_job(number, Job { order, dispatched_by: entry.number })
  for report in free { db.assign(number, report) }
  :recorded(entry)
}

fn finish(edit db: Store, number: JobNumber) -> Outcome {
  change = Change.finish(number)
  job = db.job(number) else fail Refusal.unknown_job(number)
  match job.state {
    :out => {}
    :finished(earlier) => return :repeated(earlier, change)
    :canceled(earlier) => fail Refusal.already_canceled(number, earlier)
  }

  reports = db.job_list(number)
  places = places_of(edit db, reports)
  orders = dividing.close(edit db, places)

  entry = db.append_to_log(change, reports.map(report => Announcement.closed(report)) + orders)
  for report in reports {
    filing = db.open_filing(report)
    db.put_filing(report, Filing { ..filing, closed_by: entry.number })
    db.unassign(number, report)
  }

  db.put_job(number, Job { ..job, state: :finished(entry.number) })
  :recorded(entry)
}

fn cancel(edit db: Store, number: JobNumber) -> Outcome {
  change = Change.cancel(number)
  job = db.job(number) else fail Refusal.unknown_job(number)
  match job.state {
    :out => {}
    :finished(earlier) => fail Refusal.already_finished(number, earlier)
    :canceled(earlier) => return :repeated(earlier, change)
  }

  reports = db.job_list(number)
  entry = db.append_to_log(change, reports.map(report => Announcement.released(report)))
  for report in reports { db.unassign(number, report) }
  db.put_job(number, Job { ..job, state: :canceled(entry.number) })
  :recorded(entry)
}

// The reports have to be open.
fn places_of(edit db: Store, reports: [ReportNumber]) -> Map<ReportNumber, Point> {
  claim if db.reads_agree { old db.reads_agree }
  claim if succeeds {
    every number: ReportNumber { result.has(number) == reports.has(number) }
  }

  var places = Map<ReportNumber, Point>()
  for done, report in reports {
    invariant every number: ReportNumber { places.has(number) == reports[..done].has(number) }

    places[report] = db.open_filing(report).at
  }

  places
}

spec fn is_closed(filed: SpecMap<ReportNumber, Filing>, number: ReportNumber) -> Bool {
  filed.get(number) is some(filing) and filing.closed_by is not none
}
