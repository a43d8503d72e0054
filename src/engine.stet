// The one path by which a store changes.
import ./crews { is_free_inside, is_waiting }
import ./density { OrderNumber, ReportNumber }
import ./dividing
import ./grid { Area, Point }
import ./history { Announcement, Change, ChangeNumber, Entry, Filing, Job, JobNumber, Target }
import ./joining
import ./pager
import ./store { Store }

// A change that has been recorded before is a repeat, and does nothing. So a caller who doesn't
// know whether a change got through can send it again.
pub type Outcome = recorded(Entry) | repeated(ChangeNumber, Change)

// Why a change can't be made. A query for something unknown is refused in the same words.
pub type Refusal =
  | number_taken(ReportNumber, Point)
  | unknown_report(ReportNumber)
  | unknown_order(OrderNumber)
  | nothing_free(OrderNumber)
  | nothing_to_sweep(Area)
  | job_taken(JobNumber, Target)
  | unknown_job(JobNumber)
  | already_finished(JobNumber, ChangeNumber)
  | already_canceled(JobNumber, ChangeNumber)

pub Refusal is Shown {
  fn text(self) -> Text {
    match self {
      :number_taken(number, at) => "report {number} was already added, at {at}"
      :unknown_report(number) => "there's no report {number}"
      :unknown_order(order) => "there's no open order {order}"
      :nothing_free(order) => "order {order} has no free report"
      :nothing_to_sweep(area) => "there's no free report from {area.low} to {area.high}"
      :job_taken(job, :order(order)) => "job {job} was already dispatched, to order {order}"
      :job_taken(job, :area(area)) =>
        "job {job} was already dispatched, to sweep from {area.low} to {area.high}"
      :unknown_job(job) => "there's no job {job}"
      :already_finished(job, change) => "job {job} was finished by change {change}"
      :already_canceled(job, change) => "job {job} was canceled by change {change}"
    }
  }
}

// Updates the clusters and logs the change with its announcements, all for the next commit.
pub fn record(edit db: Store, change: Change) -> Outcome {
  spec was_right = (old db).is_sound() and (old db).has_filed_its_reports()
  spec jobs_were_right = was_right and (old db).has_sound_jobs()
  spec earlier = old db.stored.city

  // The orders still match a fresh calculation, for just the reports that are open.
  claim if db.reads_agree and was_right and (succeeds or fails Refusal) {
    db.is_sound() and db.has_filed_its_reports()
  }

  claim if db.reads_agree and was_right and succeeds and result is :recorded(_) {
    match change {
      :add(number, at) => identical(db.stored.city, earlier.with_report(number, at))
      :close(number) => db.stored.city == earlier.without(number)
      :finish(job) => db.stored.city.rule == earlier.rule and every number: ReportNumber {
        db.stored.city.places.get(number)
          == if (old db.roster).has(job, number) { none } else { earlier.places.get(number) }
      }
      :dispatch(_, _) | :sweep(_, _) | :cancel(_) => identical(db.stored, old db.stored)
    }
  }

  claim if fails Refusal or (succeeds and result is :repeated(_, _)) {
    identical(db.stored, old db.stored) and identical(db.roster, old db.roster)
  }

  // A report's number stays on file for good, and a report is added just if its number is new.
  claim every number: ReportNumber {
    if (old db.filed).has(number) { db.filed.has(number) }
  }

  claim if db.reads_agree and (succeeds or fails Refusal) and change is :add(number, _) {
    db.filed.has(number) and (succeeds and result is :recorded(_)) == not (old db.filed).has(number)
  }

  // Closing a report takes effect just if it's on file as open.
  claim if db.reads_agree and (succeeds or fails Refusal) and change is :close(number) {
    (succeeds and result is :recorded(_))
      == ((old db.filed).get(number) is some(filing) and filing.closed_by is none)
  }

  // A report that has been closed stays closed.
  claim every number: ReportNumber {
    if db.reads_agree and is_closed(old db.filed, number) { is_closed(db.filed, number) }
  }

  claim if db.reads_agree and succeeds and change is :close(number) { is_closed(db.filed, number) }

  // Jobs still have only open reports, and none of them twice.
  claim if db.reads_agree and jobs_were_right and (succeeds or fails Refusal) {
    db.has_sound_jobs()
  }

  // A job that's out has just the reports that it was given and that are still open. Those
  // are the ones that a finish takes from the city, as claimed above, and files as closed.
  claim if db.reads_agree and jobs_were_right and succeeds {
    every job: JobNumber {
      every number: ReportNumber {
        if (old db.roster).jobs.has(job) {
          db.roster.has(job, number)
            == ((old db.roster).has(job, number)
              and db.stored.city.is_open(number)
              and db.roster.is_out(job))
        }
      }
    }
  }

  claim if db.reads_agree and succeeds and change is :finish(job) and result is :recorded(entry) {
    every number: ReportNumber {
      if (old db.roster).has(job, number) {
        db.filed.get(number)?.closed_by == entry.number
      } else {
        db.filed.get(number) == (old db.filed).get(number)
      }
    }
  }

  // A dispatch takes effect just if its number is new and its order has a free report, and then the
  // job gets just those.
  claim if db.reads_agree
      and jobs_were_right
      and (succeeds or fails Refusal)
      and change is :dispatch(job, order) {
    (succeeds and result is :recorded(_))
      == (not (old db.roster).jobs.has(job)
        and any number: ReportNumber { is_waiting(old db, order, number) })
  }

  claim if db.reads_agree
      and jobs_were_right
      and succeeds
      and change is :dispatch(job, order)
      and result is :recorded(_) {
    every number: ReportNumber {
      db.roster.has(job, number) == is_waiting(old db, order, number)
    }
  }

  // A sweep takes effect just if its number is new and its area has a free report, and then the job
  // gets just those.
  claim if db.reads_agree
      and jobs_were_right
      and (succeeds or fails Refusal)
      and change is :sweep(job, area) {
    (succeeds and result is :recorded(_))
      == (not (old db.roster).jobs.has(job)
        and any number: ReportNumber { is_free_inside(old db, area, number) })
  }

  claim if db.reads_agree
      and jobs_were_right
      and succeeds
      and change is :sweep(job, area)
      and result is :recorded(_) {
    every number: ReportNumber {
      db.roster.has(job, number) == is_free_inside(old db, area, number)
    }
  }

  // Whichever job gains a report by a sweep, it's none from beyond the edges.
  claim if db.reads_agree and jobs_were_right and succeeds and change is :sweep(_, area) {
    every job: JobNumber {
      every number: ReportNumber {
        if db.roster.has(job, number) and not (old db.roster).has(job, number) {
          earlier.places.get(number) is some(at)
            and not (at.x < area.low.x
              or at.x > area.high.x
              or at.y < area.low.y
              or at.y > area.high.y)
        }
      }
    }
  }

  // However a sweep ends, it has written no report, filing or order.
  claim if change is :sweep(_, _) {
    Store.put_report never called
      and Store.remove_report never called
      and Store.put_filing never called
      and Store.new_order_number never called
  }

  // A finish or a cancel takes effect just if the job is out.
  claim if db.reads_agree
      and (succeeds or fails Refusal)
      and change is :finish(job) | :cancel(job) {
    (succeeds and result is :recorded(_)) == (old db.roster).is_out(job)
  }

  // Nothing else makes, ends or alters a job.
  claim if db.reads_agree and succeeds and result is :recorded(entry) {
    every job: JobNumber {
      db.roster.jobs.get(job) == job_after(change, entry.number, job, (old db.roster).jobs.get(job))
    }
  }

  // A report is added only if its number has never been used, and closed only if it's open.
  claim before joining.add(_, number, _) { last Store.filing(_, number) returned none }
  claim before dividing.close(_, places) {
    every number, _ in places {
      last Store.filing(_, number) returned some(filing) and filing.closed_by is none
    }
  }

  // What's logged is this change and just what it caused, and it's logged exactly once.
  claim before Store.append_to_log(_, logged, announcements) {
    logged == change and match change {
      :add(_, _) => joining.add returned announcements
      :close(_) => dividing.close returned announcements
      :finish(job) => any Store.job_list(_, listed) returned reports {
        listed == job and any dividing.close returned orders {
          announcements == reports.map(report => Announcement.closed(report)) + orders
        }
      }
      :cancel(job) => any Store.job_list(_, listed) returned reports {
        listed == job and announcements == reports.map(report => Announcement.released(report))
      }
      :dispatch(_, order) => any crews.free_reports(_, asked) returned reports {
        asked == order and announcements == reports.map(report => Announcement.assigned(report))
      }
      :sweep(_, area) => any crews.free_reports_inside(_, asked) returned reports {
        asked == area and announcements == reports.map(report => Announcement.assigned(report))
      }
    }
  }

  claim if succeeds {
    Store.append_to_log.calls.size == Int(result is :recorded(_))
  }

  // A repeat or a refusal changes no cluster, and nothing is committed halfway.
  claim if fails Refusal or (succeeds and result is :repeated(_, _)) {
    joining.add never called and dividing.close never called
  }

  claim pager.Pager.commit never called

  match change {
    :add(number, at) => add(edit db, number, at)
    :close(number) => close(edit db, number)
    :dispatch(job, order) => dispatch(edit db, job, order)
    :sweep(job, area) => sweep(edit db, job, area)
    :finish(job) => finish(edit db, job)
    :cancel(job) => cancel(edit db, job)
  }
}

fn add(edit db: Store, number: ReportNumber, at: Point) -> Outcome {
  change = Change.add(number, at)
  if db.filing(number) is some(filing) {
    if filing.at != at { fail Refusal.number_taken(number, filing.at) }
    return :repeated(filing.added_by, change)
  }

  entry = db.append_to_log(change, joining.add(edit db, number, at))
  db.put_filing(number, Filing { at, added_by: entry.number })
  :recorded(entry)
}

fn close(edit db: Store, number: ReportNumber) -> Outcome {
  change = Change.close(number)
  filing = db.filing(number) else fail Refusal.unknown_report(number)
  if filing.closed_by is some(earlier) { return :repeated(earlier, change) }
  entry = db.append_to_log(change, dividing.close(edit db, Map.of_pairs([(number, filing.at)])))
  db.put_filing(number, Filing { ..filing, closed_by: entry.number })
  if db.assignment(number) is some(job) { db.unassign(job, number) }
  :recorded(entry)
}

fn dispatch(edit db: Store, number: JobNumber, order: OrderNumber) -> Outcome {
  change = Change.dispatch(number, order)
  if already_sent(edit db, number, :order(order)) is some(earlier) {
    return :repeated(earlier, change)
  }

  free = crews.free_reports(edit db, order)
  if free.is_empty() {
    fail if db.order(order) is none {
      Refusal.unknown_order(order)
    } else {
      Refusal.nothing_free(order)
    }
  }

  prove if db.reads_agree and (old db).has_sound_jobs() { is_waiting(old db, order, free[0]) }

  begin_job(edit db, change, number, :order(order), free)
}

// A report that's in another job stays there, since that job's finish has to close it.
fn sweep(edit db: Store, number: JobNumber, area: Area) -> Outcome {
  change = Change.sweep(number, area)
  if already_sent(edit db, number, :area(area)) is some(earlier) {
    return :repeated(earlier, change)
  }

  free = crews.free_reports_inside(edit db, area)
  if free.is_empty() { fail Refusal.nothing_to_sweep(area) }
  prove if db.reads_agree and (old db).has_sound_jobs() { is_free_inside(old db, area, free[0]) }

  begin_job(edit db, change, number, :area(area), free)
}

// Returns the change that made this very job, or none if its number is new.
fn already_sent(edit db: Store, number: JobNumber, target: Target) -> ChangeNumber? {
  job = try db.job(number)
  if job.target != target { fail Refusal.job_taken(number, job.target) }
  job.dispatched_by
}

fn begin_job(
  edit db: Store,
  change: Change,
  number: JobNumber,
  target: Target,
  reports: [ReportNumber],
) -> Outcome {
  entry = db.append_to_log(change, reports.map(report => Announcement.assigned(report)))
  db.put_job(number, Job { target, dispatched_by: entry.number })
  crews.assign_all(edit db, number, reports)
  :recorded(entry)
}

fn finish(edit db: Store, number: JobNumber) -> Outcome {
  change = Change.finish(number)
  job = db.job(number) else fail Refusal.unknown_job(number)
  match job.state {
    :out => {}
    :finished(earlier) => return :repeated(earlier, change)
    :canceled(earlier) => fail Refusal.already_canceled(number, earlier)
  }

  reports = db.job_list(number)
  places = crews.places_of(edit db, reports)
  orders = dividing.close(edit db, places)

  entry = db.append_to_log(change, reports.map(report => Announcement.closed(report)) + orders)
  crews.file_as_closed(edit db, reports, entry.number)
  crews.unassign_all(edit db, number, reports)
  db.put_job(number, Job { ..job, state: :finished(entry.number) })
  :recorded(entry)
}

fn cancel(edit db: Store, number: JobNumber) -> Outcome {
  change = Change.cancel(number)
  job = db.job(number) else fail Refusal.unknown_job(number)
  match job.state {
    :out => {}
    :finished(earlier) => fail Refusal.already_finished(number, earlier)
    :canceled(earlier) => return :repeated(earlier, change)
  }

  reports = db.job_list(number)
  entry = db.append_to_log(change, reports.map(report => Announcement.released(report)))
  crews.unassign_all(edit db, number, reports)
  db.put_job(number, Job { ..job, state: :canceled(entry.number) })
  :recorded(entry)
}

spec fn is_closed(filed: SpecMap<ReportNumber, Filing>, number: ReportNumber) -> Bool {
  filed.get(number) is some(filing) and filing.closed_by is not none
}

// What's on file for a job once this change has taken effect, as the change numbered `by`.
spec fn job_after(change: Change, by: ChangeNumber, number: JobNumber, before: Job?) -> Job? {
  match (change, before) {
    (:dispatch(job, order), none) if job == number => Job {
      target: :order(order),
      dispatched_by: by,
    }
    (:sweep(job, area), none) if job == number => Job { target: :area(area), dispatched_by: by }
    (:finish(job), some(out)) if job == number => Job { ..out, state: :finished(by) }
    (:cancel(job), some(out)) if job == number => Job { ..out, state: :canceled(by) }
    else => before
  }
}
