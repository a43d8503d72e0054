// The one path by which a store changes.
import ./crews { is_free_inside, is_waiting }
import ./density { OrderNumber, ReportNumber }
import ./dividing
import ./grid { Area, Point }
import ./history { Announcement, Change, ChangeNumber, Entry, Filing, Job, JobNumber, Target }
import ./joining
import ./pager
import ./promises
import ./store { Store }

// A change that has been recorded before is a repeat, and does nothing. So a caller who doesn't
// know whether a change got through can send it again.
pub type Outcome = recorded(Entry) | repeated(ChangeNumber, Change)

// Why a change can't be made. A query for something unknown is refused in the same words.
pub type Refusal =
  | number_taken(ReportNumber, Point)
  | unknown_report(ReportNumber)
  | unknown_order(OrderNumber)
  | nothing_free(OrderNumber)
  | nothing_to_sweep(Area)
  | job_taken(JobNumber, Target)
  | unknown_job(JobNumber)
  | already_finished(JobNumber, ChangeNumber)
  | already_canceled(JobNumber, ChangeNumber)

pub Refusal is Shown {
  fn text(self) -> Text {
    match self {
      :number_taken(number, at) => "report {number} was already added, at {at}"
      :unknown_report(number) => "there's no report {number}"
      :unknown_order(order) => "there's no open order {order}"
      :nothing_free(order) => "order {order} has no free report"
      :nothing_to_sweep(area) => "there's no free report from {area.low} to {area.high}"
      :job_taken(job, :order(order)) => "job {job} was already dispatched, to order {order}"
      :job_taken(job, :area(area)) =>
        "job {job} was already dispatched, to sweep from {area.low} to {area.high}"
      :unknown_job(job) => "there's no job {job}"
      :already_finished(job, change) => "job {job} was finished by change {change}"
      :already_canceled(job, change) => "job {job} was canceled by change {change}"
    }
  }
}

// Updates the clusters and logs the change with its announcements, all for the next commit.
// The claims are grouped by how the call ends. ledger.stet explains `reads_agree`.
pub fn record(edit db: Store, change: Change) -> Outcome {
  spec was_right = promises.has_right_reports(old db)
  spec jobs_were_right = was_right and (old db).has_sound_jobs()

  // These hold however it ends.
  claim promises.keeps_every_number_on_file(old db, db)
  claim if db.reads_agree { promises.reopens_no_report(old db, db) }
  claim if change is :sweep(_, _) { promises.has_written_no_report_or_order() }
  claim pager.Pager.commit never called

  // Unless damage or a file error stops it halfway, it leaves a right store right, and it takes
  // effect just if it should.
  claim if db.reads_agree and (succeeds or fails Refusal) {
    took_effect = succeeds and result is :recorded(_)
    (if was_right { promises.has_right_reports(db) })
      and (if jobs_were_right { db.has_sound_jobs() })
      and (if change is :add(number, _) { db.filed.has(number) })
      and if jobs_were_right or change is not :dispatch(_, _) | :sweep(_, _) {
        took_effect == promises.should_take_effect(old db, change)
      }
  }

  // These hold whether it takes effect or is a repeat.
  claim if db.reads_agree and succeeds {
    (if change is :close(number) { promises.is_closed(db, number) })
      and if jobs_were_right {
        promises.leaves_jobs_their_open_reports(old db, db)
          and promises.sweeps_nothing_from_outside(old db, db, change)
      }
  }

  // A change that takes effect does all that it says, and no more.
  claim if db.reads_agree and succeeds and result is :recorded(entry) {
    promises.alters_just_its_own_job(old db, db, change, entry.number)
      and promises.files_a_finished_job_as_closed(old db, db, change, entry.number)
      and (if was_right { promises.alters_just_its_own_reports(old db, db, change) })
      and if jobs_were_right {
        promises.gives_a_new_job_its_free_reports(old db, db, change)
      }
  }

  // A repeat or a refusal changes no cluster and no job.
  claim if fails Refusal or (succeeds and result is :repeated(_, _)) {
    identical(db.stored, old db.stored)
      and identical(db.roster, old db.roster)
      and joining.add never called
      and dividing.close never called
  }

  // A report is added only if its number has never been used, and closed only if it's open.
  claim before joining.add(_, number, _) { last Store.filing(_, number) returned none }
  claim before dividing.close(_, places) {
    every number, _ in places {
      last Store.filing(_, number) returned some(filing) and filing.closed_by is none
    }
  }

  // What's logged is this change and just what it caused, and it's logged exactly once.
  claim if succeeds {
    Store.append_to_log.calls.size == Int(result is :recorded(_))
  }

  claim before Store.append_to_log(_, logged, announcements) {
    logged == change and promises.are_what_it_caused(change, announcements)
  }

  match change {
    :add(number, at) => add(edit db, number, at)
    :close(number) => close(edit db, number)
    :dispatch(job, order) => dispatch(edit db, job, order)
    :sweep(job, area) => sweep(edit db, job, area)
    :finish(job) => finish(edit db, job)
    :cancel(job) => cancel(edit db, job)
  }
}

fn add(edit db: Store, number: ReportNumber, at: Point) -> Outcome {
  change = Change.add(number, at)
  if db.filing(number) is some(filing) {
    if filing.at != at { fail Refusal.number_taken(number, filing.at) }
    return :repeated(filing.added_by, change)
  }

  entry = db.append_to_log(change, joining.add(edit db, number, at))
  db.put_filing(number, Filing { at, added_by: entry.number })
  :recorded(entry)
}

fn close(edit db: Store, number: ReportNumber) -> Outcome {
  change = Change.close(number)
  filing = db.filing(number) else fail Refusal.unknown_report(number)
  if filing.closed_by is some(earlier) { return :repeated(earlier, change) }
  entry = db.append_to_log(change, dividing.close(edit db, Map.of_pairs([(number, filing.at)])))
  db.put_filing(number, Filing { ..filing, closed_by: entry.number })
  if db.assignment(number) is some(job) { db.unassign(job, number) }
  :recorded(entry)
}

fn dispatch(edit db: Store, number: JobNumber, order: OrderNumber) -> Outcome {
  change = Change.dispatch(number, order)
  if already_sent(edit db, number, :order(order)) is some(earlier) {
    return :repeated(earlier, change)
  }

  free = crews.free_reports(edit db, order)
  if free.is_empty() {
    fail if db.order(order) is none {
      Refusal.unknown_order(order)
    } else {
      Refusal.nothing_free(order)
    }
  }

  prove if db.reads_agree and (old db).has_sound_jobs() { is_waiting(old db, order, free[0]) }

  begin_job(edit db, change, number, :order(order), free)
}

// A report that's in another job stays there, since that job's finish has to close it.
fn sweep(edit db: Store, number: JobNumber, area: Area) -> Outcome {
  change = Change.sweep(number, area)
  if already_sent(edit db, number, :area(area)) is some(earlier) {
    return :repeated(earlier, change)
  }

  free = crews.free_reports_inside(edit db, area)
  if free.is_empty() { fail Refusal.nothing_to_sweep(area) }
  prove if db.reads_agree and (old db).has_sound_jobs() { is_free_inside(old db, area, free[0]) }

  begin_job(edit db, change, number, :area(area), free)
}

// Returns the change that made this very job, or none if its number is new.
fn already_sent(edit db: Store, number: JobNumber, target: Target) -> ChangeNumber? {
  job = try db.job(number)
  if job.target != target { fail Refusal.job_taken(number, job.target) }
  job.dispatched_by
}

fn begin_job(
  edit db: Store,
  change: Change,
  number: JobNumber,
  target: Target,
  reports: [ReportNumber],
) -> Outcome {
  entry = db.append_to_log(change, reports.map(report => Announcement.assigned(report)))
  db.put_job(number, Job { target, dispatched_by: entry.number })
  crews.assign_all(edit db, number, reports)
  :recorded(entry)
}

fn finish(edit db: Store, number: JobNumber) -> Outcome {
  change = Change.finish(number)
  job = db.job(number) else fail Refusal.unknown_job(number)
  match job.state {
    :out => {}
    :finished(earlier) => return :repeated(earlier, change)
    :canceled(earlier) => fail Refusal.already_canceled(number, earlier)
  }

  reports = db.job_list(number)
  places = crews.places_of(edit db, reports)
  orders = dividing.close(edit db, places)

  entry = db.append_to_log(change, reports.map(report => Announcement.closed(report)) + orders)
  crews.file_as_closed(edit db, reports, entry.number)
  crews.unassign_all(edit db, number, reports)
  db.put_job(number, Job { ..job, state: :finished(entry.number) })
  :recorded(entry)
}

fn cancel(edit db: Store, number: JobNumber) -> Outcome {
  change = Change.cancel(number)
  job = db.job(number) else fail Refusal.unknown_job(number)
  match job.state {
    :out => {}
    :finished(earlier) => fail Refusal.already_finished(number, earlier)
    :canceled(earlier) => return :repeated(earlier, change)
  }

  reports = db.job_list(number)
  entry = db.append_to_log(change, reports.map(report => Announcement.released(report)))
  crews.unassign_all(edit db, number, reports)
  db.put_job(number, Job { ..job, state: :canceled(entry.number) })
  :recorded(entry)
}
