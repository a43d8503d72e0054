// What `engine.record` claims of a change, by name. Nothing here is built into the program.
//
// `before` is the store as the change found it, and `after` is the store as the change left it.
import ./crews { is_free_inside, is_waiting }
import ./density { ReportNumber }
import ./dividing
import ./history { Announcement, Change, ChangeNumber, Job, JobNumber, Target }
import ./joining
import ./store { Store }

pub spec fn has_right_reports(db: Store) -> Bool { db.is_sound() and db.has_filed_its_reports() }

// Reports

pub spec fn is_closed(db: Store, number: ReportNumber) -> Bool {
  db.filed.get(number) is some(filing) and filing.closed_by is not none
}

pub spec fn keeps_every_number_on_file(before: Store, after: Store) -> Bool {
  every number: ReportNumber {
    if before.filed.has(number) { after.filed.has(number) }
  }
}

pub spec fn reopens_no_report(before: Store, after: Store) -> Bool {
  every number: ReportNumber {
    if is_closed(before, number) { is_closed(after, number) }
  }
}

// Whether the open reports differ by just those that the change adds or closes.
pub spec fn alters_just_its_own_reports(before: Store, after: Store, change: Change) -> Bool {
  (earlier, later) = (before.stored.city, after.stored.city)
  match change {
    :add(number, at) => identical(later, earlier.with_report(number, at))
    :close(number) => later == earlier.without(number)
    :finish(job) => later.rule == earlier.rule and every number: ReportNumber {
      later.places.get(number)
        == if before.roster.has(job, number) { none } else { earlier.places.get(number) }
    }
    :dispatch(_, _) | :sweep(_, _) | :cancel(_) => identical(after.stored, before.stored)
  }
}

// Jobs

spec fn is_free_at(db: Store, target: Target, number: ReportNumber) -> Bool {
  match target {
    :order(order) => is_waiting(db, order, number)
    :area(area) => is_free_inside(db, area, number)
  }
}

pub spec fn gives_a_new_job_its_free_reports(before: Store, after: Store, change: Change) -> Bool {
  match change {
    :dispatch(job, order) => has_just_the_free_reports(before, after, job, :order(order))
    :sweep(job, area) => has_just_the_free_reports(before, after, job, :area(area))
    :add(_, _) | :close(_) | :finish(_) | :cancel(_) => true
  }
}

spec fn has_just_the_free_reports(
  before: Store,
  after: Store,
  job: JobNumber,
  target: Target,
) -> Bool {
  every number: ReportNumber {
    after.roster.has(job, number) == is_free_at(before, target, number)
  }
}

// This follows from the other claims, but only if `City.is_inside` is right. It spells out the
// edges for itself, so it would catch a slip that the code shared with that.
pub spec fn sweeps_nothing_from_outside(before: Store, after: Store, change: Change) -> Bool {
  :sweep(_, area) = change else return true
  every job: JobNumber {
    every number: ReportNumber {
      if after.roster.has(job, number) and not before.roster.has(job, number) {
        before.stored.city.places.get(number) is some(at)
          and not (at.x < area.low.x
            or at.x > area.high.x
            or at.y < area.low.y
            or at.y > area.high.y)
      }
    }
  }
}

// Whether no earlier job has gained a report, and each that's still out has lost just those that
// are now closed.
pub spec fn leaves_jobs_their_open_reports(before: Store, after: Store) -> Bool {
  every job: JobNumber {
    every number: ReportNumber {
      if before.roster.jobs.has(job) {
        after.roster.has(job, number)
          == (before.roster.has(job, number)
            and after.stored.city.is_open(number)
            and after.roster.is_out(job))
      }
    }
  }
}

// Whether a finish, which is numbered `by`, has filed its job's reports as closed, and no others.
pub spec fn files_a_finished_job_as_closed(
  before: Store,
  after: Store,
  change: Change,
  by: ChangeNumber,
) -> Bool {
  :finish(job) = change else return true
  every number: ReportNumber {
    if before.roster.has(job, number) {
      after.filed.get(number)?.closed_by == by
    } else {
      after.filed.get(number) == before.filed.get(number)
    }
  }
}

// Whether the change, which is numbered `by`, has begun or ended its own job and altered no other.
pub spec fn alters_just_its_own_job(
  before: Store,
  after: Store,
  change: Change,
  by: ChangeNumber,
) -> Bool {
  every job: JobNumber {
    after.roster.jobs.get(job) == job_after(change, by, job, before.roster.jobs.get(job))
  }
}

spec fn job_after(change: Change, by: ChangeNumber, number: JobNumber, before: Job?) -> Job? {
  match (change, before) {
    (:dispatch(job, order), none) if job == number => Job {
      target: :order(order),
      dispatched_by: by,
    }
    (:sweep(job, area), none) if job == number => Job { target: :area(area), dispatched_by: by }
    (:finish(job), some(out)) if job == number => Job { ..out, state: :finished(by) }
    (:cancel(job), some(out)) if job == number => Job { ..out, state: :canceled(by) }
    else => before
  }
}

// Any change

// Whether the change is one to make, and not a repeat or one to refuse.
pub spec fn should_take_effect(before: Store, change: Change) -> Bool {
  match change {
    :add(number, _) => not before.filed.has(number)
    :close(number) => before.filed.get(number) is some(filing) and filing.closed_by is none
    :dispatch(job, order) => can_begin(before, job, :order(order))
    :sweep(job, area) => can_begin(before, job, :area(area))
    :finish(job) | :cancel(job) => before.roster.is_out(job)
  }
}

spec fn can_begin(db: Store, job: JobNumber, target: Target) -> Bool {
  not db.roster.jobs.has(job) and any number: ReportNumber { is_free_at(db, target, number) }
}

// The rest are about the calls that the change has made.

pub spec fn has_written_no_report_or_order() -> Bool {
  Store.put_report never called
    and Store.remove_report never called
    and Store.put_filing never called
    and Store.new_order_number never called
}

// Whether these are just the announcements that the change's steps have returned.
pub spec fn are_what_it_caused(change: Change, announcements: [Announcement]) -> Bool {
  match change {
    :add(_, _) => joining.add returned announcements
    :close(_) => dividing.close returned announcements
    :finish(job) => any Store.job_list(_, listed) returned reports {
      listed == job and any dividing.close returned orders {
        announcements == reports.map(report => Announcement.closed(report)) + orders
      }
    }
    :cancel(job) => any Store.job_list(_, listed) returned reports {
      listed == job and announcements == reports.map(report => Announcement.released(report))
    }
    :dispatch(_, order) => any crews.free_reports(_, asked) returned reports {
      asked == order and announcements == reports.map(report => Announcement.assigned(report))
    }
    :sweep(_, area) => any crews.free_reports_inside(_, asked) returned reports {
      asked == area and announcements == reports.map(report => Announcement.assigned(report))
    }
  }
}
