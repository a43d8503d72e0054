// What a store holds about jobs, as the proofs see it. Nothing here is built into the program.
//
// It's kept as the ledger is: a Store notes each row that's put or removed, and whether every read
// so far has agreed with that.
import ./city { City }
import ./density { ReportNumber }
import ./history { Job, JobNumber }

pub spec data Roster {
  jobs: SpecMap<JobNumber, Job> = SpecMap<JobNumber, Job>(),
  lists: SpecSet<(JobNumber, ReportNumber)> = SpecSet<(JobNumber, ReportNumber)>(),
  assignments: SpecMap<ReportNumber, JobNumber> = SpecMap<ReportNumber, JobNumber>(),
}

// Whether the report is on the job's list.
pub spec fn Roster.has(self, job: JobNumber, report: ReportNumber) -> Bool {
  @lists.has((job, report))
}

pub spec fn Roster.is_out(self, job: JobNumber) -> Bool {
  @jobs.get(job) is some(known) and known.state is :out
}

pub spec fn Roster.is_free(self, report: ReportNumber) -> Bool {
  every job: JobNumber { not @has(job, report) }
}

// Whether the lists and the assignments agree, and have only open reports and jobs that are out.
pub spec fn Roster.is_sound(self, map: City) -> Bool {
  every job: JobNumber {
    every report: ReportNumber {
      @has(job, report) == (@assignments.get(report) == job)
        and if @has(job, report) { @is_out(job) and map.is_open(report) }
    }
  }
}

pub proof fn no_report_is_in_two_jobs(roster: Roster, map: City, report: ReportNumber) {
  require roster.is_sound(map)
  claim every one: JobNumber {
    every other: JobNumber {
      if roster.has(one, report) and roster.has(other, report) { one == other }
    }
  }
}

// Whether all that differs is that these reports are now in the job, or with `are_in` false, out of
// it.
pub spec fn Roster.has_moved(
  self,
  before: Roster,
  job: JobNumber,
  moved: [ReportNumber],
  are_in: Bool,
) -> Bool {
  identical(@jobs, before.jobs)
    and (every report: ReportNumber {
      if not moved.has(report) {
        @assignments.get(report) == before.assignments.get(report)
      } else if are_in {
        @assignments.get(report) == job
      } else {
        not @assignments.has(report)
      }
    })
    and every each: JobNumber {
      every report: ReportNumber {
        @has(each, report)
          == if each == job and moved.has(report) { are_in } else { before.has(each, report) }
      }
    }
}

// Whether these are just the job's reports.
pub spec fn Roster.lists_job(self, job: JobNumber, found: [ReportNumber]) -> Bool {
  found.all_distinct(report => report)
    and every report: ReportNumber { found.has(report) == @has(job, report) }
}

pub spec fn Roster.with_job(self, number: JobNumber, job: Job) -> Roster {
  Roster { ..self, jobs: @jobs.with_entry(number, job) }
}

pub spec fn Roster.with_report(self, job: JobNumber, report: ReportNumber) -> Roster {
  Roster {
    ..self,
    lists: @lists.with_key((job, report)),
    assignments: @assignments.with_entry(report, job),
  }
}

pub spec fn Roster.without(self, job: JobNumber, report: ReportNumber) -> Roster {
  Roster { ..self, lists: @lists.without((job, report)), assignments: @assignments.without(report) }
}
