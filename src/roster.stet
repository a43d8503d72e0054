// What a store holds about jobs, as the proofs see it. Nothing here is built into the program.
//
// It's kept as the ledger is: a Store notes each row that's put or removed, and whether every read
// so far has agreed with that.
import ./density { ReportNumber }
import ./history { Job, JobNumber }

pub spec data Roster {
  jobs: SpecMap<JobNumber, Job> = SpecMap<JobNumber, Job>(),
  lists: SpecSet<(JobNumber, ReportNumber)> = SpecSet<(JobNumber, ReportNumber)>(),
  assignments: SpecMap<ReportNumber, JobNumber> = SpecMap<ReportNumber, JobNumber>(),
}

// Whether the report is on the job's list.
pub spec fn Roster.has(self, job: JobNumber, report: ReportNumber) -> Bool {
  @lists.has((job, report))
}

// Whether these are just the job's reports.
pub spec fn Roster.lists_job(self, job: JobNumber, found: [ReportNumber]) -> Bool {
  found.all_distinct(report => report)
    and every report: ReportNumber { found.has(report) == @has(job, report) }
}

pub spec fn Roster.with_job(self, number: JobNumber, job: Job) -> Roster {
  Roster { ..self, jobs: @jobs.with_entry(number, job) }
}

pub spec fn Roster.with_report(self, job: JobNumber, report: ReportNumber) -> Roster {
  Roster {
    ..self,
    lists: @lists.with_key((job, report)),
    assignments: @assignments.with_entry(report, job),
  }
}

pub spec fn Roster.without(self, job: JobNumber, report: ReportNumber) -> Roster {
  Roster { ..self, lists: @lists.without((job, report)), assignments: @assignments.without(report) }
}
