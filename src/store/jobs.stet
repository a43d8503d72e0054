// The jobs. A report is on a job's list, and assigned to it, only while it's open and the job is
// out.
part of store

// These are made in whichever pages are free: `areas` for a store's first sweep, and the others for
// its first job. A job has either an order or a row in `areas`.
data JobTables {
  jobs: Tree,         // job | order, dispatched by, finished by, canceled by
  lists: Tree,        // job, report
  assignments: Tree,  // report | job
  areas: Tree?,       // job | lowest x and y, highest x and y
}

fn JobTables.new(jobs: Int, lists: Int, assignments: Int) -> JobTables {
  JobTables {
    jobs: Tree { root: jobs, key_columns: 1, columns: 5 },
    lists: Tree { root: lists, key_columns: 2, columns: 2 },
    assignments: Tree { root: assignments, key_columns: 1, columns: 2 },
    areas: none,
  }
}

fn areas_at(root: Int) -> Tree { Tree { root, key_columns: 1, columns: 5 } }

// The summary's row has their roots in this order.
fn JobTables.all(self) -> List<Tree> {
  var all: List<Tree> = [@jobs, @lists, @assignments]
  if @areas is some(areas) { all.push(areas) }
  all
}

fn JobTables.row(self) -> List<Int> {
  var row = [job_tables_key] + @all().map(each => each.root)
  row.grow_to(summary.columns, 0)
  row
}

fn job_tables_of(row: [Int]) -> JobTables {
  var tables = JobTables(row[1], row[2], row[3])
  if row[4] != 0 { tables.areas = areas_at(row[4]) }
  tables
}

fn Store.job_tables_to_write(edit self) -> JobTables {
  if @job_tables is some(tables) { return tables }
  tables = JobTables(tree.plant(edit @file), tree.plant(edit @file), tree.plant(edit @file))
  @put_job_tables(tables, pager.version_with_jobs)
  tables
}

fn Store.areas_to_write(edit self) -> Tree {
  tables = @job_tables_to_write()
  if tables.areas is some(areas) { return areas }
  areas = areas_at(tree.plant(edit @file))
  @put_job_tables(JobTables { ..tables, areas }, pager.version_with_sweeps)
  areas
}

fn Store.put_job_tables(edit self, tables: JobTables, version_needed: Int) {
  @file.raise_version(version_needed)
  summary.put(edit @file, tables.row())
  @job_tables = tables
}

fn Store.target_of(edit self, job_row: [Int]) -> Target? {
  if job_row[1] != 0 { return :order(try OrderNumber.of(job_row[1])) }
  areas = try @job_tables?.areas
  row = try areas.get(edit @file, job_row[..1])
  :area(try Area.between(try point_of(row[1], row[2]), try point_of(row[3], row[4])))
}

fn Store.try_job_of(edit self, row: [Int]) -> Job? {
  state: JobState = match (row[3], row[4]) {
    (0, 0) => :out
    (change, 0) => :finished(try ChangeNumber.of(change))
    (0, change) => :canceled(try ChangeNumber.of(change))
    else => return none
  }

  Job { target: try @target_of(row), dispatched_by: try ChangeNumber.of(row[2]), state }
}

fn Store.job_of(edit self, row: [Int]) -> Job { @try_job_of(row) else fail bad_row("job {row[0]}") }

pub fn Store.job(edit self, number: JobNumber) -> Job? {
  claim if succeeds and @reads_agree { result == @roster.jobs.get(number) }

  var found: Job? = none
  if @job_tables is some(tables) {
    found = tables.jobs.get(edit @file, [number]).map(row => @job_of(row))
  }

  @reads_agree = proof_only(@reads_agree and found == @roster.jobs.get(number))
  found
}

// Returns every job that there has been, by number.
pub fn Store.jobs(edit self) -> Map<JobNumber, Job> {
  var found = Map<JobNumber, Job>()
  tables = @job_tables else return found
  var rows = List<List<Int>>()
  tables.jobs.scan(edit @file, [], [], row => rows.push(copy row))
  for row in rows {
    number = JobNumber.of(row[0]) else fail bad_row("job {row[0]}")
    found[number] = @job_of(row)
  }

  found
}

pub fn Store.put_job(edit self, number: JobNumber, job: Job) {
  claim identical(@roster, (old @roster).with_job(number, job))

  @roster = proof_only(@roster.with_job(number, job))
  order: Int = match job.target {
    :order(sent_to) => sent_to
    :area(Area { low, high }) => {
      areas = @areas_to_write()
      areas.put(edit @file, [number, low.x, low.y, high.x, high.y])
      0
    }
  }

  tables = @job_tables_to_write()
  tables.jobs.put(edit @file, match job.state {
    :out => [number, order, job.dispatched_by, 0, 0]
    :finished(change) => [number, order, job.dispatched_by, change, 0]
    :canceled(change) => [number, order, job.dispatched_by, 0, change]
  })
}

// Returns the numbers on the job's list, lowest first.
pub fn Store.job_list(edit self, job: JobNumber) -> List<ReportNumber> {
  claim if succeeds and @reads_agree { @roster.lists_job(job, result) }

  var found = List<ReportNumber>()
  if @job_tables is some(tables) {
    tables.lists.scan(edit @file, [job], [job], row => {
      found.push(ReportNumber.of(row[1]) else fail bad_row("job {job}"))
    })
  }

  @reads_agree = proof_only(@reads_agree and @roster.lists_job(job, found))
  found
}

// Returns the job that the report is in, if there is one.
pub fn Store.assignment(edit self, report: ReportNumber) -> JobNumber? {
  claim if succeeds and @reads_agree { result == @roster.assignments.get(report) }

  var found: JobNumber? = none
  if @job_tables is some(tables) {
    found = tables.assignments.get(edit @file, [report])
      .map(row => JobNumber.of(row[1]) else fail bad_row("report {report}"))
  }

  @reads_agree = proof_only(@reads_agree and found == @roster.assignments.get(report))
  found
}

// The report has to be free.
pub fn Store.assign(edit self, job: JobNumber, report: ReportNumber) {
  claim identical(@roster, (old @roster).with_report(job, report))

  @roster = proof_only(@roster.with_report(job, report))
  tables = @job_tables_to_write()
  tables.lists.put(edit @file, [job, report])
  tables.assignments.put(edit @file, [report, job])
}

// The report has to be in this job.
pub fn Store.unassign(edit self, job: JobNumber, report: ReportNumber) {
  claim identical(@roster, (old @roster).without(job, report))

  @roster = proof_only(@roster.without(job, report))
  tables = @job_tables_to_write()
  tables.lists.remove(edit @file, [job, report])
  tables.assignments.remove(edit @file, [report])
}
