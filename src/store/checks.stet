// What `check` can only learn from inside the store. audit.stet does the rest.
part of store

// Reads every page, and checks that each is either free or in its place in one table.
pub fn Store.check_pages(edit self) {
  var seen = @file.free_pages()
  for each in trees { each.check(edit @file, edit seen) }
  if @job_tables is some(tables) {
    for each in [tables.jobs, tables.lists, tables.assignments] {
      each.check(edit @file, edit seen)
    }

    if tables.areas is some(areas) { areas.check(edit @file, edit seen) }
  }

  if seen.size != @file.page_count() - 1 {
    fail Damaged { what: "a page is neither free nor in use" }
  }
}

// How many rows these tables have, including any that no lookup would reach.
pub data RowCounts {
  members: Int = 0,
  filings: Int = 0,
  job_lists: Int = 0,
  assignments: Int = 0,
  areas: Int = 0,
}

// Also checks that each report is under its own cell, where a search will look for it.
pub fn Store.check_rows(edit self) -> RowCounts {
  map = @density.grid
  cells.scan(edit @file, [], [], row => {
    if row != row_of(map, report_of(row)) { fail bad_row("report {row[2]}") }
  })

  var counts = RowCounts {}
  members.scan(edit @file, [], [], _ => counts.members += 1)
  filings.scan(edit @file, [], [], _ => counts.filings += 1)
  if @job_tables is some(tables) {
    tables.lists.scan(edit @file, [], [], _ => counts.job_lists += 1)
    tables.assignments.scan(edit @file, [], [], _ => counts.assignments += 1)
    if tables.areas is some(areas) { areas.scan(edit @file, [], [], _ => counts.areas += 1) }
  }

  counts
}
