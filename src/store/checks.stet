// What `check` can only learn from inside the store. audit.stet does the rest.
part of store

// Reads every page, and checks that each is either free or in its place in one table.
pub fn Store.check_pages(edit self) {
  var seen = @file.free_pages()
  for each in @tables() { each.check(edit @file, edit seen) }
  if seen.size != @file.page_count() - 1 {
    fail Damaged { what: "a page is neither free nor in use" }
  }
}

// Checks that each report is under its own cell, where a search will look for it.
pub fn Store.check_cells(edit self) {
  map = @density.grid
  cells.scan(edit @file, [], [], row => {
    if row != row_of(map, report_of(row)) { fail bad_row("report {row[2]}") }
  })
}

// `check` reads these tables by key, so only a count would show a stray row.
pub type CountedTable = members | filings | job_lists | assignments | areas

// Includes any row that no lookup would reach.
pub fn Store.count_rows(edit self, counted: CountedTable) -> Int {
  chosen: Tree? = match counted {
    :members => members
    :filings => filings
    :job_lists => @job_tables?.lists
    :assignments => @job_tables?.assignments
    :areas => @job_tables?.areas
  }

  var count = 0
  if chosen is some(made) { made.scan(edit @file, [], [], _ => count += 1) }
  count
}
