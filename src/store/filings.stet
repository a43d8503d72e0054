// What's kept for good about each report, filed by its number.
part of store

// report | x, y, added by, closed by
const filings = Tree { root: 5, key_columns: 1, columns: 5 }

fn try_filing_of(row: [Int]) -> Filing? {
  var filing = Filing { at: try point_of(row[1], row[2]), added_by: try ChangeNumber.of(row[3]) }
  if row[4] != 0 { filing.closed_by = try ChangeNumber.of(row[4]) }
  filing
}

pub fn Store.filing(edit self, number: ReportNumber) -> Filing? {
  claim if succeeds and @reads_agree { result == @filed.get(number) }

  found = filings.get(edit @file, [number])
    .map(row => try_filing_of(row) else fail bad_row("report {number}"))
  @reads_agree = proof_only(@reads_agree and found == @filed.get(number))
  found
}

// For a report that has to be open, as those in a job are.
pub fn Store.open_filing(edit self, number: ReportNumber) -> Filing {
  claim if succeeds and @reads_agree { @filed.get(number) == result and result.closed_by is none }

  filing = @filing(number) else fail bad_row("report {number}")
  if filing.closed_by is not none { fail bad_row("report {number}") }
  filing
}

pub fn Store.put_filing(edit self, number: ReportNumber, filing: Filing) {
  claim identical(@filed, (old @filed).with_entry(number, filing))

  @filed = proof_only(@filed.with_entry(number, filing))
  filings.put(edit @file, [
    number,
    filing.at.x,
    filing.at.y,
    filing.added_by,
    filing.closed_by else 0,
  ])
}
