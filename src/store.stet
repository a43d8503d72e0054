// A store: a set of tables in one file of pages. Nothing here is durable until `commit`.
//
// This file opens it and keeps its summary, and each other table is in a part. The comment on a
// table lists its columns, with the key before the bar. A 0 stands for none.
part store/reports, store/orders, store/filings, store/jobs, store/log, store/checks

import ./density { Density, Membership, OrderNumber, Report, ReportNumber, Threshold }
import ./grid { Area, Cell, Coordinate, Grid, Point, Radius, Window, max_coordinate }
import ./history {
  Announcement, Change, ChangeNumber, Entry, Filing, Job, JobNumber, JobState, Target,
}
import ./ledger { Ledger }
import ./pager { Pager }
import ./pages { Damaged }
import ./roster { Roster }
import ./tree { Tree }

// settings_key   | radius, min_neighbors, orders made, changes made
// job_tables_key | the roots of the tables of jobs, once there has been a job
const summary = Tree { root: 1, key_columns: 1, columns: 5 }

const settings_key = 0
const job_tables_key = 1

// The tables that a new store has, in the order of their roots.
const first_tables = [summary, cells, orders, members, filings, log]

pub type Store {
  file: Pager,
  job_tables: JobTables?,
  pub readonly density: Density,
  pub readonly orders_made: Size,
  pub readonly changes_made: Size,

  // For proofs: what has been stored, and whether each read so far has agreed with that.
  pub readonly stored: ProofOnly<Ledger>,
  pub readonly filed: ProofOnly<SpecMap<ReportNumber, Filing>> =
    proof_only(SpecMap<ReportNumber, Filing>()),
  pub readonly roster: ProofOnly<Roster> = proof_only(Roster {}),
  pub readonly reads_agree: ProofOnly<Bool> = proof_only(true),
}
  claim @stored.city.rule == @density
  claim every method {
    if @reads_agree { old @reads_agree }
  }

  // The count that numbers new orders never goes back.
  claim every method { @orders_made >= old @orders_made }

// Whether the orders are the right ones, and the next order's number is one that none of them has.
pub spec fn Store.is_sound(self) -> Bool {
  @stored.matches_fresh_calculation() and @stored.has_no_order_above(@orders_made)
}

pub spec fn Store.has_filed_its_reports(self) -> Bool {
  every number: ReportNumber {
    if @stored.city.is_open(number) { @filed.has(number) }
  }
}

pub spec fn Store.has_sound_jobs(self) -> Bool { @roster.is_sound(@stored.city) }

pub fn create(folder: Path, rule: Density) {
  row = settings_row(rule, orders_made: 0, changes_made: 0)
  pager.create(
    folder,
    first_tables.map(each => each.page(if each == summary { row[..] } else { [] })),
  )
}

// The ledger starts as a new store's. The claims about a change cover a later run too, since they
// hold for any ledger, including the one that the last commit left, and no code can read it.
pub fn open(folder: Path, access: pager.Access, limits: pager.Limits = pager.Limits {}) -> Store {
  claim if succeeds {
    result.is_sound() and result.has_filed_its_reports() and result.has_sound_jobs()
  }

  var file = pager.open(folder, access, limits)
  row = summary.get(edit file, [settings_key]) else fail bad_row("the summary")
  rule = rule_of(row) else fail bad_row("the summary")
  orders_made = Size.of(row[3]) else fail bad_row("the summary")
  changes_made = Size.of(row[4]) else fail bad_row("the summary")
  job_tables = summary.get(edit file, [job_tables_key]).map(roots => job_tables_of(roots))
  Store {
    file,
    job_tables,
    density: rule,
    orders_made,
    changes_made,
    stored: proof_only(ledger.empty(rule)),
  }
}

fn settings_row(rule: Density, orders_made: Size, changes_made: Size) -> [Int; 5] {
  [settings_key, rule.grid.radius, rule.min_neighbors, orders_made, changes_made]
}

fn rule_of(row: [Int]) -> Density? {
  if row[0] != settings_key { return none }
  Density { grid: Grid { radius: try Radius.of(row[1]) }, min_neighbors: try Threshold.of(row[2]) }
}

// The settings, and the damage that was met on the way to them, if there was any.
pub data FoundSettings { rule: Density, damage: Damaged? = none }

// Even a damaged store gives its settings, so long as the summary's one page is readable. They
// never change, so any copy of that page will do.
pub fn read_settings(folder: Path) -> FoundSettings {
  turn = pager.wait_for_turn(folder, :reading)
  salvaged = salvage_rule(turn)
  row = {
    var file = turn.open()
    summary.get(edit file, [settings_key]) else fail bad_row("the summary")
  } catch Damaged(damage) {
    return FoundSettings { rule: salvaged else fail damage, damage }
  }

  FoundSettings { rule: rule_of(row) else fail bad_row("the summary") }
}

fn salvage_rule(turn: pager.Turn) -> Density? {
  page = try turn.salvage(summary.root)
  rule_of(try summary.first_row(page))
}

fn bad_row(what: Str) -> Damaged { Damaged { what: "the row for {what} is missing or invalid" } }

pub fn Store.commit(edit self) { @file.commit() }
pub fn Store.is_checkpoint_due(self) -> Bool { @file.is_checkpoint_due() }
pub fn Store.checkpoint(edit self) { @file.checkpoint() }

pub fn Store.new_order_number(edit self) -> OrderNumber {
  claim if succeeds { result == old @orders_made + 1 and @orders_made == result }

  @orders_made += 1
  @put_summary()
  @orders_made
}

fn Store.put_summary(edit self) {
  summary.put(edit @file, settings_row(@density, @orders_made, @changes_made))
}

// Every table that the store has so far.
fn Store.tables(self) -> List<Tree> { first_tables.list() + (@job_tables?.all() else []) }

fn point_of(x: Int, y: Int) -> Point? { Point { x: try Coordinate.of(x), y: try Coordinate.of(y) } }
