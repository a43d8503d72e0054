// Closes a report. That can only take cores away, so orders shrink, divide and dissolve.
part proofs/dividing

import ./borders
import ./city
import ./density { Membership, OrderNumber, Report, ReportNumber }
import ./grid { Cell, Point }
import ./history { Announcement }
import ./ledger { Ledger, has_number }
import ./pieces { Piece }
import ./store { Store }

// The report has to be open, at this point.
pub fn close(edit db: Store, number: ReportNumber, at: Point) -> List<Announcement> {
  lost_cores = count_out(edit db, number, at)

  // A report that was no core itself may have been holding up cores of several orders.
  var announcements = List<Announcement>()
  losses = lost_cores.group_by(core => borders.membership_of(core).order)
  for order in losses.keys().sorted() {
    divide(edit db, order, losses.get(order) else panic("it's one of the keys"), edit announcements)
  }

  borders.reattach_near(edit db, lost_cores.map(core => core.at))
  announcements
}

// Removes the report, and takes it from its neighbors' counts. Returns the cores that are lost, as
// they were, and leaves those with no order.
fn count_out(edit db: Store, number: ReportNumber, at: Point) -> List<Report> {
  spec start = old db.stored
  claim if db.reads_agree { old db.reads_agree }
  claim if succeeds and db.reads_agree and start.has_right_counts() {
    identical(db.stored.city, start.city.without(number))
      and start.city.is_open(number)
      and db.stored.has_right_counts()
      and start.lists_cores_beyond(db.stored.city, result)
      and has_dropped(start, db.stored, number, result)
  }

  closed = db.remove_report(number, at)
  var lost_cores = List<Report>()
  if db.density.is_core(closed) { lost_cores.push(closed) }
  neighbors = db.reports_near(at)
  spec agreed = db.reads_agree
  spec shrunk = db.stored.city
  proof if agreed { city.a_closure_takes_from_crowds(start.city, number) }

  for done, before in neighbors {
    invariant db.reads_agree == agreed
    invariant if agreed and start.has_right_counts() {
      identical(db.stored.city, shrunk)
        and has_dropped(start, db.stored, number, lost_cores)
        and is_counting_out(start, db.stored, neighbors[done..], lost_cores)
    }

    var after = Report { ..before, neighbors: before.neighbors - 1 }
    if db.density.is_core(before) and not db.density.is_core(after) {
      lost_cores.push(before)
      after.membership = none
    }

    db.put_report(after)
  }

  lost_cores
}

fn divide(
  edit db: Store,
  number: OrderNumber,
  lost_cores: [Report],
  edit announcements: List<Announcement>,
) {
  // The order was connected, so whatever is left of it has a core beside one that it lost.
  var seeds = Set<Cell>()
  for lost in lost_cores {
    for other in db.reports_near(lost.at) {
      if db.density.is_core(other) { seeds.add(db.density.grid.cell_of(other.at)) }
    }
  }

  if seeds.is_empty() {
    announcements.push(:dissolved(number))
    return
  }

  order = db.open_order(number)
  for piece in pieces.leaving(edit db, order, seeds) {
    new_order = db.new_order_number()
    move_piece(edit db, piece, new_order)
    announcements.push(:divided(new_order, number))
  }
}

// Moves the piece's cores, and the reports that belong to them.
fn move_piece(edit db: Store, piece: Piece, order: OrderNumber) {
  for cell in piece.cells {
    for report in db.reports_in(grid.around_cell(cell)) {
      if report.membership is some(was) and was.order != order and piece.cores.has(was.core) {
        db.put_report(Report { ..report, membership: Membership { ..was, order } })
      }
    }
  }
}
