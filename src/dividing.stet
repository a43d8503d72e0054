// Closes reports. That can only take cores away, so orders shrink, divide and dissolve.
part proofs/dividing

import ./borders
import ./city { City }
import ./density { Membership, OrderNumber, Report, ReportNumber }
import ./grid { Cell, Point }
import ./history { Announcement }
import ./ledger { Ledger, has_number }
import ./pieces { Piece }
import ./store { Store }

// A report that stays open, as it was before the change, and how many of its neighbors are closed.
data Bystander { report: Report, neighbors_lost: Size = 0 }

// Closes the reports as one, so only the difference between before and after is announced. Each
// has to be open, at its point.
pub fn close(edit db: Store, places: Map<ReportNumber, Point>) -> List<Announcement> {
  spec start = old db.stored
  spec is_ready = (old db).is_sound()
  claim if db.reads_agree { old db.reads_agree }
  claim if succeeds and db.reads_agree and is_ready {
    db.stored.city.is_left_of(start.city, places) and db.is_sound()
  }

  lost_cores = count_out(edit db, places)
  spec counted = db.stored
  spec agreed = db.reads_agree

  // A report that was no core itself may have been holding up cores of several orders.
  losses = by_order(lost_cores)
  orders = losses.keys().sorted()
  proof if agreed and is_ready {
    counting_leaves_borders(start, counted, places, lost_cores)
    counting_cuts_orders(start, counted, db.orders_made, places, lost_cores, losses, orders)
  }

  var announcements = List<Announcement>()
  for done, order in orders {
    invariant if db.reads_agree { agreed }
    invariant if db.reads_agree and is_ready {
      db.stored.has_only_relabeled(counted)
        and is_dividing(db.stored, db.orders_made, losses, orders[done..])
    }

    spec before = db.stored
    spec made = db.orders_made
    divide(edit db, order, losses.get(order) else panic("it's one of the keys"), edit announcements)
    proof if db.reads_agree and is_ready {
      a_division_keeps_the_rules(before, db.stored, made, db.orders_made, losses, orders[done..])
    }
  }

  spec divided = db.stored
  points = lost_cores.map(core => core.at)
  borders.reattach_near(edit db, points)
  proof if db.reads_agree and is_ready {
    ledger.reattaching_finishes(divided, db.stored, points, 0)
  }

  announcements
}

// Removes the reports, and takes them from their neighbors' counts. Returns the cores that are
// lost, as they were, and leaves those with no order.
fn count_out(edit db: Store, places: Map<ReportNumber, Point>) -> List<Report> {
  spec start = old db.stored
  claim if db.reads_agree { old db.reads_agree }
  claim if succeeds and db.reads_agree and start.has_right_counts() {
    db.stored.city.is_left_of(start.city, places)
      and db.stored.city.is_within(start.city)
      and db.stored.has_right_counts()
      and start.lists_cores_beyond(db.stored.city, result)
      and has_dropped(start, db.stored, places, result)
  }

  // They all go first, so that no work is spent on the count of one that's about to go.
  closed = remove_all(edit db, places)
  var lost_cores = closed.filter(report => db.density.is_core(report))
  bystanders = bystanders_of(edit db, closed)
  spec agreed = db.reads_agree
  spec shrunk = db.stored.city
  for _, bystander in bystanders {
    invariant if agreed and start.has_right_counts() {
      identical(db.stored.city, shrunk)
        and has_dropped(start, db.stored, places, lost_cores)
        and is_counting_out(start, db.stored, _rest, lost_cores)
    }

    before = bystander.report
    var after = Report { ..before, neighbors: before.neighbors - bystander.neighbors_lost }
    if db.density.is_core(before) and not db.density.is_core(after) {
      lost_cores.push(before)
      after.membership = none
    }

    db.put_report(after)
  }

  lost_cores
}

// Returns the reports as they were.
fn remove_all(edit db: Store, places: Map<ReportNumber, Point>) -> List<Report> {
  spec start = old db.stored
  claim if db.reads_agree { old db.reads_agree }
  claim if succeeds and db.reads_agree {
    has_removed(start, db.stored, result)
      and every number: ReportNumber { has_number(result, number) == places.has(number) }
  }

  var closed = List<Report>()
  for number, at in places {
    invariant if db.reads_agree {
      has_removed(start, db.stored, closed) and every other: ReportNumber {
        has_number(closed, other) == (places.has(other) and not _rest.has(other))
      }
    }

    proof city.a_closure_takes_from_crowds(db.stored.city, number)
    closed.push(db.remove_report(number, at))
  }

  closed
}

fn bystanders_of(edit db: Store, closed: [Report]) -> Map<ReportNumber, Bystander> {
  spec stored = old db.stored
  claim identical(db.stored, stored)
  claim if db.reads_agree { old db.reads_agree }
  claim if succeeds and db.reads_agree { are_bystanders(stored, closed, [], result) }

  var bystanders = Map<ReportNumber, Bystander>()
  for done, gone in closed {
    invariant if db.reads_agree { are_bystanders(stored, closed[..done], [], bystanders) }

    near = db.reports_near(gone.at)
    for at, report in near {
      invariant if db.reads_agree {
        are_bystanders(stored, closed[..done], near[..at], bystanders)
      }

      bystanders.get_or_insert(report.number, Bystander { report }).neighbors_lost += 1
    }
  }

  bystanders
}

fn by_order(cores: [Report]) -> Map<OrderNumber, List<Report>> {
  claim if succeeds { are_by_order(cores, result) }

  cores.group_by(core => borders.membership_of(core).order)
}

fn divide(
  edit db: Store,
  number: OrderNumber,
  lost_cores: [Report],
  edit announcements: List<Announcement>,
) {
  spec start = old db.stored
  spec made = old db.orders_made
  spec is_ready = pieces.is_searchable(start)
    and start.has_no_order_above(made)
    and is_cut_at(start, made, number, lost_cores)
  claim if db.reads_agree { old db.reads_agree }
  claim if succeeds and db.reads_agree and is_ready {
    has_divided(start, db.stored, made, db.orders_made, number)
      and db.stored.is_in_one_piece(number)
  }

  seeds = seeds_of(edit db, lost_cores)
  proof if db.reads_agree and is_ready {
    seeds_reach_each_piece(start, made, number, lost_cores, seeds)
  }

  if seeds.is_empty() {
    announcements.push(:dissolved(number))
    return
  }

  order = db.open_order(number)
  leaving = pieces.leaving(edit db, order, seeds)
  spec agreed = db.reads_agree
  for done, piece in leaving {
    invariant if db.reads_agree { agreed }
    invariant if db.reads_agree and is_ready {
      has_divided(start, db.stored, made, db.orders_made, number)
        and have_left(db.stored, number, leaving[..done])
    }

    spec before = db.stored
    new_order = db.new_order_number()
    move_piece(edit db, piece, new_order)
    announcements.push(:divided(new_order, number))
    proof if db.reads_agree and is_ready {
      a_move_keeps_the_rules(start, before, db.stored, made, new_order, number, piece)
    }
  }
}

// Returns the cells of the cores beside these. Their order was connected, so whatever is left of
// it has a core there.
fn seeds_of(edit db: Store, lost_cores: [Report]) -> Set<Cell> {
  spec stored = old db.stored
  claim identical(db.stored, stored), db.orders_made == old db.orders_made
  claim if db.reads_agree { old db.reads_agree }
  claim if succeeds and db.reads_agree and stored.has_right_counts() {
    are_only_beside(stored.city, lost_cores, result)
      and are_all_beside(stored.city, lost_cores, result)
  }

  var seeds = Set<Cell>()
  for done, lost in lost_cores {
    invariant if db.reads_agree and stored.has_right_counts() {
      are_only_beside(stored.city, lost_cores, seeds)
        and are_all_beside(stored.city, lost_cores[..done], seeds)
    }

    near = db.reports_near(lost.at)
    for at, other in near {
      invariant if db.reads_agree and stored.has_right_counts() {
        are_only_beside(stored.city, lost_cores, seeds)
          and are_all_beside(stored.city, lost_cores[..done], seeds)
          and every seen in near[..at] {
            if stored.city.is_core(seen.number) { seeds.has(stored.city.cell(seen.number)) }
          }
      }

      if db.density.is_core(other) { seeds.add(db.density.grid.cell_of(other.at)) }
    }
  }

  seeds
}

// Moves the piece's cores, and the reports that belong to them.
fn move_piece(edit db: Store, piece: Piece, order: OrderNumber) {
  spec start = old db.stored
  spec is_ready = start.is_coherent() and piece.is_a_cluster(start)
  claim db.orders_made == old db.orders_made
  claim if db.reads_agree { old db.reads_agree }
  claim if succeeds and db.reads_agree and is_ready {
    has_moved(start, db.stored, piece, order, piece.cells)
  }

  proof city.links_stay_in_windows(start.city)
  for done, cell in piece.cells {
    invariant if db.reads_agree and is_ready {
      has_moved(start, db.stored, piece, order, piece.cells[..done])
    }

    around = db.reports_in(grid.around_cell(cell))
    spec agreed = db.reads_agree
    for at, report in around {
      invariant if agreed and is_ready {
        has_moved(start, db.stored, piece, order, piece.cells[..done])
          and (every waiting in around[at..] { db.stored.holds(waiting) })
          and every seen in around[..at] {
            if piece.cores.has(start.core(seen.number)) { db.stored.order(seen.number) == order }
          }
      }

      if report.membership is some(was) and was.order != order and piece.cores.has(was.core) {
        db.put_report(Report { ..report, membership: Membership { ..was, order } })
      }
    }
  }
}
