// Finds the pieces that a work order is in, after it has lost cores.
//
// A search starts in each cell beside the loss, and they take turns to spread by one cell. Two that
// meet become one. Once only one is still spreading, it has all that's left, so the large piece of
// a large order is never walked. Searches go by cells because a cell's cores are all neighbors.
part proofs/pieces

import ./city
import ./density { OrderNumber, Report, ReportNumber }
import ./grid { Cell }
import ./ledger { Ledger, has_number }
import ./store { Order, Store }

// Cores that are connected, and their cells.
pub data Piece { cells: List<Cell>, cores: Set<ReportNumber>, first_core: ReportNumber }

// `waiting` has the cells whose surroundings it hasn't looked at yet.
data Search { cells: List<Cell> = [], waiting: Deque<Cell> = Deque() }

type Flood {
  order: OrderNumber,
  searches: List<Search> = [],
  spreading: Set<Size> = Set(),  // the searches that still get turns
  owners: Map<Cell, Size> = Map(),
  cores: Map<Cell, List<Report>> = Map(),  // the order's cores that have been read so far
  strips_read: Set<Cell> = Set(),          // the first cell of each
}
  // A cell's owner is the one search that has it.
  claim every cell, search in @owners {
    search < @searches.size and @searches[search].cells.has(cell)
  }
  claim every at, search in @searches {
    (every cell in search.cells { @owners.get(cell) == at })
      and every cell in search.waiting.items() { @owners.get(cell) == at }
  }

  // No search loses its turn while it has cells waiting.
  claim every at, search in @searches { search.waiting.size == 0 or @spreading.has(at) }

// Cells are read in strips of this many rows, since finding their page costs more than reading it.
const strip_rows = 8

// Returns the pieces that have to leave the order, by their first cores. The one that stays has the
// most cores, or else the first core. Every piece has to have a core in one of the `seeds`.
pub fn leaving(edit db: Store, order: Order, seeds: Set<Cell>) -> List<Piece> {
  spec stored = old db.stored
  spec is_ready = is_searchable(stored) and are_seeds(stored, order.number, seeds)
  claim identical(db.stored, stored), db.orders_made == old db.orders_made
  claim if db.reads_agree { old db.reads_agree }

  // Each piece is one whole cluster, and what stays isn't in two.
  claim if succeeds and db.reads_agree and is_ready {
    (every piece in result {
      piece.is_a_cluster(stored) and piece.is_in(stored, order.number)
    }) and leave_one_cluster(stored, order.number, result)
  }

  var flood = Flood.from(order.number, seeds)
  proof if is_ready { a_flood_starts_right(flood, stored, seeds) }
  while flood.spreading.size > 1 {
    // Each search stays within one cluster, and has all that's linked to the cells that it has
    // left.
    invariant if db.reads_agree and is_ready { flood.is_right(stored, none) }

    flood.take_turns(edit db)
  }

  var pieces = flood.finished_pieces()
  proof if db.reads_agree and is_ready {
    pieces_are_clusters(flood, stored, pieces)
    one_search_has_the_rest(flood, stored, seeds, pieces)
  }

  cores_left = order.cores - pieces.sum(piece => piece.cores.size)
  if pieces.all(piece => piece.cores.size < cores_left) { return pieces }

  // What's left is no larger than a piece that has been walked already.
  while flood.spreading.size > 0 { flood.take_turns(edit db) }

  pieces = flood.finished_pieces()
  proof if db.reads_agree and is_ready {
    pieces_are_clusters(flood, stored, pieces)
    one_search_has_the_rest(flood, stored, seeds, pieces)
  }

  staying = pieces.find_min_by(piece => (-piece.cores.size, piece.first_core))
  _ = pieces.remove(staying else panic("a search has finished"))
  pieces
}

fn Flood.from(order: OrderNumber, seeds: Set<Cell>) -> Flood {
  claim result.order == order, result.has_just_begun()
  claim every cell: Cell { result.owners.has(cell) == seeds.has(cell) }

  var flood = Flood { order }
  for cell in seeds {
    invariant flood.order == order, flood.has_just_begun()
    invariant every other: Cell {
      flood.owners.has(other) == (seeds.has(other) and not _rest.has(other))
    }

    flood.searches.push(Search {})
    flood.reach(flood.searches.size - 1, cell)
  }

  flood
}

fn Flood.take_turns(edit self, edit db: Store) {
  spec is_ready = is_searchable(old db.stored) and (old self).is_right(old db.stored, none)
  claim identical(db.stored, old db.stored), db.orders_made == old db.orders_made
  claim if db.reads_agree { old db.reads_agree }
  claim @continues(old self)
  claim if succeeds and db.reads_agree and is_ready { @is_right(db.stored, none) }

  for search in @spreading.keys() {
    invariant if db.reads_agree and is_ready { @is_right(db.stored, none) }

    spec before = self
    if @searches[search].waiting.pop_front() is some(cell) {
      prove every other: Cell {
        other == cell or @is_waiting(other) == before.is_waiting(other)
      }

      @spread(edit db, cell)
    }

    if @searches[search].waiting.is_empty() { @spreading.swap_remove(search) }
  }
}

fn Flood.spread(edit self, edit db: Store, cell: Cell) {
  proved require @owners.has(cell)
  spec stored = old db.stored
  spec is_ready = is_searchable(stored) and (old self).is_right(stored, cell)
  claim identical(db.stored, stored), db.orders_made == old db.orders_made
  claim if db.reads_agree { old db.reads_agree }
  claim @continues(old self)
  claim if succeeds and db.reads_agree and is_ready { @is_right(stored, none) }

  window = grid.around_cell(cell)
  @read(edit db, window)
  spec is_known = db.reads_agree and is_ready
  for column in window.low.column..=window.high.column {
    invariant if is_known { @is_spreading(stored, cell, column, window.low.row) }

    for row in window.low.row..=window.high.row {
      invariant if is_known { @is_spreading(stored, cell, column, row) }

      @cross(db, cell, Cell { column, row })
    }
  }

  proof city.links_stay_in_windows(stored.city)
}

// Puts the other cell in one search with this one, if it has a core that's near one of this one's.
fn Flood.cross(edit self, db: Store, cell: Cell, other: Cell) {
  proved require @owners.has(cell)
  claim @continues(old self), @has_only_spread(old self)
  claim if is_searchable(db.stored)
      and (old self).is_right(db.stored, cell)
      and (old self).knows_around(db.stored, cell)
      and grid.is_around(cell, other) {
    @is_right(db.stored, cell)
      and (@owners.get(other) == @owners.get(cell)
        or not db.stored.city.are_cells_linked(cell, other))
  }

  proof if is_searchable(db.stored)
      and @is_right(db.stored, cell)
      and @knows_around(db.stored, cell)
      and grid.is_around(cell, other) {
    known_cores_show_links(self, db.stored, cell, other)
  }

  spec before = self
  those = @cores.get(other) else return
  search = @owners.get(cell) else panic("a search has reached it")
  owner = @owners.get(other)
  if owner == search or not are_linked(db.density.grid, @cores_in(cell), those) { return }

  // The smaller search moves, or thousands that meet along a street would each move all the others.
  match owner {
    none => @reach(search, other)
    some(met) if @searches[met].cells.size > @searches[search].cells.size => @absorb(met, search)
    some(met) => @absorb(search, met)
  }

  proof if is_searchable(db.stored)
      and before.is_right(db.stored, cell)
      and db.stored.city.are_cells_linked(cell, other) {
    if @owners.get(cell) == search {
      crossing_a_link_is_right(before, self, db.stored, cell, cell, other)
    } else {
      crossing_a_link_is_right(before, self, db.stored, cell, other, cell)
    }
  }
}

fn are_linked(map: grid.Grid, these: [Report], those: [Report]) -> Bool {
  claim result == have_a_link(map, these, those)

  those.any(that => these.any(this => map.is_near(this.at, that.at)))
}

fn Flood.reach(edit self, search: Size, cell: Cell) {
  proved require search < @searches.size, not @owners.has(cell)
  claim @continues(old self), @has_only_spread(old self)
  claim every other: Cell {
    if other == cell {
      @owners.get(other) == search and @is_waiting(other)
    } else {
      @owners.get(other) == (old @owners).get(other)
        and @is_waiting(other) == (old self).is_waiting(other)
    }
  }

  @spreading.add(search)
  @owners[cell] = search
  @searches[search].cells.push(cell)
  @searches[search].waiting.push_back(cell)
}

fn Flood.absorb(edit self, search: Size, met: Size) {
  proved require search < @searches.size, met < @searches.size, search != met
  claim @continues(old self), @has_only_spread(old self)
  claim every cell: Cell {
    was = (old @owners).get(cell)
    (if was == met { @owners.get(cell) == search } else { @owners.get(cell) == was })
      and @is_waiting(cell) == (old self).is_waiting(cell)
  }

  Search { cells, waiting } = replace(edit @searches[met], Search {})
  @spreading.swap_remove(met)
  @spreading.add(search)
  for done, cell in cells {
    invariant every other: Cell {
      if cells[..done].has(other) {
        @owners.get(other) == search
      } else {
        @owners.get(other) == (old @owners).get(other)
      }
    }

    @owners[cell] = search
  }

  @searches[search].cells.extend(cells)
  spec before = @searches
  for done, cell in waiting {
    invariant @searches.size == before.size,
      every at, each in @searches { at == search or identical(each, before[at]) }
    invariant identical(@searches[search].cells, before[search].cells)
    invariant @searches[search].waiting.items()
      == before[search].waiting.items() + waiting.items()[..done]

    @searches[search].waiting.push_back(cell)
  }
}

fn Flood.read(edit self, edit db: Store, window: grid.Window) {
  spec stored = old db.stored
  spec is_ready = stored.has_right_counts() and (old self).has_read_right(stored)
  claim identical(db.stored, stored), db.orders_made == old db.orders_made
  claim if db.reads_agree { old db.reads_agree }
  claim @has_only_read(old self, stored)
  claim if succeeds and db.reads_agree and is_ready {
    @has_read_right(stored) and @knows_window(stored, window)
  }

  first_row = window.low.row - window.low.row.floor_mod(strip_rows)
  for column in window.low.column..=window.high.column {
    invariant if db.reads_agree and is_ready {
      @has_read_right(stored) and @knows_before(stored, window, column, first_row)
    }

    for row in first_row..=window.high.row by strip_rows {
      invariant if db.reads_agree and is_ready {
        @has_read_right(stored) and @knows_before(stored, window, column, row)
      }

      low = Cell { column, row }
      if not @strips_read.has(low) { @read_strip(edit db, low) }
    }
  }
}

fn Flood.read_strip(edit self, edit db: Store, low: Cell) {
  spec stored = old db.stored
  spec is_ready = stored.has_right_counts() and (old self).has_read_right(stored)
  claim identical(db.stored, stored), db.orders_made == old db.orders_made
  claim if db.reads_agree { old db.reads_agree }
  claim @has_only_read(old self, stored)
  claim if succeeds { @strips_read.has(low) }
  claim if succeeds and db.reads_agree and is_ready { @has_read_right(stored) }

  high = Cell { column: low.column, row: low.row + strip_rows - 1 }
  reports = db.reports_in(grid.Window { low, high })
  for done, report in reports {
    invariant @has_only_read(old self, stored)
    invariant if db.reads_agree and is_ready {
      @has_read_right(stored) and every seen in reports[..done] { @knows(stored, seen.number) }
    }

    if db.density.is_core(report) and report.membership?.order == @order {
      @cores.get_or_insert(db.density.grid.cell_of(report.at), []).push(report)
    }
  }

  @strips_read.add(low)
}

fn Flood.cores_in(self, cell: Cell) -> [Report] {
  @cores.get(cell) else panic("a search only reaches cells that have cores")
}

fn Flood.finished_pieces(self) -> List<Piece> {
  claim @lists_pieces(result, @searches.size)

  var pieces = List<Piece>()
  for done, search in @searches {
    invariant @lists_pieces(pieces, done)

    if search.waiting.size > 0 or search.cells.is_empty() { continue }
    cores = search.cells.flat_map(cell => @cores_in(cell).map(core => core.number))
    first_core = cores.min() else panic("the search has a cell")
    pieces.push(Piece { cells: search.cells, cores: Set.of(cores), first_core })
  }

  pieces.sort_by(piece => piece.first_core)
  pieces
}
