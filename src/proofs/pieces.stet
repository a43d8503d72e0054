// Why the searches find just the pieces.
part of pieces

pub spec fn is_searchable(stored: Ledger) -> Bool {
  stored.has_right_cores() and stored.is_coherent()
}

// The cores in these cells are the order's, and each of its clusters has one of them.
pub spec fn are_seeds(stored: Ledger, order: Int, seeds: Set<Cell>) -> Bool {
  map = stored.city
  (every core: ReportNumber {
    if map.is_core(core) and seeds.has(map.cell(core)) { stored.order(core) == order }
  })
    and every core: ReportNumber {
      if stored.is_core_of(order, core) {
        any seed: ReportNumber {
          map.is_core(seed) and seeds.has(map.cell(seed)) and map.cluster(seed) == map.cluster(core)
        }
      }
    }
}

// The piece has one cluster's cores, and their cells.
pub spec fn Piece.is_a_cluster(self, stored: Ledger) -> Bool {
  map = stored.city
  every a in @cores {
    map.is_core(a) and @cells.has(map.cell(a)) and every b: ReportNumber {
      if @cores.has(b) { map.cluster(a) == map.cluster(b) } else { not map.are_linked(a, b) }
    }
  }
}

pub spec fn Piece.is_in(self, stored: Ledger, order: Int) -> Bool {
  every core in @cores { stored.order(core) == order }
}

pub spec fn is_in_a_piece(pieces: [Piece], core: ReportNumber) -> Bool {
  any piece in pieces { piece.cores.has(core) }
}

pub spec fn leave_one_cluster(stored: Ledger, order: Int, pieces: [Piece]) -> Bool {
  every a: ReportNumber {
    every b: ReportNumber {
      if stored.is_core_of(order, a) and stored.is_core_of(order, b) {
        is_in_a_piece(pieces, a)
          or is_in_a_piece(pieces, b)
          or stored.city.cluster(a) == stored.city.cluster(b)
      }
    }
  }
}

// Reading

// If this report is one of the order's cores, it has been read.
spec fn Flood.knows(self, stored: Ledger, number: Int) -> Bool {
  not stored.is_core_of(@order, number)
    or (@cores.get(stored.city.cell(number)) is some(cores) and has_number(cores, number))
}

spec fn Flood.knows_window(self, stored: Ledger, window: grid.Window) -> Bool {
  every core: ReportNumber {
    if grid.covers(window, stored.city.cell(core)) { @knows(stored, core) }
  }
}

spec fn Flood.knows_around(self, stored: Ledger, cell: Cell) -> Bool {
  every core: ReportNumber {
    if grid.is_around(cell, stored.city.cell(core)) { @knows(stored, core) }
  }
}

spec fn is_before(cell: Cell, column: Int, row: Int) -> Bool {
  cell.column < column or (cell.column == column and cell.row < row)
}

spec fn Flood.knows_before(
  self,
  stored: Ledger,
  window: grid.Window,
  column: Int,
  row: Int,
) -> Bool {
  every core: ReportNumber {
    cell = stored.city.cell(core)
    if grid.covers(window, cell) and is_before(cell, column, row) { @knows(stored, core) }
  }
}

// What has been read is the order's cores, each under its cell, with all of each strip's.
spec fn Flood.has_read_right(self, stored: Ledger) -> Bool {
  (every cell, cores in @cores {
    every core in cores {
      stored.holds(core)
        and stored.is_core_of(@order, core.number)
        and stored.city.cell(core.number) == cell
    }
  })
    and every low in @strips_read {
      every core: ReportNumber {
        cell = stored.city.cell(core)
        if cell.column == low.column and low.row <= cell.row < low.row + strip_rows {
          @knows(stored, core)
        }
      }
    }
}

spec fn Flood.has_only_read(self, before: Flood, stored: Ledger) -> Bool {
  @order == before.order
    and identical(@searches, before.searches)
    and identical(@owners, before.owners)
    and every core: ReportNumber {
      if before.knows(stored, core) { @knows(stored, core) }
    }
}

// Spreading

spec fn Flood.is_waiting(self, cell: Cell) -> Bool {
  @owners.get(cell) is some(at)
    and @searches.get(at) is some(search)
    and search.waiting.items().has(cell)
}

spec fn Flood.owner(self, stored: Ledger, core: Int) -> Size? {
  @owners.get(stored.city.cell(core))
}

// Each search has just one cell, which is waiting.
spec fn Flood.has_just_begun(self) -> Bool {
  @cores.is_empty() and @strips_read.is_empty() and every cell, search in @owners {
    @is_waiting(cell) and every other, its in @owners { other == cell or its != search }
  }
}

spec fn Flood.continues(self, before: Flood) -> Bool {
  @order == before.order and @searches.size == before.searches.size and every cell: Cell {
    if before.owners.has(cell) { @owners.has(cell) }
  }
}

spec fn Flood.has_only_spread(self, before: Flood) -> Bool {
  identical(@cores, before.cores)
    and identical(@strips_read, before.strips_read)
    and every cell: Cell {
      every other: Cell {
        if before.owners.has(cell) and before.owners.get(cell) == before.owners.get(other) {
          @owners.get(cell) == @owners.get(other)
        }
      }
    }
}

// A search has only cores of one cluster of the order. It has all that's linked to its cells, apart
// from those that are waiting and the one that's `busy`.
spec fn Flood.is_right(self, stored: Ledger, busy: Cell?) -> Bool {
  map = stored.city
  @has_read_right(stored)
    and (every a: ReportNumber {
      if map.is_core(a) and @owner(stored, a) is some(search) {
        stored.order(a) == @order and every b: ReportNumber {
          if map.is_core(b) and @owner(stored, b) == search { map.cluster(a) == map.cluster(b) }
        }
      }
    })
    and every a: ReportNumber {
      if map.is_core(a)
          and @owner(stored, a) is some(search)
          and not @is_waiting(map.cell(a))
          and map.cell(a) != busy {
        @knows(stored, a) and every b: ReportNumber {
          if map.are_linked(a, b) { @owner(stored, b) == search }
        }
      }
    }
}

// The cell's links have been followed to the cells before this column and row.
spec fn Flood.is_spreading(self, stored: Ledger, cell: Cell, column: Int, row: Int) -> Bool {
  @is_right(stored, cell) and @knows_around(stored, cell) and every other: Cell {
    if grid.is_around(cell, other)
        and is_before(other, column, row)
        and stored.city.are_cells_linked(cell, other) {
      @owners.get(other) == @owners.get(cell)
    }
  }
}

spec fn have_a_link(map: grid.Grid, these: [Report], those: [Report]) -> Bool {
  any that in those {
    any this in these { grid.are_near(map, this.at, that.at) }
  }
}

proof fn a_flood_starts_right(flood: Flood, stored: Ledger, seeds: Set<Cell>) {
  require flood.has_just_begun(), are_seeds(stored, flood.order, seeds)
  require every cell: Cell { flood.owners.has(cell) == seeds.has(cell) }
  claim flood.is_right(stored, none)

  city.a_cell_links_its_cores(stored.city)
  city.links_stay_in_clusters(stored.city)
}

proof fn known_cores_show_links(flood: Flood, stored: Ledger, cell: Cell, other: Cell) {
  require is_searchable(stored), flood.is_right(stored, cell), flood.knows_around(stored, cell)
  require flood.owners.has(cell), grid.is_around(cell, other)
  claim stored.city.are_cells_linked(cell, other)
    == (flood.cores.get(cell) is some(these)
      and flood.cores.get(other) is some(those)
      and have_a_link(stored.city.rule.grid, these, those))
}

// The first cell's search takes the other cell, along with any search that has it.
proof fn crossing_a_link_is_right(
  before: Flood,
  now: Flood,
  stored: Ledger,
  busy: Cell,
  cell: Cell,
  other: Cell,
) {
  require is_searchable(stored),
    before.is_right(stored, busy),
    stored.city.are_cells_linked(cell, other)
  require before.owners.has(cell), now.order == before.order
  require identical(now.cores, before.cores), identical(now.strips_read, before.strips_read)
  require every each: Cell {
    was = before.owners.get(each)
    is_taken = each == other or (was is not none and was == before.owners.get(other))
    now.owners.get(each) == (if is_taken { before.owners.get(cell) } else { was })
      and now.is_waiting(each) == (before.is_waiting(each) or (is_taken and was is none))
  }

  claim now.is_right(stored, busy)

  city.a_cell_links_its_cores(stored.city)
  city.links_stay_in_clusters(stored.city)
}

// Finishing

spec fn Search.is_finished(self) -> Bool { @waiting.size == 0 and @cells.size > 0 }

spec fn Flood.is_piece(self, piece: Piece, search: Search) -> Bool {
  search.is_finished() and identical(piece.cells, search.cells) and every core: ReportNumber {
    piece.cores.has(core)
      == any cell in search.cells { @cores.get(cell) is some(cores) and has_number(cores, core) }
  }
}

// These are the pieces of the finished searches, among the first `count`.
spec fn Flood.lists_pieces(self, pieces: [Piece], count: Int) -> Bool {
  (every piece in pieces {
    any search in @searches { @is_piece(piece, search) }
  })
    and every at, search in @searches {
      if at < count and search.is_finished() {
        any piece in pieces { @is_piece(piece, search) }
      }
    }
}

proof fn a_piece_has_its_searchs_cores(flood: Flood, stored: Ledger, piece: Piece, search: Int) {
  require flood.is_right(stored, none), 0 <= search < flood.searches.size
  require flood.is_piece(piece, flood.searches[search])
  claim every core: ReportNumber {
    piece.cores.has(core) == (stored.city.is_core(core) and flood.owner(stored, core) == search)
  }

  claim piece.is_a_cluster(stored), piece.is_in(stored, flood.order)
}

proof fn pieces_are_clusters(flood: Flood, stored: Ledger, pieces: [Piece]) {
  require flood.is_right(stored, none), flood.lists_pieces(pieces, flood.searches.size)
  claim every piece in pieces {
    piece.is_a_cluster(stored) and piece.is_in(stored, flood.order)
  } by {
    spec search = flood.searches.find_where(each => flood.is_piece(piece, each)) else 0
    a_piece_has_its_searchs_cores(flood, stored, piece, search)
  }
}

// A finished search has its whole cluster, so a core that's in no piece is in another search's.
proof fn one_search_has_the_rest(flood: Flood, stored: Ledger, seeds: Set<Cell>, pieces: [Piece]) {
  require flood.is_right(stored, none), flood.lists_pieces(pieces, flood.searches.size)
  require are_seeds(stored, flood.order, seeds), every cell in seeds { flood.owners.has(cell) }
  require flood.spreading.size <= 1
  claim leave_one_cluster(stored, flood.order, pieces)
  claim if flood.spreading.size == 0 {
    every core: ReportNumber {
      if stored.is_core_of(flood.order, core) { is_in_a_piece(pieces, core) }
    }
  }

  prove every core: ReportNumber {
    every seed: ReportNumber {
      if stored.city.is_core(core)
          and stored.city.is_core(seed)
          and stored.city.cluster(seed) == stored.city.cluster(core)
          and flood.owner(stored, seed) is some(search) {
        is_in_a_piece(pieces, core) or flood.searches[search].waiting.size > 0
      }
    }
  } by {
    a_finished_search_has_its_cluster(flood, stored, pieces, seed, core)
  }
}

proof fn a_finished_search_has_its_cluster(
  flood: Flood,
  stored: Ledger,
  pieces: [Piece],
  seed: ReportNumber,
  core: ReportNumber,
) {
  require flood.is_right(stored, none), flood.lists_pieces(pieces, flood.searches.size)
  claim if stored.city.is_core(core)
      and stored.city.is_core(seed)
      and stored.city.cluster(seed) == stored.city.cluster(core)
      and flood.owner(stored, seed) is some(search) {
    is_in_a_piece(pieces, core) or flood.searches[search].waiting.size > 0
  }

  if flood.owner(stored, seed) is some(search) and flood.searches[search].waiting.size == 0 {
    if pieces.first_where(piece => flood.is_piece(piece, flood.searches[search])) is some(piece) {
      a_piece_has_its_searchs_cores(flood, stored, piece, search)
      city.closed_sets_hold_clusters(
        stored.city,
        stored.city.cores().filter(each => piece.cores.has(each)),
      )
    }
  }
}
