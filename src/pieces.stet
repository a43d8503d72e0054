// Finds the pieces that a work order is in, after it has lost cores.
//
// A search starts in each cell beside the loss, and they take turns to spread by one cell. Two that
// meet become one. Once only one is still spreading, it has all that's left, so the large piece of
// a large order is never walked. Searches go by cells because a cell's cores are all neighbors.
import ./density { OrderNumber, Report, ReportNumber }
import ./grid { Cell }
import ./store { Order, Store }

// Cores that are connected, and their cells.
pub data Piece { cells: List<Cell>, cores: Set<ReportNumber>, first_core: ReportNumber }

// `waiting` has the cells whose surroundings it hasn't looked at yet.
data Search { cells: List<Cell> = [], waiting: Deque<Cell> = Deque() }

type Flood {
  order: OrderNumber,
  searches: List<Search> = [],
  owners: Map<Cell, Size> = Map(),
  cores: Map<Cell, List<Report>> = Map(),  // the order's cores that have been read so far
  strips_read: Set<Cell> = Set(),          // the first cell of each
}

// Cells are read in strips of this many rows, since finding their page costs more than reading it.
const strip_rows = 8

// Returns the pieces that have to leave the order, by their first cores. The one that stays has the
// most cores, or else the first core. Every piece has to have a core in one of the `seeds`.
pub fn leaving(edit db: Store, order: Order, seeds: Set<Cell>) -> List<Piece> {
  var flood = Flood { order: order.number }
  for cell in seeds {
    flood.searches.push(Search {})
    flood.reach(flood.searches.size - 1, cell)
  }

  while flood.spreading() > 1 { flood.take_turns(edit db) }
  var pieces = flood.finished_pieces()
  cores_left = order.cores - pieces.sum(piece => piece.cores.size)
  if pieces.all(piece => piece.cores.size < cores_left) { return pieces }

  // What's left is no larger than a piece that has been walked already.
  while flood.spreading() > 0 { flood.take_turns(edit db) }
  pieces = flood.finished_pieces()
  staying = pieces.find_min_by(piece => (-piece.cores.size, piece.first_core))
  _ = pieces.remove(staying else panic("a search has finished"))
  pieces
}

fn Flood.spreading(self) -> Int { @searches.count(search => search.waiting.size > 0) }

fn Flood.take_turns(edit self, edit db: Store) {
  for search in 0..@searches.size {
    if @searches[search].waiting.pop_front() is some(cell) { @spread(edit db, search, cell) }
  }
}

fn Flood.spread(edit self, edit db: Store, search: Size, cell: Cell) {
  window = grid.around_cell(cell)
  @read(edit db, window)
  for column in window.low.column..=window.high.column {
    for row in window.low.row..=window.high.row {
      other = Cell { column, row }
      those = @cores.get(other) else continue
      owner = @owners.get(other)
      if owner == search or not are_linked(db.density.grid, @cores_in(cell), those) { continue }
      if owner is some(met) { @absorb(search, met) } else { @reach(search, other) }
    }
  }
}

fn are_linked(map: grid.Grid, these: [Report], those: [Report]) -> Bool {
  those.any(that => these.any(this => map.is_near(this.at, that.at)))
}

fn Flood.reach(edit self, search: Size, cell: Cell) {
  @owners[cell] = search
  @searches[search].cells.push(cell)
  @searches[search].waiting.push_back(cell)
}

fn Flood.absorb(edit self, search: Size, met: Size) {
  Search { cells, waiting } = replace(edit @searches[met], Search {})
  for cell in cells { @owners[cell] = search }
  @searches[search].cells.extend(cells)
  for cell in waiting { @searches[search].waiting.push_back(cell) }
}

fn Flood.read(edit self, edit db: Store, window: grid.Window) {
  first_row = window.low.row - window.low.row.floor_mod(strip_rows)
  for column in window.low.column..=window.high.column {
    for row in first_row..=window.high.row by strip_rows {
      low = Cell { column, row }
      if @strips_read.has(low) { continue }
      @strips_read.add(low)
      for report in db.reports_in(grid.Window {
        low,
        high: Cell { column, row: row + strip_rows - 1 },
      }) {
        if db.density.is_core(report) and report.membership?.order == @order {
          @cores.get_or_insert(db.density.grid.cell_of(report.at), []).push(report)
        }
      }
    }
  }
}

fn Flood.cores_in(self, cell: Cell) -> [Report] {
  @cores.get(cell) else panic("a search only reaches cells that have cores")
}

fn Flood.finished_pieces(self) -> List<Piece> {
  var pieces = List<Piece>()
  for search in @searches {
    if search.waiting.size > 0 or search.cells.is_empty() { continue }
    cores = search.cells.flat_map(cell => @cores_in(cell).map(core => core.number))
    first_core = cores.min() else panic("the search has a cell")
    pieces.push(Piece { cells: search.cells, cores: Set.of(cores), first_core })
  }

  pieces.sort_by(piece => piece.first_core)
  pieces
}
