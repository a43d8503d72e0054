// The map: places, distances and the square cells that reports are filed under.

// With this range, the square of any distance fits in an Int, so no distance is ever rounded.
pub const max_coordinate = 1_000_000_000

pub type Coordinate = Int
  where -max_coordinate <= it <= max_coordinate, "has to be from -1000000000 to 1000000000"

pub type Radius = Int where 1 <= it <= max_coordinate, "has to be from 1 to 1000000000"

pub data Point { x: Coordinate, y: Coordinate }

pub Point is Shown {
  fn text(self) -> Text { "{@x} {@y}" }
}

// A rectangle of the map, with its edges included. It may be a line or a single point.
pub data Area { low: Point, high: Point } where low.x <= high.x and low.y <= high.y

// Returns none unless the lowest X and Y come first.
pub fn Area.between(low: Point, high: Point) -> Area? {
  if low.x <= high.x and low.y <= high.y { Area { low, high } } else { none }
}

pub fn Area.has(self, point: Point) -> Bool {
  @low.x <= point.x <= @high.x and @low.y <= point.y <= @high.y
}

pub data Cell { column: Int, row: Int }

// A rectangle of cells, with both corners included.
pub data Window { low: Cell, high: Cell }

pub data Grid { radius: Radius }

// The square of the distance, written apart from the code that the claims judge.
pub spec fn gap(a: Point, b: Point) -> Int {
  opaque
  (a.x - b.x) * (a.x - b.x) + (a.y - b.y) * (a.y - b.y)
}

pub spec fn are_near(grid: Grid, a: Point, b: Point) -> Bool {
  opaque
  gap(a, b) <= grid.radius * grid.radius
}

pub fn squared_distance(a: Point, b: Point) -> Int {
  claim result == gap(a, b)

  (a.x - b.x) * (a.x - b.x) + (a.y - b.y) * (a.y - b.y)
}

pub fn Grid.is_near(self, a: Point, b: Point) -> Bool {
  claim never panics
  claim result == ((a.x - b.x).pow(2) + (a.y - b.y).pow(2) <= @radius.pow(2))
  claim result == are_near(self, a, b)

  squared_distance(a, b) <= @radius * @radius
}

// A cell's diagonal is within the radius, so the cores of one cell are always in one cluster.
fn Grid.side(self) -> Int { @radius * 7 / 10 + 1 }

fn Grid.cell_at(self, x: Int, y: Int) -> Cell {
  Cell { column: x.floor_div(@side()), row: y.floor_div(@side()) }
}

pub fn Grid.cell_of(self, point: Point) -> Cell { @cell_at(point.x, point.y) }

// The cells that can hold something in the area.
pub fn Grid.cells_under(self, area: Area) -> Window {
  Window { low: @cell_of(area.low), high: @cell_of(area.high) }
}

// The cells that can hold something near the point.
pub fn Grid.around_point(self, point: Point) -> Window {
  Window {
    low: @cell_at(point.x - @radius, point.y - @radius),
    high: @cell_at(point.x + @radius, point.y + @radius),
  }
}

// The cells that can hold something near any point of this cell.
pub fn around_cell(cell: Cell) -> Window {
  Window {
    low: Cell { column: cell.column - 2, row: cell.row - 2 },
    high: Cell { column: cell.column + 2, row: cell.row + 2 },
  }
}

pub spec fn covers(window: Window, cell: Cell) -> Bool {
  window.low.column <= cell.column <= window.high.column
    and window.low.row <= cell.row <= window.high.row
}

// Whether the other cell is in `around_cell(cell)`.
pub spec fn is_around(cell: Cell, other: Cell) -> Bool {
  -2 <= other.column - cell.column <= 2 and -2 <= other.row - cell.row <= 2
}

pub proof fn nearness_is_mutual(grid: Grid, a: Point, b: Point) {
  about are_near(grid, a, b)
  claim are_near(grid, a, b) == are_near(grid, b, a)
  claim if a == b { are_near(grid, a, b) }
}

pub proof fn a_cell_holds_only_neighbors(grid: Grid, a: Point, b: Point) {
  require grid.cell_of(a) == grid.cell_of(b)
  claim grid.is_near(a, b), are_near(grid, a, b)

  spec most = grid.side() - 1
  squares_keep_order(a.x - b.x, most)
  squares_keep_order(a.y - b.y, most)
  squares_keep_order(10 * most, 7 * grid.radius)
}

pub proof fn no_neighbor_is_outside_the_window(grid: Grid, a: Point, b: Point) {
  require are_near(grid, a, b)
  claim covers(grid.around_point(a), grid.cell_of(b))
  claim covers(around_cell(grid.cell_of(a)), grid.cell_of(b))
  claim is_around(grid.cell_of(a), grid.cell_of(b))

  // Neighbors are within the radius along each axis.
  squares_keep_order(a.x - b.x, grid.radius)
  squares_keep_order(a.y - b.y, grid.radius)  // As for x.
  bands_in_reach(a.x, b.x, grid.radius, grid.side())
  bands_in_reach(a.y, b.y, grid.radius, grid.side())
}

pub proof fn no_point_is_outside_its_areas_window(grid: Grid, area: Area, point: Point) {
  require area.has(point)
  claim covers(grid.cells_under(area), grid.cell_of(point))
}

// A band is a column or a row of cells.
proof fn bands_in_reach(a: Int, b: Int, reach: Int, side: Int) {
  require side > 0, (a - b).abs() <= reach, reach <= 2 * side
  claim (a - reach).floor_div(side) <= b.floor_div(side) <= (a + reach).floor_div(side)
  claim (a.floor_div(side) - b.floor_div(side)).abs() <= 2
}

proof fn squares_keep_order(n: Int, limit: Int) {
  require limit >= 0
  claim (n.abs() <= limit) == (n * n <= limit * limit)
}

test "a report exactly one radius away is near" {
  grid = Grid { radius: 5 }
  expect grid.is_near(Point { x: -1, y: -1 }, Point { x: 2, y: 3 })
  expect not grid.is_near(Point { x: 0, y: 0 }, Point { x: 5, y: 1 })
}

test "the far corners of the map aren't near" {
  low = Point { x: -max_coordinate, y: -max_coordinate }
  high = Point { x: max_coordinate, y: max_coordinate }
  expect not Grid { radius: max_coordinate }.is_near(low, high)
}

test "the cells beside zero are as wide as the others" {
  grid = Grid { radius: 10 }
  expect grid.cell_of(Point { x: 7, y: -1 }) == Cell { column: 0, row: -1 }
  expect grid.cell_of(Point { x: 8, y: -9 }) == Cell { column: 1, row: -2 }
}
