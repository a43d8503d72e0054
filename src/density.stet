// What makes a report a core, and which core another report belongs to.
import ./grid { Grid, Point, gap }

pub type ReportNumber = Int where it >= 1, "has to be 1 or more"
pub type OrderNumber = Int where it >= 1, "has to be 1 or more"
pub type Threshold = Int where it >= 0, "can't be negative"

pub data Density { grid: Grid, min_neighbors: Threshold }

// Where a report belongs. A core belongs to itself.
pub data Membership { order: OrderNumber, core: ReportNumber }

// An open report. `neighbors` counts the other open reports within the radius.
pub data Report { number: ReportNumber, at: Point, neighbors: Size, membership: Membership? = none }

pub fn Density.is_core(self, report: Report) -> Bool { report.neighbors >= @min_neighbors }

// Returns the core among `others` that a report at this point belongs to.
pub fn Density.nearest_core(self, point: Point, others: [Report]) -> Report? {
  // A report stands alone only if no core is within reach.
  claim (result is none) == every other in others { not is_core_in_reach(self, point, other) }
  claim if result is some(chosen) { others.has(chosen) and is_core_in_reach(self, point, chosen) }

  // No core is nearer than the chosen one, and none that's as near has a lower number.
  claim if result is some(chosen) {
    every other in others {
      if other.neighbors >= @min_neighbors {
        gap(point, chosen.at) < gap(point, other.at)
          or (gap(point, chosen.at) == gap(point, other.at) and chosen.number <= other.number)
      }
    }
  }

  others
    .filter(other => @is_core(other) and @grid.is_near(point, other.at))
    .min_by(core => (grid.squared_distance(point, core.at), core.number))
}

spec fn is_core_in_reach(density: Density, point: Point, other: Report) -> Bool {
  other.neighbors >= density.min_neighbors and grid.are_near(density.grid, point, other.at)
}
