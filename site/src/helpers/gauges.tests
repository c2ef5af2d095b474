// Helpers for tests that measure the gravel.
import ../gravel { Cell, Gravel }
import ../grid
import ../lanes { Lane }
import ../survey { Ripples }

// This finds a lane by its rows, and not by asking the code that's being tested.
pub fn cells_of(road: Gravel, lane: Lane) -> List<Cell> {
  first = if lane == :far { 12 * 400 } else { 76 * 400 }
  road.cells[first..first + 64 * 400]
}

pub fn ripples_in(road: Gravel, lane: Lane) -> Ripples {
  survey.measure(road, lane) else panic("it's smooth")
}

pub fn heights_along(road: Gravel, row: Int) -> List<F32> {
  List.filled_by(400, column => road.height(grid.spot(column, row)))
}

// The difference between the highest and the lowest cell in six meters of a row.
pub fn roughness(road: Gravel, row: Int, first_column: Int) -> F32 {
  heights = heights_along(road, row)[first_column..first_column + 60]
  (heights.max() else 0) - (heights.min() else 0)
}

// For each cell of the grid, whether a tool could reach it from a path of columns and rows. A tool
// moves in whole cells, so this allows two rows more than it covers, and `reach` columns each way.
pub fn cells_near(path: [(Int, Int)], reach: Int) -> List<Bool> {
  var is_near = List.filled(grid.cell_count, false)
  for (column, row) in path {
    for near_row in max(row - 24, 0)..min(row + 25, grid.rows) {
      for right in -reach..=reach { is_near[grid.spot(column + right, near_row).index()] = true }
    }
  }

  is_near
}
