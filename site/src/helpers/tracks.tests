// Helpers for tests that follow a vehicle over a rough road, a step at a time.
import math { tau }
import shading { sin }
import ../gravel { Cell, Gravel }
import ../grid { Spot }
import ../vehicle { Vehicle }

// Ripples that are 16 cm high, and this many columns apart. They cross the road at a slant, so that
// no two rows under a tire are alike.
pub fn rippled_road(spacing: Int) -> Gravel {
  var road = Gravel()
  for row in 0..grid.rows {
    for column in 0..grid.columns {
      wave = sin((F32(column) + F32(row) / 12) * tau / F32(spacing))
      grains = (wave * 80_000).to_int_clamped(0, 80_000)
      road.move(grid.spot(column + spacing / 2, row), grid.spot(column, row), grains)
    }
  }

  road
}

// A cell that was dug, and the height that it had before.
pub data Dug { spot: Spot, height: F32 }

// Drives one step, and finds the cells around the vehicle that lost gravel in it.
pub fn drive_and_watch(
  edit vehicle: Vehicle,
  edit road: Gravel,
  distance: F32,
  seconds: F32,
) -> List<Dug> {
  before = cells_around(vehicle, road)
  vehicle.drive(edit road, distance, seconds)
  dug_since(before, road)
}

pub fn cells_around(vehicle: Vehicle, road: Gravel) -> List<(Spot, Cell)> {
  (column, row) = (grid.cell_at(vehicle.along), grid.cell_at(vehicle.across))
  List.filled_by(45 * 25, k => {
    spot = grid.spot(column - 22 + k % 45, row - 12 + k / 45)
    (spot, road.at(spot))
  })
}

pub fn dug_since(before: [(Spot, Cell)], road: Gravel) -> List<Dug> {
  var dug = List<Dug>()
  for (spot, cell) in before {
    if road.depth(spot) < cell.depth { dug.push(Dug { spot, height: cell.height() }) }
  }

  dug
}

// Whether a cell is nearer to this wheel than to the other three.
pub fn is_beside(vehicle: Vehicle, axle: Int, side: Int, spot: Spot) -> Bool {
  ahead = grid.shortest_way(vehicle.along, F32(spot.column) * grid.cell_meters) * vehicle.forward()
  (ahead > 0) == (axle == 0) and (F32(spot.row) * grid.cell_meters < vehicle.across) == (side == 0)
}

// A level road with a trench all along it, which is dug down to the bed and is 11 rows wide.
pub fn trenched_road(middle_row: Int) -> Gravel {
  var road = Gravel()
  for row in middle_row - 5..=middle_row + 5 {
    for column in 0..grid.columns {
      road.move(grid.spot(column, row), grid.spot(column, 0), gravel.level_depth)
    }
  }

  road
}
