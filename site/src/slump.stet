// Gravel slides down any slope that's too steep to stand. This is what limits a ripple's height.
import ./gravel { Gravel }
import ./grid { Row, Spot }

// The most that one cell can stand above the next. If ripples could be much steeper, the longest
// would reach down to the bed. Passing tires knock down the sides of a rut, so the limit across the
// road is the lower one.
const steepest_along = 22_000
const steepest_across = 20_000

// Lets each cell of a row settle against the next one along, and the next one across.
pub fn settle_row(edit gravel: Gravel, row: Row) {
  claim if is_stable(old gravel) { identical(gravel, old gravel) }

  for column in 0..grid.columns {
    spot = Spot { column, row }
    settle(edit gravel, spot, grid.spot(column + 1, row), steepest_along)
    settle(edit gravel, spot, grid.spot(column, row + 1), steepest_across)
  }
}

// No slope is steeper than 2.2 cm a cell along the road, or 2 cm across it.
spec fn is_stable(gravel: Gravel) -> Bool {
  every spot: Spot {
    along = gravel.depth(grid.spot(spot.column + 1, spot.row)) - gravel.depth(spot)
    across = gravel.depth(grid.spot(spot.column, spot.row + 1)) - gravel.depth(spot)
    along.abs() <= 22_000 and across.abs() <= 20_000
  }
}

fn settle(edit gravel: Gravel, one: Spot, other: Spot, steepest: Size) {
  spec before = old gravel.depth(one) - old gravel.depth(other)
  claim if before.abs() <= steepest { identical(gravel, old gravel) }

  // Gravel slides downhill, and stops when the slope can stand.
  claim if before > steepest {
    steepest <= gravel.depth(one) - gravel.depth(other) <= steepest + 1
  }

  claim if -before > steepest {
    steepest <= gravel.depth(other) - gravel.depth(one) <= steepest + 1
  }

  drop = gravel.depth(one) - gravel.depth(other)
  sliding = (drop.abs() - steepest) / 2
  if sliding <= 0 { return }
  if drop > 0 { gravel.move(one, other, sliding) } else { gravel.move(other, one, sliding) }
}
