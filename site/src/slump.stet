// Gravel slides down any slope that's too steep to stand. This is what limits a ripple's height.
import ./gravel { Gravel }
import ./grid { Row, Spot }

// The most that one cell can stand above the next. Passing tires knock down the sides of a rut, so
// the limit across the road is the lower one.
const steepest_along = 40_000
const steepest_across = 20_000

// Lets each cell of a row settle against the next one along, and the next one across.
pub fn settle_row(edit gravel: Gravel, row: Row) {
  for column in 0..grid.columns {
    spot = Spot { column, row }
    settle(edit gravel, spot, grid.spot(column + 1, row), steepest_along)
    settle(edit gravel, spot, grid.spot(column, row + 1), steepest_across)
  }
}

fn settle(edit gravel: Gravel, one: Spot, other: Spot, steepest: Size) {
  drop = gravel.depth(one) - gravel.depth(other)
  sliding = (drop.abs() - steepest) / 2
  if sliding <= 0 { return }
  if drop > 0 { gravel.move(one, other, sliding) } else { gravel.move(other, one, sliding) }
}
