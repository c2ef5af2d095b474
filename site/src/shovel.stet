// Bumps and potholes. The gravel for a bump is fetched from the shoulders, and what's dug from a
// pothole is thrown onto them.
import shading { smoothstep, vec2 }
import ./gravel { Gravel, level_depth }
import ./grid { Spot }

// A bump is an oval that lies across the road, and reaches this many cells from its middle.
pub const reach_columns = 9
pub const reach_rows = 22

const bump_grains: F32 = 260_000

// Bumps can be piled on each other, but only up to this depth.
const highest_pile = level_depth + 420_000

// The grains in a whole bump.
const whole_bump = oval(grid.spot(0, grid.rows / 2)).sum(cell => cell.1 / shovelfuls * shovelfuls)

pub fn has_enough_for_bump(gravel: Gravel) -> Bool { gravel.ledger().shoulders >= whole_bump }

// The bump comes up short only if it takes all that the shoulders have.
pub fn heap(edit gravel: Gravel, middle: Spot) {
  claim is_fetched(old gravel, gravel)

  var emptied = 0
  for number, (spot, grains) in oval(middle) {
    shovelful = max(min(grains, highest_pile - gravel.depth(spot)), 0) / shovelfuls
    wanted = gravel.depth(spot) + shovelful * shovelfuls
    for k in 0..shovelfuls {
      gravel.move(shovelful_spot(middle, number, k), spot, shovelful)
    }

    // What those cells lacked is made up by emptying the shoulders' cells in turn.
    while gravel.depth(spot) < wanted and emptied < shovelfuls * grid.columns {
      source = shovelful_spot(middle, emptied / shovelfuls, emptied % shovelfuls)
      gravel.move(source, spot, wanted - gravel.depth(spot))
      if gravel.depth(source) == 0 { emptied += 1 }
    }
  }
}

pub fn dig(edit gravel: Gravel, middle: Spot) {
  // Played backward, digging is fetching.
  claim is_fetched(gravel, old gravel)

  for number, (spot, grains) in oval(middle) {
    shovelful = min(grains, gravel.depth(spot)) / shovelfuls
    for k in 0..shovelfuls {
      gravel.move(spot, shovelful_spot(middle, number, k), shovelful)
    }
  }
}

// Gravel has gone from the shoulders to the road, and nowhere else.
spec fn is_fetched(before: Gravel, after: Gravel) -> Bool {
  after.on_blade == before.on_blade and every spot: Spot {
    gain = after.depth(spot) - before.depth(spot)
    if spot.is_on_shoulder() { gain <= 0 } else { gain >= 0 }
  }
}

// The cells of the road that a bump covers, and the grains that it adds to each.
fn oval(middle: Spot) -> List<(Spot, Size)> {
  claim every cell in result { not cell.0.is_on_shoulder() }

  var cells = List<(Spot, Size)>()
  for down in -reach_rows..=reach_rows {
    for right in -reach_columns..=reach_columns {
      spot = grid.spot(middle.column + right, middle.row + down)
      from_middle = vec2(F32(right) / F32(reach_columns), F32(down) / F32(reach_rows)).length()
      grains = (smoothstep(1, 0, from_middle) * bump_grains).to_int_clamped(0, level_depth)
      if grains > 0 and not spot.is_on_shoulder() { cells.push((spot, grains)) }
    }
  }

  cells
}

// Each cell of a bump has one shovelful from each row of the two shoulders.
const shovelfuls = grid.rows_in_shoulders

// The shovelfuls are scattered all along the shoulders, so that they leave no hole or heap.
// 153 has no factor in common with the number of columns, so the cell numbers reach every column.
fn shovelful_spot(middle: Spot, cell_number: Int, shovelful: Int) -> Spot {
  row = grid.shoulder_row(shovelful)
  grid.spot(middle.column + cell_number * 153 + shovelful * shovelful * 37, row)
}
