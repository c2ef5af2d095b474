// Lays one lane afresh. The other lane keeps its gravel, so what this one lacks is fetched from the
// shoulders, and what it has to spare is left on them.
import ./gravel { Gravel, level_depth, new_road_packing }
import ./grid { Spot }
import ./lanes { Lane }

// The shoulders are skimmed and filled a millimeter at a time.
const layer = 1000

const shoulder_spots =
  spots_in(0, grid.shoulder_rows) + spots_in(grid.rows - grid.shoulder_rows, grid.rows)

// The gravel is carried on the blade, which ends with the load that it began with. If the shoulders
// have too little, the lane is still flat, but lower than a new road.
pub fn lay_lane(edit gravel: Gravel, lane: Lane) {
  load = gravel.on_blade
  spots = spots_in(lane.first_row(), lane.end_row())
  for spot in spots { gravel.scrape(spot, gravel.depth(spot)) }

  at_hand = gravel.on_blade - load + gravel.ledger().shoulders
  depth = min(at_hand / spots.size, level_depth)
  skim_shoulders(edit gravel, load + spots.size * depth)
  for spot in spots {
    gravel.spread(spot, depth)
    gravel.set_packing(spot, new_road_packing)
  }

  fill_shoulders(edit gravel, load)
}

// Takes from the highest cells first, until the blade holds what's wanted or the shoulders are
// bare. That wins back what the wheels threw there, and digs no ditch for a lane to slump into.
fn skim_shoulders(edit gravel: Gravel, wanted: Int) {
  var level: Int = shoulder_depths(gravel).max() else panic("the shoulders have cells")
  while gravel.on_blade < wanted and level > 0 {
    level = max(level - layer, 0)
    for spot in shoulder_spots {
      excess = gravel.depth(spot) - level
      if excess > 0 { gravel.scrape(spot, min(excess, wanted - gravel.on_blade)) }
    }
  }
}

// Gives to the lowest cells first, until the blade holds only what's kept.
fn fill_shoulders(edit gravel: Gravel, kept: Int) {
  var level: Int = shoulder_depths(gravel).min() else panic("the shoulders have cells")
  while gravel.on_blade > kept {
    level += layer
    for spot in shoulder_spots {
      room = level - gravel.depth(spot)
      if room > 0 { gravel.spread(spot, min(room, gravel.on_blade - kept)) }
    }
  }
}

fn shoulder_depths(gravel: Gravel) -> List<Int> { shoulder_spots.map(spot => gravel.depth(spot)) }

fn spots_in(first_row: Int, end_row: Int) -> List<Spot> {
  List.filled_by((end_row - first_row) * grid.columns, k => Spot {
    column: k % grid.columns,
    row: first_row + k / grid.columns,
  })
}
