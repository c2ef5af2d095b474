// Lays one lane afresh. The other lane keeps its gravel, so what this one lacks is fetched from the
// shoulders, and what it has to spare is left on them.
import ./gravel { Grains, Gravel, level_depth, new_road_packing }
import ./grid { Column, Spot }
import ./lanes { Lane }
import ./strip { Strip }

// The shoulders are skimmed and filled a millimeter at a time.
const layer = 1000

// The gravel is carried on the blade, which ends with the load that it began with. If the shoulders
// have too little, the lane is still flat, but lower than a new road.
pub fn lay_lane(edit gravel: Gravel, lane: Lane) {
  claim is_laid(old gravel, gravel, lane)

  load = gravel.on_blade
  lift_lane(edit gravel, lane)

  cells = strip_of(lane, 0).size() * grid.columns
  at_hand = gravel.on_blade - load + gravel.ledger().shoulders
  depth = min(at_hand / cells, level_depth)
  skim_shoulders(edit gravel, load + cells * depth)
  pave(edit gravel, lane, depth)
  fill_shoulders(edit gravel, load)
}

// The lane is flat, and as deep as a new road if its gravel and the shoulders' are enough for that.
// The other lane and the blade are as they were.
pub spec fn is_laid(before: Gravel, after: Gravel, lane: Lane) -> Bool {
  (first, other_first) = if lane == :far { (12 * 400, 76 * 400) } else { (76 * 400, 12 * 400) }
  held = before.cells[first..first + 64 * 400].sum(cell => cell.depth)
  depth = min((held + before.ledger().shoulders) / (64 * 400), 300_000)
  after.on_blade == before.on_blade
    and (every k in first..first + 64 * 400 {
      after.cells[k].depth == depth and after.cells[k].packing == 60
    })
    and every k in other_first..other_first + 64 * 400 { after.cells[k] == before.cells[k] }
}

fn strip_of(lane: Lane, column: Column) -> Strip {
  Strip { column, first: lane.first_row(), end: lane.end_row() }
}

// Takes all of the lane's gravel onto the blade.
fn lift_lane(edit gravel: Gravel, lane: Lane) {
  spec start = first_cell(lane)
  spec end = start + 64 * 400
  claim gravel.on_blade
    == old gravel.on_blade + old gravel.cells[start..end].sum(cell => cell.depth)
  claim is_filled(old gravel, gravel, lane, 400, 0)

  for column in 0..grid.columns {
    invariant is_filled(old gravel, gravel, lane, column, 0)

    strip_of(lane, column).lift(edit gravel)
  }

  // The other cells hold what they did and no grain is lost, so the blade has all that the lane
  // had.
  prove gravel.cells[..start] == (old gravel).cells[..start]
    and gravel.cells[end..] == (old gravel).cells[end..]
}

// Covers the bare lane again, and packs it.
fn pave(edit gravel: Gravel, lane: Lane, depth: Grains) {
  spec start = first_cell(lane)
  spec end = start + 64 * 400
  proved require gravel.on_blade >= 64 * 400 * depth
  proved require every k in start..end { gravel.cells[k].depth == 0 }

  claim gravel.on_blade == old gravel.on_blade - 64 * 400 * depth
  claim is_filled(old gravel, gravel, lane, 400, depth)
  claim every k in start..end { gravel.cells[k].packing == 60 }

  for column in 0..grid.columns {
    invariant gravel.on_blade == old gravel.on_blade - 64 * column * depth
    invariant is_filled(old gravel, gravel, lane, column, depth)
    invariant every k in start..end { k % 400 >= column or gravel.cells[k].packing == 60 }

    strip_of(lane, column).lay(edit gravel, depth, new_road_packing)
  }
}

spec fn first_cell(lane: Lane) -> Int {
  if lane == :far { 12 * 400 } else { 76 * 400 }
}

// The lane's cells before a column are all at this depth, and every other cell is as it was.
spec fn is_filled(before: Gravel, after: Gravel, lane: Lane, column: Int, depth: Int) -> Bool {
  every k in 0..grid.cell_count {
    if first_cell(lane) <= k < first_cell(lane) + 64 * 400 and k % 400 < column {
      after.cells[k].depth == depth
    } else {
      after.cells[k] == before.cells[k]
    }
  }
}

// Takes from the highest cells first, until the blade holds what's wanted or the shoulders are
// bare. That wins back what the wheels threw there, and digs no ditch for a lane to slump into.
fn skim_shoulders(edit gravel: Gravel, wanted: Int) {
  claim gravel.on_blade >= min(wanted, old gravel.on_blade + old gravel.ledger().shoulders)
  claim has_same_lanes(old gravel, gravel)

  var level: Int = shoulder_depths(gravel).max() else panic("the shoulders have cells")
  while gravel.on_blade < wanted and level > 0 {
    invariant has_same_lanes(old gravel, gravel)
    invariant gravel.on_blade >= wanted or is_skimmed(gravel, shoulder_cells, level)

    level = max(level - layer, 0)
    for number in 0..shoulder_cells {
      invariant has_same_lanes(old gravel, gravel)
      invariant gravel.on_blade >= wanted or is_skimmed(gravel, number, level)

      spot = shoulder_spot(number)
      grains = min(gravel.depth(spot) - level, wanted - gravel.on_blade)
      if grains > 0 { gravel.scrape(spot, grains) }
    }
  }

  // The lanes hold what they did, so all that bare shoulders have lost is on the blade.
  prove gravel.cells[12 * 400..140 * 400] == (old gravel).cells[12 * 400..140 * 400]
  prove if gravel.on_blade < wanted { gravel.ledger().shoulders == 0 }
}

// Gives to the lowest cells first, until the blade holds only what's kept.
fn fill_shoulders(edit gravel: Gravel, kept: Grains) {
  claim gravel.on_blade == min(old gravel.on_blade, kept)
  claim has_same_lanes(old gravel, gravel)

  var level: Int = shoulder_depths(gravel).min() else panic("the shoulders have cells")
  while gravel.on_blade > kept {
    level += layer
    for number in 0..shoulder_cells {
      spot = shoulder_spot(number)
      grains = min(level - gravel.depth(spot), gravel.on_blade - kept)
      if grains > 0 { gravel.spread(spot, grains) }
    }
  }
}

spec fn has_same_lanes(before: Gravel, after: Gravel) -> Bool {
  every k in 12 * 400..140 * 400 { after.cells[k] == before.cells[k] }
}

// None of the shoulders' first `count` cells is above the level.
spec fn is_skimmed(gravel: Gravel, count: Int, level: Int) -> Bool {
  (every k in 0..min(count, 12 * 400) { gravel.cells[k].depth <= level })
    and every k in 140 * 400..128 * 400 + count { gravel.cells[k].depth <= level }
}

const shoulder_cells = grid.rows_in_shoulders * grid.columns

// The shoulders' cells are counted along each of their rows in turn.
fn shoulder_spot(number: Size) -> Spot {
  require number < shoulder_cells

  claim result.index() == if number < 12 * 400 { number } else { number + 128 * 400 }

  Spot { column: number % grid.columns, row: grid.shoulder_row(number / grid.columns) }
}

fn shoulder_depths(gravel: Gravel) -> List<Int> {
  claim result.size == shoulder_cells
  claim every k in 0..12 * 400 { result[k] == gravel.cells[k].depth }
  claim every k in 140 * 400..152 * 400 { result[k - 128 * 400] == gravel.cells[k].depth }

  List.filled_by(shoulder_cells, number => gravel.depth(shoulder_spot(number)))
}
