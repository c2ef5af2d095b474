// Lays one lane afresh. The other lane keeps its gravel, so what this one lacks is fetched from the
// shoulders, and what it has to spare is left on them.
import ./gravel { Grains, Gravel, level_depth, new_road_packing }
import ./grid { Spot }
import ./lanes { Lane }

// The shoulders are skimmed and filled a millimeter at a time.
const layer = 1000

// The gravel is carried on the blade, which ends with the load that it began with. If the shoulders
// have too little, the lane is still flat, but lower than a new road.
pub fn lay_lane(edit gravel: Gravel, lane: Lane) {
  claim is_laid(old gravel, gravel, lane)

  load = gravel.on_blade
  (start, end) = (lane.first_row() * grid.columns, lane.end_row() * grid.columns)
  strip(edit gravel, start, end)

  at_hand = gravel.on_blade - load + gravel.ledger().shoulders
  depth = min(at_hand / (end - start), level_depth)
  skim_shoulders(edit gravel, load + (end - start) * depth)
  pave(edit gravel, start, end, depth)
  fill_shoulders(edit gravel, load)
}

// The lane is flat, and as deep as a new road if its gravel and the shoulders' are enough for that.
// The other lane and the blade are as they were.
pub spec fn is_laid(before: Gravel, after: Gravel, lane: Lane) -> Bool {
  (first, other_first) = if lane == :far { (12 * 400, 76 * 400) } else { (76 * 400, 12 * 400) }
  held = before.cells[first..first + 64 * 400].sum(cell => cell.depth)
  depth = min((held + before.ledger().shoulders) / (64 * 400), 300_000)
  after.on_blade == before.on_blade
    and (every k in first..first + 64 * 400 {
      after.cells[k].depth == depth and after.cells[k].packing == 60
    })
    and every k in other_first..other_first + 64 * 400 { after.cells[k] == before.cells[k] }
}

// Scrapes the cells from `start` up to `end` bare.
fn strip(edit gravel: Gravel, start: Size, end: Size) {
  require start <= end <= grid.cell_count

  claim gravel.on_blade
    == old gravel.on_blade + old gravel.cells[start..end].sum(cell => cell.depth)
  claim every k in start..end { gravel.cells[k].depth == 0 }
  claim is_same_outside(old gravel, gravel, start, end)

  for index in start..end {
    // The blade has gained all that the cells so far held.
    invariant gravel.on_blade
      == old gravel.on_blade + (old gravel).cells[start..index].sum(cell => cell.depth)
    invariant every k in start..index { gravel.cells[k].depth == 0 }
    invariant is_same_outside(old gravel, gravel, start, index)

    gravel.scrape(spot_at(index), gravel.cells[index].depth)
  }
}

// Covers those bare cells again, and packs them.
fn pave(edit gravel: Gravel, start: Size, end: Size, depth: Grains) {
  require start <= end <= grid.cell_count and gravel.on_blade >= (end - start) * depth
  proved require every k in start..end { gravel.cells[k].depth == 0 }

  claim gravel.on_blade == old gravel.on_blade - (end - start) * depth
  claim every k in start..end {
    gravel.cells[k].depth == depth and gravel.cells[k].packing == 60
  }

  claim is_same_outside(old gravel, gravel, start, end)

  for index in start..end {
    invariant gravel.on_blade == old gravel.on_blade - (index - start) * depth
    invariant every k in start..index {
      gravel.cells[k].depth == depth and gravel.cells[k].packing == 60
    }

    invariant is_same_outside(old gravel, gravel, start, index)

    gravel.spread(spot_at(index), depth)
    gravel.set_packing(spot_at(index), new_road_packing)
  }
}

// Takes from the highest cells first, until the blade holds what's wanted or the shoulders are
// bare. That wins back what the wheels threw there, and digs no ditch for a lane to slump into.
fn skim_shoulders(edit gravel: Gravel, wanted: Int) {
  claim gravel.on_blade >= min(wanted, old gravel.on_blade + old gravel.ledger().shoulders)
  claim has_same_lanes(old gravel, gravel)

  var level: Int = shoulder_depths(gravel).max() else panic("the shoulders have cells")
  while gravel.on_blade < wanted and level > 0 {
    invariant has_same_lanes(old gravel, gravel)
    invariant gravel.on_blade >= wanted or is_skimmed(gravel, shoulder_cells, level)

    level = max(level - layer, 0)
    for number in 0..shoulder_cells {
      invariant has_same_lanes(old gravel, gravel)
      invariant gravel.on_blade >= wanted or is_skimmed(gravel, number, level)

      spot = shoulder_spot(number)
      grains = min(gravel.depth(spot) - level, wanted - gravel.on_blade)
      if grains > 0 { gravel.scrape(spot, grains) }
    }
  }

  // The lanes hold what they did, so all that bare shoulders have lost is on the blade.
  prove gravel.cells[12 * 400..140 * 400] == (old gravel).cells[12 * 400..140 * 400]
  prove if gravel.on_blade < wanted { gravel.ledger().shoulders == 0 }
}

// Gives to the lowest cells first, until the blade holds only what's kept.
fn fill_shoulders(edit gravel: Gravel, kept: Grains) {
  claim gravel.on_blade == min(old gravel.on_blade, kept)
  claim has_same_lanes(old gravel, gravel)

  var level: Int = shoulder_depths(gravel).min() else panic("the shoulders have cells")
  while gravel.on_blade > kept {
    level += layer
    for number in 0..shoulder_cells {
      spot = shoulder_spot(number)
      grains = min(level - gravel.depth(spot), gravel.on_blade - kept)
      if grains > 0 { gravel.spread(spot, grains) }
    }
  }
}

spec fn is_same_outside(before: Gravel, after: Gravel, start: Int, end: Int) -> Bool {
  every k in 0..grid.cell_count { start <= k < end or after.cells[k] == before.cells[k] }
}

spec fn has_same_lanes(before: Gravel, after: Gravel) -> Bool {
  every k in 12 * 400..140 * 400 { after.cells[k] == before.cells[k] }
}

// None of the shoulders' first `count` cells is above the level.
spec fn is_skimmed(gravel: Gravel, count: Int, level: Int) -> Bool {
  (every k in 0..min(count, 12 * 400) { gravel.cells[k].depth <= level })
    and every k in 140 * 400..128 * 400 + count { gravel.cells[k].depth <= level }
}

const shoulder_cells = 2 * grid.shoulder_rows * grid.columns

// The far shoulder's cells are counted first, and then the near one's.
fn shoulder_spot(number: Size) -> Spot {
  spot_at(
    if number < shoulder_cells / 2 { number } else { grid.cell_count - shoulder_cells + number }
  )
}

fn shoulder_depths(gravel: Gravel) -> List<Int> {
  claim result.size == shoulder_cells
  claim every k in 0..12 * 400 { result[k] == gravel.cells[k].depth }
  claim every k in 140 * 400..152 * 400 { result[k - 128 * 400] == gravel.cells[k].depth }

  List.filled_by(shoulder_cells, number => gravel.depth(shoulder_spot(number)))
}

fn spot_at(index: Size) -> Spot {
  claim result.index() == index

  Spot { column: index % grid.columns, row: index / grid.columns }
}
