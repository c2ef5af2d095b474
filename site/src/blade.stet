// The grading blade, which lies across the road. At each step of a stroke, it leaves the strip
// under it flat and loose, at the height of its edge. It carries what that leaves over, and makes
// up what's lacking from its load, so crests end up in troughs.
import ./gravel { Gravel, level_depth }
import ./grid { Line, Row, Spot }
import ./strip { Strip }
import ./survey { longest_ripple }

// The blade covers its middle row, and this many on each side.
pub const half_width = 22

// An empty blade cuts this far below a level road, and lower only where the road lies low.
const empty_cut = 15_000

// The blade rides one grain higher for each of these that it carries. So it soon gathers a load to
// fill hollows with, and then spreads as much as it cuts.
const grains_per_rise = 3000

// Cutting breaks up the crust, which is why a graded road ripples again so quickly.
const graded_packing = 25

// Where the blade's middle is. Columns count on past the end of the loop, so that two positions say
// which way it went, and a row may be beyond the gravel.
pub data Position { column: Line, row: Line }

// Drags the blade in a straight line. It works wherever its middle is over the gravel.
pub fn drag(edit gravel: Gravel, from: Position, to: Position) {
  claim every spot: Spot {
    is_between(from, to, spot) or gravel.at(spot) == (old gravel).at(spot)
  }

  claim is_no_deeper(old gravel, gravel)

  (right, down) = (to.column - from.column, to.row - from.row)
  steps = max(right.abs(), down.abs())
  for step in 1..=steps {
    row = Row.of(from.row + down * step / steps) else continue
    grade(edit gravel, grid.spot(from.column + right * step / steps, row))
  }
}

// The spot is in a column from one position to the other, and in a row that the blade reaches.
spec fn is_between(from: Position, to: Position, spot: Spot) -> Bool {
  from_left = (spot.column - min(from.column, to.column)).floor_mod(grid.columns)
  from_left <= (to.column - from.column).abs()
    and min(from.row, to.row) - half_width <= spot.row <= max(from.row, to.row) + half_width
}

// No cell is left lower than the lowest one was, unless that's within 1.5 cm of a level road.
spec fn is_no_deeper(before: Gravel, after: Gravel) -> Bool {
  every floor in 0..=285_000 {
    if is_covered_to(before, floor) { is_covered_to(after, floor) }
  }
}

spec fn is_covered_to(gravel: Gravel, floor: Int) -> Bool {
  every spot: Spot { gravel.depth(spot) >= floor }
}

fn grade(edit gravel: Gravel, middle: Spot) {
  // However the road lies, all that's under the blade is left flat and loose, and the rest alone.
  claim every spot: Spot {
    if spot.column == middle.column and (spot.row - middle.row).abs() <= half_width {
      gravel.depth(spot) == gravel.depth(middle) and gravel.at(spot).packing == 25
    } else {
      gravel.at(spot) == (old gravel).at(spot)
    }
  }

  claim is_no_deeper(old gravel, gravel)

  (first, end) = (max(middle.row - half_width, 0), min(middle.row + half_width + 1, grid.rows))
  strip = Strip { column: middle.column, first, end }
  edge = edge_over(strip, gravel)

  // Lifting it all first lets the strip's high cells fill its low ones, whichever rows they're in,
  // so that even an empty blade leaves it flat.
  strip.lift(edit gravel)
  strip.lay(edit gravel, edge, graded_packing)
}

// How high the blade is held. It never rises so far that its load and the crests on the way
// couldn't fill the troughs that are near, so it sinks with a road that lies low.
fn edge_over(strip: Strip, gravel: Gravel) -> Size {
  usual = level_depth - empty_cut + gravel.on_blade / grains_per_rise
  min(usual, min(highest_fill(strip, gravel, -1), highest_fill(strip, gravel, 1)))
}

// The greatest depth that the blade could leave, going left or right, without running out. It looks
// as far as the longest ripple, so that it sees the next trough.
fn highest_fill(strip: Strip, gravel: Gravel, way: Int) -> Size {
  claim result * strip.size() <= gravel.on_blade + strip.grains_before(gravel, strip.end)
  claim every floor in 0..=285_000 {
    if is_covered_to(gravel, floor) { result >= floor }
  }

  var at_hand: Size = gravel.on_blade + grains_in(strip, gravel), cells = strip.size()
  var depth: Size = at_hand / cells
  for away in 1..=longest_ripple {
    // Each depth that's tried is a mean of cells, so it's no lower than the lowest of them.
    invariant every floor in 0..=285_000 {
      if is_covered_to(gravel, floor) { depth >= floor and at_hand >= floor * cells }
    }

    next = Strip { ..strip, column: (strip.column + way * away).floor_mod(grid.columns) }
    at_hand += grains_in(next, gravel)
    cells += strip.size()
    depth = min(depth, at_hand / cells)
  }

  depth
}

fn grains_in(strip: Strip, gravel: Gravel) -> Size {
  claim result == strip.grains_before(gravel, strip.end)
  claim every floor in 0..=285_000 {
    if is_covered_to(gravel, floor) { result >= floor * strip.size() }
  }

  var grains: Size = 0
  for row in strip.first..strip.end { grains += gravel.depth(strip.spot(row)) }
  grains
}
