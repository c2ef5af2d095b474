// The grading blade, which lies across the road. It shaves gravel off whatever stands above its
// edge, carries it along, and lets it fall into whatever lies below.
import ./gravel { Gravel, level_depth }
import ./grid { Column, Line, Row, Spot }

// The blade covers its middle row, and this many on each side.
pub const half_width = 22

// An empty blade cuts this far below a level road, and lower only where the road lies low.
const empty_cut = 15_000

// The blade rides one grain higher for each of these that it carries. So it soon gathers a load to
// fill hollows with, and then spreads as much as it cuts.
const grains_per_rise = 3000

// The blade looks this many columns each way for troughs, which spans the longest ripple.
const lookout = 40

// Cutting breaks up the crust, which is why a graded road ripples again so quickly.
const graded_packing = 25

// Where the blade's middle is. Columns count on past the end of the loop, so that two positions say
// which way it went, and a row may be beyond the gravel.
pub data Position { column: Line, row: Line }

// Drags the blade in a straight line. It works wherever its middle is over the gravel.
pub fn drag(edit gravel: Gravel, from: Position, to: Position) {
  claim every spot: Spot {
    is_between(from, to, spot) or gravel.at(spot) == (old gravel).at(spot)
  }

  claim is_no_deeper(old gravel, gravel)

  (right, down) = (to.column - from.column, to.row - from.row)
  steps = max(right.abs(), down.abs())
  for step in 1..=steps {
    row = Row.of(from.row + down * step / steps) else continue
    grade(edit gravel, grid.spot(from.column + right * step / steps, row))
  }
}

// The spot is in a column from one position to the other, and in a row that the blade reaches.
spec fn is_between(from: Position, to: Position, spot: Spot) -> Bool {
  from_left = (spot.column - min(from.column, to.column)).floor_mod(grid.columns)
  from_left <= (to.column - from.column).abs()
    and min(from.row, to.row) - half_width <= spot.row <= max(from.row, to.row) + half_width
}

// No cell is left lower than the lowest one was, unless that's within 1.5 cm of a level road.
spec fn is_no_deeper(before: Gravel, after: Gravel) -> Bool {
  every floor in 0..=285_000 {
    if is_covered_to(before, floor) { is_covered_to(after, floor) }
  }
}

spec fn is_covered_to(gravel: Gravel, floor: Int) -> Bool {
  every spot: Spot { gravel.depth(spot) >= floor }
}

fn grade(edit gravel: Gravel, middle: Spot) {
  // However the road lies, all that's under the blade is left flat and loose, and the rest alone.
  claim every spot: Spot {
    if spot.column == middle.column and (spot.row - middle.row).abs() <= half_width {
      gravel.depth(spot) == gravel.depth(middle) and gravel.at(spot).packing <= 25
    } else {
      gravel.at(spot) == (old gravel).at(spot)
    }
  }

  claim is_no_deeper(old gravel, gravel)

  (first, end) = (max(middle.row - half_width, 0), min(middle.row + half_width + 1, grid.rows))
  strip = Strip { column: middle.column, first, end }
  edge = strip.edge_over(gravel)
  strip.lift(edit gravel)
  strip.lay(edit gravel, edge)
}

// The cells of one column that the blade covers, in the rows from `first` up to `end`.
data Strip { column: Column, first: Row, end: Size } where first < end <= grid.rows

fn Strip.size(self) -> Size { @end - @first }

fn Strip.spot(self, row: Row) -> Spot { Spot { column: @column, row } }

// How high the blade is held. It never rises so far that its load and the crests on the way
// couldn't fill the troughs that are near, so it sinks with a road that lies low.
fn Strip.edge_over(self, gravel: Gravel) -> Size {
  usual = level_depth - empty_cut + gravel.on_blade / grains_per_rise
  min(usual, min(@highest_fill(gravel, -1), @highest_fill(gravel, 1)))
}

// The greatest depth that the blade could leave, going left or right, without running out.
fn Strip.highest_fill(self, gravel: Gravel, way: Int) -> Size {
  claim result * @size() <= gravel.on_blade + @grains_before(gravel, @end)
  claim every floor in 0..=285_000 {
    if is_covered_to(gravel, floor) { result >= floor }
  }

  var at_hand: Size = gravel.on_blade + @grains(gravel), cells = @size()
  var depth: Size = at_hand / cells
  for away in 1..=lookout {
    // Each depth that's tried is a mean of cells, so it's no lower than the lowest of them.
    invariant every floor in 0..=285_000 {
      if is_covered_to(gravel, floor) { depth >= floor and at_hand >= floor * cells }
    }

    next = Strip { ..self, column: (@column + way * away).floor_mod(grid.columns) }
    at_hand += next.grains(gravel)
    cells += @size()
    depth = min(depth, at_hand / cells)
  }

  depth
}

fn Strip.grains(self, gravel: Gravel) -> Size {
  claim result == @grains_before(gravel, @end)
  claim every floor in 0..=285_000 {
    if is_covered_to(gravel, floor) { result >= floor * @size() }
  }

  var grains: Size = 0
  for row in @first..@end { grains += gravel.depth(@spot(row)) }
  grains
}

// Takes all of the strip's gravel onto the blade.
fn Strip.lift(self, edit gravel: Gravel) {
  claim gravel.on_blade == old gravel.on_blade + @grains_before(old gravel, @end)
  claim every spot: Spot {
    if @has_before(spot, @end) {
      gravel.depth(spot) == 0
    } else {
      gravel.at(spot) == (old gravel).at(spot)
    }
  }

  for row in @first..@end {
    invariant every spot: Spot {
      if @has_before(spot, row) {
        gravel.depth(spot) == 0
      } else {
        gravel.at(spot) == (old gravel).at(spot)
      }
    }

    gravel.scrape(@spot(row), gravel.depth(@spot(row)))
  }
}

// Covers the bare strip again, evenly and loosely.
fn Strip.lay(self, edit gravel: Gravel, depth: Size) {
  proved require gravel.on_blade >= depth * @size()
  proved require every spot: Spot {
    if @has_before(spot, @end) { gravel.depth(spot) == 0 }
  }

  claim every spot: Spot {
    if @has_before(spot, @end) {
      gravel.depth(spot) == depth and gravel.at(spot).packing == 25
    } else {
      gravel.at(spot) == (old gravel).at(spot)
    }
  }

  for row in @first..@end {
    invariant gravel.on_blade >= depth * (@end - row)
    invariant every spot: Spot {
      if @has_before(spot, row) {
        gravel.depth(spot) == depth and gravel.at(spot).packing == 25
      } else {
        gravel.at(spot) == (old gravel).at(spot)
      }
    }

    gravel.spread(@spot(row), depth)
    gravel.set_packing(@spot(row), graded_packing)
  }
}

// These two count just the strip's rows that come before `end`.
spec fn Strip.has_before(self, spot: Spot, end: Int) -> Bool {
  spot.column == @column and @first <= spot.row < end
}

spec fn Strip.grains_before(self, gravel: Gravel, end: Int) -> Int {
  range_list(@first, end).sum(row => gravel.depth(grid.spot(@column, row)))
}
