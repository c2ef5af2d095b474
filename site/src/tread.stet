// What a wheel does to the gravel as it rolls over one column of cells.
import ./gravel { Cell, Grains, Gravel, Level, Packing, fully_packed }
import ./grid { Column, Spot }

// A tread covers its middle row, and this many on each side.
pub const half_width = 3

// A tire that's squashed by more than this presses no harder on the gravel.
const most_squash = 120_000

// The grains that each unit of load takes from a completely loose cell.
const loose_bite = 240

// No wheel leaves a cell more than this far below its underside, which is a quarter of a
// millimeter.
pub const deepest_cut = 250

// This load would pack a cell fully in one pass.
const packing_load = 400

// Stones land this many columns ahead and one more, and some of them this many rows to each side.
const throw_columns = 2
const throw_rows = 4

pub table Heading | sign: Int {
  left            | -1
  right           | 1
}

// The grains of squash that make one unit of load. A heavy vehicle's tires are less soft.
pub type Softness = Int where 500 <= it <= 2000
pub type Load = Int where 0 <= it <= most_squash / 500

// The bottom of a wheel. `underside` is the depth of gravel that would just reach it.
pub data Tread { middle: Spot, underside: Level, heading: Heading, softness: Softness }

// How hard the wheel presses on a cell that's under it.
fn Tread.load_on(self, cell: Cell) -> Load {
  claim (result > 0) == (cell.depth > @underside)

  (cell.depth - @underside).clamp(0, most_squash).ceil_div(@softness)
}

// The grains that a load takes from a cell.
fn bite(cell: Cell, load: Load) -> Grains { min(load * (loose_bite - cell.packing), cell.depth) }

// Under the same load, the looser of any two cells gives up more, or else all that it has.
pub proof fn loose_gives_more(loose: Cell, packed: Cell, load: Load) {
  require loose.packing < packed.packing and load > 0

  claim bite(loose, load) > bite(packed, load) or bite(loose, load) == loose.depth
}

// The load comes from how far a cell reaches into a tire. It's the same for any two wheels that are
// as soft, wherever they are and however the cells are packed, and a deeper reach never gives less.
pub proof fn load_follows_squash(wheel: Tread, cell: Cell, other_wheel: Tread, other: Cell) {
  require wheel.softness == other_wheel.softness

  spec reach = cell.depth - wheel.underside
  spec other_reach = other.depth - other_wheel.underside
  claim if reach >= other_reach { wheel.load_on(cell) >= other_wheel.load_on(other) }
  claim if reach == other_reach { wheel.load_on(cell) == other_wheel.load_on(other) }
}

// A tread whose middle is here lies over the spot.
pub spec fn covers(middle: Spot, spot: Spot) -> Bool {
  spot.column == middle.column and (spot.row - middle.row).abs() <= half_width
}

pub spec fn Tread.touches(self, gravel: Gravel, spot: Spot) -> Bool {
  covers(@middle, spot) and gravel.depth(spot) > @underside
}

// How far the gravel reaches into the tire, summed over the cells that are under it.
pub fn Tread.squash(self, gravel: Gravel) -> Int {
  claim result >= 0
  claim (result == 0) == every spot: Spot { not @touches(gravel, spot) }

  var total = 0
  for row in @first_row()..@end_row() {
    invariant (total == 0) == every spot: Spot { spot.row >= row or not @touches(gravel, spot) }

    total += max(gravel.depth(Spot { column: @middle.column, row }) - @underside, 0)
  }

  total
}

fn Tread.first_row(self) -> Int { max(@middle.row - half_width, 0) }

fn Tread.end_row(self) -> Int { min(@middle.row + half_width + 1, grid.rows) }

// A cell that the wheel touched has lost just one bite, and any other has lost nothing.
spec fn Tread.has_rolled(self, before: Gravel, after: Gravel, spot: Spot) -> Bool {
  cell = before.at(spot)
  if @touches(before, spot) {
    after.depth(spot) == cell.depth - bite(cell, @load_on(cell))
  } else {
    after.depth(spot) >= cell.depth
  }
}

// Of two cells that the wheel touched, one that was looser and no lower has lost more, or else all
// that it had. This goes by the depths alone, so a mistake in `load_on` or `bite` can't hide in it.
spec fn Tread.has_favored_loose(self, before: Gravel, after: Gravel) -> Bool {
  every loose: Spot {
    every packed: Spot {
      if @touches(before, loose)
          and @touches(before, packed)
          and before.at(loose).packing < before.at(packed).packing
          and before.depth(loose) >= before.depth(packed) {
        loss(before, after, loose) > loss(before, after, packed) or after.depth(loose) == 0
      }
    }
  }
}

// Only cells that are two or three columns ahead have gained gravel, and the blade has none of it.
spec fn lands_ahead(before: Gravel, after: Gravel, column: Column, heading: Heading) -> Bool {
  after.on_blade == before.on_blade and every spot: Spot {
    loss(before, after, spot) >= 0
      or spot.column == (column + 2 * heading.sign).floor_mod(grid.columns)
      or spot.column == (column + 3 * heading.sign).floor_mod(grid.columns)
  }
}

spec fn loss(before: Gravel, after: Gravel, spot: Spot) -> Int {
  before.depth(spot) - after.depth(spot)
}

// Rolls a wheel over the cells that are under it, and returns how many grains it moved.
pub fn Tread.roll(self, edit gravel: Gravel) -> Int {
  claim if (every spot: Spot { not @touches(old gravel, spot) }) { identical(gravel, old gravel) }
  claim every spot: Spot { @has_rolled(old gravel, gravel, spot) }
  claim @has_favored_loose(old gravel, gravel)
  claim lands_ahead(old gravel, gravel, @middle.column, @heading)
  claim every spot: Spot {
    gravel.depth(spot) >= min((old gravel).depth(spot), @underside - deepest_cut)
  }

  var moved = 0
  for row in @first_row()..@end_row() {
    invariant every other: Spot {
      if other.column == @middle.column and other.row >= row {
        gravel.at(other) == (old gravel).at(other)
      } else {
        @has_rolled(old gravel, gravel, other)
      }
    }

    moved += @press(edit gravel, Spot { column: @middle.column, row })
  }

  moved
}

// Takes a bite from one cell, and packs what's left. The rest of its column isn't disturbed.
fn Tread.press(self, edit gravel: Gravel, spot: Spot) -> Grains {
  spec before = (old gravel).at(spot)
  claim if before.depth <= @underside { identical(gravel, old gravel) }
  claim gravel.depth(spot) == before.depth - bite(before, @load_on(before))
  claim is_only_added_to(old gravel, gravel, spot)

  cell = gravel.at(spot)
  load = @load_on(cell)
  if load == 0 { return 0 }

  grains = bite(cell, load)
  gravel.set_packing(spot, packed_by(cell.packing, load))
  shove(edit gravel, spot, @heading, grains)
  grains
}

// Apart from this spot, its column is as it was, and no other cell has lost gravel.
spec fn is_only_added_to(before: Gravel, after: Gravel, spot: Spot) -> Bool {
  every other: Spot {
    if other.column != spot.column {
      after.depth(other) >= before.depth(other)
    } else {
      other == spot or after.at(other) == before.at(other)
    }
  }
}

fn packed_by(packing: Packing, load: Load) -> Packing {
  min(packing + ((fully_packed - packing) * load).ceil_div(packing_load), fully_packed)
}

// Half of the stones go straight ahead, and a quarter spray out to each side.
fn shove(edit gravel: Gravel, from: Spot, heading: Heading, grains: Grains) {
  claim gravel.depth(from) == max(old gravel.depth(from) - grains, 0)
  claim is_only_added_to(old gravel, gravel, from)

  ahead = from.column + heading.sign * throw_columns
  quarter = grains / 4
  gravel.move(from, grid.spot(ahead, from.row - throw_rows), quarter)
  gravel.move(from, grid.spot(ahead, from.row + throw_rows), quarter)
  gravel.move(from, grid.spot(ahead + heading.sign, from.row), quarter)
  gravel.move(from, grid.spot(ahead, from.row), grains - 3 * quarter)
}
