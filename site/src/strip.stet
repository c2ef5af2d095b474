// Leveling, a strip at a time: its gravel is all lifted onto the blade, and then laid again at one
// depth. The blade does that at each step of a stroke, and a new lane is a strip in every column.
import ./gravel { Gravel, Packing }
import ./grid { Column, Row, Spot }

// The cells of one column, in the rows from `first` up to `end`.
pub data Strip { column: Column, first: Row, end: Size } where first < end <= grid.rows

pub fn Strip.size(self) -> Size { @end - @first }

pub fn Strip.spot(self, row: Row) -> Spot { Spot { column: @column, row } }

// Takes all of the strip's gravel onto the blade.
pub fn Strip.lift(self, edit gravel: Gravel) {
  claim gravel.on_blade == old gravel.on_blade + @grains_before(old gravel, @end)
  claim every spot: Spot {
    if @has_before(spot, @end) {
      gravel.depth(spot) == 0
    } else {
      gravel.at(spot) == (old gravel).at(spot)
    }
  }

  for row in @first..@end {
    invariant every spot: Spot {
      if @has_before(spot, row) {
        gravel.depth(spot) == 0
      } else {
        gravel.at(spot) == (old gravel).at(spot)
      }
    }

    gravel.scrape(@spot(row), gravel.depth(@spot(row)))
  }
}

// Covers the bare strip again, evenly, from the blade.
pub fn Strip.lay(self, edit gravel: Gravel, depth: Size, packing: Packing) {
  proved require gravel.on_blade >= depth * @size()
  proved require every spot: Spot {
    if @has_before(spot, @end) { gravel.depth(spot) == 0 }
  }

  claim gravel.on_blade == old gravel.on_blade - depth * @size()
  claim every spot: Spot {
    if @has_before(spot, @end) {
      gravel.depth(spot) == depth and gravel.at(spot).packing == packing
    } else {
      gravel.at(spot) == (old gravel).at(spot)
    }
  }

  for row in @first..@end {
    invariant gravel.on_blade == old gravel.on_blade - depth * (row - @first)
    invariant every spot: Spot {
      if @has_before(spot, row) {
        gravel.depth(spot) == depth and gravel.at(spot).packing == packing
      } else {
        gravel.at(spot) == (old gravel).at(spot)
      }
    }

    gravel.spread(@spot(row), depth)
    gravel.set_packing(@spot(row), packing)
  }
}

// These two count just the strip's rows that come before `end`.
spec fn Strip.has_before(self, spot: Spot, end: Int) -> Bool {
  spot.column == @column and @first <= spot.row < end
}

pub spec fn Strip.grains_before(self, gravel: Gravel, end: Int) -> Int {
  range_list(@first, end).sum(row => gravel.depth(grid.spot(@column, row)))
}
