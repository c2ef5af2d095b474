// All the gravel that there is, counted in whole grains. Other modules can change it only through
// the methods here, so none of them can make or lose a grain.
import ./grid { Spot }

// One grain raises a cell by a thousandth of a millimeter.
pub const grains_per_meter = 1_000_000
const grains_per_liter = 100_000
pub const level_depth = 300_000
pub const supply = level_depth * grid.cell_count

pub const fully_packed = 150
pub const new_road_packing = 60

// This much fresh gravel buries a cell's crust, and leaves it completely loose.
const burying_depth = 100_000

pub type Grains = Int where 0 <= it <= supply

// A height above the bed that the gravel lies on. A tire that's squashed on bare bed is below 0.
pub type Level = Int where -supply <= it <= supply
pub type Packing = Int where 0 <= it <= fully_packed

pub data Cell { depth: Grains, packing: Packing }

pub type Gravel { pub readonly cells: List<Cell>, pub readonly on_blade: Grains }
  where cells.size == grid.cell_count
  // Every grain is on the road, on a shoulder or on the blade.
  claim @cells.sum(cell => cell.depth) + @on_blade == supply

// A level road, with nothing on the blade.
pub fn Gravel.new() -> Gravel {
  level = Cell { depth: level_depth, packing: new_road_packing }
  Gravel { cells: List.filled(grid.cell_count, level), on_blade: 0 }
}

pub fn Gravel.at(self, spot: Spot) -> Cell { @cells[spot.index()] }

pub fn Gravel.depth(self, spot: Spot) -> Grains { @cells[spot.index()].depth }

pub fn Gravel.height(self, spot: Spot) -> F32 { @cells[spot.index()].height() }

// How far a cell stands above a level road, in meters.
pub fn Cell.height(self) -> F32 {
  claim if @depth <= 4_000_000 { (F64(result) * 1e6 + 3e5 - F64(@depth)).abs() <= 2.0 }

  F32(@depth - level_depth) / F32(grains_per_meter)
}

pub fn cubic_meters(grains: Int) -> F32 { F32(grains) / F32(grains_per_liter) / 1000 }

// The depth of a cell whose surface is at this height.
pub fn depth_at(height: F32) -> Level {
  claim if -4 <= height <= 4 { (F64(height) * 1e6 + 3e5 - F64(result)).abs() <= 2.0 }

  (height * F32(grains_per_meter) + F32(level_depth)).to_int_clamped(-supply, supply)
}

// Moves grains from one cell to another, or all that there are if that's fewer.
pub fn Gravel.move(edit self, from: Spot, to: Spot, wanted: Size) {
  claim if from != to { @depth(from) == max(old @depth(from) - wanted, 0) }
  claim @depth(from) + @depth(to) == old @depth(from) + old @depth(to)
  claim every other: Spot {
    other == from or other == to or @at(other) == (old self).at(other)
  }

  grains = min(wanted, @depth(from))
  @cells[from.index()].depth -= grains
  @cells[to.index()].cover(grains)
}

// Lifts grains from a cell onto the blade, or all that there are if that's fewer.
pub fn Gravel.scrape(edit self, from: Spot, wanted: Size) {
  claim @depth(from) == max(old @depth(from) - wanted, 0)
  claim @depth(from) + @on_blade == old @depth(from) + old @on_blade

  grains = min(wanted, @depth(from))
  @cells[from.index()].depth -= grains
  @on_blade += grains
}

// Drops grains from the blade onto a cell, or all that there are if that's fewer.
pub fn Gravel.spread(edit self, to: Spot, wanted: Size) {
  claim @on_blade == max(old @on_blade - wanted, 0)
  claim @depth(to) + @on_blade == old @depth(to) + old @on_blade

  grains = min(wanted, @on_blade)
  @on_blade -= grains
  @cells[to.index()].cover(grains)
}

// Presses a cell to this packing, or breaks it up, without moving any gravel.
pub fn Gravel.set_packing(edit self, spot: Spot, packing: Packing) {
  @cells[spot.index()].packing = packing
}

// Gravel that has just landed is loose, so it loosens the cell that it lands on.
fn Cell.cover(edit self, grains: Grains) {
  @depth += grains
  @packing -= (@packing * min(grains, burying_depth)).ceil_div(burying_depth)
}

pub data Ledger { road: Int, shoulders: Int, blade: Int }

// Counts the grains in each of the three places where they can be.
pub fn Gravel.ledger(self) -> Ledger {
  claim result.road + result.shoulders + result.blade == supply
  claim result.blade == @on_blade

  road_start = grid.shoulder_rows * grid.columns
  road_end = grid.cell_count - road_start
  Ledger {
    road: total(@cells[road_start..road_end]),
    shoulders: total(@cells[..road_start]) + total(@cells[road_end..]),
    blade: @on_blade,
  }
}

// The same in whole liters. The road is given the odd fractions, so that the parts still add up.
pub fn Gravel.liters(self) -> Ledger {
  claim result.road + result.shoulders + result.blade == 182_400
  claim (result.road * grains_per_liter - @ledger().road).abs() <= grains_per_liter
  claim (result.shoulders * grains_per_liter - @ledger().shoulders).abs() <= grains_per_liter / 2
  claim (result.blade * grains_per_liter - @on_blade).abs() <= grains_per_liter / 2

  grains = @ledger()
  (shoulders, blade) = (nearest_liter(grains.shoulders), nearest_liter(grains.blade))
  Ledger { road: nearest_liter(supply) - shoulders - blade, shoulders, blade }
}

fn nearest_liter(grains: Int) -> Int { (grains + grains_per_liter / 2) / grains_per_liter }

fn total(cells: [Cell]) -> Int { cells.sum(cell => cell.depth) }
