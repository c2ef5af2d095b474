// Measures the ripples in a lane, as a surveyor would: by walking along some of its rows.
import ./gravel { Gravel }
import ./grid
import ./lanes { Lane }

// A rise or a fall of less than this, in grains, is only roughness.
const least_ripple = 30_000

// A crest that's farther than this many columns from the last one begins a new patch of ripples.
// The blade looks this far for troughs, so that it smooths whatever would be measured.
pub const longest_ripple = 40

// The other lane's wheels throw gravel into this many rows beside the road's middle.
const shared_rows = 10

// Both are means, in meters. `height` is from a trough to the next crest.
pub data Ripples { height: F32, spacing: F32 }

// `rise` is how many grains the crest stands above the trough before it.
data Crest { column: Int, rise: Int }

pub fn measure(road: Gravel, lane: Lane) -> Ripples? {
  var rows = List<Int>()
  for row in lane.first_row() + 4..lane.end_row() by 8 {
    if row < grid.rows / 2 - shared_rows or row >= grid.rows / 2 + shared_rows { rows.push(row) }
  }

  measure_rows(road, rows)
}

// Returns none for rows that have too few ripples to speak of.
pub fn measure_rows(road: Gravel, rows: [Int]) -> Ripples? {
  var count = 0, total_rise = 0, total_columns = 0
  for row in rows {
    found = crests(road, row)
    for k, crest in found {
      last = if k > 0 { found[k - 1].column } else { found[found.size - 1].column - grid.columns }
      apart = crest.column - last
      if apart > longest_ripple { continue }
      count += 1
      total_rise += crest.rise
      total_columns += apart
    }
  }

  if count < 8 { return none }
  Ripples {
    height: F32(total_rise) / F32(count * gravel.grains_per_meter),
    spacing: F32(total_columns) * grid.cell_meters / F32(count),
  }
}

// A crest is the highest cell between a real rise and a real fall. The walk goes once round the
// loop from the row's lowest cell, where no crest can be cut in two, and counts columns from there.
fn crests(road: Gravel, row: Int) -> List<Crest> {
  depths = List.filled_by(grid.columns, column => road.depth(grid.spot(column, row)))
  lowest = depths.min() else panic("a row has cells")
  start = depths.find(lowest) else panic("its lowest cell is one of them")

  var found = List<Crest>()
  var trough: Int = lowest, top = Crest { column: 0, rise: 0 }
  for column in 1..=grid.columns {
    rise = depths[(start + column) % grid.columns] - trough
    if rise > top.rise { top = Crest { column, rise } }

    is_past_crest = top.rise - rise > least_ripple and top.rise > least_ripple
    if is_past_crest { found.push(top) }
    if is_past_crest or rise < 0 {
      trough += rise
      top = Crest { column, rise: 0 }
    }
  }

  found
}
