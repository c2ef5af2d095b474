// Measures the ripples on a road, as a surveyor would: by walking along some of its rows.
import ./gravel { Gravel }
import ./grid

// A rise or a fall of less than this, in meters, is only roughness.
const least_ripple: F32 = 0.03

// A crest that's farther than this many columns from the last one begins a new patch of ripples.
const longest_ripple = 40

// Both are means, in meters. `height` is from a trough to the next crest.
pub data Ripples { height: F32, spacing: F32 }

// `rise` is how far the crest stands above the trough before it.
data Crest { column: Int, rise: F32 }

// Returns none for a road that has too few ripples to speak of.
pub fn measure(gravel: Gravel) -> Ripples? {
  var count = 0, total_rise: F32 = 0, total_columns = 0
  for row in grid.shoulder_rows + 4..grid.rows - grid.shoulder_rows by 8 {
    found = crests(gravel, row)
    for k in 1..found.size {
      apart = found[k].column - found[k - 1].column
      if apart > longest_ripple { continue }
      count += 1
      total_rise += found[k].rise
      total_columns += apart
    }
  }

  if count < 8 { return none }
  Ripples {
    height: total_rise / F32(count),
    spacing: F32(total_columns) * grid.cell_meters / F32(count),
  }
}

// A crest is the highest cell between a real rise and a real fall.
fn crests(gravel: Gravel, row: Int) -> List<Crest> {
  var found = List<Crest>()
  var trough = gravel.height(grid.spot(0, row)), top = Crest { column: 0, rise: 0 }
  for column in 1..grid.columns {
    rise = gravel.height(grid.spot(column, row)) - trough
    if rise > top.rise { top = Crest { column, rise } }

    is_past_crest = top.rise - rise > least_ripple and top.rise > least_ripple
    if is_past_crest { found.push(top) }
    if is_past_crest or rise < 0 {
      trough += rise
      top = Crest { column, rise: 0 }
    }
  }

  found
}
