import ./record { LaneEntry }
import ./road { Readings }
import ./survey { Ripples }
import ./helpers/viewer { first_picture, lapse, lay_new_road }

// Entries from `first` on, in which the near lane has ripples of these heights, or none for 0.
fn entries_of(first: Int, heights: [Int]) -> List<Frozen<Entry>> {
  List.filled_by(heights.size, k => {
    both = lanes.per_lane(lane => {
      has_ripples = lane == :near and heights[k] > 0
      ripples = if has_ripples {
        some(Ripples { height: F32(heights[k]) / 100, spacing: 1 })
      } else {
        none
      }

      readings = Readings { ripples, airborne: 0 }
      LaneEntry { speed: 22, fleet: [], readings, heights: [], is_marked: false }
    })

    Frozen.of(Entry { second: first + 5 * k, lanes: both })
  })
}

test "the chart's line has a gap where a lane read none, and a dot for an entry between two gaps" {
  entries = entries_of(300, [0, 5, 0, 8, 16])
  expect chart_top(entries) == 20
  expect height_ticks(20).map(tick => (tick.share, tick.label))
    == [(0.0, "20"), (0.5, "10"), (1.0, "0")]
  expect chart_line(entries, :near, 20) == "M30.0 75.0h0M70.0 60.0h0L90.0 20.0"
  expect chart_line(entries, :far, 20) == ""
}

test "a full record is labeled every five minutes" {
  ticks = time_ticks(entries_of(305, List.filled(240, 0)))
  expect ticks.map(tick => tick.label) == ["10:00", "15:00", "20:00", "25:00"]
  expect ticks[0].share == 59.5 / 240
}

test "in a record of any size, times are labeled, and each entry is picked where it's drawn" {
  for size in 1..=240 {
    entries = entries_of(if size == 240 { 3605 } else { 0 }, List.filled(size, 0))
    expect min(size, 2) <= time_ticks(entries).size <= 5
    expect entries.all(entry => second_at(entries, share_of(entries, entry.second)) == entry.second)
    expect second_at(entries, -0.5) == entries[0].second
    expect second_at(entries, 1.5) == entries[size - 1].second
  }
}

// Whether each pixel in a row of a map is lighter than a level road's.
fn lights(pixels: [u8], row: Int) -> List<Bool> {
  List.filled_by(400, column => pixels[(row * 400 + column) * 4] > 170)
}

// How many pixels to the right the stripes have gone, 30 seconds farther down.
fn slant(pixels: [u8], row: Int) -> Int? {
  (above, below) = (lights(pixels, row), lights(pixels, row + 6))
  List.filled_by(11, k => k - 5).max_by(shift => {
    List
      .filled_by(400, k => above[k] == below[(k + shift).floor_mod(400)])
      .count(is_same => is_same)
  })
}

test "the far map's stripes slant down to the left, and the near map's down to the right" {
  set_time_limit(8m)
  var world = first_picture([])
  lapse(edit world, 1462, 30)
  (far, near) = (map_pixels(world.record.entries, :far), map_pixels(world.record.entries, :near))
  expect far.size == 240 * 400 * 4
  for row in 0..230 by 10 {
    expect (slant(far, row) else 0) < 0 and (slant(near, row) else 0) > 0
  }
}

test "the faster lane's map has the wider stripes" {
  set_time_limit(120s)
  var world =
    first_picture([:choose(:only(:far)), :set_speed(14), :choose(:only(:near)), :set_speed(36)])
  lay_new_road(edit world)
  lapse(edit world, 180)
  stripes = lanes.per_lane(lane => {
    row = lights(map_pixels(world.record.entries, lane), 36)
    List.filled_by(399, k => row[k + 1] and not row[k]).count(is_edge => is_edge)
  })

  expect 14 <= stripes.near <= 22 and stripes.far > stripes.near + 8
}
