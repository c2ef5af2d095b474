import ./record { LaneEntry }
import ./road { Readings }
import ./survey { Ripples }

// Entries from `first` on, in which the near lane has ripples of these heights, or none for 0.
fn entries_of(first: Int, heights: [Int]) -> List<Frozen<Entry>> {
  List.filled_by(heights.size, k => {
    both = lanes.per_lane(lane => {
      has_ripples = lane == :near and heights[k] > 0
      ripples = if has_ripples {
        some(Ripples { height: F32(heights[k]) / 100, spacing: 1 })
      } else {
        none
      }

      readings = Readings { ripples, airborne: 0 }
      LaneEntry { speed: 22, fleet: [], readings, heights: [], is_marked: false }
    })

    Frozen.of(Entry { second: first + 5 * k, lanes: both })
  })
}

test "the chart's line has a gap where a lane read none, and a dot for an entry between two gaps" {
  entries = entries_of(300, [0, 5, 0, 8, 16])
  expect chart_top(entries) == 20
  expect height_ticks(20).map(tick => (tick.share, tick.label))
    == [(0.0, "20"), (0.5, "10"), (1.0, "0")]
  expect chart_line(entries, :near, 20) == "M30.0 75.0h0M70.0 60.0h0L90.0 20.0"
  expect chart_line(entries, :far, 20) == ""
}

test "a full record is labeled every five minutes" {
  ticks = time_ticks(entries_of(305, List.filled(240, 0)))
  expect ticks.map(tick => tick.label) == ["10:00", "15:00", "20:00", "25:00"]
  expect ticks[0].share == 59.5 / 240
}

test "in a record of any size, times are labeled, and each entry is picked where it's drawn" {
  for size in 1..=240 {
    entries = entries_of(if size == 240 { 3605 } else { 0 }, List.filled(size, 0))
    expect min(size, 2) <= time_ticks(entries).size <= 5
    expect entries.all(entry => second_at(entries, share_of(entries, entry.second)) == entry.second)
    expect second_at(entries, -0.5) == entries[0].second
    expect second_at(entries, 1.5) == entries[size - 1].second
  }
}
