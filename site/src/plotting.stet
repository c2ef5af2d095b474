// Where things go on the record's plots. A share runs from 0 to 1 along an axis, from the left or
// from the top. Along time, each entry has an equal band, and is drawn in the middle of it.
import ./lanes { Lane }
import ./record { Entry, clock_text }

// Times are labeled at the first of these intervals that gives no more than five labels.
const label_seconds = [5, 10, 30, 60, 120, 300]

pub data Tick { share: F64, label: Text }

pub fn share_of(entries: [Frozen<Entry>], second: Int) -> F64 {
  (F64((second - entries[0].second) / record.seconds_apart) + 0.5) / F64(entries.size)
}

// The time of the entry whose band this is in. A drag may go beyond either end.
pub fn second_at(entries: [Frozen<Entry>], share: F64) -> Int {
  entries[(share * F64(entries.size)).to_int_clamped(0, entries.size - 1)].second
}

pub fn time_ticks(entries: [Frozen<Entry>]) -> List<Tick> {
  seconds = entries.map(entry => entry.second)
  apart = label_seconds.first_where(apart => seconds.count(second => second % apart == 0) <= 5)
    else panic("the record spans twenty minutes at most")
  seconds
    .filter(second => second % apart == 0)
    .map(second => Tick { share: share_of(entries, second), label: clock_text(second) })
}

fn centimeters(entry: Entry, lane: Lane) -> F64? {
  entry.lanes.of(lane).readings.ripples.map(ripples => F64(ripples.height) * 100)
}

// The height at the top of the chart: the next ten centimeters above the tallest ripples.
pub fn chart_top(entries: [Frozen<Entry>]) -> Int {
  heights = entries.flat_map(entry => Lane.all.filter_map(lane => centimeters(entry, lane)))
  (heights.max() else 0.0).to_int_clamped() / 10 * 10 + 10
}

pub fn height_ticks(top: Int) -> List<Tick> {
  List.filled_by(3, k => Tick { share: F64(k) / 2, label: "{top - top / 2 * k}" })
}

// An SVG path in a box of 100 by 100, with a gap wherever the lane read "none". Each stretch begins
// with a line of no length, so that one that has a single entry shows as a dot.
pub fn chart_line(entries: [Frozen<Entry>], lane: Lane, top: Int) -> Text {
  var path = "", is_after_gap = true
  for entry in entries {
    height = centimeters(entry, lane)
    if height is some(up) {
      x = (share_of(entries, entry.second) * 100).to_fixed(1)
      y = (100 - up / F64(top) * 100).to_fixed(1)
      path.add(if is_after_gap { "M{x} {y}h0" } else { "L{x} {y}" })
    }

    is_after_gap = height is none
  }

  path
}

pub fn marks(entries: [Frozen<Entry>], lane: Lane) -> List<F64> {
  entries
    .filter(entry => entry.lanes.of(lane).is_marked)
    .map(entry => share_of(entries, entry.second))
}
