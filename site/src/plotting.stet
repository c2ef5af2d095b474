// Where things go on the record's plots. A share runs from 0 to 1 along an axis, from the left or
// from the top. Along time, each entry has an equal band, and is drawn in the middle of it.
import ./lanes { Lane }
import ./record { Entry, clock_text }

// Times are labeled at the first of these intervals that gives no more than five labels.
const label_seconds = [5, 10, 30, 60, 120, 300]

pub data Tick { share: F64, label: Text }

pub fn share_of(entries: [Frozen<Entry>], second: Int) -> F64 {
  (F64((second - entries[0].second) / record.seconds_apart) + 0.5) / F64(entries.size)
}

// The time of the entry whose band this is in. A drag may go beyond either end.
pub fn second_at(entries: [Frozen<Entry>], share: F64) -> Int {
  entries[(share * F64(entries.size)).to_int_clamped(0, entries.size - 1)].second
}

pub fn time_ticks(entries: [Frozen<Entry>]) -> List<Tick> {
  seconds = entries.map(entry => entry.second)
  apart = label_seconds.first_where(apart => seconds.count(second => second % apart == 0) <= 5)
    else panic("the record spans twenty minutes at most")
  seconds
    .filter(second => second % apart == 0)
    .map(second => Tick { share: share_of(entries, second), label: clock_text(second) })
}

fn centimeters(entry: Entry, lane: Lane) -> F64? {
  entry.lanes.of(lane).readings.ripples.map(ripples => F64(ripples.height) * 100)
}

// The height at the top of the chart: the next ten centimeters above the tallest ripples.
pub fn chart_top(entries: [Frozen<Entry>]) -> Int {
  heights = entries.flat_map(entry => Lane.all.filter_map(lane => centimeters(entry, lane)))
  (heights.max() else 0.0).to_int_clamped() / 10 * 10 + 10
}

pub fn height_ticks(top: Int) -> List<Tick> {
  List.filled_by(3, k => Tick { share: F64(k) / 2, label: "{top - top / 2 * k}" })
}

// An SVG path in a box of 100 by 100, with a gap wherever the lane read "none". Each stretch begins
// with a line of no length, so that one that has a single entry shows as a dot.
pub fn chart_line(entries: [Frozen<Entry>], lane: Lane, top: Int) -> Text {
  var path = "", is_after_gap = true
  for entry in entries {
    height = centimeters(entry, lane)
    if height is some(up) {
      x = (share_of(entries, entry.second) * 100).to_fixed(1)
      y = (100 - up / F64(top) * 100).to_fixed(1)
      path.add(if is_after_gap { "M{x} {y}h0" } else { "L{x} {y}" })
    }

    is_after_gap = height is none
  }

  path
}

pub fn marks(entries: [Frozen<Entry>], lane: Lane) -> List<F64> {
  entries
    .filter(entry => entry.lanes.of(lane).is_marked)
    .map(entry => share_of(entries, entry.second))
}

pub const loop_ticks: List<Tick> =
  List.filled_by(5, k => Tick { share: F64(k) / 4, label: "{10 * k}" })

// The red, green and blue of a map, from the deepest troughs by way of level to the tallest crests.
const trough: [F32; 3] = [22, 8, 40]
const level: [F32; 3] = [170, 88, 74]
const crest: [F32; 3] = [255, 240, 196]

// A cell this far from level is halfway to its end of the scale. Every map has the same scale, on
// which both young ripples and old ones show.
const halfway_height: F32 = 0.035

// A row of pixels for each entry, each of which is a red, a green, a blue and an alpha.
pub fn map_pixels(entries: [Frozen<Entry>], lane: Lane) -> List<u8> {
  var bytes = List<u8>()
  for entry in entries {
    for height in entry.lanes.of(lane).heights {
      strength = height.abs() / (height.abs() + halfway_height)
      for k in 0..3 {
        end = if height < 0 { trough[k] } else { crest[k] }
        bytes.push(u8((level[k] + (end - level[k]) * strength).to_int_clamped(0, 255)))
      }

      bytes.push(255)
    }
  }

  bytes
}
