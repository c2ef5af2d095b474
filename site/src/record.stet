// The clock, and the record that's kept by it of how each lane has changed since the road was new.
import ./grid
import ./lanes { Lane, PerLane, Speed }
import ./road { Readings, Road }
import ./vehicle { Kind }

pub const seconds_apart = 5
const most_entries = 240

// The clock counts whole nanoseconds, since a float would drift from the road over a long run.
pub const nanoseconds_per_second = 1_000_000_000
const nanoseconds_apart = seconds_apart * nanoseconds_per_second

// `heights` are those along the lane's middle, in meters. A lane is marked if the viewer has
// changed its traffic or its gravel since the entry before.
pub data LaneEntry {
  speed: Speed,
  fleet: List<Kind>,
  readings: Readings,
  heights: List<F32>,
  is_marked: Bool,
}

pub data Entry { second: Int, lanes: PerLane<LaneEntry> }

// The entries are frozen, so that the page can show them without copying them. `marks` are
// those that the next entry will have, and `picked` is the time of the one that was last picked.
pub type Record {
  pub readonly entries: List<Frozen<Entry>>,
  pub readonly nanoseconds: Int,
  pub readonly marks: PerLane<Bool>,
  pub readonly picked: Int? = none,
}
  claim @nanoseconds >= 0
  // There's one entry for 0:00 and for every five seconds since, or else for the latest 240 of
  // them.
  claim @entries.size == min(@nanoseconds / 5_000_000_000 + 1, 240)
  claim every k, entry in @entries {
    entry.second == 5 * (@nanoseconds / 5_000_000_000 - (@entries.size - 1 - k))
  }

pub fn Record.new(road: Road, speeds: PerLane<Speed>) -> Record {
  marks = lanes.in_both(false)
  Record { entries: [Frozen.of(Entry.of(0, road, speeds, marks))], nanoseconds: 0, marks }
}

pub fn Record.mark(edit self, lane: Lane) { @marks.of(lane) = true }

pub fn Record.pick(edit self, second: Int) {
  if @entries.any(entry => entry.second == second) { @picked = second }
}

// The picked entry for as long as it's kept, and otherwise the latest.
pub fn Record.shown(self) -> Frozen<Entry> {
  claim every entry in @entries {
    if @picked == entry.second { identical(result, entry) }
  }

  @entries.first_where(entry => @picked == entry.second) else @entries[@entries.size - 1]
}

// What the clock reads.
pub fn Record.second(self) -> Int { @nanoseconds / nanoseconds_per_second }

pub fn Record.until_next_entry(self) -> Int { nanoseconds_apart - @nanoseconds % nanoseconds_apart }

// Moves the clock on by the time that the road has just run for. That mustn't go past the time of
// an entry, so each one is made of the road at just that time.
pub fn Record.pass(edit self, nanoseconds: Int, road: Road, speeds: PerLane<Speed>) {
  proved require 0 < nanoseconds <= @until_next_entry()

  claim @nanoseconds == old @nanoseconds + nanoseconds
  claim @has_kept(old self) and @picked == old @picked
  claim if nanoseconds < old @until_next_entry() {
    @marks == old @marks
  } else {
    entry = @entries[@entries.size - 1]
    entry.second * 1_000_000_000 == @nanoseconds
      and entry.lanes.far.tells_of(road, 44, speeds.far, old @marks.far)
      and entry.lanes.near.tells_of(road, 108, speeds.near, old @marks.near)
      and not (@marks.far or @marks.near)
  }

  @nanoseconds += nanoseconds
  if @nanoseconds % nanoseconds_apart != 0 { return }

  if @entries.size == most_entries { _ = @entries.remove(0) }
  @entries.push(Frozen.of(Entry.of(@nanoseconds / nanoseconds_per_second, road, speeds, @marks)))
  @marks = lanes.in_both(false)
}

// The clock hasn't gone back, and each earlier entry that's still in the record is as it was.
pub spec fn Record.has_kept(self, earlier: Record) -> Bool {
  dropped = (@entries[0].second - earlier.entries[0].second) / 5
  @nanoseconds >= earlier.nanoseconds and every k in dropped..earlier.entries.size {
    identical(@entries[k - dropped], earlier.entries[k])
  }
}

spec fn LaneEntry.tells_of(self, road: Road, row: Int, speed: Speed, is_marked: Bool) -> Bool {
  @speed == speed and @is_marked == is_marked and @heights.size == 400 and every column in 0..400 {
    identical(@heights[column], road.gravel.height(grid.spot(column, row)))
  }
}

fn Entry.of(second: Int, road: Road, speeds: PerLane<Speed>, marks: PerLane<Bool>) -> Entry {
  both = lanes.per_lane(lane => LaneEntry.of(lane, road, speeds.of(lane), marks.of(lane)))
  Entry { second, lanes: both }
}

fn LaneEntry.of(lane: Lane, road: Road, speed: Speed, is_marked: Bool) -> LaneEntry {
  row = (lane.first_row() + lane.end_row()) / 2
  LaneEntry {
    speed,
    fleet: road.traffic.fleet(:only(lane)),
    readings: road.readings(lane),
    heights: List.filled_by(grid.columns, column => road.gravel.height(grid.spot(column, row))),
    is_marked,
  }
}

// A time as the clock shows it.
pub fn clock_text(second: Int) -> Text {
  (hours, minutes, seconds) = (second / 3600, second / 60 % 60, (second % 60).zero_pad(2))
  if hours == 0 { "{minutes}:{seconds}" } else { "{hours}:{minutes.zero_pad(2)}:{seconds}" }
}

expect [0, 40, 305, 3599, 3605].map(clock_text) == ["0:00", "0:40", "5:05", "59:59", "1:00:05"]
