// The open record, in which the viewer picks an entry and reads it.
import icons { Icon }
import ./controls { send }
import ./lane_table { LaneTable, Row }
import ./lanes { Lane }
import ./plots { Chart, LaneMap }
import ./record { Entry, Record, clock_text, seconds_apart }

const guide = "Each map has the loop running across and time running down, with crests light and "
  + "troughs dark, so ripples that creep make slanting stripes, and those that merge make forks."

pub view RecordPanel(record: Record) {
  live entry = record.shown()

  <section class="record" aria-label="The record">
    <div class="sheet">
      <div class="plots">
        <Chart entries={record.entries} shown={@entry.second}/>
        for lane in Lane.all {
          <LaneMap entries={record.entries} lane={lane} shown={@entry.second}/>
        }
        <p class="guide">{guide}</p>
      </div>
      <div class="entry">
        <Picker record={record} second={@entry.second}/>
        <LaneTable label="The entry's traffic" rows={traffic_rows(@entry)} is_terse={true}/>
        <LaneTable label="The entry's figures" rows={figure_rows(@entry)} is_terse={true}/>
      </div>
    </div>
  </section>
}

// A finger can't tell 240 entries apart, so there are buttons that go one at a time.
view Picker(record: Record, second: Int) {
  (first, last) = (record.entries[0].second, record.entries[record.entries.size - 1].second)

  <div class="picker">
    <p>
      <span>
        if record.picked == second { "Picked " } else { "Latest " }
      </span>
      <b>{clock_text(second)}</b>
    </p>
    <button
      aria-label="Earlier entry"
      disabled={second == first}
      on.click={send(:pick(second - seconds_apart))}
    >
      <Icon name={icons.chevron_left}/>
    </button>
    <input
      type="range"
      id="picker"
      autofocus
      aria-label="Entry"
      aria-valuetext={clock_text(second)}
      min={first}
      max={last}
      step={seconds_apart}
      value={second}
      on.input={send(:pick(value))}
    />
    <button
      aria-label="Later entry"
      disabled={second == last}
      on.click={send(:pick(second + seconds_apart))}
    >
      <Icon name={icons.chevron_right}/>
    </button>
  </div>
}

fn traffic_rows(entry: Entry) -> List<Row> {
  [
    Row.of("Speed, km/h", entry.lanes, lane => "{lane.speed}"),
    Row.of("Cars", entry.lanes, lane => "{lane.fleet.count(kind => kind == :car)}"),
    Row.of("Trucks", entry.lanes, lane => "{lane.fleet.count(kind => kind == :truck)}"),
    Row.of("Square wheels", entry.lanes, lane => "{lane.fleet.count(kind => kind == :square)}"),
  ]
}

fn figure_rows(entry: Entry) -> List<Row> {
  changed = Row.of("You changed it", entry.lanes, lane => if lane.is_marked { "yes" } else { "no" })
  lane_table.rows_for(lanes.per_lane(lane => entry.lanes.of(lane).readings)) + [changed]
}
