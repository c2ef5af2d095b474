// Finds the lanes that the viewer has changed, and marks them in the record. It compares each lane
// before and after, since one order may reach into both lanes, or find nothing to change.
import ./gravel { Cell }
import ./lanes { Lane, PerLane, Speed }
import ./record { Record }
import ./road { Road }

// What is about to be open to change in a lane. Only that is copied, since its cells are many.
pub type Watched = nothing | traffic | gravel

type Snapshot = nothing | traffic(LaneTraffic) | gravel(List<Cell>)

data LaneTraffic { speed: Speed, vehicle_ids: List<Int> }

pub type Watch { before: PerLane<Snapshot> }

// A lane that's marked already needn't be watched.
pub fn Watch.new(
  road: Road,
  speeds: PerLane<Speed>,
  record: Record,
  watched_in: fn(Lane) -> Watched,
) -> Watch {
  before = lanes.per_lane(lane => {
    if record.marks.of(lane) { return Snapshot.nothing }
    match watched_in(lane) {
      :nothing => Snapshot.nothing
      :traffic => Snapshot.traffic(traffic_in(road, speeds, lane))
      :gravel => Snapshot.gravel(road.cells_in(lane).list())
    }
  })

  Watch { before }
}

pub fn Watch.mark_changes(self, road: Road, speeds: PerLane<Speed>, edit record: Record) {
  for lane in Lane.all {
    is_changed = match @before.of(lane) {
      :nothing => false
      :traffic(before) => traffic_in(road, speeds, lane) != before
      :gravel(before) => road.cells_in(lane) != before
    }

    if is_changed { record.mark(lane) }
  }
}

fn traffic_in(road: Road, speeds: PerLane<Speed>, lane: Lane) -> LaneTraffic {
  vehicle_ids = road.traffic.drivers_in(:only(lane)).map(driver => driver.vehicle.id)
  LaneTraffic { speed: speeds.of(lane), vehicle_ids }
}
