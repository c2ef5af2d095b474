// Everything that changes as the viewer watches. None of it is kept on the GPU, so nothing is lost
// if the browser takes that away. This file moves it on in time, and its parts are about what the
// viewer does to it.
import shading { Camera2d, Vec2, mix }
import ./camera { Framing }
import ./dust { Dust }
import ./gravel { Gravel }
import ./grid
import ./hand { Hand, Tool, is_beyond_an_edge }
import ./lanes { Choice, Lane, PerLane, Speed }
import ./marks { Watch, Watched }
import ./paving
import ./record { Record, nanoseconds_per_second }
import ./ride { Ride }
import ./road { Road }
import ./shovel
import ./vehicle { Kind }

part orders, promises

const starting_cars = 8
const starting_speeds: PerLane<Speed> = lanes.in_both(22)

// `rate` is how many of the road's seconds pass in one of the viewer's.
pub table Pace | rate: F32 {
  paused       | 0
  slow         | 0.125
  normal       | 1
  fast         | 12
}

pub type World {
  pub readonly road: Road,
  pub readonly record: Record,
  pub readonly hand: Hand = Hand(),
  pub readonly dust: Dust = Dust(),
  pub readonly ride: Ride = Ride(),
  pub readonly is_record_open: Bool = false,
  pub readonly choice: Choice = :both,
  pub readonly speeds: PerLane<Speed> = starting_speeds,
  pub readonly pace: Pace = :normal,
  pub readonly traffic_opacity: F32 = 1,
  pub readonly time: F32 = 0,
  pub readonly framing: Framing = Framing { aspect: 1.6 },
}
  // There's always a vehicle in the chosen lanes to ride along with.
  claim if @ride.is_on {
    @road.traffic.drivers.any(driver => @choice.has(driver.lane()))
  }

// The traffic has a head start over a few bumps, so that the first picture shows ripples spreading.
pub fn World.new() -> World {
  var road = Road()
  for _ in 0..starting_cars { road.traffic.add(:car) }
  for (column, row) in [(60, 98), (90, 122), (330, 52), (300, 28)] {
    shovel.heap(edit road.gravel, grid.spot(column, row))
  }

  var world = World.on(road)
  world.run_road(38)

  // The last two seconds pass a frame at a time, which leaves dust in the air.
  for _ in 0..120 { world.pass_time(1.0 / 60.0) }
  world
}

// A world whose clock starts now, on this road.
pub fn World.on(take road: Road) -> World { World { record: Record(road, starting_speeds), road } }

pub fn World.view(self) -> Camera2d { @ride.camera(@framing).view(@framing.aspect) }

// A new framing slides the road under the pointer. That mustn't be a drag, so it lifts the tool.
pub fn World.reframe(edit self, framing: Framing) {
  claim identical(@road, old @road)
  claim if framing != old @framing { not @hand.is_pressed }

  if framing != @framing { @hand.release() }
  @framing = framing
}

// Moves on by the time since the last frame. After a slow frame, the road leaves out some `skipped`
// seconds. The camera doesn't, so that it still glides back from a ride within three.
pub fn World.advance(edit self, seconds: F32, skipped: F32 = 0) {
  claim @record.has_kept(old @record) and @record.picked == old @record.picked
  claim @speeds == old @speeds

  @pass_time(seconds * @pace.rate)
  @ride.advance(@road.traffic, @choice, seconds + skipped)

  // In a time-lapse, solid traffic would flicker and hide the ripples, so it fades to a ghost.
  opacity: F32 = if @pace == :fast and not @ride.is_on { 0.12 } else { 1 }
  @traffic_opacity = mix(@traffic_opacity, opacity, min(seconds * 6, 1))
  @keep_hand_under_pointer()
}

fn World.keep_hand_under_pointer(edit self) {
  // Not even a ride works a tool that's off the picture.
  claim if is_beyond_an_edge(@hand.pointer, @hand.pointer) { identical(@road, old @road) }

  watched: Watched = if @ride.is_on and @hand.is_pressed { :gravel } else { :nothing }
  watch = Watch(@road, @speeds, @record, _ => watched)
  @hand.keep_under_pointer(edit @road.gravel, @view(), @ride.is_on)
  watch.mark_changes(@road, @speeds, edit @record)
}

fn World.pass_time(edit self, seconds: F32) {
  speeds = @meters_a_second()
  @time += seconds
  @run_road(seconds)
  @dust.drift(seconds)
  if @pace == :fast { return }
  for driver in @road.traffic.drivers {
    speed = speeds.of(driver.lane())
    @dust.raise(driver.vehicle, speed * seconds, speed)
  }
}

// The road stops at the time of each entry for the record, however long the frame is.
fn World.run_road(edit self, seconds: F32) {
  claim @record.has_kept(old @record)

  var left = (F64(seconds) * F64(nanoseconds_per_second)).round().to_int_clamped()
  while left > 0 {
    part = min(left, @record.until_next_entry())
    @road.run(F32(F64(part) / F64(nanoseconds_per_second)), @meters_a_second())
    @record.pass(part, @road, @speeds)
    left -= part
  }
}

fn World.meters_a_second(self) -> PerLane<F32> {
  lanes.per_lane(lane => F32(@speeds.of(lane)) / 3.6)
}
