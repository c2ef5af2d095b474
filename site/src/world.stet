// Everything that changes as the viewer watches. None of it is kept on the GPU, so nothing is lost
// if the browser takes that away.
import shading { Camera2d, Vec2, mix }
import ./camera { Framing }
import ./dust { Dust }
import ./gravel { Gravel }
import ./grid
import ./hand { Hand, Tool, is_beyond_an_edge }
import ./lanes { Choice, Lane, PerLane, Speed }
import ./marks { Watch, Watched }
import ./paving
import ./record { Record, nanoseconds_per_second }
import ./ride { Ride }
import ./road { Road }
import ./shovel
import ./vehicle { Kind }

const starting_cars = 8
const starting_speeds: PerLane<Speed> = lanes.in_both(22)

// A new vehicle falls onto the road from this height.
const drop_height: F32 = 2.5

// `rate` is how many of the road's seconds pass in one of the viewer's.
pub table Pace | rate: F32 {
  paused       | 0
  slow         | 0.125
  normal       | 1
  fast         | 12
}

// What the viewer can ask for. A point runs from (0, 0) to (1, 1) across the picture. The keys have
// no point to give, so they `nudge` the hand in a direction, and `press_here` wherever it is.
pub type Order =
  | take_tool(Tool)
  | press(Vec2)
  | point(Vec2)
  | nudge(Vec2)
  | press_here
  | release
  | leave
  | choose(Choice)
  | choose_next
  | add(Kind)
  | remove(Kind)
  | set_speed(Speed)
  | set_pace(Pace)
  | toggle_ride
  | resurface
  | toggle_record
  | pick(second: Int)

pub type World {
  pub readonly road: Road,
  pub readonly record: Record,
  pub readonly hand: Hand = Hand(),
  pub readonly dust: Dust = Dust(),
  pub readonly ride: Ride = Ride(),
  pub readonly is_record_open: Bool = false,
  pub readonly choice: Choice = :both,
  pub readonly speeds: PerLane<Speed> = starting_speeds,
  pub readonly pace: Pace = :normal,
  pub readonly traffic_opacity: F32 = 1,
  pub readonly time: F32 = 0,
  pub readonly framing: Framing = Framing { aspect: 1.6 },
}
  // There's always a vehicle in the chosen lanes to ride along with.
  claim if @ride.is_on {
    @road.traffic.drivers.any(driver => @choice.has(driver.lane()))
  }

// The traffic has a head start over a few bumps, so that the first picture shows ripples spreading.
pub fn World.new() -> World {
  var road = Road()
  for _ in 0..starting_cars { road.traffic.add(:car) }
  for (column, row) in [(60, 98), (90, 122), (330, 52), (300, 28)] {
    shovel.heap(edit road.gravel, grid.spot(column, row))
  }

  var world = World.on(road)
  world.run_road(38)

  // The last two seconds pass a frame at a time, which leaves dust in the air.
  for _ in 0..120 { world.pass_time(1.0 / 60.0) }
  world
}

// A world whose clock starts now, on this road.
pub fn World.on(take road: Road) -> World { World { record: Record(road, starting_speeds), road } }

pub fn World.view(self) -> Camera2d { @ride.camera(@framing).view(@framing.aspect) }

// A new framing slides the road under the pointer. That mustn't be a drag, so it lifts the tool.
pub fn World.reframe(edit self, framing: Framing) {
  claim identical(@road, old @road)
  claim if framing != old @framing { not @hand.is_pressed }

  if framing != @framing { @hand.release() }
  @framing = framing
}

pub fn World.obey(edit self, order: Order) {
  // What's set for one lane never changes the other's speed or vehicles.
  claim if old @choice == :only(:far) { @has_traffic_of(old self, :near) }
  claim if old @choice == :only(:near) { @has_traffic_of(old self, :far) }

  // No other order changes any traffic, so choosing a lane doesn't, and nor does a new road.
  claim if order is not (:add(_) | :remove(_) | :set_speed(_)) {
    identical(@road.traffic, old @road.traffic) and @speeds == old @speeds
  }

  claim if order is :set_speed(speed) {
    every lane: Lane {
      if @choice.has(lane) { @speeds.of(lane) == speed }
    }
  }

  // Reading the record never changes the road, and only a new road changes the entries or the
  // clock.
  claim if order is :toggle_record | :pick(_) { identical(@road, old @road) }
  claim if order is not :resurface or old @choice != :both {
    identical(@record.entries, old @record.entries)
      and @record.nanoseconds == old @record.nanoseconds
  }

  // With one lane chosen, just that one is laid afresh, and the viewer carries on as before.
  claim if order is :resurface and old @choice is :only(lane) {
    paving.is_laid(old @road.gravel, @road.gravel, lane)
      and identical(self, World { ..old self, road: @road, record: @record })
      and @record.picked == old @record.picked
  }

  // However a ride ends, it lifts the tool.
  claim if old @ride.is_on and not @ride.is_on { not @hand.is_pressed }

  // No tool works off the picture. Only the blade works on the pointer's way to it or from it.
  claim if order is :press(point) | :point(point) {
    spec start = if order is :point(_) and old @hand.tool == :blade {
      old @hand.pointer
    } else {
      point
    }

    if is_beyond_an_edge(start, point) { identical(@road, old @road) }
  }

  claim if order is :press_here and is_beyond_an_edge(old @hand.pointer, old @hand.pointer) {
    identical(@road, old @road)
  }

  watch = Watch(@road, @speeds, @record, lane => @may_change(order, lane))
  match order {
    :take_tool(tool) => @hand.tool = tool
    :press(point) => @hand.press(edit @road.gravel, @view(), point)
    :press_here => @hand.press(edit @road.gravel, @view(), @hand.pointer)
    :point(point) => @hand.move_to(edit @road.gravel, @view(), point)
    :nudge(direction) => {
      @hand.move_to(edit @road.gravel, @view(), @hand.nudged(direction, @framing.aspect))
    }
    :release => @hand.release()
    :leave => @hand.leave()
    :choose(choice) => @choose(choice)
    :choose_next => @choose(@choice.next())
    :add(kind) => @road.traffic.add(kind, @choice, drop: drop_height)
    :remove(kind) => @remove_vehicle(kind)
    :set_speed(speed) => {
      @speeds = lanes.per_lane(lane => if @choice.has(lane) { speed } else { @speeds.of(lane) })
    }
    :set_pace(pace) => @pace = pace
    :toggle_ride => if @ride.is_on { @end_ride() } else { @start_ride() }
    :toggle_record => @is_record_open = not @is_record_open
    :pick(second) => @record.pick(second)
    :resurface => match @choice {
      :both => {
        @road.gravel = Gravel()
        @record = Record(@road, @speeds)
      }
      :only(lane) => paving.lay_lane(edit @road.gravel, lane)
    }
  }

  watch.mark_changes(@road, @speeds, edit @record)
}

// What an order may change in a lane. A new road is left out, since its record starts unmarked.
fn World.may_change(self, order: Order, lane: Lane) -> Watched {
  match order {
    :add(_) | :remove(_) | :set_speed(_) => :traffic
    :press(_) | :press_here => :gravel
    :point(_) | :nudge(_) if @hand.is_pressed => :gravel
    :resurface if @choice == :only(lane) => :gravel
    else => :nothing
  }
}

fn World.choose(edit self, choice: Choice) {
  if @road.traffic.newest(choice) is none { @end_ride() }
  @choice = choice
}

fn World.remove_vehicle(edit self, kind: Kind) {
  is_last = @road.traffic.fleet(@choice) == [kind]
  if is_last { @end_ride() }
  @road.traffic.remove(kind, @choice)
}

fn World.start_ride(edit self) {
  if @road.traffic.newest(@choice) is not none { @ride.start() }
}

// A tool that the ride was dragging along is lifted.
fn World.end_ride(edit self) {
  if @ride.is_on { @hand.release() }
  @ride.end()
}

spec fn World.has_traffic_of(self, other: World, lane: Lane) -> Bool {
  @speeds.of(lane) == other.speeds.of(lane)
    and identical(@road.traffic.drivers_in(:only(lane)), other.road.traffic.drivers_in(:only(lane)))
}

// Moves on by the time since the last frame. After a slow frame, the road leaves out some `skipped`
// seconds. The camera doesn't, so that it still glides back from a ride within three.
pub fn World.advance(edit self, seconds: F32, skipped: F32 = 0) {
  claim @record.has_kept(old @record) and @record.picked == old @record.picked
  claim @speeds == old @speeds

  @pass_time(seconds * @pace.rate)
  @ride.advance(@road.traffic, @choice, seconds + skipped)

  // In a time-lapse, solid traffic would flicker and hide the ripples, so it fades to a ghost.
  opacity: F32 = if @pace == :fast and not @ride.is_on { 0.12 } else { 1 }
  @traffic_opacity = mix(@traffic_opacity, opacity, min(seconds * 6, 1))
  @keep_hand_under_pointer()
}

fn World.keep_hand_under_pointer(edit self) {
  // Not even a ride works a tool that's off the picture.
  claim if is_beyond_an_edge(@hand.pointer, @hand.pointer) { identical(@road, old @road) }

  watched: Watched = if @ride.is_on and @hand.is_pressed { :gravel } else { :nothing }
  watch = Watch(@road, @speeds, @record, _ => watched)
  @hand.keep_under_pointer(edit @road.gravel, @view(), @ride.is_on)
  watch.mark_changes(@road, @speeds, edit @record)
}

fn World.pass_time(edit self, seconds: F32) {
  speeds = @meters_a_second()
  @time += seconds
  @run_road(seconds)
  @dust.drift(seconds)
  if @pace == :fast { return }
  for driver in @road.traffic.drivers {
    speed = speeds.of(driver.lane())
    @dust.raise(driver.vehicle, speed * seconds, speed)
  }
}

// The road stops at the time of each entry for the record, however long the frame is.
fn World.run_road(edit self, seconds: F32) {
  claim @record.has_kept(old @record)

  var left = (F64(seconds) * F64(nanoseconds_per_second)).round().to_int_clamped()
  while left > 0 {
    part = min(left, @record.until_next_entry())
    @road.run(F32(F64(part) / F64(nanoseconds_per_second)), @meters_a_second())
    @record.pass(part, @road, @speeds)
    left -= part
  }
}

fn World.meters_a_second(self) -> PerLane<F32> {
  lanes.per_lane(lane => F32(@speeds.of(lane)) / 3.6)
}
