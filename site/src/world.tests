import shading { vec2 }
import ./blade { Position }
import ./grid { Spot }
import ./report { Report }
import ./helpers/gauges { cells_near, cells_of, ripples_in }
import ./helpers/viewer {
  point_around, Picture, cell_under, first_picture, lapse, lay_new_road, point_on, small_world,
}

fn distance_driven(edit world: World, seconds: F32) -> F32 {
  start = world.road.traffic.drivers[0].vehicle.along
  world.advance(seconds)
  world.road.traffic.drivers[0].vehicle.along - start
}

test "a car covers the distance that the speed and the pace call for" {
  (pace, meters) = each(
    (Pace.paused, F32(0)),
    (Pace.slow, F32(0.125)),
    (Pace.normal, F32(1)),
    (Pace.fast, F32(12)),
  )
  var world = small_world()
  world.obey(:set_speed(36))
  world.obey(:set_pace(pace))
  expect (distance_driven(edit world, 0.1) - meters).abs() <= meters * 0.04
}

test "each lane's vehicles drive at that lane's speed" {
  var world = small_world()
  for order in [Order.choose(:far), Order.add(:car), Order.set_speed(9)] { world.obey(order) }
  world.advance(1)

  // Both started at 5 meters.
  [near, far] =
    world.road.traffic.drivers.map(driver => driver.vehicle.along) else panic("two cars")
  expect (near - 5 - 6.11).abs() < 0.25 and (5 - far - 2.5).abs() < 0.1
}

test "a new road is level" {
  var world = small_world()
  world.obey(:press(vec2(0.5, 0.5)))
  world.obey(:resurface)
  expect world.road.gravel == Gravel()
}

// Covers most of the road in bumps, which takes all the gravel from the shoulders.
fn use_up_shoulders(edit world: World) {
  for k in 0..90 {
    world.obey(:press(vec2(F32(k % 17) / 20, 0.44 + F32(k / 17 % 3) * 0.134)))
  }

  world.obey(:release)
}

test "the notice that the shoulders are bare goes when the road is new" {
  var world = small_world()
  use_up_shoulders(edit world)
  expect Report.of(world).are_shoulders_bare

  world.obey(:resurface)
  expect not Report.of(world).are_shoulders_bare
}

test "gravel that has slid back onto bare shoulders makes a whole bump" {
  var world = small_world()
  use_up_shoulders(edit world)
  world.advance(1)
  before = world.road.gravel.liters().shoulders
  expect before > 1000

  world.obey(:press(vec2(0.9, 0.574)))
  fetched = before - world.road.gravel.liters().shoulders
  expect 484 <= fetched <= 486 and not Report.of(world).are_shoulders_bare
}

// Some gravel in one row of the shoulders, which are counted from 0 to 23.
data Strip { row: ShoulderRow, start: grid.Column, length: grid.Column, depth: StripDepth }
type ShoulderRow = Int where 0 <= it < 24
type StripDepth = Int where 0 <= it <= 300_000

test "a bump is whole wherever the shoulders' gravel lies, and the notice says when it won't be" (
  strips: List<Strip>,
  has_tried_before: Bool,
) {
  set_time_limit(120s)
  var world = small_world()
  world.obey(:press(vec2(0.2, 0.574)))
  whole = Gravel().ledger().shoulders - world.road.gravel.ledger().shoulders

  rows = List.filled_by(grid.rows, row => row).filter(row => grid.spot(0, row).is_on_shoulder())
  for row in rows {
    for column in 0..grid.columns { world.road.gravel.scrape(grid.spot(column, row), 300_000) }
  }

  if has_tried_before { world.obey(:press(vec2(0.5, 0.574))) }
  for strip in strips {
    for k in 0..strip.length {
      world.road.gravel.spread(grid.spot(strip.start + k, rows[strip.row]), strip.depth)
    }
  }

  before = world.road.gravel.ledger().shoulders
  expect Report.of(world).are_shoulders_bare == (before < whole)

  world.obey(:press(vec2(0.8, 0.574)))
  expect before - world.road.gravel.ledger().shoulders == min(before, whole)
}

// What a viewer can do. A drag may go well beyond the window.
type Act =
  | choose(Choice)
  | tool(Tool)
  | drag(i8, i8, i8, i8)
  | more(Kind)
  | fewer(Kind)
  | speed(Speed)
  | ride
  | new_lane(Lane)

fn orders_for(act: Act) -> List<Order> {
  match act {
    :choose(choice) => [:choose(choice)]
    :tool(tool) => [:take_tool(tool)]
    :drag(x, y, to_x, to_y) => [
      :press(point_around(x, y)),
      :point(point_around(to_x, to_y)),
      :release,
    ]
    :more(kind) => [:add(kind)]
    :fewer(kind) => [:remove(kind)]
    :speed(speed) => [:set_speed(speed)]
    :ride => [:toggle_ride]
    :new_lane(lane) => [:choose(choice_of(lane)), :resurface]
  }
}

fn choice_of(lane: Lane) -> Choice {
  if lane == :far { :far } else { :near }
}

test "whatever the viewer does, the gravel adds up and no vehicle sinks or flies off" (
  acts: List<Act>,
) {
  set_time_limit(120s)
  var world = small_world()
  for act in acts {
    for order in orders_for(act) { world.obey(order) }
    world.advance(0.05)
    for driver in world.road.traffic.drivers {
      expect driver.vehicle.axles.all(axle => -0.5 < axle.hub.height < 4)
    }
  }

  road = world.road.gravel
  expect road.cells.sum(cell => cell.depth) + road.on_blade == 400 * 152 * 300_000
}

// The traffic as README.md describes it, with the vehicles from the oldest to the newest.
data Model { choice: Choice, speeds: PerLane<Int>, vehicles: List<(Lane, Kind)> }

fn Model.is_chosen(self, lane: Lane) -> Bool { @choice == :both or @choice.name == lane.name }

fn Model.chosen(self) -> List<Kind> { @vehicles.filter(v => @is_chosen(v.0)).map(v => v.1) }

fn Model.remove(edit self, kind: Kind) {
  newest = @vehicles.find_last_where(v => @is_chosen(v.0) and v.1 == kind) else return
  _ = @vehicles.remove(newest)
}

fn Model.add(edit self, kind: Kind) {
  if @chosen().size == 5 * Lane.all.count(lane => @is_chosen(lane)) {
    others = Kind.all.filter(other => other != kind and @chosen().has(other))
    @remove(others.max_by(other => @chosen().count(k => k == other)) else return)
  }

  is_far_quieter = @vehicles.count(v => v.0 == :far) * 2 < @vehicles.size
  is_far = @choice == :far or (@choice == :both and is_far_quieter)
  @vehicles.push((if is_far { :far } else { :near }, kind))
}

test "the lanes' speeds and vehicles follow a plain model" (acts: List<Act>, is_full: Bool) {
  set_time_limit(120s)
  var world = small_world()
  var model = Model { choice: :both, speeds: lanes.in_both(22), vehicles: [(:near, :car)] }
  for act in List.filled(if is_full { 9 } else { 0 }, Act.more(:square)) + acts {
    for order in orders_for(act) { world.obey(order) }
    world.advance(0.02)
    match act {
      :choose(choice) => model.choice = choice
      :new_lane(lane) => model.choice = choice_of(lane)
      :more(kind) => model.add(kind)
      :fewer(kind) => model.remove(kind)
      :speed(speed) => {
        if model.is_chosen(:far) { model.speeds.far = speed }
        if model.is_chosen(:near) { model.speeds.near = speed }
      }
      else => {}
    }

    vehicles = world.road.traffic.drivers.map(driver => driver.vehicle)
    expect vehicles.map(v => (if v.across < 7.6 { Lane.far } else { Lane.near }, v.kind))
      == model.vehicles
    expect world.speeds.far == model.speeds.far and world.speeds.near == model.speeds.near
    expect Report.of(world).fleet == model.chosen()
  }
}

// What the viewer can change of a lane. This finds the vehicles by where they are.
fn state_of(world: World, lane: Lane) -> (Int, List<Kind>, List<Int>, List<gravel.Cell>) {
  vehicles = world.road.traffic.drivers
    .map(driver => driver.vehicle)
    .filter(vehicle => (vehicle.across < 7.6) == (lane == :far))
  (
    world.speeds.of(lane),
    vehicles.map(vehicle => vehicle.kind),
    vehicles.map(vehicle => vehicle.id),
    cells_of(world.road.gravel, lane),
  )
}

type FewActs = List<Act> where it.size <= 6

test "an entry marks just the lanes that were changed since the one before" (
  acts: FewActs,
  is_full: Bool,
) {
  set_time_limit(8m)
  var world = small_world(), is_changed = lanes.in_both(false)
  for _ in 0..if is_full { 9 } else { 0 } { world.obey(:add(:car)) }
  world.obey(:resurface)
  for order in acts.flat_map(orders_for) {
    before = lanes.per_lane(lane => state_of(world, lane))
    world.obey(order)
    for lane in Lane.all {
      if state_of(world, lane) != before.of(lane) { is_changed.of(lane) = true }
    }
  }

  world.advance(10)
  for lane in Lane.all {
    marks = world.record.entries.map(entry => entry.lanes.of(lane).is_marked)
    expect marks == [false, is_changed.of(lane), false]
  }
}

test "a blade that a ride carries along marks the lane that it grades" {
  var world = small_world()
  world.obey(:toggle_ride)
  for _ in 0..60 { world.advance(0.05) }
  world.obey(:take_tool(:blade))
  world.obey(:press(vec2(0.5, 0.6)))
  expect world.record.marks == lanes.in_both(false)

  world.advance(0.05)
  expect world.record.marks == PerLane { far: false, near: true }
}

test "a blade that only loosens a low, flat lane marks it" {
  var world = small_world()
  for row in 76..140 {
    for column in 0..grid.columns {
      world.road.gravel.move(grid.spot(column, row), grid.spot(column, 0), 100_000)
    }
  }

  world.obey(:take_tool(:blade))
  world.obey(:press(point_on(world, grid.spot(100, 108))))
  world.obey(:point(point_on(world, grid.spot(200, 108))))
  expect world.road.gravel.at(grid.spot(150, 108)) == Cell { depth: 200_000, packing: 25 }
  expect world.record.marks == PerLane { far: false, near: true }
}

fn after_three_minutes(take world: World, speed: Speed) -> World {
  world.obey(:set_speed(speed))
  world.obey(:set_pace(:fast))
  world.advance(15)
  world
}

test "the first picture's ripples grow taller and longer, and longer still at speed" {
  set_time_limit(120s)
  world = World()
  (steady, hurried) = (after_three_minutes(world, 22), after_three_minutes(world, 36))
  for lane in Lane.all {
    first = ripples_in(world.road.gravel, lane)
    expect 0.06 <= first.height <= 0.12 and 1.1 <= first.spacing <= 1.6

    shown = Report.of(world).readings.of(lane)
    expect shown.ripples == first and shown.airborne >= 0.1

    later = ripples_in(steady.road.gravel, lane)
    expect later.height > first.height + 0.02 and later.spacing > first.spacing + 0.05
    expect ripples_in(hurried.road.gravel, lane).spacing > later.spacing + 0.5
  }
}

test "on a new road, a lane at 36 km/h gets far longer ripples than its neighbor at 14" {
  set_time_limit(120s)
  var world = first_picture([:choose(:far), :set_speed(14), :choose(:near), :set_speed(36)])
  lay_new_road(edit world)
  lapse(edit world, 180, each(30, 60, 144))
  expect 0.8 <= ripples_in(world.road.gravel, :far).spacing <= 1.2
  expect 1.9 <= ripples_in(world.road.gravel, :near).spacing <= 2.7
}

test "an empty lane stays smooth beside five trucks at 36 km/h" {
  set_time_limit(120s)
  var world = first_picture([Order.choose(:far)] + List.filled(4, Order.remove(:car)))
  for order in [Order.choose(:near)] + List.filled(5, Order.add(:truck)) { world.obey(order) }
  world.obey(:set_speed(36))
  lay_new_road(edit world)
  lapse(edit world, 600, each(30, 60, 144))
  expect Report.of(world).readings.far == road.Readings { ripples: none, airborne: 0 }
  expect ripples_in(world.road.gravel, :near).height > 0.2
}

test "an hour of square wheels at 36 km/h doesn't pile the road into dunes" {
  set_time_limit(8m)
  var world = World()
  for _ in 0..10 { world.obey(:add(:square)) }
  world.obey(:set_speed(36))
  world.obey(:set_pace(:fast))
  world.advance(300)

  cells = world.road.gravel.cells
  expect cells.count(cell => cell.depth < 1000) * 20 <= cells.size
  expect cells.all(cell => cell.height() <= 0.5)
}

test "reading the record with the blade in hand changes neither the road nor the entries" {
  set_time_limit(120s)
  var world = first_picture([:take_tool(:blade), :point(vec2(0.3, 0.6))])
  before = copy world
  for order in [
    Order.toggle_record,
    Order.pick(0),
    Order.pick(20),
    Order.pick(99),
    Order.toggle_record,
  ] {
    world.obey(order)
    world.reframe(Framing { aspect: if world.is_record_open { 1.2 } else { 1.6 } })
    world.advance(0.05)
  }

  expect world.record.shown().second == 20
  expect world.road == before.road and world.record.entries == before.record.entries
}
