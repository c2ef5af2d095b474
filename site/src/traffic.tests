import ./helpers/tracks { trenched_road }
import ./helpers/viewer { Act, orders_for, small_world }
import ./lanes { in_both }
import ./report { Report }
import ./tread { Heading }
import ./world { Order }

fn traffic_of(kinds: [Kind]) -> Traffic {
  var traffic = Traffic()
  for kind in kinds { traffic.add(kind) }
  traffic
}

fn facing(traffic: Traffic, heading: Heading) -> List<Vehicle> {
  traffic.drivers.map(driver => driver.vehicle).filter(vehicle => vehicle.heading == heading)
}

// This doesn't use `gap`, so that a mistake there can't hide a crash.
fn has_crash(traffic: Traffic) -> Bool {
  vehicles = traffic.drivers.map(driver => driver.vehicle)
  vehicles.any(a => vehicles.any(b => {
    apart = min((a.along - b.along).abs(), grid.length - (a.along - b.along).abs())
    a.id != b.id and apart < (a.kind.length + b.kind.length) / 2 and (a.across - b.across).abs() < 2
  }))
}

test "vehicles are shared between the two directions, and keep to the right" {
  traffic = traffic_of([:car, :car, :truck, :square])
  expect facing(traffic, :left).size == 2 and facing(traffic, :right).size == 2
  expect facing(traffic, :left).all(vehicle => vehicle.across < grid.width / 2)
  expect facing(traffic, :right).all(vehicle => vehicle.across > grid.width / 2)
}

test "on a full road, a new vehicle replaces one of the commonest other kind" {
  var traffic = traffic_of(List.filled(8, Kind.car) + [Kind.square, Kind.square])
  traffic.add(:truck)
  expect Kind.all.map(kind => traffic.count(kind)) == [7, 1, 2]

  for _ in 0..12 { traffic.add(:truck) }
  expect Kind.all.map(kind => traffic.count(kind)) == [0, 10, 0]
}

test "in a full lane, a new vehicle replaces one of that lane's commonest other kind, or none" {
  var traffic = Traffic()
  for kind in [Kind.car, Kind.square, Kind.square, Kind.square, Kind.car] {
    traffic.add(kind, :only(:far))
  }

  for _ in 0..4 { traffic.add(:car, :only(:near)) }
  traffic.add(:truck, :only(:far))
  expect traffic.fleet(:only(:far)) == [:car, :square, :square, :car, :truck]

  for _ in 0..4 { traffic.add(:truck, :only(:far)) }
  all_trucks = copy traffic
  traffic.add(:truck, :only(:far))
  expect traffic == all_trucks and traffic.fleet(:only(:far)) == List.filled(5, Kind.truck)
  expect traffic.fleet(:only(:near)) == List.filled(4, Kind.car)
}

test "removing a kind that isn't there changes nothing" {
  var traffic = traffic_of([:car])
  traffic.remove(:truck)
  expect traffic == traffic_of([:car])
}

type Change = add(Kind, Choice) | remove(Kind, Choice)

test "however quickly vehicles come and go, none lands on another" (changes: List<Change>) {
  var traffic = traffic_of(List.filled(7, Kind.truck))
  for change in changes {
    match change {
      :add(kind, choice) => traffic.add(kind, choice)
      :remove(kind, choice) => traffic.remove(kind, choice)
    }

    expect facing(traffic, :left).size <= 5
      and facing(traffic, :right).size <= 5
      and not has_crash(traffic)
  }
}

test "a full road of mixed traffic drives for half a minute without a crash" {
  var traffic = traffic_of(List.filled_by(10, k => Kind.all[k % 3])), road = Gravel()
  for _ in 0..30 {
    for _ in 0..120 { traffic.step(edit road, in_both(10), 1.0 / 120.0) }
    expect not has_crash(traffic)
  }
}

test "a lane's share of wheels in the air counts each of its vehicles, and follows the last two seconds" {
  var traffic = traffic_of([:car, :car, :truck, :truck]), road = Gravel()
  for _ in 0..1200 { traffic.step(edit road, in_both(0), 1.0 / 120.0) }
  expect traffic.airborne.far < 0.001 and traffic.airborne.near < 0.001

  // One vehicle in three falls for two seconds, which takes the share 63% of the way to a third.
  traffic.add(:square, :only(:far), drop: 50)
  for _ in 0..240 { traffic.step(edit road, in_both(0), 1.0 / 120.0) }
  expect (traffic.airborne.far - 0.211).abs() < 0.002 and traffic.airborne.near < 0.001

  for kind in Kind.all { traffic.remove(kind, :only(:far)) }
  expect traffic.airborne.far == 0
}

test "half of the wheels are in the air when one side of a car hangs over a trench" {
  var traffic = traffic_of([:car])
  var road = trenched_road(traffic.drivers[0].vehicle.wheel_rows()[each(0, 1)])
  for _ in 0..2400 { traffic.step(edit road, in_both(0), 1.0 / 120.0) }
  expect (traffic.airborne.near - 0.5).abs() < 0.001
}

type Changes = List<(Change, Pause)> where it.size <= 12

// How many steps the traffic drives for after a change.
type Pause = Int where 0 <= it <= 240

test "vehicles that come and go in moving traffic never touch, in any step" (
  changes: Changes,
  is_fast: PerLane<Bool>,
) {
  set_time_limit(120s)
  var traffic = traffic_of(List.filled(8, Kind.truck)), road = Gravel()
  speeds: PerLane<F32> = lanes.per_lane(lane => if is_fast.of(lane) { 10 } else { 2 })
  for (change, pause) in changes {
    match change {
      :add(kind, choice) => traffic.add(kind, choice, drop: 2.5)
      :remove(kind, choice) => traffic.remove(kind, choice)
    }

    for _ in 0..pause {
      traffic.step(edit road, speeds, 1.0 / 120.0)
      expect not has_crash(traffic)
    }
  }
}

test "a road full of trucks has no crash, whichever drivers it gets" {
  set_time_limit(120s)
  var traffic = Traffic { next_id: each(0, 13, 40, 111, 1000) }, road = Gravel()
  for _ in 0..10 { traffic.add(:truck) }
  for _ in 0..1800 {
    traffic.step(edit road, in_both(10), 1.0 / 120.0)
    expect not has_crash(traffic)
  }
}

test "however a driver weaves, their tires keep to their own half of the road" {
  for k in 0..360 {
    weave = F32(k) * tau / 360
    expect 1.2 + 1 < across_for(:far, weave) < 7.6 - 1
    expect 7.6 + 1 < across_for(:near, weave) < 14 - 1
  }
}

test "each lane's vehicles drive at that lane's speed" {
  var world = small_world()
  for order in [Order.choose(:only(:far)), Order.add(:car), Order.set_speed(9)] {
    world.obey(order)
  }

  world.advance(1)

  // Both started at 5 meters.
  [near, far] =
    world.road.traffic.drivers.map(driver => driver.vehicle.along) else panic("two cars")
  expect (near - 5 - 6.11).abs() < 0.25 and (5 - far - 2.5).abs() < 0.1
}

// The traffic as README.md describes it, with the vehicles from the oldest to the newest.
data Model { choice: Choice, speeds: PerLane<Int>, vehicles: List<(Lane, Kind)> }

fn Model.is_chosen(self, lane: Lane) -> Bool { @choice == :both or @choice == :only(lane) }

fn Model.chosen(self) -> List<Kind> { @vehicles.filter(v => @is_chosen(v.0)).map(v => v.1) }

fn Model.remove(edit self, kind: Kind) {
  newest = @vehicles.find_last_where(v => @is_chosen(v.0) and v.1 == kind) else return
  _ = @vehicles.remove(newest)
}

fn Model.add(edit self, kind: Kind) {
  if @chosen().size == 5 * Lane.all.count(lane => @is_chosen(lane)) {
    others = Kind.all.filter(other => other != kind and @chosen().has(other))
    @remove(others.max_by(other => @chosen().count(k => k == other)) else return)
  }

  is_far_quieter = @vehicles.count(v => v.0 == :far) * 2 < @vehicles.size
  is_far = @choice == :only(:far) or (@choice == :both and is_far_quieter)
  @vehicles.push((if is_far { :far } else { :near }, kind))
}

test "the lanes' speeds and vehicles follow a plain model" (acts: List<Act>, is_full: Bool) {
  set_time_limit(120s)
  var world = small_world()
  var model = Model { choice: :both, speeds: lanes.in_both(22), vehicles: [(:near, :car)] }
  for act in List.filled(if is_full { 9 } else { 0 }, Act.more(:square)) + acts {
    for order in orders_for(act) { world.obey(order) }
    world.advance(0.02)
    match act {
      :choose(choice) => model.choice = choice
      :new_lane(lane) => model.choice = :only(lane)
      :more(kind) => model.add(kind)
      :fewer(kind) => model.remove(kind)
      :speed(speed) => {
        if model.is_chosen(:far) { model.speeds.far = speed }
        if model.is_chosen(:near) { model.speeds.near = speed }
      }
      else => {}
    }

    vehicles = world.road.traffic.drivers.map(driver => driver.vehicle)
    expect vehicles.map(v => (if v.across < 7.6 { Lane.far } else { Lane.near }, v.kind))
      == model.vehicles
    expect world.speeds.far == model.speeds.far and world.speeds.near == model.speeds.near
    expect Report.of(world).fleet == model.chosen()
  }
}
