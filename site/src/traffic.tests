import ./lanes { in_both }
import ./helpers/tracks { trenched_road }

fn traffic_of(kinds: [Kind]) -> Traffic {
  var traffic = Traffic()
  for kind in kinds { traffic.add(kind) }
  traffic
}

// This doesn't use `gap`, so that a mistake there can't hide a crash.
fn has_crash(traffic: Traffic) -> Bool {
  vehicles = traffic.drivers.map(driver => driver.vehicle)
  vehicles.any(a => vehicles.any(b => {
    apart = min((a.along - b.along).abs(), grid.length - (a.along - b.along).abs())
    a.id != b.id and apart < (a.kind.length + b.kind.length) / 2 and (a.across - b.across).abs() < 2
  }))
}

test "vehicles are shared between the two directions, and keep to the right" {
  traffic = traffic_of([:car, :car, :truck, :square])
  expect traffic.file(:left).size == 2 and traffic.file(:right).size == 2
  expect traffic.file(:left).all(vehicle => vehicle.across < grid.width / 2)
  expect traffic.file(:right).all(vehicle => vehicle.across > grid.width / 2)
}

test "on a full road, a new vehicle replaces one of the commonest other kind" {
  var traffic = traffic_of(List.filled(8, Kind.car) + [Kind.square, Kind.square])
  traffic.add(:truck)
  expect Kind.all.map(kind => traffic.count(kind)) == [7, 1, 2]

  for _ in 0..12 { traffic.add(:truck) }
  expect Kind.all.map(kind => traffic.count(kind)) == [0, 10, 0]
}

test "in a full lane, a new vehicle replaces one of that lane's commonest other kind, or none" {
  var traffic = Traffic()
  for kind in [Kind.car, Kind.square, Kind.square, Kind.square, Kind.car] {
    traffic.add(kind, :far)
  }

  for _ in 0..4 { traffic.add(:car, :near) }
  traffic.add(:truck, :far)
  expect traffic.fleet(:far) == [:car, :square, :square, :car, :truck]

  for _ in 0..4 { traffic.add(:truck, :far) }
  all_trucks = copy traffic
  traffic.add(:truck, :far)
  expect traffic == all_trucks and traffic.fleet(:far) == List.filled(5, Kind.truck)
  expect traffic.fleet(:near) == List.filled(4, Kind.car)
}

test "removing a kind that isn't there changes nothing" {
  var traffic = traffic_of([:car])
  traffic.remove(:truck)
  expect traffic == traffic_of([:car])
}

type Change = add(Kind, Choice) | remove(Kind, Choice)

test "however quickly vehicles come and go, none lands on another" (changes: List<Change>) {
  var traffic = traffic_of(List.filled(7, Kind.truck))
  for change in changes {
    match change {
      :add(kind, choice) => traffic.add(kind, choice)
      :remove(kind, choice) => traffic.remove(kind, choice)
    }

    expect traffic.file(:left).size <= 5
      and traffic.file(:right).size <= 5
      and not has_crash(traffic)
  }
}

test "a full road of mixed traffic drives for half a minute without a crash" {
  var traffic = traffic_of(List.filled_by(10, k => Kind.all[k % 3])), road = Gravel()
  for _ in 0..30 {
    for _ in 0..120 { traffic.step(edit road, in_both(10), 1.0 / 120.0) }
    expect not has_crash(traffic)
  }
}

test "a lane's share of wheels in the air counts each of its vehicles, and follows the last two seconds" {
  var traffic = traffic_of([:car, :car, :truck, :truck]), road = Gravel()
  for _ in 0..1200 { traffic.step(edit road, in_both(0), 1.0 / 120.0) }
  expect traffic.airborne.far < 0.001 and traffic.airborne.near < 0.001

  // One vehicle in three falls for two seconds, which takes the share 63% of the way to a third.
  traffic.add(:square, :far, drop: 50)
  for _ in 0..240 { traffic.step(edit road, in_both(0), 1.0 / 120.0) }
  expect (traffic.airborne.far - 0.211).abs() < 0.002 and traffic.airborne.near < 0.001

  for kind in Kind.all { traffic.remove(kind, :far) }
  expect traffic.airborne.far == 0
}

test "half of the wheels are in the air when one side of a car hangs over a trench" {
  var traffic = traffic_of([:car])
  var road = trenched_road(traffic.drivers[0].vehicle.wheel_rows()[each(0, 1)])
  for _ in 0..2400 { traffic.step(edit road, in_both(0), 1.0 / 120.0) }
  expect (traffic.airborne.near - 0.5).abs() < 0.001
}

type Changes = List<(Change, Pause)> where it.size <= 12

// How many steps the traffic drives for after a change.
type Pause = Int where 0 <= it <= 240

test "vehicles that come and go in moving traffic never touch, in any step" (
  changes: Changes,
  is_fast: PerLane<Bool>,
) {
  set_time_limit(120s)
  var traffic = traffic_of(List.filled(8, Kind.truck)), road = Gravel()
  speeds: PerLane<F32> = lanes.per_lane(lane => if is_fast.of(lane) { 10 } else { 2 })
  for (change, pause) in changes {
    match change {
      :add(kind, choice) => traffic.add(kind, choice, drop: 2.5)
      :remove(kind, choice) => traffic.remove(kind, choice)
    }

    for _ in 0..pause {
      traffic.step(edit road, speeds, 1.0 / 120.0)
      expect not has_crash(traffic)
    }
  }
}

test "a road full of trucks has no crash, whichever drivers it gets" {
  set_time_limit(120s)
  var traffic = Traffic { next_id: each(0, 13, 40, 111, 1000) }, road = Gravel()
  for _ in 0..10 { traffic.add(:truck) }
  for _ in 0..1800 {
    traffic.step(edit road, in_both(10), 1.0 / 120.0)
    expect not has_crash(traffic)
  }
}

test "however a driver weaves, their tires keep to their own half of the road" {
  for k in 0..360 {
    weave = F32(k) * tau / 360
    expect 1.2 + 1 < across_for(:left, weave) < 7.6 - 1
    expect 7.6 + 1 < across_for(:right, weave) < 14 - 1
  }
}
