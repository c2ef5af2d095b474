import shading { vec2 }
import ./grid
import ./hand { Tool }
import ./helpers/gauges { cells_of }
import ./helpers/viewer { Act, orders_for, point_on, small_world }
import ./vehicle { Kind }
import ./world { World, arrange_gravel }

// What the viewer can change of a lane. This finds the vehicles by where they are.
fn state_of(world: World, lane: Lane) -> (Int, List<Kind>, List<Int>, List<Cell>) {
  vehicles = world.road.traffic.drivers
    .map(driver => driver.vehicle)
    .filter(vehicle => (vehicle.across < 7.6) == (lane == :far))
  (
    world.speeds.of(lane),
    vehicles.map(vehicle => vehicle.kind),
    vehicles.map(vehicle => vehicle.id),
    cells_of(world.road.gravel, lane),
  )
}

type FewActs = List<Act> where it.size <= 6

test "an entry marks just the lanes that were changed since the one before" (
  acts: FewActs,
  is_full: Bool,
) {
  set_time_limit(8m)
  var world = small_world(), is_changed = lanes.in_both(false)
  for _ in 0..if is_full { 9 } else { 0 } { world.obey(:add(:car)) }
  world.obey(:new_road_or_lane)
  for order in acts.flat_map(orders_for) {
    before = lanes.per_lane(lane => state_of(world, lane))
    world.obey(order)
    for lane in Lane.all {
      if state_of(world, lane) != before.of(lane) { is_changed.of(lane) = true }
    }
  }

  world.advance(10)
  for lane in Lane.all {
    marks = world.record.entries.map(entry => entry.lanes.of(lane).is_marked)
    expect marks == [false, is_changed.of(lane), false]
  }
}

test "a tool that the keys work marks its lane" {
  var world = small_world()
  world.obey(:take_tool(each(Tool.bump, Tool.blade)))
  world.obey(:point(point_on(world, grid.spot(100, 108))))
  world.obey(:press_here)
  world.obey(:nudge(vec2(1, 0)))
  expect world.record.marks == PerLane { far: false, near: true }
}

test "a blade that a ride carries along marks the lane that it grades" {
  var world = small_world()
  world.obey(:toggle_ride)
  for _ in 0..60 { world.advance(0.05) }
  world.obey(:take_tool(:blade))
  world.obey(:press(vec2(0.5, 0.6)))
  expect world.record.marks == lanes.in_both(false)

  world.advance(0.05)
  expect world.record.marks == PerLane { far: false, near: true }
}

test "a blade that only loosens a low, flat lane marks it" {
  var world = small_world()
  arrange_gravel(edit world, (edit road) => {
    for row in 76..140 {
      for column in 0..grid.columns {
        road.move(grid.spot(column, row), grid.spot(column, 0), 100_000)
      }
    }
  })

  world.obey(:take_tool(:blade))
  world.obey(:press(point_on(world, grid.spot(100, 108))))
  world.obey(:point(point_on(world, grid.spot(200, 108))))
  expect world.road.gravel.at(grid.spot(150, 108)) == Cell { depth: 200_000, packing: 25 }
  expect world.record.marks == PerLane { far: false, near: true }
}
