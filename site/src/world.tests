// The world as a whole. What each order does is tested beside the module that it's about.
import ./helpers/viewer { Act, orders_for, small_world }

// Lets a test arrange the gravel in a way that no order would, and leaves no mark in the record.
pub fn arrange_gravel(edit world: World, arrange: fn(edit Gravel)) {
  arrange(edit world.road.gravel)
}

fn distance_driven(edit world: World, seconds: F32) -> F32 {
  start = world.road.traffic.drivers[0].vehicle.along
  world.advance(seconds)
  world.road.traffic.drivers[0].vehicle.along - start
}

test "a car covers the distance that the speed and the pace call for" {
  (pace, meters) = each(
    (Pace.paused, F32(0)),
    (Pace.slow, F32(0.125)),
    (Pace.normal, F32(1)),
    (Pace.fast, F32(12)),
  )
  var world = small_world()
  world.obey(:set_speed(36))
  world.obey(:set_pace(pace))
  expect (distance_driven(edit world, 0.1) - meters).abs() <= meters * 0.04
}

test "whatever the viewer does, the gravel adds up and no vehicle sinks or flies off" (
  acts: List<Act>,
) {
  set_time_limit(120s)
  var world = small_world()
  for act in acts {
    for order in orders_for(act) { world.obey(order) }
    world.advance(0.05)
    for driver in world.road.traffic.drivers {
      expect driver.vehicle.axles.all(axle => -0.5 < axle.hub.height < 4)
    }
  }

  road = world.road.gravel
  expect road.cells.sum(cell => cell.depth) + road.on_blade == 400 * 152 * 300_000
}
