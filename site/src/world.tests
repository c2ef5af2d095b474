import shading { vec2 }

// One car on a level road, which is much quicker to make than a world with a head start.
fn small_world() -> World {
  var world = World { road: Road(), hand: Hand() }
  world.road.traffic.add(:car)
  world
}

fn distance_driven(edit world: World, seconds: F32) -> F32 {
  start = world.road.traffic.drivers[0].vehicle.along
  world.advance(seconds)
  world.road.traffic.drivers[0].vehicle.along - start
}

test "a car covers the distance that the speed and the pace call for" {
  (pace, meters) = each(
    (Pace.paused, F32(0)),
    (Pace.slow, F32(0.125)),
    (Pace.normal, F32(1)),
    (Pace.fast, F32(12)),
  )
  var world = small_world()
  world.obey(:set_speed(36))
  world.obey(:set_pace(pace))
  expect (distance_driven(edit world, 0.1) - meters).abs() <= meters * 0.04
}

test "a press in the middle of the window puts a bump under it" {
  var world = small_world()
  world.obey(:press(vec2(0.5, 0.5)))

  // That's 4.3 meters down the picture, which is 5.4 across the road and so 0.9 to the right.
  expect world.road.gravel.height(grid.spot(209, 53)) > 0.25
}

test "a ride ends when the last vehicle is taken away" {
  var world = small_world()
  world.obey(:toggle_ride)
  world.advance(0.05)
  expect world.is_riding

  world.obey(:remove(:car))
  world.advance(0.05)
  expect not world.is_riding
}

test "a new road is level" {
  var world = small_world()
  world.obey(:press(vec2(0.5, 0.5)))
  world.obey(:resurface)
  expect world.road.gravel == Gravel()
}
