// Grading a whole lane, however it lies.
import shading { vec2 }
import ./survey
import ./world { World }
import ./worlds { first_picture, lapse, laptop, new_road_in }

fn drag_across(edit world: World, heights: [F32]) {
  for y in heights { laptop.drag(edit world, [vec2(0, y), vec2(1279, y)], 128) }
}

fn grade_near_lane(edit world: World, rounds: Int) {
  world.obey(:set_pace(:paused))
  world.obey(:take_tool(:blade))
  for _ in 0..rounds { drag_across(edit world, [420, 460, 500]) }
}

fn near_ripples(world: World) -> F32? { survey.measure(world.road.gravel, :near)?.height }

test "two rounds of the blade smooth a lane that potholes have left low" {
  set_time_limit(4m)
  var world = new_road_in(laptop)
  world.obey(:take_tool(:pothole))
  drag_across(edit world, [430, 490, 460])
  lapse(edit world, 301)
  expect 0.12 < (near_ripples(world) else 0) < 0.18

  grade_near_lane(edit world, 2)
  expect near_ripples(world) is none

  grade_near_lane(edit world, 3)
  liters = world.road.gravel.liters()
  expect near_ripples(world) is none and liters.blade < 1000
  expect liters.road + liters.shoulders + liters.blade == 182_400
}

test "two rounds smooth a lane that four hours at 36 km/h have worn, and it ripples again" {
  set_time_limit(20m)
  var world = first_picture([:set_speed(36)])
  world.reframe(laptop.framing())
  lapse(edit world, 4 * 3600, frames_a_second: 1)
  expect 0.26 < (near_ripples(world) else 0) < 0.3

  grade_near_lane(edit world, 2)
  expect near_ripples(world) is none

  lapse(edit world, 60)
  expect near_ripples(world) is not none
}
