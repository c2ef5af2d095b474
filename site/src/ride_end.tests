// What the picture shows once a ride is over, and what becomes of a tool that's held.
import shading { vec2 }
import ./gravel { Gravel }
import ./world { Order, Pace, World }
import ./helpers/viewer { beside_record, laptop, new_road_in }

fn watch(edit world: World, seconds: Int) {
  for _ in 0..seconds * 60 { world.advance(1.0 / 60.0) }
}

// Clicks the middle of the near lane on a new road, and finds the bump's column on the lane's map.
fn bump_on_map(edit world: World) -> Int {
  for _ in 0..8 { world.obey(:remove(:car)) }
  world.obey(:resurface)
  beside_record.drag(edit world, [vec2(435, 454)], 1)
  world.obey(:set_pace(:fast))
  world.advance(0.45)
  heights = world.record.entries[1].lanes.near.heights
  heights.find(heights.max() else 0) else panic("its highest cell is one of them")
}

test "after a ride, the same click shows at the same place on the map" {
  set_time_limit(120s)
  (ending, pace) = (each(Order.toggle_ride, Order.remove(:car)), each(Pace.normal, Pace.paused))
  var world = new_road_in(beside_record)
  before = bump_on_map(edit world)
  expect 184 <= before <= 188

  for order in [Order.add(:car), Order.set_pace(:normal), Order.toggle_ride] { world.obey(order) }
  watch(edit world, 4)
  world.obey(:set_pace(pace))
  world.obey(ending)
  watch(edit world, 3)
  expect bump_on_map(edit world) == before
}

test "ending a ride with the blade held still shows the whole loop, and changes no cell" {
  set_time_limit(120s)
  var world = new_road_in(laptop)
  whole_loop = world.view()
  world.obey(:toggle_ride)
  watch(edit world, 3)
  world.obey(:take_tool(:blade))
  world.obey(:press(vec2(0.3, 0.5)))
  world.obey(:toggle_ride)
  watch(edit world, 3)
  expect world.road.gravel == Gravel()
  expect world.view() == whole_loop
}
