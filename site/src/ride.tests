// Riding along: the camera and the trail, how a ride ends, and what becomes of a tool that's held.
import ./gravel { Gravel }
import ./hand { Tool }
import ./helpers/tracks { drive_and_watch, is_beside, rippled_road, trenched_road }
import ./helpers/viewer { Picture, beside_record, laptop, new_road_in, small_world }
import ./lanes { Choice }
import ./report { Report }
import ./world { Order, Pace, World }

const framing = Framing { aspect: 1.6 }

fn car_at(along: F32) -> Vehicle { Vehicle(0, :car, :right, along, 7.6, 0) }

test "the camera closes in on a vehicle, and goes back when the ride ends" {
  var ride = Ride()
  expect ride.camera(framing) == Camera.overview(framing)

  ride.follow(car_at(30), 5)
  expect (ride.camera(framing).center.x - 29.4).abs() < 0.01 and ride.camera(framing).height < 8.01

  ride.glide_back(5)
  expect ride.camera(framing) == Camera.overview(framing)
  expect ride.trail.is_empty()
}

test "the camera never jumps, even where the loop closes" {
  var ride = Ride()
  for frame in 0..600 {
    before = ride.camera(framing).center.x
    ride.follow(car_at(modulo(30 + F32(frame) * 0.1, 40)), 1.0 / 60.0)
    expect grid.shortest_way(before, ride.camera(framing).center.x).abs() < 0.7
  }

  expect ride.trail.size == most_dots
}

test "the trail is gold wherever its wheel dug, and blue wherever it was clear of the road" {
  var ride = Ride(), car = car_at(5), road = rippled_road(16), blues = 0, golds = 0
  for _ in 0..400 {
    // Each step is longer than the gap between two dots, so each has its own.
    dug = drive_and_watch(edit car, edit road, 10.0 / 120.0, 1.0 / 120.0)
    ride.follow(car, 1.0 / 120.0)
    dot = ride.trail.last() else panic("there's no trail")
    color = dot.color_at(camera.project(dot.place))
    column = grid.cell_at(dot.place.x)
    if dug.any(cell => is_beside(car, 0, 1, cell.spot)) {
      expect color.r > color.b
      golds += 1
    } else if every k in 0..7 {
      road.height(grid.spot(column, car.wheel_rows()[1] - 3 + k)) < dot.place.z
    } {
      expect color.b > color.r
      blues += 1
    }
  }

  expect blues > 20 and golds > 20
}

test "the trail is blue behind a wheel that hangs over a trench, though its partner digs" {
  var ride = Ride(), car = car_at(5), road = trenched_road(82)
  for _ in 0..120 {
    car.drive(edit road, 0.05, 1.0 / 120.0)
    ride.follow(car, 1.0 / 120.0)
  }

  expect road != trenched_road(82)
  expect ride.trail.count(dot => not dot.is_airborne) == 0
}

test "a ride ends when the last vehicle is taken away" {
  var world = small_world()
  world.obey(:toggle_ride)
  world.advance(0.05)
  expect world.ride.is_on

  world.obey(:remove(:car))
  world.advance(0.05)
  expect not world.ride.is_on
}

test "the page never says that it's riding along on an empty road" {
  var world = small_world()
  world.obey(:toggle_ride)
  world.obey(:remove(:car))
  expect not Report.of(world).is_riding

  world.obey(:toggle_ride)
  expect not Report.of(world).is_riding
}

test "a ride follows the newest vehicle in the chosen lanes, and ends if they have none" {
  var world = small_world()
  for order in [Order.add(:truck), Order.set_pace(:paused), Order.toggle_ride] { world.obey(order) }
  for (choice, is_in_far_lane) in [
    (Choice.both, true),
    (Choice.only(:near), false),
    (Choice.only(:far), true),
  ] {
    world.obey(:choose(choice))
    world.advance(0.05)
    expect (world.ride.trail[0].place.y < 7.6) == is_in_far_lane
  }

  for order in [Order.remove(:truck), Order.choose(:only(:near)), Order.toggle_ride] {
    world.obey(order)
  }

  expect world.ride.is_on

  world.obey(:choose(:only(:far)))
  expect not world.ride.is_on
}

test "a blade that's held during a ride is carried over the loop's seam, and no farther" {
  var world = small_world()
  world.obey(:set_speed(36))
  world.obey(:toggle_ride)
  for _ in 0..60 { world.advance(0.05) }

  // The car is now near column 350, and the blade is put down at column 364, in the other lane.
  world.obey(:take_tool(:blade))
  world.obey(:press(vec2(0.5, 0)))
  for _ in 0..20 { world.advance(0.05) }
  packings =
    [300, 399, 0, 20, 100, 200].map(column => world.road.gravel.at(grid.spot(column, 58)).packing)
  expect packings == [60, 25, 25, 25, 60, 60]
}

type Ending = button | last_vehicle_removed | empty_lane_chosen
type RideFrames = Int where 1 <= it <= 200
type FrameRate = Int where 20 <= it <= 144

test "however a ride ends, the picture glides back in three seconds, and drags no tool with it" (
  picture: Picture,
  frames: RideFrames,
  ending: Ending,
  pace: Pace,
  rate: FrameRate,
  tool: Tool,
  is_pressed_again: Bool,
) {
  set_time_limit(8m)
  var world = small_world()
  world.reframe(picture.framing())
  whole_loop = world.view()
  for order in [Order.take_tool(tool), Order.toggle_ride] { world.obey(order) }
  for _ in 0..frames { world.advance(0.05) }

  world.obey(:set_pace(pace))
  world.obey(:press(vec2(0.3, 0.5)))
  world.obey(match ending {
    :button => :toggle_ride
    :last_vehicle_removed => :remove(:car)
    :empty_lane_chosen => :choose(:only(:far))
  })

  expect not world.ride.is_on and not world.hand.is_pressed
  if is_pressed_again { world.obey(:press(vec2(0.7, 0.5))) }

  // The twin's hand is taken away where this one is held still.
  var twin = copy world
  twin.obey(:leave)
  for _ in 0..3 * rate {
    before = world.ride.camera(world.framing).center.x
    world.advance(1 / F32(rate))
    twin.advance(1 / F32(rate))
    expect grid.shortest_way(before, world.ride.camera(world.framing).center.x).abs()
      < 80 / F32(rate)
  }

  expect world.view() == whole_loop
  expect world.road.gravel == twin.road.gravel
}

fn watch(edit world: World, seconds: Int) {
  for _ in 0..seconds * 60 { world.advance(1.0 / 60.0) }
}

// Clicks the middle of the near lane on a new road, and finds the bump's column on the lane's map.
fn bump_on_map(edit world: World) -> Int {
  for _ in 0..8 { world.obey(:remove(:car)) }
  world.obey(:new_road_or_lane)
  beside_record.drag(edit world, [vec2(435, 454)], 1)
  world.obey(:set_pace(:fast))
  world.advance(0.45)
  heights = world.record.entries[1].lanes.near.heights
  heights.find(heights.max() else 0) else panic("its highest cell is one of them")
}

test "after a ride, the same click shows at the same place on the map" {
  set_time_limit(120s)
  (ending, pace) = (each(Order.toggle_ride, Order.remove(:car)), each(Pace.normal, Pace.paused))
  var world = new_road_in(beside_record)
  before = bump_on_map(edit world)
  expect 184 <= before <= 188

  for order in [Order.add(:car), Order.set_pace(:normal), Order.toggle_ride] { world.obey(order) }
  watch(edit world, 4)
  world.obey(:set_pace(pace))
  world.obey(ending)
  watch(edit world, 3)
  expect bump_on_map(edit world) == before
}

test "ending a ride with the blade held still shows the whole loop, and changes no cell" {
  set_time_limit(120s)
  var world = new_road_in(laptop)
  whole_loop = world.view()
  world.obey(:toggle_ride)
  watch(edit world, 3)
  world.obey(:take_tool(:blade))
  world.obey(:press(vec2(0.3, 0.5)))
  world.obey(:toggle_ride)
  watch(edit world, 3)
  expect world.road.gravel == Gravel()
  expect world.view() == whole_loop
}
