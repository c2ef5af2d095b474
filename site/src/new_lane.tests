// Starting one lane afresh, by the orders that the page gives.
import ./gravel { Cell, Gravel }
import ./grid
import ./hand { Tool }
import ./lanes { Choice, Lane }
import ./helpers/gauges { cells_of, ripples_in }
import ./report { Report }
import ./world { Order, Pace, World }
import ./helpers/viewer { first_picture, lapse, point_on }

// The rows along the lanes' middles.
const far_row = 44
const near_row = 108

fn is_new(world: World, lane: Lane) -> Bool {
  cells_of(world.road.gravel, lane).all(cell => cell == Cell { depth: 300_000, packing: 60 })
}

fn click(edit world: World, tool: Tool, meters: Int, row: Int) {
  point = point_on(world, grid.spot(meters * 10, row))
  for order in [Order.take_tool(tool), Order.press(point), Order.release] { world.obey(order) }
}

fn resurface(edit world: World, choice: Choice) {
  world.obey(:choose(choice))
  world.obey(:resurface)
}

fn run_for(edit world: World, seconds: Int) {
  lapse(edit world, seconds)
  world.obey(:set_pace(:paused))
}

fn empty_road() -> World {
  first_picture(List.filled(8, Order.remove(:car)) + [Order.resurface])
}

fn dented_road() -> World {
  var world = empty_road()
  for meters in [10, 13, 16] { click(edit world, :bump, meters, far_row) }
  for meters in [25, 28, 31] { click(edit world, :pothole, meters, far_row) }
  click(edit world, :bump, 20, near_row)
  world
}

fn marks(world: World, lane: Lane) -> List<Bool> {
  world.record.entries.map(entry => entry.lanes.of(lane).is_marked)
}

test "on the dented road, a new far lane is as on a new road, and the near lane keeps its bump" {
  set_time_limit(120s)
  var world = dented_road()
  expect ripples_in(world.road.gravel, :far).spacing.to_fixed(2) == "3.00"

  near = cells_of(world.road.gravel, :near)
  resurface(edit world, :far)
  expect is_new(world, :far) and Report.of(world).readings.far.ripples is none
  expect cells_of(world.road.gravel, :near) == near
    and world.road.gravel.height(grid.spot(200, 108)) > 0.25
  expect world.pace == :paused and world.choice == :far

  // All that the shoulders still lack is the near lane's bump.
  expect world.road.gravel.liters() == gravel.Ledger { road: 154_085, shoulders: 28_315, blade: 0 }
}

test "the clock, the record and the pick go on through a new lane, which the next entry marks" {
  set_time_limit(120s)
  var world = dented_road()
  run_for(edit world, 12)
  world.obey(:pick(5))
  earlier = copy world.record.entries
  resurface(edit world, :far)
  expect world.record.second() == 12 and world.record.shown().second == 5

  run_for(edit world, 10)
  expect world.record.entries.size == 5 and world.record.entries[..3] == earlier
  expect marks(world, :far) == [false, true, false, true, false]
  expect marks(world, :near) == [false, true, false, false, false]

  entry = world.record.entries[3]
  expect entry.second == 15 and entry.lanes.far.heights == List.filled(400, F32(0))
  expect entry.lanes.near.heights[200] > 0.1
  expect entry.lanes.near.heights.max() == entry.lanes.near.heights[200]
}

test "a new lane that changes nothing leaves no mark, and leaves the shoulders alone" {
  set_time_limit(120s)
  var world = empty_road()
  resurface(edit world, :near)
  run_for(edit world, 7)
  expect marks(world, :far) == [false, false] and marks(world, :near) == [false, false]
  expect world.road.gravel == Gravel()
}

test "a new lane that changes only the packing leaves a mark" {
  set_time_limit(120s)
  var world = empty_road()
  click(edit world, :bump, 20, near_row)
  click(edit world, :pothole, 20, near_row)
  expect cells_of(world.road.gravel, :near).all(cell => cell.depth == 300_000)
    and not is_new(world, :near)

  run_for(edit world, 7)
  resurface(edit world, :near)
  run_for(edit world, 5)
  expect is_new(world, :near) and marks(world, :near) == [false, true, true]
}

test "a ride and each lane's traffic go on through a new lane, which ripples to suit its speed" {
  set_time_limit(120s)
  var world = first_picture([:resurface])
  click(edit world, :bump, 10, far_row)
  click(edit world, :pothole, 25, far_row)
  for order in [Order.choose(:near), Order.set_speed(36), Order.choose(:far), Order.set_speed(14)] {
    world.obey(order)
  }

  world.obey(:toggle_ride)
  world.obey(:resurface)
  expect world.is_riding and (world.speeds.far, world.speeds.near) == (14, 36)
  for choice in [Choice.far, Choice.near] {
    expect world.road.traffic.fleet(choice) == [:car, :car, :car, :car]
  }

  lapse(edit world, 180, each(30, 60, 144))
  expect world.is_riding
  expect 0.8 <= ripples_in(world.road.gravel, :far).spacing <= 1.2
  expect 1.9 <= ripples_in(world.road.gravel, :near).spacing <= 2.7
}

test "with both lanes chosen, the dented road is all new, and so are its clock and its record" {
  set_time_limit(120s)
  var world = dented_road()
  run_for(edit world, 12)
  world.obey(:resurface)
  expect world.road.gravel == Gravel()
  expect world.record.second() == 0 and world.record.entries.size == 1
}

test "at any pace, a rippled lane is new at once, and a loaded blade that's held stays as it was" {
  set_time_limit(120s)
  (choice, lane, other) =
    each((Choice.far, Lane.far, Lane.near), (Choice.near, Lane.near, Lane.far))
  var rippled = first_picture([:take_tool(:blade)])
  rippled.obey(:press(point_on(rippled, grid.spot(100, 76))))
  rippled.obey(:point(point_on(rippled, grid.spot(200, 76))))
  expect rippled.road.gravel.on_blade > 0
  for pace in Pace.all {
    var world = copy rippled
    world.obey(:set_pace(pace))
    resurface(edit world, choice)
    expect is_new(world, lane)
      and cells_of(world.road.gravel, other) == cells_of(rippled.road.gravel, other)
    expect world.road.traffic == rippled.road.traffic and world.pace == pace
    expect world.hand == rippled.hand and world.road.gravel.on_blade == rippled.road.gravel.on_blade
  }
}
