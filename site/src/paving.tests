// Laying a lane or the road afresh: first on the gravel alone, and then by the viewer's orders.
import shading { vec2 }
import ./blade { Position }
import ./gravel { Cell, Ledger }
import ./hand { Tool }
import ./helpers/gauges { cells_of, ripples_in }
import ./helpers/viewer { first_picture, lapse, point_on, small_world }
import ./report { Report }
import ./shovel
import ./world { Order, Pace, World }

// This finds the shoulders by their rows, and not by asking.
fn shoulders_of(road: Gravel) -> List<Int> {
  (road.cells[..12 * 400] + road.cells[140 * 400..]).map(cell => cell.depth)
}

fn is_flat_at(road: Gravel, lane: Lane, depth: Int) -> Bool {
  cells_of(road, lane).all(cell => cell.depth == depth and cell.packing == 60)
}

test "a bump's gravel goes back to the shoulders, and a pothole's comes back from them" {
  (lane, row) = each((Lane.far, 44), (Lane.near, 108))
  var road = Gravel()
  spot = grid.spot(100, row)
  if each(true, false) { shovel.heap(edit road, spot) } else { shovel.dig(edit road, spot) }
  lay_lane(edit road, lane)
  expect is_flat_at(road, lane, 300_000) and road.ledger() == Gravel().ledger()
  expect shoulders_of(road).all(depth => (depth - 300_000).abs() < 5000)
}

test "a bump across the road's middle is cut off just there" {
  (lane, other) = each((Lane.far, Lane.near), (Lane.near, Lane.far))
  var road = Gravel()
  shovel.heap(edit road, grid.spot(0, 76))
  before = copy road
  lay_lane(edit road, lane)
  expect is_flat_at(road, lane, 300_000) and cells_of(road, other) == cells_of(before, other)
}

test "a heap on a shoulder is the first to be skimmed, and a hole the first to be filled" {
  (in_lane, on_shoulder) = (grid.spot(7, 44), grid.spot(300, 145))
  (from, to) = each((in_lane, on_shoulder), (on_shoulder, in_lane))
  var road = Gravel()
  road.move(from, to, 123_456)
  lay_lane(edit road, :far)
  expect is_flat_at(road, :far, 300_000)

  // The shoulders are worked in layers of a millimeter.
  expect shoulders_of(road).all(depth => (depth - 300_000).abs() < 1000)
}

fn spot_at(index: Int) -> Spot { grid.spot(index % 400, index / 400) }

// Tips the shoulders' gravel, and the top of the far lane's, into the near lane.
fn starve_far_lane(edit road: Gravel, left_on_shoulders: Size, taken_from_lane: Size) {
  for k in 0..24 * 400 {
    road.move(shoulder_spot(k), spot_at(76 * 400 + k), 300_000 - left_on_shoulders)
  }

  for k in 12 * 400..76 * 400 {
    road.move(spot_at(k), spot_at(k + 64 * 400), taken_from_lane)
  }
}

// A grain in each of the shoulders' cells is 3/8 of one in each of a lane's.
test "a lane that the shoulders can't fill is flat and lower, and stays so if it's laid again" {
  (left, taken, depth, left_over) = each(
    (8000, 3000, 300_000, 0),
    (7999, 3000, 299_999, 16_000),
    (8000, 50_000, 253_000, 0),
    (0, 300_000, 0, 0),
  )

  var road = Gravel()
  starve_far_lane(edit road, left, taken)
  road.scrape(grid.spot(0, 108), 200_000)
  near = cells_of(road, :near)
  for _ in 0..2 {
    lay_lane(edit road, :far)
    expect is_flat_at(road, :far, depth) and cells_of(road, :near) == near
    expect road.ledger().shoulders == left_over and road.on_blade == 200_000
  }
}

type Work = heap(Spot) | dig(Spot) | grade(Spot, Spot)
type FewWorks = List<Work> where it.size <= 8

test "after any work, a lane is as deep as its gravel and the shoulders' allow, and no more moves" (
  works: FewWorks,
  lane: Lane,
  is_starved: Bool,
) {
  set_time_limit(4m)
  var road = Gravel()
  if is_starved { starve_far_lane(edit road, 8000, 3000) }
  for work in works {
    match work {
      :heap(spot) => shovel.heap(edit road, spot)
      :dig(spot) => shovel.dig(edit road, spot)
      :grade(from, to) => blade.drag(
        edit road,
        Position { column: from.column, row: from.row },
        Position { column: to.column, row: to.row },
      )
    }
  }

  before = copy road
  lay_lane(edit road, lane)

  other = if lane == :far { Lane.near } else { Lane.far }
  expect cells_of(road, other) == cells_of(before, other) and road.on_blade == before.on_blade

  (were, are) = (shoulders_of(before), shoulders_of(road))
  at_hand = cells_of(before, lane).sum(cell => cell.depth) + were.sum()
  expect is_flat_at(road, lane, min(at_hand / 25_600, 300_000))

  // The shoulders only give or only take.
  moved = List.filled_by(are.size, k => (are[k] - were[k]).abs()).sum()
  expect moved == (are.sum() - were.sum()).abs()
}

// The rows along the lanes' middles.
const far_row = 44
const near_row = 108

fn is_new(world: World, lane: Lane) -> Bool {
  cells_of(world.road.gravel, lane).all(cell => cell == Cell { depth: 300_000, packing: 60 })
}

fn click(edit world: World, tool: Tool, meters: Int, row: Int) {
  point = point_on(world, grid.spot(meters * 10, row))
  for order in [Order.take_tool(tool), Order.press(point), Order.release] { world.obey(order) }
}

fn press_new_lane(edit world: World, lane: Lane) {
  world.obey(:choose(:only(lane)))
  world.obey(:new_road_or_lane)
}

fn run_for(edit world: World, seconds: Int) {
  lapse(edit world, seconds)
  world.obey(:set_pace(:paused))
}

fn empty_road() -> World {
  first_picture(List.filled(8, Order.remove(:car)) + [Order.new_road_or_lane])
}

fn dented_road() -> World {
  var world = empty_road()
  for meters in [10, 13, 16] { click(edit world, :bump, meters, far_row) }
  for meters in [25, 28, 31] { click(edit world, :pothole, meters, far_row) }
  click(edit world, :bump, 20, near_row)
  world
}

fn marks(world: World, lane: Lane) -> List<Bool> {
  world.record.entries.map(entry => entry.lanes.of(lane).is_marked)
}

test "on the dented road, a new far lane is as on a new road, and the near lane keeps its bump" {
  set_time_limit(120s)
  var world = dented_road()
  expect ripples_in(world.road.gravel, :far).spacing.to_fixed(2) == "3.00"

  near = cells_of(world.road.gravel, :near)
  press_new_lane(edit world, :far)
  expect is_new(world, :far) and Report.of(world).readings.far.ripples is none
  expect cells_of(world.road.gravel, :near) == near
    and world.road.gravel.height(grid.spot(200, 108)) > 0.25
  expect world.pace == :paused and world.choice == :only(:far)

  // All that the shoulders still lack is the near lane's bump.
  expect world.road.gravel.liters() == Ledger { road: 154_085, shoulders: 28_315, blade: 0 }
}

test "the clock, the record and the pick go on through a new lane, which the next entry marks" {
  set_time_limit(120s)
  var world = dented_road()
  run_for(edit world, 12)
  world.obey(:pick(5))
  earlier = copy world.record.entries
  press_new_lane(edit world, :far)
  expect world.record.second() == 12 and world.record.shown().second == 5

  run_for(edit world, 10)
  expect world.record.entries.size == 5 and world.record.entries[..3] == earlier
  expect marks(world, :far) == [false, true, false, true, false]
  expect marks(world, :near) == [false, true, false, false, false]

  entry = world.record.entries[3]
  expect entry.second == 15 and entry.lanes.far.heights == List.filled(400, F32(0))
  expect entry.lanes.near.heights[200] > 0.1
  expect entry.lanes.near.heights.max() == entry.lanes.near.heights[200]
}

test "a new lane that changes nothing leaves no mark, and leaves the shoulders alone" {
  set_time_limit(120s)
  var world = empty_road()
  press_new_lane(edit world, :near)
  run_for(edit world, 7)
  expect marks(world, :far) == [false, false] and marks(world, :near) == [false, false]
  expect world.road.gravel == Gravel()
}

test "a new lane that changes only the packing leaves a mark" {
  set_time_limit(120s)
  var world = empty_road()
  click(edit world, :bump, 20, near_row)
  click(edit world, :pothole, 20, near_row)
  expect cells_of(world.road.gravel, :near).all(cell => cell.depth == 300_000)
    and not is_new(world, :near)

  run_for(edit world, 7)
  press_new_lane(edit world, :near)
  run_for(edit world, 5)
  expect is_new(world, :near) and marks(world, :near) == [false, true, true]
}

test "a ride and each lane's traffic go on through a new lane, which ripples to suit its speed" {
  set_time_limit(120s)
  var world = first_picture([:new_road_or_lane])
  click(edit world, :bump, 10, far_row)
  click(edit world, :pothole, 25, far_row)
  for order in [
    Order.choose(:only(:near)), Order.set_speed(36), Order.choose(:only(:far)), Order.set_speed(14),
  ] {
    world.obey(order)
  }

  world.obey(:toggle_ride)
  world.obey(:new_road_or_lane)
  expect world.ride.is_on and (world.speeds.far, world.speeds.near) == (14, 36)
  for lane in Lane.all {
    expect world.road.traffic.fleet(:only(lane)) == [:car, :car, :car, :car]
  }

  lapse(edit world, 180, each(30, 60, 144))
  expect world.ride.is_on
  expect 0.8 <= ripples_in(world.road.gravel, :far).spacing <= 1.2
  expect 1.9 <= ripples_in(world.road.gravel, :near).spacing <= 2.7
}

test "with both lanes chosen, the dented road is all new, and so are its clock and its record" {
  set_time_limit(120s)
  var world = dented_road()
  run_for(edit world, 12)
  world.obey(:new_road_or_lane)
  expect world.road.gravel == Gravel()
  expect world.record.second() == 0 and world.record.entries.size == 1
}

test "at any pace, a rippled lane is new at once, and a loaded blade that's held stays as it was" {
  set_time_limit(120s)
  (lane, other) = each((Lane.far, Lane.near), (Lane.near, Lane.far))
  var rippled = first_picture([:take_tool(:blade)])
  rippled.obey(:press(point_on(rippled, grid.spot(100, 76))))
  rippled.obey(:point(point_on(rippled, grid.spot(200, 76))))
  expect rippled.road.gravel.on_blade > 0
  for pace in Pace.all {
    var world = copy rippled
    world.obey(:set_pace(pace))
    press_new_lane(edit world, lane)
    expect is_new(world, lane)
      and cells_of(world.road.gravel, other) == cells_of(rippled.road.gravel, other)
    expect world.road.traffic == rippled.road.traffic and world.pace == pace
    expect world.hand == rippled.hand and world.road.gravel.on_blade == rippled.road.gravel.on_blade
  }
}

test "a new road is level" {
  var world = small_world()
  world.obey(:press(vec2(0.5, 0.5)))
  world.obey(:new_road_or_lane)
  expect world.road.gravel == Gravel()
}
