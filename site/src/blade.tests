// What the blade does to the gravel: in one stroke, along the pointer's line, and over a whole
// lane.
import math { tau }
import shading { Vec2, sin, vec2 }
import ./grid { Column }
import ./helpers/gauges { cells_near, cells_of, ripples_in, roughness }
import ./helpers/hands { holding, move_over, press_at }
import ./helpers/viewer { first_picture, lapse, laptop, new_road_in }
import ./shovel
import ./survey
import ./world { World }

fn at(column: Line) -> Position { Position { column, row: 70 } }

test "the blade cuts down a bump and fills a pothole, and leaves other rows alone" {
  var road = Gravel()
  shovel.heap(edit road, grid.spot(200, 70))
  shovel.dig(edit road, grid.spot(230, 70))
  shovel.heap(edit road, grid.spot(215, 116))
  drag(edit road, at(100), at(260))

  expect roughness(road, 70, 190) < 0.025
  expect roughness(road, 116, 190) > 0.25
  expect road.at(grid.spot(200, 70)).packing == graded_packing
}

test "what the blade takes from the road stays on it" {
  var road = Gravel()
  drag(edit road, at(100), at(101))
  expect road.on_blade == 45 * 15_000
  expect road.ledger().road == Gravel().ledger().road - 45 * 15_000
}

test "the blade's load stops growing, however far it's dragged" {
  var road = Gravel()
  for lap in 0..12 { drag(edit road, at(lap * 100), at(lap * 100 + 100)) }

  expect 0 < road.on_blade <= empty_cut * grains_per_rise
}

test "a drag past the end of the loop goes on at its start" {
  var road = Gravel()
  drag(edit road, at(395), at(405))
  expect road.height(grid.spot(0, 70)) < 0 and road.height(grid.spot(200, 70)) == 0
}

test "a blade that's held still does nothing" {
  var road = Gravel()
  drag(edit road, at(5), at(5))
  expect road == Gravel()
}

// A new road, after the blade has been dragged over it in a single move of the pointer.
fn swiped(from: Vec2, to: Vec2) -> Gravel {
  var hand = holding(:blade), road = Gravel()
  press_at(edit hand, edit road, from)
  move_over(edit hand, edit road, to)
  road
}

const untouched = Gravel().at(grid.spot(0, 0))

fn is_graded(road: Gravel, column: Int, row: Int) -> Bool {
  road.at(grid.spot(column, row)) != untouched
}

test "a swipe of more than half the loop grades the road that it crossed, and not the rest" {
  road = swiped(vec2(5, 7), vec2(30, 7))
  expect [20, 180, 350].map(column => is_graded(road, column, 70)) == [false, true, false]
}

test "a swipe that ends in the desert grades the road as far as its edge" {
  expect is_graded(swiped(vec2(5, 7), vec2(15, 17)), 100, 120)
}

test "a swipe that starts in the sky grades nothing before it reaches the road" {
  road = swiped(vec2(5, -9), vec2(15, 1))
  expect [100, 145].map(column => is_graded(road, column, 5)) == [false, true]
}

// A place that a wide window shows, in whole meters. It may be in the sky or the desert.
data Place { along: Along, across: Across }
type Along = Int where -8 <= it <= 48
type Across = Int where -8 <= it <= 23

fn Place.middle(self) -> Vec2 { vec2(F32(@along), F32(@across)) + 0.05 }

test "the blade grades all along the pointer's line, and nowhere else" (from: Place, to: Place) {
  set_time_limit(120s)
  road = swiped(from.middle(), to.middle())

  line = List.filled_by(601, k => from.middle().mix(to.middle(), F32(k) / 600))
  path = line.map(at => (Int(grid.cell_at(at.x)), Int(grid.cell_at(at.y))))

  // The blade moves in whole cells, so it may be a cell or two from the line.
  for (column, row) in path {
    if 2 <= row < grid.rows - 2 and from != to {
      expect any right in -1..=1 { is_graded(road, column + right, row) }
    }
  }

  is_near = cells_near(path.filter(((_, row)) => -2 <= row < grid.rows + 2), 2)
  expect every index, cell in road.cells { is_near[index] or cell == untouched }
}

fn drag_across(edit world: World, heights: [F32]) {
  for y in heights { laptop.drag(edit world, [vec2(0, y), vec2(1279, y)], 128) }
}

fn grade_near_lane(edit world: World, rounds: Int) {
  world.obey(:set_pace(:paused))
  world.obey(:take_tool(:blade))
  for _ in 0..rounds { drag_across(edit world, [420, 460, 500]) }
}

test "two rounds of the blade smooth a lane that potholes have left low" {
  set_time_limit(4m)
  var world = new_road_in(laptop)
  world.obey(:take_tool(:pothole))
  drag_across(edit world, [430, 490, 460])
  lapse(edit world, 301)
  expect 0.12 < ripples_in(world.road.gravel, :near).height < 0.18

  grade_near_lane(edit world, 2)
  expect survey.measure(world.road.gravel, :near) is none

  grade_near_lane(edit world, 3)
  liters = world.road.gravel.liters()
  expect survey.measure(world.road.gravel, :near) is none and liters.blade < 1000
  expect liters.road + liters.shoulders + liters.blade == 182_400
}

test "two rounds smooth a lane that four hours at 36 km/h have worn, and it ripples again" {
  set_time_limit(20m)
  var world = first_picture([:set_speed(36)])
  world.reframe(laptop.framing())
  lapse(edit world, 4 * 3600, frames_a_second: 1)
  expect 0.26 < ripples_in(world.road.gravel, :near).height < 0.3

  grade_near_lane(edit world, 2)
  expect survey.measure(world.road.gravel, :near) is none

  lapse(edit world, 60)
  expect survey.measure(world.road.gravel, :near) is not none
}

// A near lane that lies at one depth up to a column and at another beyond it, with ripples all
// along. Depths and heights are in centimeters, and ripples are shaped as waves or as steps.
data Wear {
  depths: (Centimeters, Centimeters),
  change_at: Column,
  height: RippleHeight,
  spacing: Spacing,
  is_stepped: Bool,
  is_slanted: Bool,
}

type Centimeters = Int where 0 <= it <= 45
type RippleHeight = Int where 8 <= it <= 40
type Spacing = Int where 4 <= it <= 39
type Liters = Int where 0 <= it <= 3000

fn Wear.depth_at(self, column: Int, row: Int) -> Size {
  wave = sin((F32(column + if @is_slanted { row / 2 } else { 0 }) + 0.25) * tau / F32(@spacing))
  rise = (if not @is_stepped { wave } else if wave > 0 { 1 } else { -1 }) * F32(@height) / 2
  middle = if column < @change_at { @depths.0 } else { @depths.1 }
  max(((F32(middle) + rise) * 10_000).to_int_clamped(), 0)
}

// The far side of the road gives or takes the difference, out of the blade's reach.
fn Wear.road(self, on_blade: Liters) -> Gravel {
  var road = Gravel()
  for row in 76..140 {
    for column in 0..grid.columns {
      (spot, store) = (grid.spot(column, row), grid.spot(column, row - 76))
      road.move(spot, store, road.depth(spot))
      road.move(store, spot, min(@depth_at(column, row), 580_000))
      road.scrape(store, on_blade * 100_000 / (64 * grid.columns))
    }
  }

  road
}

// Two lines cover the near lane. Each is graded once round the loop, in strokes of this length.
data Round { start: Column, stroke: StrokeLength, is_leftward: (Bool, Bool) }
type StrokeLength = Int where 40 <= it <= 400

fn Round.grade(self, edit road: Gravel) {
  for (row, is_leftward) in [(98, @is_leftward.0), (117, @is_leftward.1)] {
    for left in @start..@start + grid.columns by @stroke {
      ends = [Position { column: left, row }, Position { column: left + @stroke + 1, row }]
      [from, to] = (if is_leftward { ends.reversed() } else { ends.list() }) else panic("two ends")
      drag(edit road, from, to)
    }
  }
}

test "two rounds leave any rippled lane smooth and loose, and so does a third" (
  wear: Wear,
  on_blade: Liters,
  rounds: [Round; 3],
) {
  set_time_limit(8m)
  var road = wear.road(on_blade)
  expect survey.measure(road, :near) is not none

  for round in rounds[..2] { round.grade(edit road) }
  expect survey.measure(road, :near) is none
  expect cells_of(road, :near).all(cell => cell.packing <= 25)

  rounds[2].grade(edit road)
  expect survey.measure(road, :near) is none
}

test "more strokes don't dig a smooth lane ever deeper, however low it lies" {
  set_time_limit(120s)
  (depth, columns) = (each(5, 20, 29, 30), each(30, 400))
  var road = Gravel()
  for row in 76..140 {
    for column in 0..grid.columns {
      road.move(grid.spot(column, row), grid.spot(column, row - 76), (30 - depth) * 10_000)
    }
  }

  for _ in 0..20 {
    drag(edit road, Position { column: 0, row: 108 }, Position { column: columns, row: 108 })
  }

  expect cells_of(road, :near).all(cell => cell.depth >= min(depth * 10_000, 285_000))
  expect road.liters().blade <= 450
}
