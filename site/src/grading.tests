// Grading a whole lane, however it lies.
import math { tau }
import shading { sin, vec2 }
import ./blade { Position }
import ./gravel { Gravel }
import ./grid { Column }
import ./helpers/gauges { cells_of, ripples_in }
import ./survey
import ./world { World }
import ./helpers/viewer { first_picture, lapse, laptop, new_road_in }

fn drag_across(edit world: World, heights: [F32]) {
  for y in heights { laptop.drag(edit world, [vec2(0, y), vec2(1279, y)], 128) }
}

fn grade_near_lane(edit world: World, rounds: Int) {
  world.obey(:set_pace(:paused))
  world.obey(:take_tool(:blade))
  for _ in 0..rounds { drag_across(edit world, [420, 460, 500]) }
}

test "two rounds of the blade smooth a lane that potholes have left low" {
  set_time_limit(4m)
  var world = new_road_in(laptop)
  world.obey(:take_tool(:pothole))
  drag_across(edit world, [430, 490, 460])
  lapse(edit world, 301)
  expect 0.12 < ripples_in(world.road.gravel, :near).height < 0.18

  grade_near_lane(edit world, 2)
  expect survey.measure(world.road.gravel, :near) is none

  grade_near_lane(edit world, 3)
  liters = world.road.gravel.liters()
  expect survey.measure(world.road.gravel, :near) is none and liters.blade < 1000
  expect liters.road + liters.shoulders + liters.blade == 182_400
}

test "two rounds smooth a lane that four hours at 36 km/h have worn, and it ripples again" {
  set_time_limit(20m)
  var world = first_picture([:set_speed(36)])
  world.reframe(laptop.framing())
  lapse(edit world, 4 * 3600, frames_a_second: 1)
  expect 0.26 < ripples_in(world.road.gravel, :near).height < 0.3

  grade_near_lane(edit world, 2)
  expect survey.measure(world.road.gravel, :near) is none

  lapse(edit world, 60)
  expect survey.measure(world.road.gravel, :near) is not none
}

// A near lane that lies at one depth up to a column and at another beyond it, with ripples all
// along. Depths and heights are in centimeters, and ripples are shaped as waves or as steps.
data Wear {
  depths: (Centimeters, Centimeters),
  change_at: Column,
  height: RippleHeight,
  spacing: Spacing,
  is_stepped: Bool,
  is_slanted: Bool,
}

type Centimeters = Int where 0 <= it <= 45
type RippleHeight = Int where 8 <= it <= 40
type Spacing = Int where 4 <= it <= 39
type Liters = Int where 0 <= it <= 3000

fn Wear.depth_at(self, column: Int, row: Int) -> Size {
  wave = sin((F32(column + if @is_slanted { row / 2 } else { 0 }) + 0.25) * tau / F32(@spacing))
  rise = (if not @is_stepped { wave } else if wave > 0 { 1 } else { -1 }) * F32(@height) / 2
  middle = if column < @change_at { @depths.0 } else { @depths.1 }
  max(((F32(middle) + rise) * 10_000).to_int_clamped(), 0)
}

// The far side of the road gives or takes the difference, out of the blade's reach.
fn Wear.road(self, on_blade: Liters) -> Gravel {
  var road = Gravel()
  for row in 76..140 {
    for column in 0..grid.columns {
      (spot, store) = (grid.spot(column, row), grid.spot(column, row - 76))
      road.move(spot, store, road.depth(spot))
      road.move(store, spot, min(@depth_at(column, row), 580_000))
      road.scrape(store, on_blade * 100_000 / (64 * grid.columns))
    }
  }

  road
}

// Two lines cover the near lane. Each is graded once round the loop, in strokes of this length.
data Round { start: Column, stroke: StrokeLength, is_leftward: (Bool, Bool) }
type StrokeLength = Int where 40 <= it <= 400

fn Round.grade(self, edit road: Gravel) {
  for (row, is_leftward) in [(98, @is_leftward.0), (117, @is_leftward.1)] {
    for left in @start..@start + grid.columns by @stroke {
      ends = [Position { column: left, row }, Position { column: left + @stroke + 1, row }]
      [from, to] = (if is_leftward { ends.reversed() } else { ends.list() }) else panic("two ends")
      blade.drag(edit road, from, to)
    }
  }
}

test "two rounds leave any rippled lane smooth and loose, and so does a third" (
  wear: Wear,
  on_blade: Liters,
  rounds: [Round; 3],
) {
  set_time_limit(8m)
  var road = wear.road(on_blade)
  expect survey.measure(road, :near) is not none

  for round in rounds[..2] { round.grade(edit road) }
  expect survey.measure(road, :near) is none
  expect cells_of(road, :near).all(cell => cell.packing <= 25)

  rounds[2].grade(edit road)
  expect survey.measure(road, :near) is none
}

test "more strokes don't dig a smooth lane ever deeper, however low it lies" {
  set_time_limit(120s)
  (depth, columns) = (each(5, 20, 29, 30), each(30, 400))
  var road = Gravel()
  for row in 76..140 {
    for column in 0..grid.columns {
      road.move(grid.spot(column, row), grid.spot(column, row - 76), (30 - depth) * 10_000)
    }
  }

  for _ in 0..20 {
    blade.drag(edit road, Position { column: 0, row: 108 }, Position { column: columns, row: 108 })
  }

  expect cells_of(road, :near).all(cell => cell.depth >= min(depth * 10_000, 285_000))
  expect road.liters().blade <= 450
}
