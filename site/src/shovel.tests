import ./helpers/viewer { small_world }
import ./report { Report }
import ./world { World, arrange_gravel }

const middle = grid.spot(100, 70)

test "a bump stands where it's put, and its gravel comes from the shoulders" {
  var road = Gravel()
  heap(edit road, middle)
  expect has_enough_for_bump(road)
  expect (road.height(middle) - 0.26).abs() < 0.001
  expect road.height(grid.spot(100, 85)) > 0.05 and road.height(grid.spot(110, 70)) == 0

  added = road.ledger().road - Gravel().ledger().road
  expect added > 0 and Gravel().ledger().shoulders - road.ledger().shoulders == added
}

test "a pothole's gravel is spread thinly over the shoulders" {
  var road = Gravel()
  dig(edit road, middle)
  expect (road.height(middle) + 0.26).abs() < 0.001
  expect road.ledger().shoulders > Gravel().ledger().shoulders
  expect road.cells.all(cell => cell.height() < 0.03)
}

test "bumps can't be piled without limit, and a pothole stops at the bottom of the gravel" {
  var piled = Gravel(), dug = Gravel()
  for _ in 0..5 {
    heap(edit piled, middle)
    dig(edit dug, middle)
  }

  expect 0.41 < piled.height(middle) < 0.421
  expect dug.depth(middle) < shovelfuls
}

test "bare shoulders have nothing to build a bump with" {
  var road = Gravel()
  for row in 0..grid.rows {
    for column in 0..grid.columns {
      spot = grid.spot(column, row)
      if spot.is_on_shoulder() { road.move(spot, grid.spot(column, 20), level_depth) }
    }
  }

  expect not has_enough_for_bump(road)
  heap(edit road, middle)
  expect road.height(middle) == 0
}

// Covers most of the road in bumps, which takes all the gravel from the shoulders.
fn use_up_shoulders(edit world: World) {
  for k in 0..90 {
    world.obey(:press(vec2(F32(k % 17) / 20, 0.44 + F32(k / 17 % 3) * 0.134)))
  }

  world.obey(:release)
}

test "the notice that the shoulders are bare goes when the road is new" {
  var world = small_world()
  use_up_shoulders(edit world)
  expect Report.of(world).are_shoulders_bare

  world.obey(:new_road_or_lane)
  expect not Report.of(world).are_shoulders_bare
}

test "gravel that has slid back onto bare shoulders makes a whole bump" {
  var world = small_world()
  use_up_shoulders(edit world)
  world.advance(1)
  before = world.road.gravel.liters().shoulders
  expect before > 1000

  world.obey(:press(vec2(0.9, 0.574)))
  fetched = before - world.road.gravel.liters().shoulders
  expect 484 <= fetched <= 486 and not Report.of(world).are_shoulders_bare
}

// Some gravel in one row of the shoulders, which are counted from 0 to 23.
data Streak { row: ShoulderRow, start: grid.Column, length: grid.Column, depth: StreakDepth }
type ShoulderRow = Int where 0 <= it < 24
type StreakDepth = Int where 0 <= it <= 300_000

test "a bump is whole wherever the shoulders' gravel lies, and the notice says when it won't be" (
  streaks: List<Streak>,
  has_tried_before: Bool,
) {
  set_time_limit(120s)
  var world = small_world()
  world.obey(:press(vec2(0.2, 0.574)))
  whole = Gravel().ledger().shoulders - world.road.gravel.ledger().shoulders

  rows = List.filled_by(grid.rows, row => row).filter(row => grid.spot(0, row).is_on_shoulder())
  arrange_gravel(edit world, (edit road) => {
    for row in rows {
      for column in 0..grid.columns { road.scrape(grid.spot(column, row), 300_000) }
    }
  })

  if has_tried_before { world.obey(:press(vec2(0.5, 0.574))) }
  arrange_gravel(edit world, (edit road) => {
    for streak in streaks {
      for k in 0..streak.length {
        road.spread(grid.spot(streak.start + k, rows[streak.row]), streak.depth)
      }
    }
  })

  before = world.road.gravel.ledger().shoulders
  expect Report.of(world).are_shoulders_bare == (before < whole)

  world.obey(:press(vec2(0.8, 0.574)))
  expect before - world.road.gravel.ledger().shoulders == min(before, whole)
}
