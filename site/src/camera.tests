// The picture in windows of any shape, and as its shape changes.
import ./blade { Position }
import ./gravel { Gravel }
import ./grid { Spot }
import ./hand { Tool }
import ./helpers/viewer { Picture, point_around, point_on, small_world }
import ./report { Report }
import ./shovel
import ./world { World }

test "in any window, every cell shows in the clear, and each tool works on the one pointed at" (
  picture: Picture,
  spot: Spot,
  tool: Tool,
  has_ridden: Bool,
) {
  set_time_limit(120s)
  var world = small_world()
  world.reframe(picture.framing())
  world.obey(:set_pace(:paused))
  for _ in 0..if has_ridden { 2 } else { 0 } {
    world.obey(:toggle_ride)
    world.advance(5)
  }

  point = point_on(world, spot)
  expect 0 <= point.x <= 1.0001
  expect world.framing.clear_top < point.y < world.framing.clear_bottom

  world.obey(:take_tool(tool))
  var expected = Gravel()
  if tool == :blade {
    // The blade comes from the next cell toward the picture's middle.
    side = if point.x < 0.5 { 1 } else { -1 }
    world.obey(:press(point + vec2(F32(side) * grid.cell_meters / world.view().size.x, 0)))
    world.obey(:point(point))
    to = Position { column: spot.column, row: spot.row }
    blade.drag(edit expected, Position { ..to, column: spot.column + side }, to)
  } else {
    world.obey(:press(point))
    if tool == :bump { shovel.heap(edit expected, spot) } else { shovel.dig(edit expected, spot) }
  }

  expect world.road.gravel == expected
}

test "turning the phone while the blade is held down grades nothing" {
  var world = small_world()
  world.obey(:set_pace(:paused))
  world.reframe(Framing { aspect: 390.0 / 800.0 })
  world.obey(:take_tool(:blade))
  world.obey(:press(vec2(0.2, 0.54)))
  world.reframe(Framing { aspect: 844.0 / 390.0 })
  world.advance(0.05)
  expect world.road.gravel.on_blade == 0
}

test "no change of window moves any gravel, whichever tool is held, and nor do the moves after it" (
  tool: Tool,
  first: Picture,
  later: List<(Picture, i8, i8)>,
) {
  set_time_limit(120s)
  var world = small_world()
  world.obey(:set_pace(:paused))
  world.reframe(first.framing())
  world.obey(:take_tool(tool))
  world.obey(:press(point_on(world, grid.spot(50, 108))))
  before = copy world.road.gravel
  for (picture, x, y) in later {
    if picture.framing() == world.framing { continue }
    world.reframe(picture.framing())
    world.advance(0.05)
    world.obey(:point(point_around(x, y)))
  }

  expect world.road.gravel == before
}

test "looking over the first picture with the blade, and turning the phone, moves no gravel" {
  set_time_limit(120s)
  var world = World()
  before = copy world.road.gravel
  world.obey(:set_pace(:paused))
  world.obey(:take_tool(:blade))
  for (width, height) in [(390, 800), (844, 390), (390, 800)] {
    world.reframe(Picture { width, height, top: 60, bottom: 80 }.framing())
    for column in 0..grid.columns by 20 {
      world.obey(:point(point_on(world, grid.spot(column, 108))))
      world.advance(0.05)
    }
  }

  expect world.road.gravel == before and Report.of(world).liters.blade == 0
}
