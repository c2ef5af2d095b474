// When and where the pointer and the keys work a tool, on the picture and over its edges.
import ./camera { Framing }
import ./gravel { Cell }
import ./helpers/gauges { cells_near }
import ./helpers/hands { holding, move_over, press_at }
import ./helpers/viewer { Picture, beside_record, cell_under, new_road_in, small_world }
import ./survey
import ./world { World }

test "a tool does nothing until it's pressed, or after it's let go" {
  var hand = holding(each(Tool.bump, Tool.pothole, Tool.blade)), road = Gravel()
  move_over(edit hand, edit road, vec2(5, 7))
  move_over(edit hand, edit road, vec2(15, 7))
  expect road == Gravel()

  press_at(edit hand, edit road, vec2(15, 7))
  move_over(edit hand, edit road, vec2(16, 7))
  hand.release()
  worked = copy road
  move_over(edit hand, edit road, vec2(25, 7))
  expect road == worked and road != Gravel()
}

test "a dragged shovel leaves a row of separate bumps" {
  var hand = holding(:bump), road = Gravel()
  press_at(edit hand, edit road, vec2(10.05, 7.05))
  for k in 1..=10 {
    move_over(edit hand, edit road, vec2(10.05 + F32(k) * 0.5, 7.05))
  }

  heights = [100, 112, 125, 137, 150].map(column => road.height(grid.spot(column, 70)).to_fixed(2))
  expect heights == ["0.26", "0.00", "0.26", "0.00", "0.26"]
}

test "a press in the sky or the desert moves no gravel" {
  var hand = holding(each(Tool.bump, Tool.pothole, Tool.blade)), road = Gravel()
  across = each(F32(-6), F32(19))
  press_at(edit hand, edit road, vec2(10, across))
  move_over(edit hand, edit road, vec2(20, across))
  expect road == Gravel()
}

test "the blade isn't dragged between one press and the next" {
  var hand = holding(:blade), road = Gravel()
  press_at(edit hand, edit road, vec2(5, 7))
  hand.release()
  press_at(edit hand, edit road, vec2(15, 7))
  move_over(edit hand, edit road, vec2(15, 7))
  expect road == Gravel()
}

// Some moves of the pointer in one direction, which are each of this many millimeters.
data Stroke { is_right: Bool, moves: Moves, millimeters: Millimeters }
type Moves = Int where 1 <= it <= 60
type Millimeters = Int where 1 <= it <= 30_000

test "the hand faces the way of any stroke of 5 cm, in moves of any size" (strokes: [Stroke; 4]) {
  var hand = holding(:blade), road = Gravel(), along: F32 = 20
  move_over(edit hand, edit road, vec2(along, 7))
  for stroke in strokes {
    way: F32 = if stroke.is_right { 1 } else { -1 }
    for _ in 0..stroke.moves {
      along += way * F32(stroke.millimeters) / 1000
      move_over(edit hand, edit road, vec2(along, 7))
    }

    if stroke.moves * stroke.millimeters >= 50 { expect hand.heading == way }
  }
}

test "a hand that trembles doesn't turn the blade" {
  var hand = holding(:blade), road = Gravel()
  for k in 0..20 {
    move_over(edit hand, edit road, vec2(20 - F32(k % 2) * 0.03, 7))
    expect hand.heading == 1
  }
}

test "a press in the middle of the picture puts a bump under it" {
  var world = small_world()
  world.obey(:press(vec2(0.5, 0.5)))

  // That's 4.3 meters down the picture, which is 5.4 across the road and so 0.9 to the right.
  expect world.road.gravel.height(grid.spot(209, 53)) > 0.25
}

test "the arrow keys move the hand half a meter at a time, and no farther than the picture's edge" {
  var world = small_world()
  for _ in 0..4 { world.obey(:nudge(vec2(-1, 0))) }
  world.obey(:press_here)
  world.obey(:release)
  expect world.road.gravel.height(grid.spot(189, 53)) > 0.25

  for _ in 0..99 { world.obey(:nudge(vec2(1, 1))) }
  expect world.hand.pointer == vec2(1, 1)
}

test "in an upright window, the arrow keys move the hand by less than a bump's length" {
  var world = small_world()
  world.reframe(Framing { aspect: 0.4 })
  start = place_under(world.view(), world.hand.pointer)
  world.obey(:nudge(vec2(1, 1)))

  // That's 0.8 meters each way in the picture, which is 1 across the road and so 0.38 along it.
  expect (place_under(world.view(), world.hand.pointer) - start - vec2(0.38, 1)).length() < 0.001
}

// A point on the picture, and one that may be off it, in hundredths of its width and its height.
type Inside = Int where 0 <= it <= 100
type Around = Int where -60 <= it <= 160

fn hundredths(x: Int, y: Int) -> Vec2 { vec2(F32(x), F32(y)) / 100 }

// The points along a line, less than a cell apart.
fn points_between(world: World, from: Vec2, to: Vec2) -> List<Vec2> {
  count = (((to - from) * world.view().size).length() * 20).to_int_clamped()
  List.filled_by(count, k => from + (to - from) * (F32(k + 1) / F32(count)))
}

fn is_inside(point: Vec2, margin: Vec2) -> Bool {
  margin.x <= point.x <= 1 - margin.x and margin.y <= point.y <= 1 - margin.y
}

test "a tool works only where the pointer has been on the picture, and the blade all along there" (
  picture: Picture,
  tool: Tool,
  is_riding: Bool,
  start: (Inside, Inside),
  stops: [(Around, Around); 3],
) {
  set_time_limit(8m)
  var world = small_world()
  world.reframe(picture.framing())
  world.obey(:set_pace(:paused))
  world.obey(:take_tool(tool))

  // On a ride, the road runs off the picture's top and bottom too.
  if is_riding { world.obey(:toggle_ride) }
  world.advance(5)
  var path = [hundredths(start.0, start.1)].list()
  world.obey(:press(path[0]))
  for (x, y) in stops {
    if tool == :blade {
      path += points_between(world, world.hand.pointer, hundredths(x, y))
    } else {
      path.push(hundredths(x, y))
    }

    world.obey(:point(hundredths(x, y)))
    world.advance(0.05)
  }

  // A tool moves in whole cells, so it may be a cell or two from the pointer's line.
  (road, cell_size) = (world.road.gravel, vec2(0.1, 0.1) / world.view().size)
  for point in path.filter(point => is_inside(point, cell_size * 3)) {
    (column, row) = cell_under(world, point)
    if tool == :blade and path.size > 9 and 2 <= row < 150 {
      expect any right in -1..=1 { road.at(grid.spot(column + right, row)).packing == 25 }
    }
  }

  on_picture = path.filter(point => is_inside(point, cell_size * -0.5))
  reach = if tool == :blade { 2 } else { 9 }
  is_near = cells_near(on_picture.map(point => cell_under(world, point)), reach)

  // A shovel fetches gravel from all along the shoulders, or throws it there.
  expect every index, cell in road.cells {
    is_near[index]
      or cell == Cell { depth: 300_000, packing: 60 }
      or (tool != :blade and grid.spot(0, index / grid.columns).is_on_shoulder())
  }
}

// The cell that's drawn at a pixel of the picture beside the record.
fn spot_at(world: World, x: F32, y: F32) -> Spot {
  (column, row) = cell_under(world, vec2(x / 870, y / 720))
  grid.spot(column, row)
}

fn is_graded(world: World, x: F32, y: F32) -> Bool {
  world.road.gravel.at(spot_at(world, x, y)).packing == 25
}

test "a blade that overshoots onto the record grades to the picture's edge, and no farther" {
  set_time_limit(120s)
  var world = new_road_in(beside_record)
  for x in 40..=340 by 60 { beside_record.drag(edit world, [vec2(F32(x), 440)], 1) }
  before = copy world.road.gravel
  ripples = survey.measure(before, :near) else panic("the bumps read as none")
  expect ripples.height.to_fixed(2) == "0.17" and ripples.spacing.to_fixed(2) == "2.76"

  world.obey(:take_tool(:blade))
  beside_record.drag(edit world, [vec2(700, 440), vec2(1250, 440)], each(1, 7, 550))
  expect every x in 704..870 { is_graded(world, F32(x), 440) }
  expect every index, cell in before.cells {
    cell.depth <= 300_000 or world.road.gravel.cells[index] == cell
  }

  expect survey.measure(world.road.gravel, :near) == ripples
}

test "a shovel that overshoots onto the record leaves one bump" {
  set_time_limit(120s)
  var world = new_road_in(beside_record)
  beside_record.drag(edit world, [vec2(850, 400), vec2(1250, 400)], each(1, 40))
  expect world.road.gravel.liters().road == 154_085
}

test "a blade that goes out and comes back grades two strips, and not the edge between them" {
  set_time_limit(120s)
  var world = new_road_in(beside_record)
  world.obey(:take_tool(:blade))
  path = [vec2(700, 440), vec2(1000, 440), vec2(1000, 300), vec2(800, 300)]
  beside_record.drag(edit world, path, each(1, 50))
  expect every x in 704..868 { is_graded(world, F32(x), 440) }
  expect every x in 804..868 { is_graded(world, F32(x), 300) }

  // The blade reaches 39 pixels up and down.
  for row in spot_at(world, 0, 342).row..=spot_at(world, 0, 398).row {
    expect every column in 0..grid.columns {
      world.road.gravel.at(grid.spot(column, row)) == Cell { depth: 300_000, packing: 60 }
    }
  }
}
