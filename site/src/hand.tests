import ./helpers/gauges { cells_near }

fn holding(tool: Tool) -> Hand { Hand { tool } }

test "a tool does nothing until it's pressed, or after it's let go" {
  var hand = holding(each(Tool.bump, Tool.pothole, Tool.blade)), road = Gravel()
  hand.move_to(edit road, vec2(5, 7))
  hand.move_to(edit road, vec2(15, 7))
  expect road == Gravel()

  hand.press(edit road, vec2(15, 7))
  hand.move_to(edit road, vec2(16, 7))
  hand.release()
  worked = copy road
  hand.move_to(edit road, vec2(25, 7))
  expect road == worked and road != Gravel()
}

test "a dragged shovel leaves a row of separate bumps" {
  var hand = holding(:bump), road = Gravel()
  hand.press(edit road, vec2(10.05, 7.05))
  for k in 1..=10 { hand.move_to(edit road, vec2(10.05 + F32(k) * 0.5, 7.05)) }

  heights = [100, 112, 125, 137, 150].map(column => road.height(grid.spot(column, 70)).to_fixed(2))
  expect heights == ["0.26", "0.00", "0.26", "0.00", "0.26"]
}

test "a press in the sky or the desert moves no gravel" {
  var hand = holding(each(Tool.bump, Tool.pothole, Tool.blade)), road = Gravel()
  across = each(F32(-6), F32(19))
  hand.press(edit road, vec2(10, across))
  hand.move_to(edit road, vec2(20, across))
  expect road == Gravel()
}

test "the blade isn't dragged between one press and the next" {
  var hand = holding(:blade), road = Gravel()
  hand.press(edit road, vec2(5, 7))
  hand.release()
  hand.press(edit road, vec2(15, 7))
  hand.move_to(edit road, vec2(15, 7))
  expect road == Gravel()
}

// A new road, after the blade has been dragged over it in a single move of the pointer.
fn swiped(from: Vec2, to: Vec2) -> Gravel {
  var hand = holding(:blade), road = Gravel()
  hand.press(edit road, from)
  hand.move_to(edit road, to)
  road
}

const untouched = Gravel().at(grid.spot(0, 0))

fn is_graded(road: Gravel, column: Int, row: Int) -> Bool {
  road.at(grid.spot(column, row)) != untouched
}

test "a swipe of more than half the loop grades the road that it crossed, and not the rest" {
  road = swiped(vec2(5, 7), vec2(30, 7))
  expect [20, 180, 350].map(column => is_graded(road, column, 70)) == [false, true, false]
}

test "a swipe that ends in the desert grades the road as far as its edge" {
  expect is_graded(swiped(vec2(5, 7), vec2(15, 17)), 100, 120)
}

test "a swipe that starts in the sky grades nothing before it reaches the road" {
  road = swiped(vec2(5, -9), vec2(15, 1))
  expect [100, 145].map(column => is_graded(road, column, 5)) == [false, true]
}

// A place that a wide window shows, in whole meters. It may be in the sky or the desert.
data Place { along: Along, across: Across }
type Along = Int where -8 <= it <= 48
type Across = Int where -8 <= it <= 23

fn Place.middle(self) -> Vec2 { vec2(F32(@along), F32(@across)) + 0.05 }

test "the blade grades all along the pointer's line, and nowhere else" (from: Place, to: Place) {
  set_time_limit(120s)
  road = swiped(from.middle(), to.middle())

  line = List.filled_by(601, k => from.middle().mix(to.middle(), F32(k) / 600))
  path = line.map(at => (Int(grid.cell_at(at.x)), Int(grid.cell_at(at.y))))

  // The blade moves in whole cells, so it may be a cell or two from the line.
  for (column, row) in path {
    if 2 <= row < grid.rows - 2 and from != to {
      expect any right in -1..=1 { is_graded(road, column + right, row) }
    }
  }

  is_near = cells_near(path.filter(((_, row)) => -2 <= row < grid.rows + 2), 2)
  expect every index, cell in road.cells { is_near[index] or cell == untouched }
}

// Some moves of the pointer in one direction, which are each of this many millimeters.
data Stroke { is_right: Bool, moves: Moves, millimeters: Millimeters }
type Moves = Int where 1 <= it <= 60
type Millimeters = Int where 1 <= it <= 30_000

test "the hand faces the way of any stroke of 5 cm, in moves of any size" (strokes: [Stroke; 4]) {
  var hand = holding(:blade), road = Gravel(), along: F32 = 20
  hand.move_to(edit road, vec2(along, 7))
  for stroke in strokes {
    way: F32 = if stroke.is_right { 1 } else { -1 }
    for _ in 0..stroke.moves {
      along += way * F32(stroke.millimeters) / 1000
      hand.move_to(edit road, vec2(along, 7))
    }

    if stroke.moves * stroke.millimeters >= 50 { expect hand.heading == way }
  }
}

test "a hand that trembles doesn't turn the blade" {
  var hand = holding(:blade), road = Gravel()
  for k in 0..20 {
    hand.move_to(edit road, vec2(20 - F32(k % 2) * 0.03, 7))
    expect hand.heading == 1
  }
}
