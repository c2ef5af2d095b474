fn holding(tool: Tool) -> Hand { Hand { tool } }

test "a tool does nothing until it's pressed, or after it's let go" {
  var hand = holding(each(Tool.bump, Tool.pothole, Tool.blade)), road = Gravel()
  hand.move_to(edit road, vec2(5, 7))
  hand.move_to(edit road, vec2(15, 7))
  expect road == Gravel()

  hand.press(edit road, vec2(15, 7))
  hand.move_to(edit road, vec2(16, 7))
  hand.release()
  worked = copy road
  hand.move_to(edit road, vec2(25, 7))
  expect road == worked and road != Gravel()
}

test "a dragged shovel leaves a row of separate bumps" {
  var hand = holding(:bump), road = Gravel()
  hand.press(edit road, vec2(10.05, 7.05))
  for k in 1..=10 { hand.move_to(edit road, vec2(10.05 + F32(k) * 0.5, 7.05)) }

  heights = [100, 112, 125, 137, 150].map(column => road.height(grid.spot(column, 70)).to_fixed(2))
  expect heights == ["0.26", "0.00", "0.26", "0.00", "0.26"]
}

test "a press in the sky or the desert moves no gravel" {
  var hand = holding(each(Tool.bump, Tool.pothole, Tool.blade)), road = Gravel()
  across = each(F32(-6), F32(19))
  hand.press(edit road, vec2(10, across))
  hand.move_to(edit road, vec2(20, across))
  expect road == Gravel()
}

test "the blade isn't dragged between one press and the next" {
  var hand = holding(:blade), road = Gravel()
  hand.press(edit road, vec2(5, 7))
  hand.release()
  hand.press(edit road, vec2(15, 7))
  hand.move_to(edit road, vec2(15, 7))
  expect road == Gravel()
}

// Some moves of the pointer in one direction, which are each of this many millimeters.
data Stroke { is_right: Bool, moves: Moves, millimeters: Millimeters }
type Moves = Int where 1 <= it <= 60
type Millimeters = Int where 1 <= it <= 30_000

test "the hand faces the way of any stroke of 5 cm, in moves of any size" (strokes: [Stroke; 4]) {
  var hand = holding(:blade), road = Gravel(), along: F32 = 20
  hand.move_to(edit road, vec2(along, 7))
  for stroke in strokes {
    way: F32 = if stroke.is_right { 1 } else { -1 }
    for _ in 0..stroke.moves {
      along += way * F32(stroke.millimeters) / 1000
      hand.move_to(edit road, vec2(along, 7))
    }

    if stroke.moves * stroke.millimeters >= 50 { expect hand.heading == way }
  }
}

test "a hand that trembles doesn't turn the blade" {
  var hand = holding(:blade), road = Gravel()
  for k in 0..20 {
    hand.move_to(edit road, vec2(20 - F32(k % 2) * 0.03, 7))
    expect hand.heading == 1
  }
}
