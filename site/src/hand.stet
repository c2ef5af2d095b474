// The viewer's hand: all the rules by which the pointer, or the keys, work a tool on the road.
//
// A point runs from (0, 0) to (1, 1) across the picture, and a pointer that's held may go beyond
// it. A place is on level ground, in meters, and the `view` says which place is under a point. The
// hand moves in three cases: the pointer is pressed, the pointer moves, or the picture does.
import shading { Camera2d, Vec2, vec2 }
import ./blade { Position }
import ./camera
import ./gravel { Gravel }
import ./grid { Spot }
import ./shovel

pub type Tool = bump | pothole | blade

// A dragged shovel works again each time that it has gone this far.
const shovel_stride: F32 = 2.2

// The hand turns round once it has gone this far backward, so that a tremble doesn't turn it.
const turning_distance: F32 = 0.04

// An arrow key moves the pointer by this share of the picture's shorter side.
const nudge_share: F32 = 0.02

// `heading` is 1 if the hand last moved to the right, and -1 if to the left.
pub type Hand {
  pub tool: Tool = :bump,
  pub readonly pointer: Vec2 = vec2(0.5, 0.5),
  pub readonly place: Vec2? = none,
  pub readonly is_pressed: Bool = false,
  pub readonly heading: F32 = 1,
  last_shoveled: Vec2 = Vec2.zero(),
  gone_backward: F32 = 0,
}
  // While the pointer is off the picture, the hand is nowhere on the road.
  claim if is_beyond_an_edge(@pointer, @pointer) { @place is none }

// Both points are off the picture, on the same side of it.
pub spec fn is_beyond_an_edge(one: Vec2, other: Vec2) -> Bool {
  (one.x < 0 and other.x < 0)
    or (one.x > 1 and other.x > 1)
    or (one.y < 0 and other.y < 0)
    or (one.y > 1 and other.y > 1)
}

pub fn Hand.new() -> Hand { Hand {} }

// A finger that lands somewhere new hasn't dragged the blade on its way there.
pub fn Hand.press(edit self, edit gravel: Gravel, view: Camera2d, point: Vec2) {
  claim if is_beyond_an_edge(point, point) { identical(gravel, old gravel) }

  @put_at(view, point)
  place = @place else return
  @is_pressed = true
  @shovel(edit gravel, place)
}

pub fn Hand.release(edit self) { @is_pressed = false }

pub fn Hand.leave(edit self) { (@place, @is_pressed) = (none, false) }

// Only the part of the pointer's line that's on the picture counts. The line may come in over one
// edge and go out over another, and a tool that's held stays pressed while it's outside.
pub fn Hand.move_to(edit self, edit gravel: Gravel, view: Camera2d, point: Vec2) {
  part = part_on_picture(@pointer, point)
  from = if is_on_picture(@pointer) { @place } else { part.map(ends => place_under(view, ends.0)) }
  @put_at(view, point)

  // A blade grades as far as the edge, but a shovel does nothing there, since half of its work
  // would show at the loop's other end.
  if @place is some(place) {
    @drag(edit gravel, from else place, place)
  } else if @tool == :blade and part is some((_, end)) {
    edge = place_under(view, end)
    @drag(edit gravel, from else edge, edge)
  }
}

// Keeps the hand under the pointer on each frame, in case the picture has moved. A ride drags the
// tool along, but the glide back from one and a change of the picture's shape do no work.
pub fn Hand.keep_under_pointer(edit self, edit gravel: Gravel, view: Camera2d, is_riding: Bool) {
  claim if not is_riding or is_beyond_an_edge(@pointer, @pointer) { identical(gravel, old gravel) }

  from = @place else return
  place = place_under(view, @pointer)
  @place = place
  if is_riding {
    // The camera jumps by a lap where the loop closes, and that isn't a drag.
    laps = ((place.x - from.x) / grid.length).round()
    @drag(edit gravel, from + vec2(laps * grid.length, 0), place)
  } else {
    @last_shoveled += place - from
  }
}

// Where an arrow key takes the pointer, in a picture whose width over its height is `aspect`.
pub fn Hand.nudged(self, direction: Vec2, aspect: F32) -> Vec2 {
  shorter_side = vec2(min(1 / aspect, 1), min(aspect, 1))
  (@pointer + direction * shorter_side * nudge_share).map(shading.saturate)
}

fn Hand.put_at(edit self, view: Camera2d, point: Vec2) {
  @pointer = point
  @place = if is_on_picture(point) { place_under(view, point) } else { none }
}

// Turns the hand the way that it went, and works its tool on the way if that's held down.
fn Hand.drag(edit self, edit gravel: Gravel, from: Vec2, to: Vec2) {
  @steer(to.x - from.x)
  if not @is_pressed { return }

  if @tool == :blade {
    blade.drag(edit gravel, position_of(from), position_of(to))
  } else if offset(@last_shoveled, to).length() > shovel_stride {
    @shovel(edit gravel, to)
  }
}

fn Hand.steer(edit self, right: F32) {
  @gone_backward = max(@gone_backward - right * @heading, 0)
  if @gone_backward > turning_distance { (@heading, @gone_backward) = (-@heading, 0) }
}

fn Hand.shovel(edit self, edit gravel: Gravel, place: Vec2) {
  @last_shoveled = place
  if not is_on_gravel(place) { return }
  match @tool {
    :bump => shovel.heap(edit gravel, spot_under(place))
    :pothole => shovel.dig(edit gravel, spot_under(place))
    :blade => {}
  }
}

pub fn is_on_gravel(place: Vec2) -> Bool { 0 <= place.y < grid.width }

fn spot_under(place: Vec2) -> Spot { grid.spot(grid.cell_at(place.x), grid.cell_at(place.y)) }

fn position_of(place: Vec2) -> Position {
  Position { column: grid.cell_at(place.x), row: grid.cell_at(place.y) }
}

fn offset(from: Vec2, to: Vec2) -> Vec2 { vec2(grid.shortest_way(from.x, to.x), to.y - from.y) }

fn place_under(view: Camera2d, point: Vec2) -> Vec2 {
  camera.place_at_height(view.top_left + point * view.size, 0).xy()
}

fn is_on_picture(point: Vec2) -> Bool { 0 <= point.x <= 1 and 0 <= point.y <= 1 }

// Where a line's part that's on the picture begins and ends, if it has one.
fn part_on_picture(from: Vec2, to: Vec2) -> (Vec2, Vec2)? {
  (across, down) = (try shares_inside(from.x, to.x), try shares_inside(from.y, to.y))
  (first, last) = (max(across.0, down.0), min(across.1, down.1))
  if first > last { none } else { (from.mix(to, first), from.mix(to, last)) }
}

// The shares of the way from one number to another at which it comes between 0 and 1, and leaves.
fn shares_inside(from: F32, to: F32) -> (F32, F32)? {
  if (from < 0 and to < 0) or (from > 1 and to > 1) { return none }
  if from == to { return (0, 1) }
  ((shading.saturate(from) - from) / (to - from), (shading.saturate(to) - from) / (to - from))
}

expect part_on_picture(vec2(-1, 0), vec2(3, 1)) == (vec2(0, 0.25), vec2(1, 0.5))
expect part_on_picture(vec2(0.5, -1), vec2(2, 0.5)) is none
