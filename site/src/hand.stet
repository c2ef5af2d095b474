// The viewer's hand, and the tool that's in it. Places are on level ground, in meters.
import shading { Vec2, vec2 }
import ./blade { Position }
import ./gravel { Gravel }
import ./grid { Spot }
import ./shovel

pub type Tool = bump | pothole | blade

// A dragged shovel works again each time that it has gone this far.
const shovel_stride: F32 = 2.2

// The hand turns round once it has gone this far backward, so that a tremble doesn't turn it.
const turning_distance: F32 = 0.04

// `heading` is 1 if the hand last moved to the right, and -1 if to the left.
pub type Hand {
  pub tool: Tool = :bump,
  pub readonly place: Vec2? = none,
  pub readonly is_pressed: Bool = false,
  pub readonly heading: F32 = 1,
  last_shoveled: Vec2 = Vec2.zero(),
  gone_backward: F32 = 0,
}

pub fn Hand.new() -> Hand { Hand {} }

// A finger that lands somewhere new hasn't dragged the blade on its way there.
pub fn Hand.press(edit self, edit gravel: Gravel, place: Vec2) {
  (@place, @is_pressed) = (place, true)
  @shovel(edit gravel, place)
}

pub fn Hand.release(edit self) { @is_pressed = false }

pub fn Hand.leave(edit self) { (@place, @is_pressed) = (none, false) }

pub fn Hand.move_to(edit self, edit gravel: Gravel, place: Vec2) {
  from = @place else place
  @place = place
  @steer(place.x - from.x)
  if not @is_pressed { return }

  if @tool == :blade {
    blade.drag(edit gravel, position_of(from), position_of(place))
  } else if offset(@last_shoveled, place).length() > shovel_stride {
    @shovel(edit gravel, place)
  }
}

// The hand comes onto the picture here, so a blade that's held goes on from this place.
pub fn Hand.come_in_at(edit self, edge: Vec2) { @place = edge }

// The hand goes off the picture, and stays pressed. A blade grades as far as the edge, but a shovel
// does nothing there, since half of its work would show at the loop's other end.
pub fn Hand.go_out_at(edit self, edit gravel: Gravel, edge: Vec2?) {
  if @tool == :blade and edge is some(place) { @move_to(edit gravel, place) }
  @place = none
}

// On a ride, the road slides under a pointer that's held still, and that drags the tool. The camera
// jumps by a lap where the loop closes, and that isn't a drag.
pub fn Hand.drift_to(edit self, edit gravel: Gravel, place: Vec2) {
  from = @place else return
  laps = ((place.x - from.x) / grid.length).round()
  @place = from + vec2(laps * grid.length, 0)
  @move_to(edit gravel, place)
}

// As the picture glides back from a ride, the hand stays under the pointer and does no work.
pub fn Hand.glide_to(edit self, place: Vec2) {
  from = @place else return
  @last_shoveled += place - from
  @place = place
}

fn Hand.steer(edit self, right: F32) {
  @gone_backward = max(@gone_backward - right * @heading, 0)
  if @gone_backward > turning_distance { (@heading, @gone_backward) = (-@heading, 0) }
}

fn Hand.shovel(edit self, edit gravel: Gravel, place: Vec2) {
  @last_shoveled = place
  if not is_on_gravel(place) { return }
  match @tool {
    :bump => shovel.heap(edit gravel, spot_under(place))
    :pothole => shovel.dig(edit gravel, spot_under(place))
    :blade => {}
  }
}

pub fn is_on_gravel(place: Vec2) -> Bool { 0 <= place.y < grid.width }

fn spot_under(place: Vec2) -> Spot { grid.spot(grid.cell_at(place.x), grid.cell_at(place.y)) }

fn position_of(place: Vec2) -> Position {
  Position { column: grid.cell_at(place.x), row: grid.cell_at(place.y) }
}

fn offset(from: Vec2, to: Vec2) -> Vec2 { vec2(grid.shortest_way(from.x, to.x), to.y - from.y) }
