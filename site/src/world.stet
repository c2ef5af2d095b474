// Everything that changes as the viewer watches. None of it is kept on the GPU, so nothing is lost
// if the browser takes that away.
import shading { Camera2d, Vec2 }
import ./camera { Camera }
import ./grid
import ./hand { Hand, Tool }
import ./road { Road }
import ./shovel

const starting_cars = 8

// What the viewer can ask for. A point runs from (0, 0) to (1, 1) across the window.
pub type Order = take_tool(Tool) | press(Vec2) | point(Vec2) | release | leave

// `aspect` is the window's width over its height.
pub type World {
  pub readonly road: Road,
  pub readonly hand: Hand,
  pub aspect: F32 = 1.6,
  pub readonly time: F32 = 0,
}

// The traffic has a head start over a few bumps, so that the first picture shows ripples spreading.
pub fn World.new() -> World {
  var world = World { road: Road(), hand: Hand() }
  for _ in 0..starting_cars { world.road.traffic.add(:car) }
  for (column, row) in [(60, 98), (90, 122), (330, 52), (300, 28)] {
    _ = shovel.heap(edit world.road.gravel, grid.spot(column, row))
  }

  world.road.run(40)
  world
}

pub fn World.view(self) -> Camera2d { Camera.overview(@aspect).view(@aspect) }

pub fn World.obey(edit self, order: Order) {
  match order {
    :take_tool(tool) => @hand.tool = tool
    :press(point) => @hand.press(edit @road.gravel, @place_under(point))
    :point(point) => @hand.move_to(edit @road.gravel, @place_under(point))
    :release => @hand.release()
    :leave => @hand.leave()
  }
}

fn World.place_under(self, point: Vec2) -> Vec2 {
  view = @view()
  camera.place_at_height(view.top_left + point * view.size, 0).xy()
}

// Moves on by the time since the last frame, in steps that are short enough for the springs.
pub fn World.advance(edit self, seconds: F32) {
  @time += seconds
  steps = (seconds / road.longest_step).ceil()
  for _ in 0..steps.to_int_clamped() { @road.step(seconds / steps) }
}
