// Everything that changes as the viewer watches. None of it is kept on the GPU, so nothing is lost
// if the browser takes that away.
import shading { Camera2d }
import ./camera { Camera }
import ./road { Road }

const starting_cars = 8

// `aspect` is the window's width over its height.
pub type World { pub road: Road, pub aspect: F32 = 1.6, pub readonly time: F32 = 0 }

// The traffic has a head start, so that the first picture already has ripples.
pub fn World.new() -> World {
  var world = World { road: Road() }
  for _ in 0..starting_cars { world.road.traffic.add(:car) }
  world.road.run(100)
  world
}

pub fn World.view(self) -> Camera2d { Camera.overview(@aspect).view(@aspect) }

// Moves on by the time since the last frame, in steps that are short enough for the springs.
pub fn World.advance(edit self, seconds: F32) {
  @time += seconds
  steps = (seconds / road.longest_step).ceil()
  for _ in 0..steps.to_int_clamped() { @road.step(seconds / steps) }
}
