// Helpers for tests that give a world its orders, as the page would.
import ./world { Order, World }

// The first picture, paused, after some more orders.
pub fn first_picture(orders: [Order]) -> World {
  var world = World()
  world.obey(:set_pace(:paused))
  for order in orders { world.obey(order) }
  world
}

// Runs the time-lapse for some seconds of road time.
pub fn lapse(edit world: World, seconds: Int, frames_a_second: Int = 60) {
  world.obey(:set_pace(:fast))
  for _ in 0..seconds * frames_a_second / 12 { world.advance(1 / F32(frames_a_second)) }
}
