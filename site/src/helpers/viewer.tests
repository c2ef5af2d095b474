// Helpers for tests that give a world its orders, as the page would.
import shading { Vec2, vec2, vec3 }
import ../camera { Framing }
import ../grid { Spot }
import ../hand { Tool }
import ../lanes { Choice, Lane, Speed }
import ../road { Road }
import ../vehicle { Kind }
import ../world { Order, World }

// The first picture, paused, after some more orders.
pub fn first_picture(orders: [Order]) -> World {
  var world = World()
  world.obey(:set_pace(:paused))
  for order in orders { world.obey(order) }
  world
}

// One car on a level road, which is much quicker to make than a world with a head start.
pub fn small_world() -> World {
  var road = Road()
  road.traffic.add(:car)
  World.on(road)
}

// The order lays just one lane unless both are chosen.
pub fn lay_new_road(edit world: World) {
  world.obey(:choose(:both))
  world.obey(:new_road_or_lane)
}

// Runs the time-lapse for some seconds of road time.
pub fn lapse(edit world: World, seconds: Int, frames_a_second: Int = 60) {
  world.obey(:set_pace(:fast))
  for _ in 0..seconds * frames_a_second / 12 { world.advance(1 / F32(frames_a_second)) }
}

// Where the middle of a cell is first drawn, going right from the picture's left edge.
pub fn point_on(world: World, spot: Spot) -> Vec2 {
  place = vec3(F32(spot.column) + 0.5, F32(spot.row) + 0.5, 0) * grid.cell_meters
  offset = camera.project(place) - world.view().top_left
  vec2(shading.modulo(offset.x, grid.length), offset.y) / world.view().size
}

// The column and the row that are drawn at a point of the picture.
pub fn cell_under(world: World, point: Vec2) -> (Int, Int) {
  view = world.view()
  place = camera.place_at_height(view.top_left + point * view.size, 0)
  (grid.cell_at(place.x), grid.cell_at(place.y))
}

// A picture's size, and how many pixels the words at its top and the controls at its bottom take.
pub data Picture { width: Pixels, height: Pixels, top: Taken, bottom: Taken }
pub type Pixels = Int where 360 <= it <= 4000
pub type Taken = Int where 0 <= it <= 150

pub const laptop = Picture { width: 1280, height: 720, top: 100, bottom: 127 }
pub const beside_record = Picture { width: 870, height: 720, top: 100, bottom: 127 }

// A new road with the first picture's cars, paused.
pub fn new_road_in(picture: Picture) -> World {
  var world = first_picture([:new_road_or_lane])
  world.reframe(picture.framing())
  world
}

pub fn Picture.framing(self) -> Framing {
  Framing {
    aspect: F32(@width) / F32(@height),
    clear_top: F32(@top) / F32(@height),
    clear_bottom: F32(@height - @bottom) / F32(@height),
  }
}

// Presses at the first of some pixels, goes to each of the others in this many moves, and lets go.
pub fn Picture.drag(self, edit world: World, pixels: [Vec2], moves: Int) {
  size = vec2(F32(@width), F32(@height))
  world.obey(:press(pixels[0] / size))
  for leg in 1..pixels.size {
    for move in 1..=moves {
      world.obey(:point(pixels[leg - 1].mix(pixels[leg], F32(move) / F32(moves)) / size))
    }
  }

  world.obey(:release)
}

// A point that may be well off the picture.
pub fn point_around(x: i8, y: i8) -> Vec2 { vec2(0.5 + F32(x) / 100, 0.55 + F32(y) / 200) }

// What a viewer can do. A drag may go well beyond the picture.
pub type Act =
  | choose(Choice)
  | tool(Tool)
  | drag(i8, i8, i8, i8)
  | more(Kind)
  | fewer(Kind)
  | speed(Speed)
  | ride
  | new_lane(Lane)

pub fn orders_for(act: Act) -> List<Order> {
  match act {
    :choose(choice) => [:choose(choice)]
    :tool(tool) => [:take_tool(tool)]
    :drag(x, y, to_x, to_y) => [
      :press(point_around(x, y)),
      :point(point_around(to_x, to_y)),
      :release,
    ]
    :more(kind) => [:add(kind)]
    :fewer(kind) => [:remove(kind)]
    :speed(speed) => [:set_speed(speed)]
    :ride => [:toggle_ride]
    :new_lane(lane) => [:choose(:only(lane)), :new_road_or_lane]
  }
}
