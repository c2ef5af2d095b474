// The picture is flat, and has no perspective. A place on the road is a Vec3 in meters: x is along
// it, y is across it toward the viewer, and z is up. Nearer things are drawn lower and a little to
// the right, so that the surface of the road and the sides of the vehicles both show.
import shading { Camera2d, Vec2, Vec3, vec2 }
import ./grid

pub const tilt: F32 = 0.8
const shear: F32 = 0.42

// Where the desert meets the sky, in the picture.
pub const horizon: F32 = -2.4

pub fn project(place: Vec3) -> Vec2 { project_offset(place) - vec2(shear * grid.width / 2, 0) }

// How far a thing moves in the picture when it moves this far on the road.
pub fn project_offset(offset: Vec3) -> Vec2 {
  vec2(offset.x + shear * offset.y, tilt * offset.y - offset.z)
}

// The place that's drawn at a point of the picture, if it's at this height.
pub fn place_at_height(point: Vec2, z: F32) -> Vec3 { place_at_depth(point, (point.y + z) / tilt) }

// The place that's drawn at a point of the picture, if it's this far across the road.
pub fn place_at_depth(point: Vec2, y: F32) -> Vec3 {
  shading.vec3(point.x - shear * (y - grid.width / 2), y, tilt * y - point.y)
}

// The picture's shape, which is narrower than the window's while the record is open beside it.
// `aspect` is its width over its height. No words or controls lie between `clear_top` and
// `clear_bottom`, which run from 0 at the picture's top to 1 at its bottom.
pub data Framing { aspect: F32, clear_top: F32 = 0, clear_bottom: F32 = 1 }

// How far down the picture the gravel begins and ends, with some room to spare.
const far_edge: F32 = -0.5
const near_edge: F32 = tilt * grid.width + 0.3

// The picture reaches at least this far up, so that the sun shows.
const sky_top: F32 = -5

// `height` is how many meters the picture shows from top to bottom.
pub data Camera { center: Vec2, height: F32 }

// Shows the whole loop of the road, with some sky above. It draws back and shifts as far as it must
// to keep the road where the picture is clear.
pub fn Camera.overview(framing: Framing) -> Camera {
  Framing { aspect, clear_top, clear_bottom } = framing

  // In a tiny window, the words and the controls may leave no room at all.
  bottom = max(clear_bottom, clear_top + 0.1)
  height_to_fit = max((near_edge - far_edge) / (bottom - clear_top), (near_edge - sky_top) / bottom)
  height = max(max(grid.length / aspect, 21), height_to_fit)

  liked = 5.5 - min(height - 21, 4) * 0.3
  least = near_edge + (0.5 - bottom) * height
  most = far_edge + (0.5 - clear_top) * height
  Camera { center: vec2(grid.length / 2, min(max(liked, least), most)), height }
}

pub fn Camera.view(self, aspect: F32) -> Camera2d {
  size = vec2(@height * aspect, @height)
  Camera2d { top_left: @center - size / 2, size }
}

// The shifts, by whole laps of the road, that bring something from `left` to `right` into view.
pub fn laps(view: Camera2d, left: F32, right: F32) -> List<F32> {
  first = ((view.top_left.x - right) / grid.length).ceil().to_int_clamped(-9, 9)
  last = ((view.top_left.x + view.size.x - left) / grid.length).floor().to_int_clamped(-9, 9)
  List.filled_by(max(last - first + 1, 0), k => F32(first + k) * grid.length)
}
