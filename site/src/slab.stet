// Everything that stands on the ground is built of slabs. A slab is a flat outline, as seen from
// the side of the road, that's been stretched across the road to give it a thickness.
import shading { Quad, Rgb, Vec2, Vec3, smoothstep, vec2, vec3 }
import ./camera
import ./light

pub type Finish = matte | rough | ribbed | grass | paint | cabin | tire | spring | lamp

// The outline is a rectangle with round corners, and `half` is half of the slab's size each way.
// `taper` narrows it toward the top, `lean` slants it to the right, and `turn` is the direction of
// its own x axis. Whatever is below `floor` is cut off, which flattens a tire against the road.
pub data Slab {
  center: Vec3,
  half: Vec3,
  color: Rgb,
  finish: Finish = :matte,
  corner: F32 = 0.03,
  taper: F32 = 0,
  lean: F32 = 0,
  turn: Vec2 = vec2(1, 0),
  floor: F32 = -9,
  opacity: F32 = 1,
}

pub fn Slab.shaped(self, corner: F32, taper: F32 = 0, lean: F32 = 0) -> Slab {
  Slab { ..self, corner, taper, lean }
}

// The same outline with another thickness, and with its middle at `across`.
pub fn Slab.narrowed(self, half_width: F32, across: F32 = 0) -> Slab {
  center = vec3(@center.x, across, @center.z)
  Slab { ..self, center, half: vec3(@half.x, half_width, @half.z) }
}

// A side view's point, which is an x and a z, in the slab's own terms.
pub fn Slab.local(self, point: Vec2) -> Vec2 {
  (point - @center.xz()).rotate(vec2(@turn.x, -@turn.y))
}

// How far a point of the side view is from the outline. It's negative inside.
pub fn Slab.distance(self, point: Vec2) -> F32 {
  at = @local(point)
  beyond = vec2((at.x - @lean * at.y).abs() + @taper * at.y, at.y.abs()) - @half.xz() + @corner
  rounded = beyond.max(Vec2.zero()).length() + min(max(beyond.x, beyond.y), 0) - @corner
  max(rounded, @floor - point.y)
}

// The share of the way from `from` to `to` at which that line is deepest in the outline, or nearest
// to it. An outline is convex, so this can be found by halving.
fn Slab.closest_share(self, from: Vec2, to: Vec2) -> F32 {
  var share: F32 = 0.5, stride: F32 = 0.25
  for _ in 0..8 {
    is_closing = @distance(from.mix(to, share + 0.002)) < @distance(from.mix(to, share - 0.002))
    share += if is_closing { stride } else { -stride }
    stride /= 2
  }

  share
}

// Half the width and the height of an upright box around the outline.
fn Slab.reach(self) -> Vec2 {
  (wide, high) = (@half.x + (@taper.abs() + @lean.abs()) * @half.z, @half.z)
  turn = @turn.abs()
  vec2(wide * turn.x + high * turn.y, wide * turn.y + high * turn.x)
}

// ## Seeing it

// `depth` runs from 0 on the near face to 1 on the far one. `point` is in the side view, and
// `coverage` is the share of the pixel that the slab fills.
pub data Hit { point: Vec2, depth: F32, outward: Vec2, coverage: F32 }

pub fn Slab.quad(self, blur: F32) -> Quad {
  half = @reach() + camera.project_offset(vec3(0, @half.y, 0)) + blur * 2
  Quad { center: camera.project(@center), across: vec2(half.x, 0), down: vec2(0, half.y) }
}

// What a pixel sees of the slab. Its line of sight passes from the near face to the far one.
pub fn Slab.hit(self, pixel: Vec2, blur: F32) -> Hit {
  near = camera.place_at_depth(pixel, @center.y + @half.y).xz()
  far = camera.place_at_depth(pixel, @center.y - @half.y).xz()
  var outside: F32 = 0, inside = @closest_share(near, far)
  coverage = smoothstep(blur * 0.7, blur * -0.7, @distance(near.mix(far, inside)))
  for _ in 0..8 {
    middle = (outside + inside) / 2
    if @distance(near.mix(far, middle)) > 0 { outside = middle } else { inside = middle }
  }

  point = near.mix(far, outside)
  slope = vec2(@distance(point + vec2(0.01, 0)), @distance(point + vec2(0, 0.01)))
  Hit { point, depth: outside, outward: (slope - @distance(point)).normalize_or_zero(), coverage }
}

// ## Its shadow, which is drawn on level ground

pub fn Slab.shadow_quad(self) -> Quad {
  stretch = light.to_sun.xy() / -light.to_sun.z
  (along, reach) = (stretch.normalize_or_zero(), @reach())
  footprint = vec2(reach.x, @half.y)
  length = footprint.dot(along.abs()) + reach.y * stretch.length() + 0.5
  breadth = footprint.dot(along.perpendicular().abs()) + 0.25
  Quad {
    center: camera.project(light.shadow_of(@center)),
    across: camera.project_offset(Vec3.of(along * length, 0)),
    down: camera.project_offset(Vec3.of(along.perpendicular() * breadth, 0)),
  }
}

// How much of the sun the slab hides from the ground at a pixel. Far from the slab, it's softer.
pub fn Slab.shadow_at(self, pixel: Vec2) -> F32 {
  ground = camera.place_at_height(pixel, 0)
  enters = (@center.y + @half.y - ground.y) / light.to_sun.y
  leaves = (@center.y - @half.y - ground.y) / light.to_sun.y
  (from, to) = ((ground + light.to_sun * enters).xz(), (ground + light.to_sun * leaves).xz())
  closest = from.mix(to, @closest_share(from, to))
  softness = 0.015 + max(closest.y, 0) * 0.025

  // Sunlight gets through grass, and around anything as thin as a wire.
  density: F32 = if @finish == :grass { 0.55 } else { smoothstep(0, 0.03, @half.z) }
  smoothstep(softness, -softness, @distance(closest)) * density * @opacity
}

// ## The gloom right under it, which shows how close it is to the ground

const gloom_spread: F32 = 0.45

pub fn Slab.gloom_quad(self) -> Quad {
  Quad {
    center: camera.project(Vec3.of(@center.xy(), 0)),
    across: vec2(@half.x + gloom_spread, 0),
    down: camera.project_offset(vec3(0, @half.y + gloom_spread, 0)),
  }
}

// How much of the sky the slab hides from the ground at a pixel.
pub fn Slab.gloom_at(self, pixel: Vec2) -> F32 {
  offset = camera.place_at_height(pixel, 0).xy() - @center.xy()
  outside = (offset.abs() - @half.xy() * 0.7).max(Vec2.zero()).length()
  bulk = smoothstep(0, 0.25, min(@half.x, @half.y))
  lowness = smoothstep(2.2, -0.3, @center.z - @half.z)
  smoothstep(gloom_spread, 0, outside) * lowness * bulk * @opacity
}
