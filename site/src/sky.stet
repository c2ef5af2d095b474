// The sky, the sun and the mesas. They're so far away that they stay put when the camera moves
// along the road, so points here are measured from the middle of the horizon, with y running up.
import shading { Camera2d, Rgb, Vec2, exp, noise, rgb, smoothstep, vec2 }
import ./camera
import ./light

// A point of the picture, in the sky's terms.
pub fn from_picture(point: Vec2, view: Camera2d) -> Vec2 {
  vec2(point.x - view.top_left.x - view.size.x / 2, camera.horizon - point.y)
}

pub fn sun_in(view: Camera2d) -> Vec2 { vec2(view.size.x * -0.2, 1.75) }

// `blur` is the size of a pixel.
pub fn color_at(at: Vec2, sun: Vec2, time: F32, blur: F32) -> Rgb {
  glare = exp((at - sun).length() * -0.16)
  far_rock = rgb(0.36, 0.17, 0.27).mix(rgb(1.5, 0.6, 0.24), glare)
  near_rock = rgb(0.13, 0.06, 0.12).mix(rgb(0.7, 0.18, 0.08), glare)
  mist = exp(max(at.y, 0) * -3) * 0.5

  far_top = 0.25 + noise(vec2(at.x * 0.23, 3.5)) * 0.6 + noise(vec2(at.x * 1.1, 7.5)) * 0.16
  near_top = skyline(at.x - sun.x)
  open_sky(at, sun, time)
    .mix(far_rock, smoothstep(blur, -blur, at.y - far_top))
    .mix(near_rock * strata(at), smoothstep(blur, -blur, at.y - near_top))
    .mix(light.haze, mist)
}

fn open_sky(at: Vec2, sun: Vec2, time: F32) -> Rgb {
  from_sun = (at - sun).length()
  gradient = rgb(1.3, 0.55, 0.24)
    .mix(rgb(0.5, 0.22, 0.3), smoothstep(-0.5, 3.8, at.y))
    .mix(rgb(0.09, 0.1, 0.26), smoothstep(1.5, 8, at.y))
  glow = rgb(1.5, 0.62, 0.12) * exp(from_sun * -0.3) + rgb(2, 0.9, 0.2) * exp(from_sun * -1.3)
  disc = rgb(6, 2.5, 0.7) * smoothstep(0.62, 0.56, from_sun)

  drifting = vec2(at.x * 0.11 + time * 0.006, at.y * 1.25 + at.x * 0.04)
  wisps = noise(drifting) * 0.6 + noise(drifting * 2.7) * 0.28 + noise(drifting * 7.1) * 0.12
  cloud = rgb(0.62, 0.24, 0.28).mix(rgb(2.6, 1.1, 0.4), exp(from_sun * -0.14))
  (gradient + glow).mix(cloud, smoothstep(0.52, 0.78, wisps) * smoothstep(1.4, 3, at.y) * 0.8)
    + disc
}

// `x` is measured from the sun, so that no mesa hides it whatever the picture's width.
data Mesa { x: F32, half_width: F32, height: F32 }

const mesas: [Mesa; _] = [
  Mesa { x: -17, half_width: 2.6, height: 1.5 },
  Mesa { x: -8.2, half_width: 2.1, height: 1.75 },
  Mesa { x: -5.1, half_width: 0.16, height: 1.6 },
  Mesa { x: 5.2, half_width: 0.75, height: 2.0 },
  Mesa { x: 6.5, half_width: 0.1, height: 1.75 },
  Mesa { x: 12.6, half_width: 0.45, height: 1.3 },
  Mesa { x: 20.5, half_width: 3.1, height: 2.1 },
  Mesa { x: 24.6, half_width: 0.2, height: 1.8 },
  Mesa { x: 33, half_width: 2.2, height: 1.6 },
]

// Each mesa has a flat top, a cliff, and then a slope of rubble.
fn skyline(x: F32) -> F32 {
  var top: F32 = 0.08
  for mesa in mesas {
    outside = (x - mesa.x).abs() - mesa.half_width
    cliff = smoothstep(0.14, -0.06, outside)
    rubble = exp(max(outside, 0) * -0.85)
    top = max(top, mesa.height * (cliff + rubble) / 2)
  }

  top * (0.9 + noise(vec2(x * 1.9, 0.5)) * 0.08 + noise(vec2(x * 8, 9.5)) * 0.04)
}

fn strata(at: Vec2) -> F32 {
  0.8 + noise(vec2(at.x * 0.3, at.y * 9)) * 0.25 + noise(vec2(at.x * 5, at.y * 0.8)) * 0.15
}
