// How each kind of slab is colored.
import shading { Rgb, Rgba, Vec2, Vec3, cos, noise, rgb, saturate, sin, smoothstep, vec2, vec3 }
import ./light
import ./slab { Hit, Slab }

const rubber = rgb(0.018, 0.018, 0.026)
const glass = rgb(0.02, 0.04, 0.07)

pub fn color_of(slab: Slab, pixel: Vec2, blur: F32) -> Rgba {
  hit = slab.hit(pixel, blur)
  at = slab.local(hit.point)

  // The near face has a rounded edge, which catches the sun.
  flatness = smoothstep(0, -0.04 - blur, slab.distance(hit.point))
  normal = vec3(hit.outward.x, 0, hit.outward.y).mix(vec3(0, 1, 0), flatness).normalize_or_zero()
  lit = light.on_figure(normal)

  color = match slab.finish {
    :matte | :spring => slab.color * lit
    :rough => slab.color * lit * mottling(slab, hit)
    :ribbed => ribbed(slab, at, flatness, normal)
    :grass => slab.color * (lit * 0.3 + light.sunlight * (0.4 * at.length() / slab.half.x))
    :paint => painted(slab, at, normal) * lit + gloss(normal) * 0.3
    :cabin => (slab.color * lit).mix(window_color(at, normal), window(slab, hit, blur))
    :tire => wheel(slab, at, flatness, blur) * lit
    :lamp => slab.color
  }

  color.with_alpha(hit.coverage * solidity(slab, at, blur) * slab.opacity)
}

// Some finishes cut a finer shape out of their slab.
fn solidity(slab: Slab, at: Vec2, blur: F32) -> F32 {
  match slab.finish {
    :spring => coils(slab, at, blur)
    :grass => blades(slab, at, blur)
    else => 1
  }
}

// Blades of many lengths fan out from the root, and droop toward their tips.
fn blades(slab: Slab, at: Vec2, blur: F32) -> F32 {
  reach = at.length() / slab.half.x
  fan = at.x.atan2(at.y + 0.1 * slab.half.x) * (9 - reach * 2.5)
  length = 0.45 + noise(vec2(fan.round() * 3.1, slab.center.y * 50)) * 0.65
  margin = ((1 - reach / length) * 0.6 - from_whole(fan)) * at.length() / 8
  smoothstep(blur * -0.6, blur * 0.6, margin)
}

// A cactus is shaded as if it were round, with ribs that run up it.
fn ribbed(slab: Slab, at: Vec2, flatness: F32, edge: Vec3) -> Rgb {
  across = if slab.half.z > slab.half.x { at.x / slab.half.x } else { 0 }
  rounded = edge.mix(vec3(across, 0.55, 0.1), flatness).normalize_or_zero()
  slab.color * light.on_figure(rounded) * (1 - cos(across * 9) * 0.25)
}

// The grain of hay, rock or gravel.
fn mottling(slab: Slab, hit: Hit) -> F32 {
  at = slab.local(hit.point) + vec2(-1, 1.6) * (hit.depth * slab.half.y)
  0.45 + noise(at * 7) * 0.4 + noise(at * 22) * 0.7
}

// Road dust gathers toward the bottom of a panel.
fn painted(slab: Slab, at: Vec2, normal: Vec3) -> Rgb {
  dustiness = smoothstep(0.3, -1.2, at.y / slab.half.z) * (1 - saturate(normal.z))
  slab.color.mix(rgb(0.2, 0.13, 0.1), dustiness * 0.55)
}

fn gloss(normal: Vec3) -> Rgb {
  light.sunlight * saturate(normal.dot(vec3(-0.62, 0.1, 0.78))).powi(24)
}

// 1 on a cabin's glass, and 0 on its roof and its pillars.
fn window(slab: Slab, hit: Hit, blur: F32) -> F32 {
  at = slab.local(hit.point)
  pillar = smoothstep(0.035 + blur, 0.035 - blur, (at.x - slab.lean * at.y).abs())
  side = smoothstep(blur, -blur, slab.distance(hit.point) + 0.075) * (1 - pillar)
  end = smoothstep(0.44, 0.41, (hit.depth - 0.5).abs())
    * smoothstep(blur, -blur, at.y.abs() - slab.half.z + 0.08)
  max(side, end)
}

fn window_color(at: Vec2, normal: Vec3) -> Rgb {
  streak = smoothstep(0.3, 0.9, sin(at.x * 5 + at.y * 6))
  glass + rgb(0.08, 0.08, 0.16) * streak + light.haze * saturate(normal.dot(light.to_sun)) * 0.9
}

// A knobby tire around a rim of the same shape, whose holes show it turning.
fn wheel(slab: Slab, at: Vec2, flatness: F32, blur: F32) -> Rgb {
  (radius, angle) = (at.length() / slab.half.x, at.y.atan2(at.x + 0.00001))
  softness = blur / slab.half.x
  knobs = smoothstep(-0.3, 0.3, cos(angle * 14)) * (1 - flatness)
  is_square = slab.corner < slab.half.x / 2
  beyond_rim = if is_square { at.max_abs_component() / slab.half.x - 0.7 } else { radius - 0.56 }
  rim = smoothstep(softness, -softness, beyond_rim)
  holes = smoothstep(0, 0.5, cos(angle * 5)) * smoothstep(0.16, 0.08, (radius - 0.35).abs())
  rubber.mix(rgb(0.05, 0.045, 0.05), knobs).mix(slab.color * (1 - holes * 0.8), rim)
}

// A spring always has the same number of coils, so they crowd together as it's squeezed.
fn coils(slab: Slab, at: Vec2, blur: F32) -> F32 {
  turns: F32 = 4
  phase = (at.y / slab.half.z + 1) * turns / 2
  sweep = at.x / slab.half.x / 4
  pitch = slab.half.z * 2 / turns
  from_wire = min(from_whole(phase + sweep), from_whole(phase - sweep + 0.5)) * pitch
  smoothstep(0.022 + blur * 0.6, 0.022 - blur * 0.6, from_wire)
}

fn from_whole(number: F32) -> F32 { (number - number.round()).abs() }
