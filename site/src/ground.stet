// The look of the ground: gravel on the road, and desert on both sides of it.
import shading { Rgb, Vec2, Vec3, floor, fract, modulo, noise, rgb, smoothstep, vec2, vec3 }
import ./camera
import ./grid
import ./light
import ./relief { Surface }

const loose_gravel = rgb(0.42, 0.32, 0.24)
const packed_gravel = rgb(0.3, 0.21, 0.16)
const sand = rgb(0.2, 0.105, 0.075)
const dry_grass = rgb(0.13, 0.095, 0.06)

// `sunshine` is 0 in the shadow of something that stands on the ground. `blur` is the size of a
// pixel.
pub fn color_of(surface: Surface, sunshine: F32, blur: F32) -> Rgb {
  at = vec2(modulo(surface.place.x, grid.length), surface.place.y)
  from_middle = (at.y - grid.width / 2).abs() + (looping_noise(at, 1.3) - 0.5) * 0.7
  wildness = smoothstep(grid.width / 2 - 0.6, grid.width / 2 + 0.1, from_middle)
  firmness = smoothstep(0.25, 0.95, surface.packing)

  patches = looping_noise(at * vec2(1, 2.5), 0.4) * 0.7 + looping_noise(at, 3) * 0.3
  desert = sand.mix(dry_grass, smoothstep(0.4, 0.7, patches))
  soil = loose_gravel.mix(packed_gravel, firmness).mix(desert, wildness)
  grit = 0.82 + noise(at * 23) * 0.2 + noise(at * 61) * 0.16
  hummocks = vec3(looping_noise(at, 1.1) - looping_noise(at + vec2(0.2, 0), 1.1), 0, 0) * wildness

  // Stones lie thickest where the gravel is loose, since wheels press them into a packed cell.
  stoniness = (1 - firmness * 0.8) * (1 - wildness * 0.7)
  small = stone_at(at + wobble(at), 0.085, stoniness * 0.6, blur)
  large = stone_at(at - wobble(at), 0.21, stoniness * 0.2, blur)
  normal = (surface.normal + hummocks * 0.3 + small.tilt + large.tilt).normalize_or_zero()
  exposure = surface.exposure * sunshine * small.exposure * large.exposure
  lit = soil * light.on_surface(normal, exposure) * (grit * small.tone * large.tone)

  hollowness = smoothstep(0.05, -0.25, surface.place.z)
  distance = smoothstep(0.5, camera.horizon / camera.tilt, at.y)
  (lit * (1 - hollowness * 0.35)).mix(light.haze * 0.55, distance * distance * 0.9)
}

// How a stone changes the ground's slope, its color and its sunlight.
data Stone { tilt: Vec3, tone: F32, exposure: F32 }

// The ground is cut into squares of side `spacing`, and a `share` of them hold a stone.
fn stone_at(at: Vec2, spacing: F32, share: F32, blur: F32) -> Stone {
  square = (at / spacing).map(floor)
  luck = scatter(square)
  radius = 0.16 + luck.z * 0.14
  offset = (at / spacing - square - vec2(0.3 + luck.x * 0.15, 0.3 + luck.y * 0.35)) / radius

  // A stone that's smaller than a pixel would only sparkle, so it fades out.
  softness = blur / (spacing * radius)
  presence = shading.step(fract(luck.x * 17), share) * smoothstep(3, 0.8, softness)
  inside = smoothstep(1 + softness, 1 - softness, offset.length()) * presence
  behind =
    smoothstep(1.1 + softness, 0.7 - softness, (offset - vec2(0.9, 0.35)).length()) * presence
  Stone {
    tilt: Vec3.of(offset, 0) * (inside * 0.5),
    tone: 1 + (fract(luck.y * 29) - 0.45) * inside * 0.8,
    exposure: 1 - behind * (1 - inside) * 0.85,
  }
}

// Bends the squares' rows and columns, so that the stones don't line up.
fn wobble(at: Vec2) -> Vec2 { vec2(noise(at * 4.3), noise(at * 4.3 + 17)) * 0.1 }

// Three numbers from 0 to 1 that look random, for a square of a grid.
fn scatter(square: Vec2) -> Vec3 {
  seed = (vec3(square.x, square.y, square.x) * vec3(0.1031, 0.103, 0.0973)).map(fract)
  mixed = seed + seed.dot(vec3(seed.y, seed.x, seed.z) + 33.33)
  (
    vec3(mixed.x + mixed.y, mixed.x + mixed.z, mixed.y + mixed.z) * vec3(mixed.z, mixed.y, mixed.x)
  ).map(fract)
}

// Noise that has no seam where the road's loop closes. `scale` is its bumps to a meter.
fn looping_noise(at: Vec2, scale: F32) -> F32 {
  from_last_lap = noise((at - vec2(grid.length, 0)) * scale)
  shading.mix(noise(at * scale), from_last_lap, smoothstep(grid.length - 4, grid.length, at.x))
}
