// What stands beside the road: a fence, a sign, cactuses, rocks and tufts of grass.
import math { tau }
import shading { Vec2, direction, random, rgb, vec2, vec3 }
import ./grid
import ./slab { Slab }

const cactus_green = rgb(0.05, 0.12, 0.05)
const old_wood = rgb(0.13, 0.08, 0.06)
const fence_line: F32 = -0.7

// Both lists run from far to near.
pub const beyond_road: List<Slab> = far_side()
pub const before_road: List<Slab> = near_side()

fn far_side() -> List<Slab> {
  cactuses =
    cactus(vec2(7.5, -1.5), 3.1) + cactus(vec2(27.5, -1.9), 2.2) + cactus(vec2(33, -1.2), 2.8)
  by_distance(cactuses + fence() + sign(vec2(22.5, -0.1)) + scrub(0, 30, -2.2, -0.1, 0.75))
}

fn near_side() -> List<Slab> {
  cactuses = cactus(vec2(-2.2, 19.6), 3.3) + cactus(vec2(32.6, 20.4), 2.6)
  by_distance(cactuses + scrub(100, 46, grid.width + 0.6, grid.width + 7, 1.25))
}

fn by_distance(slabs: [Slab]) -> List<Slab> { slabs.sorted_by(slab => slab.center.y) }

// A trunk, with an arm on each side that reaches out and then up.
fn cactus(foot: Vec2, height: F32) -> List<Slab> {
  [
    limb(foot, height, vec2(0.11, 0.42), vec2(0.11, 0.042)),
    limb(foot, height, vec2(0.19, 0.55), vec2(0.045, 0.17)),
    limb(foot, height, vec2(-0.11, 0.54), vec2(0.09, 0.042)),
    limb(foot, height, vec2(0, 0.47), vec2(0.06, 0.53)),
    limb(foot, height, vec2(-0.18, 0.66), vec2(0.045, 0.16)),
  ]
}

// `center` and `half` are shares of the cactus's height.
fn limb(foot: Vec2, height: F32, center: Vec2, half: Vec2) -> Slab {
  Slab {
    center: vec3(foot.x + center.x * height, foot.y, center.y * height),
    half: vec3(half.x, 0.015, half.y) * height,
    corner: min(half.x, half.y) * height,
    floor: 0,
    color: cactus_green,
    finish: :ribbed,
  }
}

fn fence() -> List<Slab> {
  posts = List.filled_by(14, k => Slab {
    center: vec3(F32(k) * grid.length / 14, fence_line, 0.45),
    half: vec3(0.045, 0.04, 0.45 + random(k) * 0.12),
    turn: direction((random(k + 20) - 0.5) * 0.2),
    floor: 0,
    color: old_wood,
  })

  wires = List.filled_by(2, k => Slab {
    center: vec3(grid.length / 2, fence_line, 0.45 + F32(k) * 0.3),
    half: vec3(grid.length / 2, 0.002, 0.002),
    corner: 0,
    color: old_wood,
  })

  wires + posts
}

// A yellow diamond that warns of three bumps.
fn sign(foot: Vec2) -> List<Slab> {
  post = Slab { center: vec3(foot.x, foot.y, 0.8), half: vec3(0.035, 0.03, 0.8), color: old_wood }
  diamond = Slab {
    center: vec3(foot.x, foot.y + 0.04, 1.85),
    half: vec3(0.42, 0.015, 0.42),
    corner: 0.07,
    turn: direction(tau / 8),
    color: rgb(1.9, 1.3, 0.04),
  }

  bumps = List.filled_by(3, k => Slab {
    center: vec3(foot.x + F32(k - 1) * 0.24, foot.y + 0.06, 1.8),
    half: vec3(0.125, 0.002, 0.16),
    corner: 0.125,
    floor: 1.77,
    color: rgb(0.02, 0.02, 0.02),
  })

  [post, diamond] + bumps
}

// Rocks and tufts, scattered along a strip of desert. `seed` tells one strip from another.
fn scrub(seed: Int, count: Size, from: F32, to: F32, scale: F32) -> List<Slab> {
  List.filled_by(count, k => {
    luck = vec3(random(seed + k + 900), random(seed + k + 1900), random(seed + k + 2900))
    foot = vec2((F32(k) + luck.x) * grid.length / F32(count), shading.mix(from, to, luck.y))
    size = (0.2 + luck.z * 0.3) * scale
    if k % 4 == 0 { rock(foot, size * 0.8, luck.x) } else { tuft(foot, size, luck.x) }
  })
}

fn rock(foot: Vec2, size: F32, luck: F32) -> Slab {
  Slab {
    center: vec3(foot.x, foot.y, size * 0.2),
    half: vec3(size, size * 0.3, size * 0.7),
    corner: size * 0.4,
    taper: 0.5,
    turn: direction(luck - 0.5),
    floor: 0,
    color: rgb(0.22, 0.13, 0.11),
    finish: :rough,
  }
}

// The slab is a half disc, which its finish cuts into blades of grass.
fn tuft(foot: Vec2, size: F32, luck: F32) -> Slab {
  Slab {
    center: vec3(foot.x, foot.y, 0),
    half: vec3(size, 0.01, size) * 1.3,
    corner: size * 1.3,
    floor: 0,
    color: rgb(0.34, 0.22, 0.06).mix(rgb(0.12, 0.14, 0.07), luck),
    finish: :grass,
  }
}
