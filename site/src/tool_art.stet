// What the tool in the viewer's hand looks like.
import shading { Rgb, Vec2, Vec3, direction, rgb, smoothstep, vec2, vec3 }
import ./blade
import ./gravel { Gravel }
import ./grid
import ./hand { Hand, is_on_gravel }
import ./shovel
import ./slab { Slab }

const yellow = rgb(0.9, 0.45, 0.01)
const steel = rgb(0.07, 0.07, 0.09)
const stones = rgb(0.3, 0.23, 0.19)

// The blade, with its load heaped in front of it. It hangs above the road until it's pressed.
pub fn blade_slabs(hand: Hand, road: Gravel) -> List<Slab> {
  place = hand.place else return []
  if hand.tool != :blade or not is_on_gravel(place) { return [] }

  breadth = (F32(blade.half_width) + 0.5) * grid.cell_meters
  base = vec3(place.x, place.y, if hand.is_pressed { 0 } else { 0.45 })
  board = Slab {
    center: base + vec3(-0.12 * hand.heading, 0, 0.36),
    half: vec3(0.07, breadth, 0.38),
    turn: direction(0.22 * hand.heading),
    color: yellow,
    finish: :paint,
  }

  heap = load(road, base + vec3(0.2 * hand.heading, 0, 0), breadth - 0.1)
  ([board, heap] + frame(base, hand.heading)).sorted_by(part => -part.center.x)
}

// Three struts run back and up from the board, to a bar that it's pushed by.
fn frame(base: Vec3, heading: F32) -> List<Slab> {
  struts = List.filled_by(3, k => Slab {
    center: base + vec3(-0.66 * heading, F32(k - 1) * 1.3, 0.68),
    half: vec3(0.55, 0.06, 0.05),
    turn: direction(-0.45 * heading),
    color: steel,
  })

  bar = Slab {
    center: base + vec3(-1.18 * heading, 0, 0.93),
    half: vec3(0.1, 1.55, 0.1),
    corner: 0.1,
    color: yellow,
    finish: :paint,
  }

  struts + [bar]
}

// The heap is a ridge whose cross-section holds about as much gravel as the blade does.
fn load(road: Gravel, base: Vec3, breadth: F32) -> Slab {
  height = (gravel.cubic_meters(road.on_blade) / (2 * breadth)).sqrt() + 0.001
  Slab {
    center: base + vec3(0, 0, height / 2),
    half: vec3(height, breadth, height / 2),
    corner: height / 3,
    taper: 1.2,
    color: stones,
    finish: :rough,
  }
}

// The middle of the oval that a shovel would work on.
pub fn shovel_target(hand: Hand) -> Vec2? {
  place = try hand.place
  if hand.tool == :blade or not is_on_gravel(place) { none } else { place }
}

// The light of a thin ring on the ground, around that oval.
pub fn ring_at(place: Vec2, target: Vec2, blur: F32) -> Rgb {
  reach = vec2(F32(shovel.reach_columns), F32(shovel.reach_rows)) * grid.cell_meters
  offset = vec2(grid.shortest_way(target.x, place.x), place.y - target.y)
  from_ring = ((offset / reach).length() - 1).abs()
  rgb(0.9, 0.8, 0.55) * smoothstep(0.02 + blur * 1.2, 0.01, from_ring)
}
