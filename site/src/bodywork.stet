// Puts a vehicle together from its body, its wheels and its springs, in the order that they're
// drawn.
import shading { direction, rgb, vec2, vec3 }
import ./gravel { Gravel }
import ./grid
import ./models
import ./slab { Slab }
import ./tread
import ./vehicle { Vehicle, half_track, square_share }

const rim_color = rgb(0.9, 0.9, 0.85)
const square_rim_color = rgb(0.3, 1.6, 1.5)
const spring_color = rgb(2.4, 1.6, 0.1)

// The gap between the top of a tire and its fender, when the spring is at rest.
const wheel_travel: F32 = 0.22

// Wherever a tire is in its middle row, it's over a part of every row that its tread digs.
const tire_width = F32(2 * tread.half_width) * grid.cell_meters

pub fn slabs(vehicle: Vehicle, road: Gravel) -> List<Slab> {
  // The left side of a slab shows, so of two wheels the right one is drawn first.
  axles = if vehicle.heading == :right { [0, 1] } else { [1, 0] }
  axles.map(axle => wheel(vehicle, axle, -1, road))
    + mounted(models.parts_of(vehicle), vehicle)
    + axles.map(axle => wheel(vehicle, axle, 1, road))
    + axles.flat_map(axle => suspension(vehicle, axle))
}

// Puts the parts on the vehicle, which pitches as its two ends rise and fall. They're drawn from
// the bottom up and from right to left, with the lamps last.
fn mounted(parts: [Slab], vehicle: Vehicle) -> List<Slab> {
  (front, back) = (vehicle.axles[0].body.height, vehicle.axles[1].body.height)
  turn = vec2(vehicle.kind.wheelbase, (front - back) * vehicle.forward()).normalize_or_zero()
  middle = vec2(vehicle.along, (front + back) / 2 + vehicle.kind.radius * 0.55)
  mirror = vec2(vehicle.forward(), 1)

  parts
    .sorted_by(part => (part.finish == :lamp, storey(part), -part.center.x * mirror.x))
    .map(part => {
      at = middle + (part.center.xz() * mirror).rotate(turn)
      center = vec3(at.x, vehicle.across + part.center.y, at.y)
      Slab { ..part, center, turn, lean: part.lean * mirror.x }
    })
}

// The chassis is storey -1, the body is 0, and whatever stands on the body is 1 or more.
fn storey(part: Slab) -> F32 { ((part.center.z - part.half.z + 0.05) / 0.45).floor() }

fn track(vehicle: Vehicle, side: F32) -> F32 {
  vehicle.across + side * F32(half_track) * grid.cell_meters
}

// `side` is -1 for the far wheel, and 1 for the near one.
fn wheel(vehicle: Vehicle, axle: Int, side: F32, road: Gravel) -> Slab {
  center = vec3(vehicle.axle_along(axle), track(vehicle, side), vehicle.axles[axle].hub.height)
  is_square = vehicle.kind == :square
  radius = vehicle.kind.radius * (if is_square { square_share } else { 1 })
  Slab {
    center,
    half: vec3(radius, tire_width / 2, radius),
    corner: if is_square { 0 } else { radius },
    turn: direction(-vehicle.spin),
    floor: road.height(grid.spot(grid.cell_at(center.x), grid.cell_at(center.y))),
    color: if is_square { square_rim_color } else { rim_color },
    finish: :tire,
  }
}

// A fender over the near wheel, and the spring that joins it to the hub.
fn suspension(vehicle: Vehicle, axle: Int) -> List<Slab> {
  (x, y) = (vehicle.axle_along(axle), track(vehicle, 1))
  hub = vehicle.axles[axle].hub.height
  top = max(vehicle.axles[axle].body.height + vehicle.kind.radius + wheel_travel, hub + 0.2)
  [
    Slab {
      center: vec3(x, y + 0.09, top + 0.04),
      half: vec3(vehicle.kind.radius * 0.8, 0.15, 0.04),
      color: models.paint_of(vehicle) * 0.7,
      finish: :paint,
      taper: 1,
    },
    Slab {
      center: vec3(x, y + tire_width / 2, (hub + top) / 2),
      half: vec3(0.12, 0.01, (top - hub) / 2),
      color: spring_color,
      finish: :spring,
    },
  ]
}
