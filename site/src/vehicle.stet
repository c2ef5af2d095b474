// A vehicle is a body that rides on springs over two solid axles. Lengths are in meters, heights
// are measured from a level road, and masses are counted in axles.
import math { tau }
import shading { cos, sin }
import ./gravel { Gravel }
import ./grid
import ./tread { Heading, Softness, Tread }

// `hop_rate` is how many times a second an axle bounces on its tires. Ripples grow at the spacing
// that a wheel covers in one bounce, so a truck digs longer ones than a car does.
pub table Kind | length: F32 | wheelbase: F32 | radius: F32 | hop_rate: F32 | softness: Softness {
  car          | 3.1         | 2.0            | 0.4         | 5.0           | 1000
  truck        | 4.7         | 3.0            | 0.5         | 4.0           | 750
  square       | 3.1         | 2.0            | 0.42        | 5.0           | 900
}

const gravity: F32 = 10
const body_mass: F32 = 5
const spring_stiffness: F32 = 240
const spring_damping: F32 = 6.3

// This stills the body's own slow bobbing, which would otherwise dig swells several meters long.
const body_damping: F32 = 6

// Each wheel is this many rows from the middle of its axle.
pub const half_track = 7

// A square wheel's half side, as a share of the radius of a round one that rolls as far.
pub const square_share: F32 = 0.86

// Something that moves up and down.
pub data Mass { height: F32, speed: F32 = 0 }

fn Mass.accelerate(edit self, acceleration: F32, seconds: F32) {
  @speed += acceleration * seconds
  @height += @speed * seconds
}

// `body` is the end of the body that's over this axle. It's as high as the hub when the spring is
// at rest. `squash` is how far the tires are pressed in, and is 0 in the air. `shoved` counts the
// grains that the wheels moved in the last column that they entered.
pub data Axle { hub: Mass, body: Mass, squash: F32 = 0, shoved: Int = 0 }

// `along` and `across` place the vehicle's middle on the road, and `spin` is its wheels' angle. The
// front axle comes first.
pub data Vehicle {
  id: Int,
  kind: Kind,
  heading: Heading,
  along: F32,
  across: F32,
  spin: F32 = 0,
  axles: [Axle; 2],
}

// A vehicle whose tires are `drop` above a level road.
pub fn Vehicle.new(
  id: Int,
  kind: Kind,
  heading: Heading,
  along: F32,
  across: F32,
  drop: F32,
) -> Vehicle {
  start = Mass { height: kind.radius + drop }
  Vehicle { id, kind, heading, along, across, axles: [Axle { hub: start, body: start }; 2] }
}

// 1 for a vehicle that drives to the right, and -1 for one that drives to the left.
pub fn Vehicle.forward(self) -> F32 { F32(@heading.sign) }

pub fn Vehicle.axle_along(self, axle: Int) -> F32 {
  @along + @forward() * @kind.wheelbase * (0.5 - F32(axle))
}

// Drives on by `distance`, which takes a step of no more than about a hundredth of a second.
pub fn Vehicle.drive(edit self, edit gravel: Gravel, distance: F32, seconds: F32) {
  for axle in 0..2 {
    @bounce(axle, gravel, seconds)
    @roll(axle, edit gravel, distance)
  }

  @along = shading.modulo(@along + @forward() * distance, grid.length)
  @spin = shading.modulo(@spin + @forward() * distance / @kind.radius, tau)
}

// The tires push the axle up, and the spring and its damper act between the axle and the body.
fn Vehicle.bounce(edit self, index: Int, gravel: Gravel, seconds: F32) {
  squash = @squash_of(index, gravel)
  tire_force = (tau * @kind.hop_rate).powi(2) * squash

  edit axle = @axles[index]
  spring_force = body_mass * gravity
    + spring_stiffness * (axle.hub.height - axle.body.height)
    + spring_damping * (axle.hub.speed - axle.body.speed)
  body_drag = if squash > 0 { body_damping * axle.body.speed } else { 0 }
  axle.hub.accelerate(tire_force - spring_force - gravity, seconds)
  axle.body.accelerate(spring_force / body_mass - body_drag - gravity, seconds)
  axle.squash = squash
}

// The mean of how far the gravel reaches into an axle's two treads.
fn Vehicle.squash_of(self, axle: Int, gravel: Gravel) -> F32 {
  (column, underside) = (grid.cell_at(@axle_along(axle)), @underside(axle))
  var total: F32 = 0
  for middle in @wheel_rows() {
    for row in middle - tread.half_width..=middle + tread.half_width {
      total += max(gravel.height(grid.spot(column, row)) - underside, 0)
    }
  }

  total / F32(2 * (2 * tread.half_width + 1))
}

// Each wheel works on each column once, as it enters it, however long the steps are.
fn Vehicle.roll(edit self, axle: Int, edit road: Gravel, distance: F32) {
  from = grid.cell_at(@axle_along(axle))
  to = grid.cell_at(@axle_along(axle) + @forward() * distance)
  underside = gravel.depth_at(@underside(axle))

  for entered in 1..=(to - from).abs() {
    @axles[axle].shoved = 0
    for row in @wheel_rows() {
      middle = grid.spot(from + @heading.sign * entered, row)
      wheel = Tread { middle, underside, heading: @heading, softness: @kind.softness }
      @axles[axle].shoved += wheel.roll(edit road)
    }
  }
}

// The middle rows of the far wheels and of the near ones.
pub fn Vehicle.wheel_rows(self) -> [Int; 2] {
  middle = grid.cell_at(@across)
  [middle - half_track, middle + half_track]
}

// The height of the lowest point of an axle's wheels. For a square, that's one of its corners.
pub fn Vehicle.underside(self, axle: Int) -> F32 {
  reach = if @kind == :square { square_share * (sin(@spin).abs() + cos(@spin).abs()) } else { 1 }
  @axles[axle].hub.height - @kind.radius * reach
}
