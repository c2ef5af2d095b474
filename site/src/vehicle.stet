// A vehicle is a body that rides on springs over two solid axles. Lengths are in meters, heights
// are measured from a level road, and masses are counted in axles.
import math { tau }
import shading { cos, sin }
import ./gravel { Gravel }
import ./grid { Column, Spot }
import ./tread { Heading, Softness, Tread }

// `hop_rate` is how many times a second an axle bounces on its tires. Ripples grow at the spacing
// that a wheel covers in one bounce, so a truck digs longer ones than a car does.
pub table Kind | length: F32 | wheelbase: F32 | radius: F32 | hop_rate: F32 | softness: Softness {
  car          | 3.1         | 2.0            | 0.4         | 5.0           | 1000
  truck        | 4.7         | 3.0            | 0.5         | 4.0           | 750
  square       | 3.1         | 2.0            | 0.42        | 5.0           | 900
}

const gravity: F32 = 10
const body_mass: F32 = 5

// A stiffer spring lets the body's weight pound on long swells, which grow into dunes within hours.
// A softer one lets ripples merge until they're too far apart to be a washboard.
const spring_stiffness: F32 = 120

// With less damping, the longest ripples that cars dig come to a standstill.
const spring_damping: F32 = 8.2

// This stills the body's own slow bobbing, which would otherwise dig swells several meters long.
const body_damping: F32 = 6

// Each wheel is this many rows from the middle of its axle.
pub const half_track = 7

// A square wheel's half side, as a share of the radius of a round one that rolls as far.
pub const square_share: F32 = 0.86

// Something that moves up and down.
pub data Mass { height: F32, speed: F32 = 0 }

fn Mass.accelerate(edit self, acceleration: F32, seconds: F32) {
  @speed += acceleration * seconds
  @height += @speed * seconds
}

// `is_flying` says that the wheel didn't touch the gravel in the last step. `shoved` counts the
// grains that it moved in the last column that it entered, and is 0 once it has left the ground.
pub data Wheel { is_flying: Bool = true, shoved: Int = 0 }

// `body` is the end of the body that's over this axle. It's as high as the hub when the spring is
// at rest. The axle stays level, so one of its wheels may hang over a hollow while the other digs.
pub data Axle { hub: Mass, body: Mass, wheels: [Wheel; 2] = [Wheel {}; 2] }

// Which axle is meant: 0 for the front one, and 1 for the back one.
pub type End = Int where 0 <= it < 2

// Which of an axle's wheels is meant: 0 for the far one, and 1 for the near one.
pub type Side = Int where 0 <= it < 2

// `along` and `across` place the vehicle's middle on the road, and `spin` is its wheels' angle.
pub data Vehicle {
  id: Int,
  kind: Kind,
  heading: Heading,
  along: F32,
  across: F32,
  spin: F32 = 0,
  axles: [Axle; 2],
}

// A vehicle whose tires are `drop` above a level road.
pub fn Vehicle.new(
  id: Int,
  kind: Kind,
  heading: Heading,
  along: F32,
  across: F32,
  drop: F32,
) -> Vehicle {
  start = Mass { height: kind.radius + drop }
  Vehicle { id, kind, heading, along, across, axles: [Axle { hub: start, body: start }; 2] }
}

// 1 for a vehicle that drives to the right, and -1 for one that drives to the left.
pub fn Vehicle.forward(self) -> F32 { F32(@heading.sign) }

pub fn Vehicle.axle_along(self, axle: End) -> F32 {
  @along + @forward() * @kind.wheelbase * (0.5 - F32(axle))
}

fn Vehicle.column(self, axle: End) -> Column {
  grid.cell_at(@axle_along(axle)).floor_mod(grid.columns)
}

// Drives on by `distance`, which takes a step of no more than about a hundredth of a second. The
// wheels work on the gravel last, so that they do it from where they'll be drawn.
pub fn Vehicle.drive(edit self, edit gravel: Gravel, distance: F32, seconds: F32) {
  spec front = old @column(0)
  spec back = old @column(1)

  // It counts as flying just when no gravel reached its wheels, and then it leaves the road alone.
  claim @is_flying() == @is_all_clear(front, back, old gravel)
  claim if @is_flying() { identical(gravel, old gravel) }

  // A cell loses gravel only under a wheel that doesn't count as flying, and isn't cut below it.
  claim @has_cut_all(front, back, old gravel, gravel)

  starts = [@column(0), @column(1)]
  for axle in 0..2 { @bounce(axle, gravel, seconds) }
  @along = shading.modulo(@along + @forward() * distance, grid.length)
  @spin = shading.modulo(@spin + @forward() * distance / @kind.radius, tau)

  @roll_wheels(edit gravel, starts[0], starts[1])
}

// How many columns an axle has entered since it was in this one.
fn Vehicle.columns_from(self, start: Column, axle: End) -> Int {
  match @heading {
    :right => grid.columns_between(start, @column(axle))
    :left => grid.columns_between(@column(axle), start)
  }
}

// The tires push the axle up, and the spring and its damper act between the axle and the body.
fn Vehicle.bounce(edit self, index: End, gravel: Gravel, seconds: F32) {
  squash = @squash_of(index, gravel)
  tire_force = (tau * @kind.hop_rate).powi(2) * squash

  edit axle = @axles[index]
  spring_force = body_mass * gravity
    + spring_stiffness * (axle.hub.height - axle.body.height)
    + spring_damping * (axle.hub.speed - axle.body.speed)
  body_drag = if squash > 0 { body_damping * axle.body.speed } else { 0 }
  axle.hub.accelerate(tire_force - spring_force - gravity, seconds)
  axle.body.accelerate(spring_force / body_mass - body_drag - gravity, seconds)
}

// The mean of how far the gravel reaches into an axle's two treads.
fn Vehicle.squash_of(self, axle: End, road: Gravel) -> F32 {
  grains = @tread(axle, 0).squash(road) + @tread(axle, 1).squash(road)
  F32(grains) / F32(2 * (2 * tread.half_width + 1) * gravel.grains_per_meter)
}

// `front` and `back` are the columns that the axles were in before the step.
fn Vehicle.roll_wheels(edit self, edit road: Gravel, front: Column, back: Column) {
  claim @is_flying() == @is_all_clear(front, back, old road)
  claim if @is_flying() { identical(road, old road) }
  claim @has_cut_all(front, back, old road, road)

  // Each wheel keeps what was found of it, and not of its partner.
  claim after Vehicle.roll(_, axle, side, _, _) returned wheel {
    @axles[axle].wheels[side] == wheel
  }

  front_wheels = [@roll(0, 0, edit road, front), @roll(0, 1, edit road, front)]
  back_wheels = [@roll(1, 0, edit road, back), @roll(1, 1, edit road, back)]
  (@axles[0].wheels, @axles[1].wheels) = (front_wheels, back_wheels)
}

// Works on the gravel that a wheel has met since it was in the column `start`.
fn Vehicle.roll(self, axle: End, side: Side, edit road: Gravel, start: Column) -> Wheel {
  claim result.is_flying == @is_clear(axle, side, start, old road)
  claim if result.is_flying { identical(road, old road) and result.shoved == 0 }
  claim every spot: Spot {
    road.depth(spot) >= (old road).depth(spot) or @could_cut(axle, side, start, road, spot)
  }

  if not @meets_gravel(axle, side, start, road) { return Wheel { is_flying: true, shoved: 0 } }

  shoved = if @columns_from(start, axle) > 0 {
    @dig(axle, side, start, edit road)
  } else {
    @axles[axle].wheels[side].shoved
  }

  Wheel { is_flying: false, shoved }
}

fn Vehicle.meets_gravel(self, axle: End, side: Side, start: Column, road: Gravel) -> Bool {
  claim result == not @is_clear(axle, side, start, road)

  for back in 0..max(@columns_from(start, axle), 1) {
    invariant every done in 0..back {
      every spot: Spot {
        if @was_over(axle, side, done, spot) {
          road.depth(spot) <= gravel.depth_at(@underside(axle))
        }
      }
    }

    if @tread(axle, side, back: back).squash(road) > 0 { return true }
  }

  false
}

// A wheel digs each column once, as it enters it, however long the steps are.
fn Vehicle.dig(self, axle: End, side: Side, start: Column, edit road: Gravel) -> Int {
  claim every spot: Spot {
    road.depth(spot) >= (old road).depth(spot) or @could_cut(axle, side, start, road, spot)
  }

  var shoved = 0
  for back in reverse 0..@columns_from(start, axle) {
    invariant every spot: Spot {
      road.depth(spot) >= (old road).depth(spot) or @could_cut(axle, side, start, road, spot)
    }

    shoved = @tread(axle, side, back: back).roll(edit road)
  }

  shoved
}

// The bottom of a wheel, here or some columns back. The push of the tire, the digging and what
// counts as flying all come from this.
fn Vehicle.tread(self, axle: End, side: Side, back: Column = 0) -> Tread {
  claim result.underside == gravel.depth_at(@underside(axle))
  claim every spot: Spot {
    @was_over(axle, side, back, spot) == tread.covers(result.middle, spot)
  }

  // Multiplying by the heading's sign, here and in `columns_from`, can slow the JavaScript by half.
  column = if @heading == :right { @column(axle) - back } else { @column(axle) + back }
  Tread {
    middle: grid.spot(column, @wheel_rows()[side]),
    underside: gravel.depth_at(@underside(axle)),
    heading: @heading,
    softness: @kind.softness,
  }
}

// The middle rows of the far wheels and of the near ones.
pub fn Vehicle.wheel_rows(self) -> [Int; 2] {
  middle = grid.cell_at(@across)
  [middle - half_track, middle + half_track]
}

// The height of the point of an axle's tires that's right under the hub, which is where they dig.
// A square's lowest corner won't do, since that's usually over another column.
pub fn Vehicle.underside(self, axle: End) -> F32 {
  reach = if @kind == :square { square_share / max(sin(@spin).abs(), cos(@spin).abs()) } else { 1 }
  @axles[axle].hub.height - @kind.radius * reach
}

pub fn Vehicle.flying_wheels(self) -> Int {
  @axles.sum(axle => axle.wheels.count(wheel => wheel.is_flying))
}

// ## What the claims mean by touching

pub spec fn Vehicle.is_flying(self) -> Bool {
  every axle in @axles { axle.wheels[0].is_flying and axle.wheels[1].is_flying }
}

// The spot was under a wheel when that was some columns back.
spec fn Vehicle.was_over(self, axle: End, side: Side, back: Column, spot: Spot) -> Bool {
  tread.covers(grid.spot(@column(axle) - @heading.sign * back, @wheel_rows()[side]), spot)
}

// The spot is under a wheel, in its column or in one that it entered after `start`.
spec fn Vehicle.is_over(self, axle: End, side: Side, start: Column, spot: Spot) -> Bool {
  any back in 0..max(@columns_from(start, axle), 1) { @was_over(axle, side, back, spot) }
}

// No gravel under a wheel reaches up to it.
spec fn Vehicle.is_clear(self, axle: End, side: Side, start: Column, road: Gravel) -> Bool {
  every spot: Spot {
    if @is_over(axle, side, start, spot) { road.depth(spot) <= gravel.depth_at(@underside(axle)) }
  }
}

spec fn Vehicle.is_all_clear(self, front: Column, back: Column, road: Gravel) -> Bool {
  @is_clear(0, 0, front, road)
    and @is_clear(0, 1, front, road)
    and @is_clear(1, 0, back, road)
    and @is_clear(1, 1, back, road)
}

// The spot is under a wheel, and what's left of it all but reaches the wheel.
spec fn Vehicle.could_cut(
  self,
  axle: End,
  side: Side,
  start: Column,
  road: Gravel,
  spot: Spot,
) -> Bool {
  @is_over(axle, side, start, spot)
    and road.depth(spot) >= gravel.depth_at(@underside(axle)) - tread.deepest_cut
}

// The same, of a wheel that counts as being on the ground.
spec fn Vehicle.has_cut(
  self,
  axle: End,
  side: Side,
  start: Column,
  road: Gravel,
  spot: Spot,
) -> Bool {
  not @axles[axle].wheels[side].is_flying and @could_cut(axle, side, start, road, spot)
}

// One of the four wheels has cut each cell that has lost gravel.
spec fn Vehicle.has_cut_all(
  self,
  front: Column,
  back: Column,
  before: Gravel,
  after: Gravel,
) -> Bool {
  every spot: Spot {
    after.depth(spot) >= before.depth(spot)
      or @has_cut(0, 0, front, after, spot)
      or @has_cut(0, 1, front, after, spot)
      or @has_cut(1, 0, back, after, spot)
      or @has_cut(1, 1, back, after, spot)
  }
}
