// The dust and the stones that fly up where a wheel shoves gravel. They only show what has
// happened: the gravel itself has already been moved, and they carry none of it.
import shading { Quad, Rgba, Vec2, Vec3, noise, random, rgb, smoothstep, vec2, vec3 }
import ./camera
import ./grid
import ./vehicle { Vehicle }

// One puff rises for about this many grains that are shoved.
const grains_per_puff: F32 = 380_000
const stones_per_puff = 1

pub table Stuff | lifetime: F32 {
  puff          | 1.7
  stone         | 0.42
}

// `age` runs from 0 to 1, and `luck` makes one speck differ from the next.
pub data Speck { stuff: Stuff, place: Vec3, velocity: Vec3, luck: F32, age: F32 = 0 }

pub type Dust { pub readonly specks: List<Speck> = [], seed: Int = 0 }

pub fn Dust.new() -> Dust { Dust {} }

pub fn Dust.drift(edit self, seconds: F32) {
  for edit speck in @specks {
    speck.age += seconds / speck.stuff.lifetime
    speck.place += speck.velocity * seconds
    speck.velocity = match speck.stuff {
      :puff => speck.velocity.mix(vec3(0.35, 0, 0.3), min(seconds * 2.5, 1))
      :stone => speck.velocity - vec3(0, 0, 10 * seconds)
    }
  }

  @specks.retain(speck => speck.age < 1)
}

// Raises the dust for a vehicle that has just driven `distance`.
pub fn Dust.raise(edit self, vehicle: Vehicle, distance: F32, speed: F32) {
  for index, axle in vehicle.axles {
    for side, row in vehicle.wheel_rows() {
      puffs = F32(axle.wheels[side].shoved) * distance / grid.cell_meters / grains_per_puff
      if @chance() >= puffs { continue }
      place = vec3(vehicle.axle_along(index), F32(row) * grid.cell_meters, vehicle.underside(index))
      @kick(place + vec3(0, 0.25, 0.1), vehicle.forward() * speed)
    }
  }
}

// Stones are thrown ahead of the wheel and to its sides, and the dust hangs behind.
fn Dust.kick(edit self, place: Vec3, speed: F32) {
  velocity = vec3(speed * 0.2, @chance() - 0.5, 0.5)
  @specks.push(Speck { stuff: :puff, place, velocity, luck: @chance() })
  for _ in 0..stones_per_puff {
    throw = vec3(speed * (0.7 + @chance() * 0.6), (@chance() - 0.3) * 3, 1.4 + @chance())
    @specks.push(Speck { stuff: :stone, place, velocity: throw, luck: @chance() })
  }
}

fn Dust.chance(edit self) -> F32 {
  @seed += 1
  random(@seed)
}

fn Speck.radius(self) -> F32 {
  match @stuff {
    :puff => 0.16 + @age.sqrt() * (0.65 + @luck * 0.35)
    :stone => 0.022 + @luck * 0.022
  }
}

pub fn Speck.quad(self, blur: F32) -> Quad { Quad.square(camera.project(@place), @radius() + blur) }

// Both are lit from the left, and dust glows because the sun shines through it.
pub fn Speck.color_at(self, pixel: Vec2, blur: F32) -> Rgba {
  offset = (pixel - camera.project(@place)) / @radius()
  sunward = smoothstep(0.7, -0.7, offset.x + offset.y * 0.5)
  if @stuff == :stone {
    edge = blur / @radius()
    coverage = smoothstep(1 + edge, 1 - edge, offset.length()) * smoothstep(1, 0.8, @age)
    return rgb(0.09, 0.06, 0.07).mix(rgb(1.4, 0.8, 0.4), sunward).with_alpha(coverage)
  }

  billows = 0.4 + noise(offset * 1.8 + vec2(@luck * 90, @age * 2)) * 0.9
  density = smoothstep(1, 0.1, offset.length()) * billows * (1 - @age).powi(2)
  rgb(1.2, 0.56, 0.3).mix(rgb(2.2, 1.05, 0.4), sunward).with_alpha(density * 0.13)
}
