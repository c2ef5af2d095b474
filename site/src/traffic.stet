// Two lanes of vehicles that go round the loop in opposite directions. Drivers keep their distance,
// and each wanders from side to side of their own half, so that no row is spared for long.
import math { tau }
import shading { mix, modulo, random, sin }
import ./gravel { Gravel }
import ./grid
import ./lanes { Choice, Lane, PerLane }
import ./vehicle { Kind, Vehicle }

// Four trucks in a lane always leave a gap that a fifth can land in.
const most_in_lane = 5

// How far a driver strays from the middle of their half, and how far they drive in one weave.
// Vehicles are 2 meters wide, so those that pass each other still have 10 cm to spare.
const wander: F32 = 2.15
const weave_length: F32 = 190

// Each meter more ahead than behind adds this share to a driver's speed.
const urgency: F32 = 0.025

// `weave` is the angle that a driver has reached in their wandering.
pub data Driver { vehicle: Vehicle, weave: F32 }

pub fn Driver.lane(self) -> Lane { Lane.of(@vehicle.heading) }

// `airborne` is the share of a lane's wheels that have been off the ground, over the last two
// seconds.
pub type Traffic {
  pub readonly drivers: List<Driver> = [],
  pub readonly airborne: PerLane<F32> = lanes.in_both(0),
  next_id: Int = 0,
}
  claim @drivers.count(driver => driver.lane() == :far) <= 5
  claim @drivers.count(driver => driver.lane() == :near) <= 5

pub fn Traffic.new() -> Traffic { Traffic {} }

// How many vehicles the chosen lanes can hold.
pub fn capacity(choice: Choice) -> Int {
  if choice == :both { 2 * most_in_lane } else { most_in_lane }
}

// Those in one lane or in both, from the oldest to the newest.
pub fn Traffic.drivers_in(self, choice: Choice) -> List<Driver> {
  claim result.size == Lane.all.sum(lane => {
    if choice.has(lane) { @drivers.count(driver => driver.lane() == lane) } else { 0 }
  })

  @drivers.filter(driver => choice.has(driver.lane()))
}

// The kinds of their vehicles.
pub fn Traffic.fleet(self, choice: Choice) -> List<Kind> {
  @drivers_in(choice).map(driver => driver.vehicle.kind)
}

pub fn Traffic.count(self, kind: Kind, choice: Choice = :both) -> Int {
  @drivers.count(driver => driver.vehicle.kind == kind and choice.has(driver.lane()))
}

pub fn Traffic.newest(self, choice: Choice) -> Vehicle? {
  @drivers.last_where(driver => choice.has(driver.lane()))?.vehicle
}

// Drops a vehicle into the widest gap of the quieter of the chosen lanes. If they're full, it takes
// the place of one of their commonest other kind.
pub fn Traffic.add(edit self, kind: Kind, choice: Choice = :both, drop: F32 = 0) {
  claim every lane: Lane {
    choice.has(lane) or identical(@drivers_in(:only(lane)), old @drivers_in(:only(lane)))
  }

  if @drivers_in(choice).size == capacity(choice) {
    others = Kind.all.filter(other => other != kind)
    commonest = others.max_by(other => @count(other, choice)) else return
    if @count(commonest, choice) == 0 { return }
    @remove(commonest, choice)
  }

  lane = @quieter(choice)
  weave = F32(@next_id) * 1.9
  vehicle = Vehicle(@next_id, kind, lane.heading, @free_place(lane), across_for(lane, weave), drop)
  @drivers.push(Driver { vehicle, weave })
  @next_id += 1
}

// Of the chosen lanes, the one with fewer vehicles. A tie goes to the near lane.
fn Traffic.quieter(self, choice: Choice) -> Lane {
  if choice is :only(lane) { return lane }
  if @drivers_in(:only(:far)).size < @drivers_in(:only(:near)).size { :far } else { :near }
}

// Takes away the newest vehicle of a kind in the chosen lanes, if there is one.
pub fn Traffic.remove(edit self, kind: Kind, choice: Choice = :both) {
  claim every lane: Lane {
    choice.has(lane) or identical(@drivers_in(:only(lane)), old @drivers_in(:only(lane)))
  }

  newest = @drivers.find_last_where(driver => {
    driver.vehicle.kind == kind and choice.has(driver.lane())
  }) else return

  lane = @drivers.remove(newest).lane()
  if @drivers_in(:only(lane)).is_empty() { @airborne.of(lane) = 0 }
}

// How far along the road the middle of a lane's widest gap is.
fn Traffic.free_place(self, lane: Lane) -> F32 {
  forward = F32(lane.heading.sign)
  last = @drivers_in(:only(lane)).max_by(driver => @gap(driver, forward)) else return 5
  room = @gap(last, forward)
  modulo(last.vehicle.along + forward * (last.vehicle.kind.length + room) / 2, grid.length)
}

// The clear road between a driver and the next in their lane, looking right for 1 or left for -1.
fn Traffic.gap(self, driver: Driver, direction: F32) -> F32 {
  vehicle = driver.vehicle
  lane = driver.lane()
  var nearest = grid.length - vehicle.kind.length
  for neighbor in @drivers {
    other = neighbor.vehicle
    if other.id == vehicle.id or neighbor.lane() != lane { continue }
    apart = modulo((other.along - vehicle.along) * direction, grid.length)
    nearest = min(nearest, apart - (vehicle.kind.length + other.kind.length) / 2)
  }

  nearest
}

// Drives everyone on, at about their lane's speed in meters a second.
pub fn Traffic.step(edit self, edit gravel: Gravel, speeds: PerLane<F32>, seconds: F32) {
  // Driving changes nobody's lane.
  claim @drivers.size == old @drivers.size
  claim every k, driver in @drivers { driver.lane() == (old @drivers)[k].lane() }
  claim if (every driver in @drivers { driver.vehicle.is_flying() }) {
    identical(gravel, old gravel)
  }

  for index in 0..@drivers.size {
    distance = speeds.of(@drivers[index].lane()) * @haste(@drivers[index]) * seconds
    edit driver = @drivers[index]
    restlessness = 0.75 + random(driver.vehicle.id) * 0.5
    driver.weave = modulo(driver.weave + distance * restlessness * tau / weave_length, tau)
    driver.vehicle.across = across_for(driver.lane(), driver.weave)
    driver.vehicle.drive(edit gravel, distance, seconds)
  }

  @airborne = lanes.per_lane(lane => mix(@airborne.of(lane), @share_flying(lane), seconds / 2))
}

fn Traffic.share_flying(self, lane: Lane) -> F32 {
  var flying = 0, wheels = 0
  for driver in @drivers {
    if driver.lane() != lane { continue }
    flying += driver.vehicle.flying_wheels()
    wheels += 4
  }

  F32(flying) / F32(max(wheels, 1))
}

// Some drivers like to follow more closely than others, so the traffic isn't evenly spaced.
fn Traffic.haste(self, driver: Driver) -> F32 {
  eagerness = (random(driver.vehicle.id + 500) - 0.5) * 3
  forward = driver.vehicle.forward()
  spare_room = @gap(driver, forward) - @gap(driver, -forward)
  1 + ((spare_room + eagerness) * urgency).clamp(-0.2, 0.2)
}

// Drivers keep to the right. The weave is a zigzag with rounded corners, which spends about as long
// on each row, where a sine would linger at the edges.
fn across_for(lane: Lane, weave: F32) -> F32 {
  half_road = grid.width / 2 - F32(grid.shoulder_rows) * grid.cell_meters
  zigzag = (sin(weave) - sin(3 * weave) / 9) * 0.9
  grid.width / 2 + F32(lane.heading.sign) * half_road / 2 + zigzag * wander
}
