// Two files of vehicles that go round the loop in opposite directions. Drivers keep their distance,
// and each wanders from side to side of their own half, so that no row is spared for long.
import math { tau }
import shading { mix, modulo, random, sin }
import ./gravel { Gravel }
import ./grid
import ./lanes { Choice, Lane, PerLane }
import ./tread { Heading }
import ./vehicle { Kind, Vehicle }

// Four trucks in a lane always leave a gap that a fifth can land in.
const most_in_lane = 5

// How far a driver strays from the middle of their half, and how far they drive in one weave.
// Vehicles are 2 meters wide, so those that pass each other still have 10 cm to spare.
const wander: F32 = 2.15
const weave_length: F32 = 190

// Each meter more ahead than behind adds this share to a driver's speed.
const urgency: F32 = 0.025

// `weave` is the angle that a driver has reached in their wandering.
pub data Driver { vehicle: Vehicle, weave: F32 }

pub fn Driver.lane(self) -> Lane { Lane.of(@vehicle.heading) }

// `airborne` is the share of a lane's wheels that have been off the ground, over the last two
// seconds.
pub type Traffic {
  pub readonly drivers: List<Driver> = [],
  pub readonly airborne: PerLane<F32> = lanes.in_both(0),
  next_id: Int = 0,
}
  claim @drivers.count(driver => driver.lane() == :far) <= 5
  claim @drivers.count(driver => driver.lane() == :near) <= 5

pub fn Traffic.new() -> Traffic { Traffic {} }

// How many vehicles the chosen lanes can hold.
pub fn capacity(choice: Choice) -> Int {
  if choice == :both { 2 * most_in_lane } else { most_in_lane }
}

// The kind of each vehicle in the chosen lanes, from the oldest to the newest.
pub fn Traffic.fleet(self, choice: Choice) -> List<Kind> {
  @drivers.filter(driver => choice.has(driver.lane())).map(driver => driver.vehicle.kind)
}

pub fn Traffic.count(self, kind: Kind, choice: Choice = :both) -> Int {
  @drivers.count(driver => driver.vehicle.kind == kind and choice.has(driver.lane()))
}

pub fn Traffic.newest(self, choice: Choice) -> Vehicle? {
  @drivers.last_where(driver => choice.has(driver.lane()))?.vehicle
}

// Drops a vehicle into the widest gap of the quieter of the chosen lanes. If they're full, it takes
// the place of one of their commonest other kind.
pub fn Traffic.add(edit self, kind: Kind, choice: Choice = :both, drop: F32 = 0) {
  claim every lane: Lane {
    choice.has(lane) or identical(@drivers_in(lane), old @drivers_in(lane))
  }

  if @size(@quieter(choice)) == most_in_lane {
    others = Kind.all.filter(other => other != kind)
    commonest = others.max_by(other => @count(other, choice)) else return
    if @count(commonest, choice) == 0 { return }
    @remove(commonest, choice)
  }

  heading = @quieter(choice).heading
  weave = F32(@next_id) * 1.9
  vehicle = Vehicle(@next_id, kind, heading, @free_place(heading), across_for(heading, weave), drop)
  @drivers.push(Driver { vehicle, weave })
  @next_id += 1
}

fn Traffic.quieter(self, choice: Choice) -> Lane {
  match choice {
    :both => if @size(:far) < @size(:near) { :far } else { :near }
    :far => :far
    :near => :near
  }
}

// Takes away the newest vehicle of a kind in the chosen lanes, if there is one.
pub fn Traffic.remove(edit self, kind: Kind, choice: Choice = :both) {
  claim every lane: Lane {
    choice.has(lane) or identical(@drivers_in(lane), old @drivers_in(lane))
  }

  newest = @drivers.find_last_where(driver => {
    driver.vehicle.kind == kind and choice.has(driver.lane())
  }) else return

  lane = @drivers.remove(newest).lane()
  if @drivers_in(lane).is_empty() { @airborne.of(lane) = 0 }
}

fn Traffic.size(self, lane: Lane) -> Int { @drivers.count(driver => driver.lane() == lane) }

pub fn Traffic.drivers_in(self, lane: Lane) -> List<Driver> {
  @drivers.filter(driver => driver.lane() == lane)
}

fn Traffic.file(self, heading: Heading) -> List<Vehicle> {
  @drivers.map(driver => driver.vehicle).filter(vehicle => vehicle.heading == heading)
}

fn Traffic.free_place(self, heading: Heading) -> F32 {
  last = @file(heading).max_by(vehicle => @gap(vehicle, vehicle.forward())) else return 5
  room = @gap(last, last.forward())
  modulo(last.along + last.forward() * (last.kind.length + room) / 2, grid.length)
}

// The clear road between a vehicle and the next in its file, looking right for 1 or left for -1.
fn Traffic.gap(self, vehicle: Vehicle, direction: F32) -> F32 {
  var nearest = grid.length - vehicle.kind.length
  for driver in @drivers {
    other = driver.vehicle
    if other.id == vehicle.id or other.heading != vehicle.heading { continue }
    apart = modulo((other.along - vehicle.along) * direction, grid.length)
    nearest = min(nearest, apart - (vehicle.kind.length + other.kind.length) / 2)
  }

  nearest
}

// Drives everyone on, at about their lane's speed in meters a second.
pub fn Traffic.step(edit self, edit gravel: Gravel, speeds: PerLane<F32>, seconds: F32) {
  // Driving changes nobody's lane.
  claim @drivers.size == old @drivers.size
  claim every k, driver in @drivers { driver.lane() == (old @drivers)[k].lane() }
  claim if (every driver in @drivers { driver.vehicle.is_flying() }) {
    identical(gravel, old gravel)
  }

  for index in 0..@drivers.size {
    distance = speeds.of(@drivers[index].lane()) * @haste(@drivers[index].vehicle) * seconds
    edit driver = @drivers[index]
    restlessness = 0.75 + random(driver.vehicle.id) * 0.5
    driver.weave = modulo(driver.weave + distance * restlessness * tau / weave_length, tau)
    driver.vehicle.across = across_for(driver.vehicle.heading, driver.weave)
    driver.vehicle.drive(edit gravel, distance, seconds)
  }

  @airborne = lanes.per_lane(lane => mix(@airborne.of(lane), @share_flying(lane), seconds / 2))
}

fn Traffic.share_flying(self, lane: Lane) -> F32 {
  var flying = 0, wheels = 0
  for driver in @drivers {
    if driver.lane() != lane { continue }
    flying += driver.vehicle.flying_wheels()
    wheels += 4
  }

  F32(flying) / F32(max(wheels, 1))
}

// Some drivers like to follow more closely than others, so the traffic isn't evenly spaced.
fn Traffic.haste(self, vehicle: Vehicle) -> F32 {
  eagerness = (random(vehicle.id + 500) - 0.5) * 3
  spare_room = @gap(vehicle, vehicle.forward()) - @gap(vehicle, -vehicle.forward())
  1 + ((spare_room + eagerness) * urgency).clamp(-0.2, 0.2)
}

// Drivers keep to the right. The weave is a zigzag with rounded corners, which spends about as long
// on each row, where a sine would linger at the edges.
fn across_for(heading: Heading, weave: F32) -> F32 {
  half_road = grid.width / 2 - F32(grid.shoulder_rows) * grid.cell_meters
  zigzag = (sin(weave) - sin(3 * weave) / 9) * 0.9
  grid.width / 2 + F32(heading.sign) * half_road / 2 + zigzag * wander
}
