import math
import ./grid { Spot }
import ./lanes
import ./helpers/tracks { cells_around, drive_and_watch, dug_since, rippled_road }
import ./traffic { Traffic }
import ./tread { Heading }
import ./vehicle { Kind }

fn car(heading: Heading) -> Vehicle { Vehicle(0, :car, heading, 10, 7.55, 0) }

fn finished(vehicle: Vehicle, finish: slab.Finish) -> List<Slab> {
  slabs(vehicle, Gravel()).filter(part => part.finish == finish)
}

test "a wheel that's kicked up is drawn higher, and squeezes its own spring" {
  var vehicle = car(:right)
  vehicle.axles[0].hub.height += 0.2

  wheels = finished(vehicle, :tire).map(tire => (tire.center.x, tire.center.z.to_fixed(1)))
  expect wheels == [(11, "0.6"), (9, "0.4"), (11, "0.6"), (9, "0.4")]
  springs = finished(vehicle, :spring).map(coil => (coil.center.x, (coil.half.z * 2).to_fixed(2)))
  expect springs == [(11, "0.42"), (9, "0.62")]
}

test "the headlamp is at the front, whichever way a vehicle faces" {
  vehicle = car(each(Heading.left, Heading.right))
  headlamp = finished(vehicle, :lamp).max_by(lamp => lamp.color.g) else panic("it has no lamps")
  expect (headlamp.center.x - vehicle.along) * vehicle.forward() > 1
}

// A hundredth of a millimeter, for the rounding of floats.
const slack: F32 = 0.00001

// Whether the top of a cell that's at this height reaches into a tire, as the shader cuts it out.
fn reaches(tire: Slab, spot: Spot, height: F32) -> Bool {
  middle = vec2(F32(spot.column) + 0.5, F32(spot.row) + 0.5) * grid.cell_meters
  edge = grid.cell_meters / 2 + slack
  if (middle.y - tire.center.y).abs() > tire.half.y + edge { return false }

  nearest = tire.center.x + max(grid.shortest_way(tire.center.x, middle.x).abs() - edge, 0)
  Slab { ..tire, floor: -9 }.distance(vec2(nearest, min(height, tire.center.z))) < slack
}

test "on a rippled road, a cell is dug only if it reached into a tire as that's drawn" {
  set_time_limit(120s)
  kind = each(Kind.car, Kind.truck, Kind.square)
  (heading, speed, seconds) =
    each((Heading.left, F32(6), F32(1.0 / 960.0)), (Heading.right, F32(11.9), F32(1.0 / 120.0)))
  var vehicle = Vehicle(0, kind, heading, 2, 7.5, 0), road = rippled_road(16), cells = 0
  for _ in 0..1000 {
    vehicle.across += 0.001
    dug = drive_and_watch(edit vehicle, edit road, speed * seconds, seconds)
    tires = finished(vehicle, :tire)
    expect dug.all(cell => tires.any(tire => reaches(tire, cell.spot, cell.height)))
    cells += dug.size
  }

  expect cells > 500
}

test "a driver who weaves digs only under the tires that are drawn after each step" {
  set_time_limit(120s)
  var traffic = Traffic(), road = rippled_road(16), cells = 0
  traffic.add(:car)
  for _ in 0..1200 {
    before = cells_around(traffic.drivers[0].vehicle, road)
    traffic.step(edit road, lanes.in_both(10), 1.0 / 120.0)
    (dug, tires) = (dug_since(before, road), finished(traffic.drivers[0].vehicle, :tire))
    expect dug.all(cell => tires.any(tire => reaches(tire, cell.spot, cell.height)))
    cells += dug.size
  }

  expect cells > 500
}

// The height of the point of a tire's outline that's under its middle, found by halving.
fn clearance(tire: Slab) -> F32 {
  var outside: F32 = -1, inside = tire.center.z
  for _ in 0..24 {
    middle = (outside + inside) / 2
    if Slab { ..tire, floor: -9 }.distance(vec2(tire.center.x, middle)) > 0 {
      outside = middle
    } else {
      inside = middle
    }
  }

  inside
}

test "at any angle, a wheel digs from a tenth of a millimeter in the road, and not from as far above it" {
  kind = each(Kind.car, Kind.truck, Kind.square)
  gap = each(F32(-0.0001), F32(0.0001))
  for turn in 0..17 {
    var vehicle = Vehicle(0, kind, :right, 9.99, 7.55, 1), road = Gravel()
    vehicle.spin = F32(turn) * math.tau / 32 - 0.05 / kind.radius

    // A step that takes no time moves the wheels on, and leaves them at their height.
    var rehearsal = copy vehicle
    rehearsal.drive(edit road, 0.05, 0)
    for edit axle in vehicle.axles {
      axle.hub.height += gap - clearance(finished(rehearsal, :tire)[0])
    }

    dug = drive_and_watch(edit vehicle, edit road, 0.05, 0)
    expect dug.size == if gap < 0 { 4 * 7 } else { 0 }
    expect vehicle.flying_wheels() == if gap < 0 { 0 } else { 4 }
  }
}

test "a vehicle is drawn within the room that the traffic leaves for it" {
  vehicle = Vehicle(each(0..3), each(Kind.car, Kind.truck, Kind.square), :right, 10, 7.55, 0)
  for part in slabs(vehicle, Gravel()) {
    expect (part.center.x - 10).abs() + part.half.x <= vehicle.kind.length / 2
    expect (part.center.y - 7.55).abs() + part.half.y < 1.02
  }
}
