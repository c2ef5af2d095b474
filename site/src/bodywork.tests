import ./tread { Heading }

fn car(heading: Heading) -> Vehicle { Vehicle(0, :car, heading, 10, 7.55, 0) }

fn finished(vehicle: Vehicle, finish: slab.Finish) -> List<Slab> {
  slabs(vehicle, Gravel()).filter(part => part.finish == finish)
}

test "a wheel that's kicked up is drawn higher, and squeezes its own spring" {
  var vehicle = car(:right)
  vehicle.axles[0].hub.height += 0.2

  wheels = finished(vehicle, :tire).map(tire => (tire.center.x, tire.center.z.to_fixed(1)))
  expect wheels == [(11, "0.6"), (9, "0.4"), (11, "0.6"), (9, "0.4")]
  springs = finished(vehicle, :spring).map(coil => (coil.center.x, (coil.half.z * 2).to_fixed(2)))
  expect springs == [(11, "0.42"), (9, "0.62")]
}

test "the headlamp is at the front, whichever way a vehicle faces" {
  vehicle = car(each(Heading.left, Heading.right))
  headlamp = finished(vehicle, :lamp).max_by(lamp => lamp.color.g) else panic("it has no lamps")
  expect (headlamp.center.x - vehicle.along) * vehicle.forward() > 1
}
