fn car_at(along: F32) -> Vehicle { Vehicle(0, :car, :right, along, 7.6, 0) }

test "the camera closes in on a vehicle, and stays where it was left when the ride ends" {
  var ride = Ride()
  expect ride.camera(1.6) == Camera.overview(1.6)

  ride.follow(car_at(30), 5)
  expect (ride.camera(1.6).center.x - 29.4).abs() < 0.01 and ride.camera(1.6).height < 8.01

  ride.follow(none, 5)
  expect (ride.camera(1.6).center.x - 29.4).abs() < 0.01 and ride.camera(1.6).height > 24.99
  expect ride.trail.is_empty()
}

test "the camera never jumps, even where the loop closes" {
  var ride = Ride()
  for frame in 0..600 {
    before = ride.camera(1.6).center.x
    ride.follow(car_at(modulo(30 + F32(frame) * 0.1, 40)), 1.0 / 60.0)
    expect grid.shortest_way(before, ride.camera(1.6).center.x).abs() < 0.7
  }

  expect ride.trail.size == most_dots
}
