import ./helpers/tracks { drive_and_watch, is_beside, rippled_road, trenched_road }

const framing = Framing { aspect: 1.6 }

fn car_at(along: F32) -> Vehicle { Vehicle(0, :car, :right, along, 7.6, 0) }

test "the camera closes in on a vehicle, and goes back when the ride ends" {
  var ride = Ride()
  expect ride.camera(framing) == Camera.overview(framing)

  ride.follow(car_at(30), 5)
  expect (ride.camera(framing).center.x - 29.4).abs() < 0.01 and ride.camera(framing).height < 8.01

  ride.follow(none, 5)
  expect ride.camera(framing) == Camera.overview(framing)
  expect ride.trail.is_empty()
}

test "the camera never jumps, even where the loop closes" {
  var ride = Ride()
  for frame in 0..600 {
    before = ride.camera(framing).center.x
    ride.follow(car_at(modulo(30 + F32(frame) * 0.1, 40)), 1.0 / 60.0)
    expect grid.shortest_way(before, ride.camera(framing).center.x).abs() < 0.7
  }

  expect ride.trail.size == most_dots
}

test "the trail is gold wherever its wheel dug, and blue wherever it was clear of the road" {
  var ride = Ride(), car = car_at(5), road = rippled_road(16), blues = 0, golds = 0
  for _ in 0..400 {
    // Each step is longer than the gap between two dots, so each has its own.
    dug = drive_and_watch(edit car, edit road, 10.0 / 120.0, 1.0 / 120.0)
    ride.follow(car, 1.0 / 120.0)
    dot = ride.trail.last() else panic("there's no trail")
    color = dot.color_at(camera.project(dot.place))
    column = grid.cell_at(dot.place.x)
    if dug.any(cell => is_beside(car, 0, 1, cell.spot)) {
      expect color.r > color.b
      golds += 1
    } else if every k in 0..7 {
      road.height(grid.spot(column, car.wheel_rows()[1] - 3 + k)) < dot.place.z
    } {
      expect color.b > color.r
      blues += 1
    }
  }

  expect blues > 20 and golds > 20
}

test "the trail is blue behind a wheel that hangs over a trench, though its partner digs" {
  var ride = Ride(), car = car_at(5), road = trenched_road(82)
  for _ in 0..120 {
    car.drive(edit road, 0.05, 1.0 / 120.0)
    ride.follow(car, 1.0 / 120.0)
  }

  expect road != trenched_road(82)
  expect ride.trail.count(dot => not dot.is_airborne) == 0
}
