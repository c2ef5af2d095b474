const step_seconds: F32 = 1.0 / 120.0

fn parked(kind: Kind, drop: F32 = 0) -> Vehicle { Vehicle(0, kind, :right, 5, 7.55, drop) }

fn drive_for(edit vehicle: Vehicle, edit road: Gravel, steps: Int, speed: F32) {
  for _ in 0..steps { vehicle.drive(edit road, speed * step_seconds, step_seconds) }
}

// The difference between the highest and the lowest cell of a stretch of the near wheels' track.
fn roughness(road: Gravel) -> F32 {
  heights = List.filled_by(60, k => road.height(grid.spot(200 + k, 82)))
  (heights.max() else 0) - (heights.min() else 0)
}

test "a vehicle that's dropped comes to rest on its tires" {
  var vehicle = parked(each(Kind.car, Kind.truck, Kind.square), drop: 2), road = Gravel()
  drive_for(edit vehicle, edit road, 600, speed: 0)
  for axle in vehicle.axles {
    expect 0.05 < axle.squash < 0.11
    expect axle.hub.speed.abs() < 0.01 and (axle.hub.height - axle.body.height).abs() < 0.01
  }
}

test "a vehicle moves no gravel until it lands" {
  var vehicle = parked(each(Kind.car, Kind.truck, Kind.square), drop: 2), road = Gravel()
  drive_for(edit vehicle, edit road, 65, speed: 6)
  expect road == Gravel()

  drive_for(edit vehicle, edit road, 20, speed: 6)
  expect road != Gravel()
}

test "round wheels leave a level road smooth, and square ones dent it" {
  var car = parked(:car), smooth = Gravel(), square = parked(:square), dented = Gravel()
  drive_for(edit car, edit smooth, 500, speed: 6)
  drive_for(edit square, edit dented, 500, speed: 6)
  expect roughness(smooth) < 0.002 and roughness(dented) > 0.01
}

test "a truck moves more gravel than a car" {
  moved = [Kind.car, Kind.truck].map(kind => {
    var vehicle = parked(kind), road = Gravel()
    drive_for(edit vehicle, edit road, 300, speed: 6)
    vehicle.drive(edit road, 0.1, step_seconds)
    vehicle.axles[0].shoved
  })

  expect moved[1] > moved[0] * 3 / 2 > 0
}

test "a wheel works on every column that it passes, at any speed" {
  var car = parked(:car), road = Gravel()
  drive_for(edit car, edit road, 120, speed: 0)
  drive_for(edit car, edit road, 60, speed: each(F32(3), F32(20)))
  for column in 61..74 { expect road.at(grid.spot(column, 82)).packing > 60 }
}
