import ./helpers/gauges { roughness }
import ./helpers/tracks { drive_and_watch, is_beside, rippled_road }

const step_seconds: F32 = 1.0 / 120.0

fn parked(kind: Kind, drop: F32 = 0) -> Vehicle { Vehicle(0, kind, :right, 5, 7.55, drop) }

fn drive_for(edit vehicle: Vehicle, edit road: Gravel, steps: Int, speed: F32) {
  for _ in 0..steps { vehicle.drive(edit road, speed * step_seconds, step_seconds) }
}

test "a vehicle that's dropped comes to rest on its tires" {
  var vehicle = parked(each(Kind.car, Kind.truck, Kind.square), drop: 2), road = Gravel()
  drive_for(edit vehicle, edit road, 600, speed: 0)
  for index, axle in vehicle.axles {
    expect 0.05 < vehicle.squash_of(index, road) < 0.11 and vehicle.flying_wheels() == 0
    expect axle.hub.speed.abs() < 0.01 and (axle.hub.height - axle.body.height).abs() < 0.01
  }
}

test "a vehicle moves no gravel until it lands" {
  var vehicle = parked(each(Kind.car, Kind.truck, Kind.square), drop: 2), road = Gravel()
  drive_for(edit vehicle, edit road, 65, speed: 6)
  expect road == Gravel()

  drive_for(edit vehicle, edit road, 20, speed: 6)
  expect road != Gravel()
}

test "round wheels leave a level road smooth, and square ones dent it" {
  var car = parked(:car), smooth = Gravel(), square = parked(:square), dented = Gravel()
  drive_for(edit car, edit smooth, 500, speed: 6)
  drive_for(edit square, edit dented, 500, speed: 6)

  // The near wheels' track is along row 82.
  expect roughness(smooth, 82, 200) < 0.002 and roughness(dented, 82, 200) > 0.01
}

test "a truck moves more gravel than a car" {
  moved = [Kind.car, Kind.truck].map(kind => {
    var vehicle = parked(kind), road = Gravel()
    drive_for(edit vehicle, edit road, 300, speed: 6)
    vehicle.drive(edit road, 0.1, step_seconds)
    vehicle.axles[0].wheels.sum(wheel => wheel.shoved)
  })

  expect moved[1] > moved[0] * 3 / 2 > 0
}

test "a wheel works on every column that it passes, at any speed" {
  var car = parked(:car), road = Gravel()
  drive_for(edit car, edit road, 120, speed: 0)
  drive_for(edit car, edit road, 60, speed: each(F32(3), F32(20)))
  for column in 61..74 { expect road.at(grid.spot(column, 82)).packing > 60 }
}

// The length of a step, in tenths of a millimeter. The shortest is a crawl in slow motion.
type Stride = Int where 10 <= it <= 2500

test "each wheel takes one bite from each column, whatever the lengths of its steps" (
  strides: [Stride; 5],
  heading: Heading,
) {
  set_time_limit(120s)

  // Steps that take no time hold the car at one depth. It crosses the loop's seam.
  var car = Vehicle(0, :car, heading, 20 + F32(heading.sign) * 19.55, 7.55, -0.02), road = Gravel()
  var model = Gravel(), steps = 0, driven: F32 = 0
  starts = [car.column(0), car.column(1)]
  while driven < 1 {
    stride = F32(strides[steps % 5]) / 10_000
    car.drive(edit road, stride, 0)
    (driven, steps) = (driven + stride, steps + 1)
  }

  underside = gravel.depth_at(car.underside(0))
  for axle in 0..2 {
    var column = starts[axle]
    while column != car.column(axle) {
      column = (column + heading.sign).floor_mod(grid.columns)
      for row in [68, 82] {
        _ = Tread { middle: grid.spot(column, row), underside, heading, softness: 1000 }.roll(
          edit model
        )
      }
    }
  }

  expect road == model and road != Gravel()
}

test "a vehicle rests on the bare bed where all the gravel has been dug away" {
  var car = parked(:car), road = Gravel()
  for row in 60..90 {
    for column in 30..70 {
      road.move(grid.spot(column, row), grid.spot(200, row), 300_000)
    }
  }

  drive_for(edit car, edit road, 600, speed: 0)
  expect [0, 1].all(axle => -0.37 < car.underside(axle) < -0.35)
}

test "a wheel that crosses the loop's seam works on each column once" {
  heading = each(Heading.left, Heading.right)
  var car = Vehicle(0, :car, heading, 20 + F32(heading.sign) * 17, 7.55, 0), road = Gravel()
  drive_for(edit car, edit road, 600, speed: 0)
  drive_for(edit car, edit road, 360, speed: 2)

  // Both axles have crossed these, and a third pass would have packed them further.
  packings = List.filled_by(30, k => road.at(grid.spot(k - 15, 82)).packing)
  expect packings.all(packing => 60 < packing)
    and (packings.max() else 0) - (packings.min() else 0) < 4
  expect road.at(grid.spot(200, 82)) == Gravel().at(grid.spot(200, 82))
}

test "on a rippled road, a wheel moves no gravel in any step in which it counts as flying" {
  set_time_limit(120s)
  (speed, spacing) = each((F32(6), 10), (F32(10), 16))
  var vehicle = parked(each(Kind.car, Kind.truck, Kind.square)), road = rippled_road(spacing)
  var flights = 0, digs = 0
  for _ in 0..1200 {
    dug = drive_and_watch(edit vehicle, edit road, speed * step_seconds, step_seconds)
    for index, axle in vehicle.axles {
      for side, wheel in axle.wheels {
        has_dug = dug.any(cell => is_beside(vehicle, index, side, cell.spot))
        if wheel.is_flying {
          expect not has_dug and wheel.shoved == 0
          flights += 1
        }

        if has_dug { digs += 1 }
      }
    }
  }

  // A truck's wheels fly least, at the lower speed.
  expect flights > 20 and digs > 1000
}

test "four wheels that are sunk as far take the same bite, and throw it the way that they drive" {
  // Each is sunk 45 mm less a hair, which is a load of 45, 60 or 50, at 180 grains a unit.
  (kind, reach, bite) = each(
    (Kind.car, F32(0.4), 8100),
    (Kind.truck, F32(0.5), 10_800),
    (Kind.square, F32(0.3612), 9000),
  )
  heading = each(Heading.left, Heading.right)
  var vehicle = Vehicle(0, kind, heading, 10.05 - F32(heading.sign) * 0.1, 7.55, 0), road = Gravel()
  vehicle.spin = -vehicle.forward() * 0.1 / kind.radius
  for edit axle in vehicle.axles { axle.hub.height = reach - 0.0449 }
  vehicle.drive(edit road, 0.1, 0)

  for column in if kind == :truck { [85, 115] } else { [90, 110] } {
    for row in [68, 82] {
      gains =
        [-3, 0, 3].map(ahead => road.depth(grid.spot(column + ahead * heading.sign, row)) - 300_000)
      expect gains == [0, -bite, bite / 4]
    }
  }

  expect vehicle.axles.all(axle => axle.wheels.all(wheel => wheel.shoved == 7 * bite))
}
