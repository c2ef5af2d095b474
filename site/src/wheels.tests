// What the page shows of each wheel, against what the gravel under that one wheel says.
import shading { mix }
import ./dust { Dust }
import ./gravel { Gravel }
import ./grid
import ./lanes
import ./ride { Ride }
import ./shovel
import ./helpers/tracks { rippled_road }
import ./traffic { Traffic }
import ./vehicle { Kind, Vehicle }

// A pothole somewhere in the way of the first vehicle, which starts at column 50 and row 108.
data Pothole { column: Ahead, row: Beside }
type Ahead = Int where 60 <= it <= 150
type Beside = Int where 85 <= it <= 130
type Potholes = List<Pothole> where it.size <= 6

// The slowest and the fastest that a wheel can go without entering two columns in a step.
type MetersASecond = Int where 2 <= it <= 11

fn is_in_the_air(vehicle: Vehicle, axle: Int, row: Int, road: Gravel) -> Bool {
  column = grid.cell_at(vehicle.axle_along(axle))
  underside = gravel.depth_at(vehicle.underside(axle))
  every down in -3..=3 { road.depth(grid.spot(column, row + down)) <= underside }
}

test "the dust, the trail and the share in the air follow each wheel, whatever its partner does" (
  potholes: Potholes,
  kind: Kind,
  speed: MetersASecond,
  is_rippled: Bool,
) {
  set_time_limit(120s)
  step: F32 = 1.0 / 120.0
  var road = if is_rippled { rippled_road(16) } else { Gravel() }
  for pothole in potholes {
    shovel.dig(edit road, grid.spot(pothole.column, pothole.row))
  }

  var traffic = Traffic(), share: F32 = 0
  traffic.add(kind)
  for _ in 0..120 {
    before = copy road
    traffic.step(edit road, lanes.in_both(F32(speed)), step)
    vehicle = traffic.drivers[0].vehicle
    [far, near] = vehicle.wheel_rows()

    // So long a drive raises dust at every wheel that can raise any.
    var dust = Dust(), ride = Ride(), flying = 0
    dust.raise(vehicle, 1e6, F32(speed))
    for (axle, row) in [(0, far), (0, near), (1, far), (1, near)] {
      if not is_in_the_air(vehicle, axle, row, before) { continue }
      flying += 1
      expect not dust.specks.any(speck => {
        speck.place.x == vehicle.axle_along(axle) and (speck.place.y - F32(row) / 10).abs() < 0.4
      })
    }

    ride.follow(vehicle, step)
    expect ride.trail[0].is_airborne == is_in_the_air(vehicle, 0, near, before)
    share = mix(share, F32(flying) / 4, step / 2)
    expect (traffic.airborne.near - share).abs() < 0.0001
  }
}
