// How ripples grow, merge and creep under each kind of traffic.
import ./blade { Position }
import ./helpers/gauges { heights_along, ripples_in }
import ./helpers/viewer { first_picture, lapse, lay_new_road }
import ./lanes { Speed, in_both }
import ./report { Report }
import ./survey { Ripples }
import ./vehicle { Kind, Vehicle }
import ./world { Order, World }

// Eight cars on a road that has one low ridge across it.
fn busy_road() -> Road {
  var road = Road()
  for _ in 0..8 { road.traffic.add(:car) }
  raise_ridge(edit road.gravel)
  road
}

fn raise_ridge(edit gravel: Gravel) {
  for row in 0..grid.rows {
    for column in 200..206 {
      gravel.move(grid.spot(column + 6, row), grid.spot(column, row), 60_000)
    }
  }
}

// A new road with ten vehicles, which are of each of these kinds in turn.
fn full_road(kinds: [Kind]) -> Road {
  var road = Road()
  for k in 0..10 { road.traffic.add(kinds[k % kinds.size], drop: 2.5) }
  road
}

const crawl = F32(lanes.slowest) / 3.6

// This walks both lanes and the road's middle, so it finds ripples that are too few for either
// lane's figures.
fn any_ripples(road: Road) -> Ripples? {
  survey.measure_rows(road.gravel, List.filled_by(16, k => 16 + 8 * k))
}

fn is_airborne_under(road: Road, share: F32) -> Bool {
  Lane.all.all(lane => road.traffic.airborne.of(lane) < share)
}

// The number of columns by which `after` best matches `before` when it's shifted.
fn shift_between(before: [F32], after: [F32]) -> Int? {
  List.filled_by(11, k => k - 5).max_by(shift => {
    var agreement: F32 = 0
    for k, height in before {
      agreement += height * after[(k + shift).floor_mod(grid.columns)]
    }

    agreement
  })
}

test "ripples grow from one ridge, merge into longer ones, and creep with the traffic" {
  set_time_limit(120s)
  var road = busy_road()
  expect any_ripples(road) is none

  road.run(40, in_both(6))
  young = lanes.per_lane(lane => ripples_in(road.gravel, lane))
  expect 1.1 < young.far.spacing < 1.4 and 1.1 < young.near.spacing < 1.4

  road.run(200, in_both(6))
  for lane in Lane.all {
    mature = ripples_in(road.gravel, lane)
    expect mature.height > young.of(lane).height * 1.3
    expect mature.spacing > young.of(lane).spacing + 0.05
    expect 0.2 < road.traffic.airborne.of(lane) < 0.7
  }

  // A ripple takes about 15 seconds to creep by one column.
  before = copy road.gravel
  road.run(30, in_both(6))
  for (row, way) in [(36, -1), (44, -1), (52, -1), (100, 1), (108, 1), (116, 1)] {
    shift = shift_between(heights_along(before, row), heights_along(road.gravel, row)) else 0
    expect shift * way > 0
  }
}

test "wheels that follow each other over ripples bounce in step" {
  set_time_limit(120s)
  (seconds, least_columns) = each((F32(240), 320), (F32(600), 361))
  var road = busy_road()
  road.run(seconds, in_both(6))

  // Two cars are put on the same line, 7.3 meters apart, and the height of each one's front hub is
  // noted in every column.
  var cars = [Vehicle(0, :car, :right, 10, 10.8, 0), Vehicle(1, :car, :right, 2.7, 10.8, 0)]
  var paths = [List.filled(grid.columns, F32(0)); 2]
  for _ in 0..1600 {
    for k in 0..2 {
      cars[k].drive(edit road.gravel, 0.05, 1.0 / 120.0)
      column = grid.cell_at(cars[k].axle_along(0)).floor_mod(grid.columns)
      paths[k][column] = cars[k].axles[0].hub.height
    }
  }

  bounces = paths.map(path => List.filled_by(grid.columns - 1, k => path[k + 1] - path[k]))
  expect bounces[0].count(rise => rise > 0.01) > 100
  expect List
      .filled_by(grid.columns - 1, k => bounces[0][k] * bounces[1][k])
      .count(product => product > 0)
    >= least_columns
}

test "a road that has been graded smooth ripples again within a minute" {
  set_time_limit(120s)
  var road = busy_road()
  road.run(120, in_both(6))
  for row in [34, 56, 96, 118] {
    blade.drag(edit road.gravel, Position { column: 0, row }, Position { column: 800, row })
  }

  expect any_ripples(road) is none
  road.run(60, in_both(6))
  for lane in Lane.all { expect ripples_in(road.gravel, lane).height > 0.06 }
}

test "faster traffic digs longer ripples" {
  set_time_limit(120s)
  var road = busy_road()
  road.run(40, in_both(10))
  for lane in Lane.all { expect 1.7 < ripples_in(road.gravel, lane).spacing < 2.2 }
}

test "cars at a crawl dig none in two minutes, even beyond a ridge" {
  set_time_limit(120s)
  var road = busy_road()
  road.run(120, in_both(2.2))
  expect any_ripples(road) is none and is_airborne_under(road, 0.01)
}

test "at a crawl, cars and trucks stay on the ground, and leave a new road smooth for four minutes" {
  set_time_limit(120s)
  var road = full_road([each(Kind.car, Kind.truck), each(Kind.car, Kind.truck)])
  for _ in 0..4 {
    road.run(60, in_both(crawl))
    expect any_ripples(road) is none and is_airborne_under(road, 0.01)
  }
}

test "at a crawl, square wheels stamp shallow dents in a new road" {
  set_time_limit(120s)
  var road = full_road([:square])
  for _ in 0..4 {
    road.run(60, in_both(crawl))
    for lane in Lane.all { expect 0.03 < ripples_in(road.gravel, lane).height < 0.05 }
    expect is_airborne_under(road, 0.05)
  }
}

test "at a crawl, round wheels slowly dig long swells beyond a ridge, without leaving the ground" {
  set_time_limit(120s)
  var road = full_road([each(Kind.car, Kind.truck)])
  raise_ridge(edit road.gravel)
  road.run(480, in_both(crawl))
  swells = any_ripples(road) else panic("it's smooth")
  expect swells.spacing > 1.5
  expect is_airborne_under(road, 0.01)
}

test "with no traffic, a road that has settled stays as it is" {
  var road = Road()
  road.gravel.move(grid.spot(5, 50), grid.spot(50, 50), 100_000)
  road.run(5, in_both(6))
  settled = copy road.gravel
  expect settled.height(grid.spot(50, 50)) < 0.05

  road.run(2, in_both(6))
  expect road.gravel == settled
}

test "ten minutes of the roughest traffic leave every vehicle on its springs" {
  set_time_limit(8m)
  var road = busy_road()
  for k in 0..8 {
    road.traffic.add(if k % 2 == 0 { :truck } else { :square })
  }

  for _ in 0..600 {
    road.run(1, in_both(10))
    for driver in road.traffic.drivers {
      expect driver.vehicle.axles.all(axle => -0.3 < axle.hub.height < 2)
      expect driver.vehicle.axles.all(axle => (axle.body.height - axle.hub.height).abs() < 0.8)
    }
  }
}

fn after_three_minutes(take world: World, speed: Speed) -> World {
  world.obey(:set_speed(speed))
  world.obey(:set_pace(:fast))
  world.advance(15)
  world
}

test "the first picture's ripples grow taller and longer, and longer still at speed" {
  set_time_limit(120s)
  world = World()
  (steady, hurried) = (after_three_minutes(world, 22), after_three_minutes(world, 36))
  for lane in Lane.all {
    first = ripples_in(world.road.gravel, lane)
    expect 0.06 <= first.height <= 0.12 and 1.1 <= first.spacing <= 1.6

    shown = Report.of(world).readings.of(lane)
    expect shown.ripples == first and shown.airborne >= 0.1

    later = ripples_in(steady.road.gravel, lane)
    expect later.height > first.height + 0.02 and later.spacing > first.spacing + 0.05
    expect ripples_in(hurried.road.gravel, lane).spacing > later.spacing + 0.5
  }
}

test "on a new road, a lane at 36 km/h gets far longer ripples than its neighbor at 14" {
  set_time_limit(120s)
  var world =
    first_picture([:choose(:only(:far)), :set_speed(14), :choose(:only(:near)), :set_speed(36)])
  lay_new_road(edit world)
  lapse(edit world, 180, each(30, 60, 144))
  expect 0.8 <= ripples_in(world.road.gravel, :far).spacing <= 1.2
  expect 1.9 <= ripples_in(world.road.gravel, :near).spacing <= 2.7
}

test "an empty lane stays smooth beside five trucks at 36 km/h" {
  set_time_limit(120s)
  var world = first_picture([Order.choose(:only(:far))] + List.filled(4, Order.remove(:car)))
  for order in [Order.choose(:only(:near))] + List.filled(5, Order.add(:truck)) {
    world.obey(order)
  }

  world.obey(:set_speed(36))
  lay_new_road(edit world)
  lapse(edit world, 600, each(30, 60, 144))
  expect Report.of(world).readings.far == Readings { ripples: none, airborne: 0 }
  expect ripples_in(world.road.gravel, :near).height > 0.2
}

test "an hour of square wheels at 36 km/h doesn't pile the road into dunes" {
  set_time_limit(8m)
  var world = World()
  for _ in 0..10 { world.obey(:add(:square)) }
  world.obey(:set_speed(36))
  world.obey(:set_pace(:fast))
  world.advance(300)

  cells = world.road.gravel.cells
  expect cells.count(cell => cell.depth < 1000) * 20 <= cells.size
  expect cells.all(cell => cell.height() <= 0.5)
}
