import shading { vec2 }
import ./camera { Framing }
import ./helpers/gauges { heights_along }
import ./helpers/viewer { first_picture, lapse, point_on }
import ./world { Order, Pace, World }

fn times(world: World) -> List<Int> { world.record.entries.map(entry => entry.second) }

test "the first picture reads 0:40, and has its head start on record" {
  set_time_limit(120s)
  world = World()
  expect world.record.second() == 40 and times(world) == [0, 5, 10, 15, 20, 25, 30, 35, 40]

  expect not world.record.entries.any(
    entry => entry.lanes.far.is_marked or entry.lanes.near.is_marked
  )

  (first, last) = (world.record.entries[0], world.record.entries[8])
  for (lane, bump) in [(Lane.far, 330), (Lane.near, 60)] {
    expect first.lanes.of(lane).heights[bump] > 0.1 and first.lanes.of(lane).heights[200] == 0
    expect first.lanes.of(lane).readings.ripples is none
    expect last.lanes.of(lane).readings.ripples == world.road.readings(lane).ripples
  }
}

test "a time-lapse to 25:02 leaves the entries from 5:05 to 25:00, at any frame rate" {
  set_time_limit(8m)
  var world = first_picture([])
  lapse(edit world, 1462, each(30, 144))
  expect (world.record.nanoseconds - 1502 * nanoseconds_per_second).abs() < 20_000_000
  expect times(world) == List.filled_by(240, k => 305 + 5 * k)

  // A pick lasts while the entries before it are dropped, and until it's dropped itself.
  world.obey(:pick(600))
  picked = copy world.record.shown()
  world.advance(5)
  expect picked.second == 600 and world.record.shown() == picked and times(world)[0] == 365

  world.advance(20)
  expect times(world)[0] == 605 and world.record.shown().second == 1800
}

test "each entry is the road as it was at its time, at any pace and frame rate" {
  set_time_limit(8m)
  (pace, frames_a_second) =
    each((Pace.slow, 144), (Pace.normal, 61), (Pace.fast, 23), (Pace.fast, 144))
  var world = first_picture([:choose(:only(:far)), :add(:truck), :set_speed(30), :set_pace(pace)])

  // The twin is run to the entry's time from the start of the frame that it falls in. This keeps
  // its own time, and finds the lanes' middles for itself.
  frame = F64(pace.rate) / F64(frames_a_second)
  var now = 40.0
  for due in [45, 50] {
    while now + frame < F64(due) + 0.00001 {
      world.advance(1 / F32(frames_a_second))
      now += frame
    }

    var twin = copy world
    twin.obey(:set_pace(:normal))
    twin.advance(F32(max(F64(due) - now, 0.0)))
    world.advance(1 / F32(frames_a_second))
    now += frame

    entry = world.record.entries.last() else panic("there's always an entry")
    expect entry.second == due
    expect (entry.lanes.far.speed, entry.lanes.near.speed) == (30, 22)
    expect entry.lanes.far.fleet == [:car, :car, :car, :car, :truck]
    expect entry.lanes.near.fleet == [:car, :car, :car, :car]
    for (lane, row) in [(Lane.far, 44), (Lane.near, 108)] {
      (kept, readings) = (entry.lanes.of(lane), twin.road.readings(lane))
      expect every k, height in heights_along(twin.road.gravel, row) {
        (kept.heights[k] - height).abs() < 0.0001
      }

      expect (kept.readings.airborne - readings.airborne).abs() < 0.001
      expect ((kept.readings.ripples?.height else 0) - (readings.ripples?.height else 1)).abs()
        < 0.001
    }
  }
}

test "a new road restarts the clock and the record, and keeps the traffic" {
  set_time_limit(120s)
  world = first_picture([
    :choose(:only(:near)), :set_speed(9), :add(:square), :choose(:both), :new_road_or_lane,
  ])
  expect world.record.second() == 0 and times(world) == [0]

  near = world.record.entries[0].lanes.near
  expect near.speed == 9 and near.fleet == [:car, :car, :car, :car, :square]
  expect near.heights == List.filled(400, F32(0)) and near.readings.ripples is none
}

test "a bump shows in the next entry, which is marked in the bump's lane alone" {
  set_time_limit(120s)
  var world = first_picture(
    List.filled(8, Order.remove(:car)) + [Order.new_road_or_lane, Order.choose(:only(:far))]
  )
  level = LaneEntry {
    speed: 22,
    fleet: [],
    readings: Readings { ripples: none, airborne: 0 },
    heights: List.filled(400, F32(0)),
    is_marked: false,
  }

  world.obey(:press(point_on(world, grid.spot(200, 108))))
  world.obey(:release)
  expect times(world) == [0] and world.record.entries[0].lanes == lanes.in_both(level)

  lapse(edit world, 12)
  entries = world.record.entries
  expect times(world) == [0, 5, 10] and entries[0].lanes == lanes.in_both(level)
  expect entries.all(entry => entry.lanes.far == level)
  expect entries.map(entry => entry.lanes.near.is_marked) == [false, true, false]
  for entry in entries[1..] {
    heights = entry.lanes.near.heights
    expect heights[200] > 0.1 and heights.max() == heights[200]
  }
}

test "reading the record with the blade in hand changes neither the road nor the entries" {
  set_time_limit(120s)
  var world = first_picture([:take_tool(:blade), :point(vec2(0.3, 0.6))])
  before = copy world
  for order in [
    Order.toggle_record,
    Order.pick(0),
    Order.pick(20),
    Order.pick(99),
    Order.toggle_record,
  ] {
    world.obey(order)
    world.reframe(Framing { aspect: if world.is_record_open { 1.2 } else { 1.6 } })
    world.advance(0.05)
  }

  expect world.record.shown().second == 20
  expect world.road == before.road and world.record.entries == before.record.entries
}
