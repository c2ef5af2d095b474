// What's proved of every order. Each promise compares the world before an order with the world
// after it, and `World.obey` claims them all. None of this is ever run.
part of world

// What's set for one lane never changes the other's speed or vehicles.
spec fn spares_other_lane(before: World, after: World) -> Bool {
  match before.choice {
    :both => true
    :only(:far) => has_same_traffic(before, after, :near)
    :only(:near) => has_same_traffic(before, after, :far)
  }
}

spec fn has_same_traffic(before: World, after: World, lane: Lane) -> Bool {
  after.speeds.of(lane) == before.speeds.of(lane)
    and identical(
      after.road.traffic.drivers_in(:only(lane)),
      before.road.traffic.drivers_in(:only(lane)),
    )
}

// Only three orders change any traffic, so choosing a lane doesn't, and nor does a new road.
spec fn keeps_traffic_unless_set(before: World, order: Order, after: World) -> Bool {
  if order is not (:add(_) | :remove(_) | :set_speed(_)) {
    identical(after.road.traffic, before.road.traffic) and after.speeds == before.speeds
  }
}

spec fn sets_each_chosen_speed(order: Order, after: World) -> Bool {
  if order is :set_speed(speed) {
    every lane: Lane {
      if after.choice.has(lane) { after.speeds.of(lane) == speed }
    }
  }
}

spec fn keeps_road_when_reading(before: World, order: Order, after: World) -> Bool {
  if order is :toggle_record | :pick(_) { identical(after.road, before.road) }
}

// Only a new road changes the record's entries or the clock.
spec fn keeps_record_unless_new(before: World, order: Order, after: World) -> Bool {
  if order is not :new_road_or_lane or before.choice != :both {
    identical(after.record.entries, before.record.entries)
      and after.record.nanoseconds == before.record.nanoseconds
  }
}

// With one lane chosen, just that one is laid afresh, and the viewer carries on as before.
spec fn lays_only_chosen_lane(before: World, order: Order, after: World) -> Bool {
  if order is :new_road_or_lane and before.choice is :only(lane) {
    paving.is_laid(before.road.gravel, after.road.gravel, lane)
      and identical(after, World { ..before, road: after.road, record: after.record })
      and after.record.picked == before.record.picked
  }
}

spec fn lifts_tool_after_ride(before: World, after: World) -> Bool {
  if before.ride.is_on and not after.ride.is_on { not after.hand.is_pressed }
}

// No tool works off the picture. Only the blade works on the pointer's way to it or from it.
spec fn works_only_on_picture(before: World, order: Order, after: World) -> Bool {
  is_off_picture = match order {
    :point(point) if before.hand.tool == :blade => is_beyond_an_edge(before.hand.pointer, point)
    :point(point) | :press(point) => is_beyond_an_edge(point, point)
    :press_here => is_beyond_an_edge(before.hand.pointer, before.hand.pointer)
    else => false
  }

  if is_off_picture { identical(after.road, before.road) }
}
