// What the viewer can ask of the world, and what each order does.
part of world

// A new vehicle falls onto the road from this height.
const drop_height: F32 = 2.5

// A point runs from (0, 0) to (1, 1) across the picture. The keys have no point to give, so they
// `nudge` the hand in a direction, and `press_here` wherever it is.
//
// The page leaves it to the world to pick between a new road and a new lane. Its own report may be
// a frame old, and going by that could wipe the whole road just after one lane was chosen.
pub type Order =
  | take_tool(Tool)
  | press(Vec2)
  | point(Vec2)
  | nudge(Vec2)
  | press_here
  | release
  | leave
  | choose(Choice)
  | choose_next
  | add(Kind)
  | remove(Kind)
  | set_speed(Speed)
  | set_pace(Pace)
  | toggle_ride
  | new_road_or_lane
  | toggle_record
  | pick(second: Int)

pub fn World.obey(edit self, order: Order) {
  // These are spelled out in promises.stet.
  claim spares_other_lane(old self, self)
  claim keeps_traffic_unless_set(old self, order, self)
  claim sets_each_chosen_speed(order, self)
  claim keeps_road_when_reading(old self, order, self)
  claim keeps_record_unless_new(old self, order, self)
  claim lays_only_chosen_lane(old self, order, self)
  claim lifts_tool_after_ride(old self, self)
  claim works_only_on_picture(old self, order, self)

  watch = Watch(@road, @speeds, @record, lane => @may_change(order, lane))
  @carry_out(order)
  watch.mark_changes(@road, @speeds, edit @record)
}

// What an order may change in a lane. A new road is left out, since its record starts unmarked.
fn World.may_change(self, order: Order, lane: Lane) -> Watched {
  match order {
    :add(_) | :remove(_) | :set_speed(_) => :traffic
    :press(_) | :press_here => :gravel
    :point(_) | :nudge(_) if @hand.is_pressed => :gravel
    :new_road_or_lane if @choice == :only(lane) => :gravel
    else => :nothing
  }
}

fn World.carry_out(edit self, order: Order) {
  match order {
    :take_tool(tool) => @hand.tool = tool
    :press(point) => @press(point)
    :point(point) => @point_at(point)
    :nudge(direction) => @point_at(@hand.nudged(direction, @framing.aspect))
    :press_here => @press(@hand.pointer)
    :release => @hand.release()
    :leave => @hand.leave()
    :choose(choice) => @choose(choice)
    :choose_next => @choose(@choice.next())
    :add(kind) => @road.traffic.add(kind, @choice, drop: drop_height)
    :remove(kind) => @remove_vehicle(kind)
    :set_speed(speed) => @set_speed(speed)
    :set_pace(pace) => @pace = pace
    :toggle_ride => if @ride.is_on { @end_ride() } else { @start_ride() }
    :new_road_or_lane => if @choice is :only(lane) { @lay_new_lane(lane) } else { @lay_new_road() }
    :toggle_record => @is_record_open = not @is_record_open
    :pick(second) => @record.pick(second)
  }
}

fn World.press(edit self, point: Vec2) { @hand.press(edit @road.gravel, @view(), point) }

fn World.point_at(edit self, point: Vec2) { @hand.move_to(edit @road.gravel, @view(), point) }

fn World.choose(edit self, choice: Choice) {
  if @road.traffic.newest(choice) is none { @end_ride() }
  @choice = choice
}

fn World.remove_vehicle(edit self, kind: Kind) {
  is_last = @road.traffic.fleet(@choice) == [kind]
  if is_last { @end_ride() }
  @road.traffic.remove(kind, @choice)
}

fn World.set_speed(edit self, speed: Speed) {
  @speeds = lanes.per_lane(lane => if @choice.has(lane) { speed } else { @speeds.of(lane) })
}

fn World.start_ride(edit self) {
  if @road.traffic.newest(@choice) is not none { @ride.start() }
}

// A tool that the ride was dragging along is lifted.
fn World.end_ride(edit self) {
  if @ride.is_on { @hand.release() }
  @ride.end()
}

// All the gravel starts again, and so do the clock and the record.
fn World.lay_new_road(edit self) {
  @road.gravel = Gravel()
  @record = Record(@road, @speeds)
}

// The other lane, the clock and the record go on.
fn World.lay_new_lane(edit self, lane: Lane) { paving.lay_lane(edit @road.gravel, lane) }
