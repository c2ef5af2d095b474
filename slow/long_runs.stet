// Runs the time-lapse for four hours of road time, with many speeds and mixes of vehicles, and
// looks at the road after every minute. It prints a line for each run, and exits with 1 if any has
// a fault. Run it after any change to the vehicles or the gravel:
//
//     stet build slow/long_runs.stet -o tmp/long_runs && tmp/long_runs
import cores
import random
import /site/src/gravel { Gravel }
import /site/src/grid
import /site/src/lanes { Choice, Lane, PerLane, Speed, fastest, slowest }
import /site/src/survey
import /site/src/vehicle { Kind }
import /site/src/world { World }

const minutes = 240

// The middle rows of the far lane and of the near one, each with the way that its traffic drives.
const middles = PerLane { far: (44, -1), near: (108, 1) }

type Start = first_picture | new_road

// The traffic that the viewer gives one lane, or both.
data Setting { choice: Choice, speed: Speed, fleet: List<Kind> }

// The viewer presses "New lane" for one lane, each time that it's this many minutes old.
data Tries { lane: Lane, minutes: Int }

// The frame rate sets the length of the simulation's steps.
data Run { start: Start, settings: List<Setting>, frames_a_second: Int = 60, tries: Tries? = none }

fn together(start: Start, speed: Speed, fleet: List<Kind>) -> Run {
  Run { start, settings: [Setting { choice: :both, speed, fleet }] }
}

fn apart(start: Start, far: (Int, List<Kind>), near: (Int, List<Kind>)) -> Run {
  settings = [
    Setting { choice: :only(:far), speed: far.0, fleet: far.1 },
    Setting { choice: :only(:near), speed: near.0, fleet: near.1 },
  ]
  Run { start, settings }
}

fn fleet_of(cars: Size = 0, trucks: Size = 0, squares: Size = 0) -> List<Kind> {
  List.filled(cars, Kind.car) + List.filled(trucks, Kind.truck) + List.filled(squares, Kind.square)
}

// These were seen to turn into dunes, or to come near it.
fn known_runs() -> List<Run> {
  [
    (36, fleet_of(cars: 8)),
    (36, fleet_of(squares: 10)),
    (36, fleet_of(trucks: 10)),
    (29, fleet_of(cars: 4, trucks: 3, squares: 3)),
    (22, fleet_of(cars: 8)),
    (7, fleet_of(cars: 8)),
  ].map(((speed, fleet)) => together(:first_picture, speed, fleet))
}

// A full road of one kind wears the gravel most, and eight on a new road are slowest to ripple it.
fn extreme_runs() -> List<Run> {
  var runs = List<Run>()
  for kind in Kind.all {
    for speed in [7, 9, 10, 11, 14, 18, 22, 29, 33] {
      runs.push(together(:first_picture, speed, List.filled(10, kind)))
    }

    for (speed, count) in [(22, 8), (36, 10), (36, 1)] {
      runs.push(together(:new_road, speed, List.filled(count, kind)))
    }
  }

  runs
}

// One run at each speed, with the rest left to chance. Most of the roads are busy.
fn drawn_runs() -> List<Run> {
  var runs = List<Run>(), chance = random.new(1)
  for speed in slowest..=fastest {
    var fleet = List<Kind>()
    count = if chance.below(4) == 0 { 1 + chance.below(7) } else { 8 + chance.below(3) }
    for _ in 0..count { fleet.push(Kind.all[chance.below(3)]) }
    start = Start.all[chance.below(2)]
    runs.push(Run {
      ..together(start, speed, fleet),
      frames_a_second: [30, 60, 144][chance.below(3)],
    })
  }

  runs
}

// A full lane beside an empty one, where gravel can drift across, or beside its opposite. Four
// vehicles at 22 km/h are the least that have to keep a lane rippled.
fn uneven_runs() -> List<Run> {
  var runs: List<Run> = [apart(:first_picture, (9, fleet_of(cars: 5)), (36, fleet_of(squares: 5)))]
  empty = (22, fleet_of())
  for start in Start.all { runs.push(apart(start, empty, empty)) }
  for kind in Kind.all {
    (four, five) = (List.filled(4, kind), List.filled(5, kind))
    for speed in [7, 10, 14, 29] { runs.push(apart(:first_picture, (speed, copy five), empty)) }
    runs.push(apart(:first_picture, empty, (8, five)))
    runs.push(apart(:first_picture, empty, (36, five)))
    runs.push(apart(:new_road, (22, four), empty))
    runs.push(apart(:new_road, (7, five), (22, four)))
    runs.push(apart(:first_picture, (36, five), (7, fleet_of(trucks: 5))))
  }

  runs
}

// Runs in which all of each lane's traffic is left to chance.
fn drawn_uneven_runs() -> List<Run> {
  var runs = List<Run>(), chance = random.new(2)
  for _ in 0..24 {
    var settings = List<Setting>()
    for lane in Lane.all {
      var fleet = List<Kind>()
      for _ in 0..min(chance.below(8), 5) { fleet.push(Kind.all[chance.below(3)]) }
      speed = slowest + chance.below(fastest - slowest + 1)
      settings.push(Setting { choice: :only(lane), speed, fleet })
    }

    start = Start.all[chance.below(2)]
    runs.push(Run { start, settings, frames_a_second: [30, 60, 144][chance.below(3)] })
  }

  runs
}

// Each new lane sends the gravel that has crossed the road's middle to the shoulders, or makes it
// up from them, so over hours they might be heaped or stripped.
fn yardstick_runs() -> List<Run> {
  var runs = List<Run>()
  empty = (22, fleet_of())
  for kind in Kind.all {
    steady = (22, List.filled(4, kind))
    hurried = (36, List.filled(5, kind))
    crawling = (7, List.filled(5, kind))
    for (tried, yardstick, age) in [
      (copy empty, hurried, 1),
      (copy empty, crawling, 1),
      (hurried, copy empty, 3),
      (crawling, steady, 3),
      (steady, hurried, 20),
    ] {
      far_tries = Tries { lane: :far, minutes: age }
      runs.push(Run { ..apart(:first_picture, tried, yardstick), tries: far_tries })
      near_tries = Tries { lane: :near, minutes: age }
      runs.push(Run { ..apart(:new_road, yardstick, tried), tries: near_tries })
    }
  }

  runs
}

// Uses only the orders that a viewer can give. Cars that are wanted stay on the road.
fn Setting.apply(self, edit world: World) {
  world.obey(:choose(@choice))
  spare_cars = world.road.traffic.count(:car, @choice)
  kept_cars = min(spare_cars, @fleet.count(kind => kind == :car))
  for _ in kept_cars..spare_cars { world.obey(:remove(:car)) }
  var kept = 0
  for kind in @fleet {
    if kind == :car and kept < kept_cars { kept += 1 } else { world.obey(:add(kind)) }
  }

  world.obey(:set_speed(@speed))
}

fn Run.begin(self) -> World {
  var world = World()
  for setting in @settings { setting.apply(edit world) }
  world.obey(:choose(:both))
  if @start == :new_road { world.obey(:new_road_or_lane) }
  world.obey(:set_pace(:fast))
  world
}

// How many minutes ago a lane was new, at the end of this minute.
fn Run.age_of(self, lane: Lane, minute: Int) -> Int {
  tries = @tries else return minute
  if tries.lane == lane { (minute - 1) % tries.minutes + 1 } else { minute }
}

// The time-lapse shows twelve seconds of the road in each of the viewer's.
fn Run.watch(self, edit world: World, viewer_seconds: Int) {
  for _ in 0..viewer_seconds * @frames_a_second { world.advance(1 / F32(@frames_a_second)) }
}

// Every stretch of 5 meters both rises and falls by more than 3 cm.
fn is_washboard(road: Gravel, row: Int) -> Bool {
  every start in 0..grid.columns {
    depths = List.filled_by(50, k => road.depth(grid.spot(start + k, row)))
    has_rise(depths) and has_rise(depths.reversed())
  }
}

fn has_rise(depths: [Int]) -> Bool {
  any k in 0..depths.size { depths[..k].any(earlier => depths[k] - earlier > 30_000) }
}

// Positive if a row's ripples have moved to the right, when the slopes that face right have gained.
fn creep(before: Gravel, after: Gravel, row: Int) -> Int {
  var total = 0
  for column in 0..grid.columns {
    spot = grid.spot(column, row)
    fall = before.depth(grid.spot(column - 1, row)) - before.depth(grid.spot(column + 1, row))
    total += fall * (after.depth(spot) - before.depth(spot))
  }

  total
}

// Returns whether the run had no fault.
fn Run.check(self) -> Bool {
  var world = @begin(), faults = Set<Text>(), most_bare = 0, highest: F32 = 0
  busy = Lane.all.filter(lane => {
    world.speeds.of(lane) >= 22 and world.road.traffic.drivers_in(:only(lane)).size >= 4
  })

  for minute in 1..=minutes {
    if @tries is some(tries) and minute > 1 and (minute - 1) % tries.minutes == 0 {
      world.obey(:choose(:only(tries.lane)))
      world.obey(:new_road_or_lane)
    }

    @watch(edit world, 5)
    road = world.road.gravel
    most_bare = max(most_bare, road.cells.count(cell => cell.depth < 1000))
    for cell in road.cells { highest = max(highest, cell.height()) }
    liters = road.liters()
    if liters.road + liters.shoulders + liters.blade != 182_400 { faults.add("lost gravel") }
    for lane in busy {
      if @age_of(lane, minute) < 10 { continue }
      if survey.measure(road, lane) is none { faults.add("no figures") }
      if not is_washboard(road, middles.of(lane).0) { faults.add("a smooth stretch") }
    }
  }

  if most_bare * 20 > grid.cell_count { faults.add("too bare") }
  if highest > 0.5 { faults.add("too high") }

  before = copy world.road.gravel
  @watch(edit world, 1)
  for lane in busy {
    if @age_of(lane, minutes) < 10 { continue }
    (row, way) = middles.of(lane)
    if creep(before, world.road.gravel, row) * way <= 0 { faults.add("no creep") }
  }

  bare_percent = F64(most_bare) * 100 / F64(grid.cell_count)
  worst = "{bare_percent.to_fixed(1)}% bare, {(highest * 100).to_fixed(0)} cm high"
  endings = Lane.all.map(lane => figures_of(before, lane)).join(" and ")
  verdict = if faults.is_empty() { "ok" } else { "FAILED ({faults.keys().join(", ")})" }
  Console.print("{verdict}: {@title()}: at worst {worst}; ends with {endings}")
  faults.is_empty()
}

fn Run.title(self) -> Text {
  tries = @tries.map(tries => "; new {tries.lane.name} lane every {tries.minutes} min") else ""
  "{@settings.map(setting => setting.title()).join("; ")}; {@start.name}{tries}"
}

fn Setting.title(self) -> Text {
  counts = Kind.all.map(kind => "{@fleet.count(other => other == kind)} {kind.name}")
  "{@choice.title()} at {@speed} km/h, {counts.join(", ")}"
}

fn figures_of(road: Gravel, lane: Lane) -> Text {
  ripples = survey.measure(road, lane) else return "no figures"
  "{(ripples.height * 100).to_fixed(0)} cm by {ripples.spacing.to_fixed(2)} m"
}

fn main() -> u8 {
  runs = yardstick_runs()
    + uneven_runs()
    + drawn_uneven_runs()
    + known_runs()
    + extreme_runs()
    + drawn_runs()
  passes = cores.map(runs, run => run.check())
  Console.print("{passes.count(has_passed => has_passed)} of {passes.size} runs passed.")
  if passes.has(false) { 1 } else { 0 }
}
