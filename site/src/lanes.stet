// The road's two lanes, and the viewer's choice between them.
import ./grid { Row }
import ./tread { Heading }

// Drivers keep to the right, so a lane says which way its vehicles face. Only the vehicles and
// their wheels go by that heading, since they know nothing of lanes.
pub table Lane | title: Str  | short_title: Str | heading: Heading {
  far          | "Far lane"  | "Far"            | :left
  near         | "Near lane" | "Near"           | :right
}

pub table Lane.of(heading: Heading) -> Lane {
  :left  => :far
  :right => :near
}

// The lanes meet at the road's middle, and leave out the shoulders.
const rows_in_lane = grid.rows / 2 - grid.shoulder_rows

pub fn Lane.first_row(self) -> Row {
  if self == :far { grid.shoulder_rows } else { grid.rows / 2 }
}

pub fn Lane.end_row(self) -> Row { @first_row() + rows_in_lane }

// A lane's speed, in kilometers an hour.
pub const slowest = 7
pub const fastest = 36
pub type Speed = Int where slowest <= it <= fastest

// The lanes that the controls for the traffic apply to.
pub type Choice = both | only(Lane)

// In the order that the page offers them.
pub const choices: List<Choice> = [:both, :only(:far), :only(:near)]

pub table Choice.title(self) -> Str {
  :both       => "Both lanes"
  :only(lane) => lane.title
}

pub table Choice.has(self, lane: Lane) -> Bool {
  :both         | _ => true
  :only(chosen) | _ => chosen == lane
}

// The claims on the traffic find a lane's vehicles by way of `has`, so they rely on this.
claim every lane: Lane {
  Choice.both.has(lane) and every chosen: Lane { Choice.only(chosen).has(lane) == (chosen == lane) }
}

pub fn Choice.lanes(self) -> List<Lane> { Lane.all.filter(lane => @has(lane)) }

pub table Choice.next(self) -> Choice {
  :both        => :only(:far)
  :only(:far)  => :only(:near)
  :only(:near) => :both
}

// Something that each lane has its own of.
pub data PerLane<T> { far: T, near: T }

pub fn per_lane<T: Owned>(value_for: fn(Lane) -> T) -> PerLane<T> {
  PerLane { far: value_for(:far), near: value_for(:near) }
}

pub fn in_both<T: Copy + Owned>(value: T) -> PerLane<T> { PerLane { far: value, near: value } }

pub fn PerLane.of<T>(self, lane: Lane) -> edit T {
  match lane {
    :far => @far
    :near => @near
  }
}
