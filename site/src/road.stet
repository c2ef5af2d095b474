// The whole simulation: the gravel and the traffic that drives on it. Nothing here is drawn.
import ./gravel { Cell, Gravel }
import ./grid { Row }
import ./lanes { Lane, PerLane }
import ./slump
import ./survey { Ripples }
import ./traffic { Traffic }

// A longer step would be too coarse for the bounce of a tire.
const longest_step: F32 = 1.0 / 120.0

// Rows take turns to settle, so that each does so about four times a second.
const rows_settled_per_second: F32 = 600

pub type Road { pub gravel: Gravel, pub traffic: Traffic, next_row: Row = 0, rows_due: F32 = 0 }

pub fn Road.new() -> Road { Road { gravel: Gravel(), traffic: Traffic() } }

// Lets time pass, with each lane's traffic at about its speed in meters a second.
pub fn Road.run(edit self, seconds: F32, speeds: PerLane<F32>) {
  steps = (seconds / longest_step).ceil()
  for _ in 0..steps.to_int_clamped() {
    @traffic.step(edit @gravel, speeds, seconds / steps)
    @settle(seconds / steps)
  }
}

// A lane's three figures. `airborne` is a share from 0 to 1.
pub data Readings { ripples: Ripples?, airborne: F32 }

pub fn Road.readings(self, lane: Lane) -> Readings {
  Readings { ripples: survey.measure(@gravel, lane), airborne: @traffic.airborne.of(lane) }
}

pub fn Road.cells_in(self, lane: Lane) -> [Cell] {
  @gravel.cells[lane.first_row() * grid.columns..lane.end_row() * grid.columns]
}

fn Road.settle(edit self, seconds: F32) {
  @rows_due += seconds * rows_settled_per_second
  while @rows_due >= 1 {
    slump.settle_row(edit @gravel, @next_row)
    @next_row = (@next_row + 1) % grid.rows
    @rows_due -= 1
  }
}
