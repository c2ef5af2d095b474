// The whole simulation: the gravel and the traffic that drives on it. Nothing here is drawn.
import ./gravel { Gravel }
import ./grid { Row }
import ./slump
import ./traffic { Traffic }

// A longer step would be too coarse for the bounce of a tire.
pub const longest_step: F32 = 1.0 / 120.0

// Rows take turns to settle, so that each does so about four times a second.
const rows_settled_per_second: F32 = 600

// `speed` is the traffic's, in meters a second.
pub type Road {
  pub gravel: Gravel,
  pub traffic: Traffic,
  pub speed: F32 = 6,
  next_row: Row = 0,
  rows_due: F32 = 0,
}

pub fn Road.new() -> Road { Road { gravel: Gravel(), traffic: Traffic() } }

// `seconds` should be no more than `longest_step`.
pub fn Road.step(edit self, seconds: F32) {
  @traffic.step(edit @gravel, @speed, seconds)

  @rows_due += seconds * rows_settled_per_second
  while @rows_due >= 1 {
    slump.settle_row(edit @gravel, @next_row)
    @next_row = (@next_row + 1) % grid.rows
    @rows_due -= 1
  }
}

pub fn Road.run(edit self, seconds: F32) {
  for _ in 0..(seconds / longest_step).round().to_int_clamped() { @step(longest_step) }
}
