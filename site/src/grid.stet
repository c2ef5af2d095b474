// The grid that the gravel lies on. Columns run along the road, which is a loop, so the last one is
// next to the first. Rows run across it, from the far shoulder to the near one.
import shading

pub const columns = 400
pub const rows = 152
pub const shoulder_rows = 12
pub const cell_count = columns * rows

pub const cell_meters: F32 = 0.1
pub const length: F32 = F32(columns) * cell_meters
pub const width: F32 = F32(rows) * cell_meters

pub type Column = Int where 0 <= it < columns
pub type Row = Int where 0 <= it < rows

// A column or a row that may be off the grid.
pub type Line = Int where -9999 <= it <= 9999

pub data Spot { column: Column, row: Row }

// The spot for any column and row. Columns go round the loop, and rows stop at the edges, so there
// is nowhere off the grid for gravel to be sent.
pub fn spot(column: Int, row: Int) -> Spot {
  Spot { column: column.floor_mod(columns), row: row.clamp(0, rows - 1) }
}

// The column or row that a distance in meters falls in.
pub fn cell_at(meters: F32) -> Line { (meters / cell_meters).floor().to_int_clamped(-9999, 9999) }

// How far it is from one place on the loop to another, which is negative if left is the shorter
// way.
pub fn shortest_way(from: F32, to: F32) -> F32 {
  shading.modulo(to - from + length / 2, length) - length / 2
}

// The same in columns.
pub fn columns_between(from: Column, to: Column) -> Int {
  (to - from + columns / 2).floor_mod(columns) - columns / 2
}

pub fn Spot.index(self) -> Int { @row * columns + @column }

pub fn Spot.is_on_shoulder(self) -> Bool { @row < shoulder_rows or @row >= rows - shoulder_rows }

// The rows of both shoulders are numbered as one, from the far edge of the grid to the near one.
pub const rows_in_shoulders = 2 * shoulder_rows

pub fn shoulder_row(number: Int) -> Row {
  if number < shoulder_rows { number } else { rows - rows_in_shoulders + number }
}

expect [0, 11, 12, 23].map(shoulder_row) == [0, 11, 140, 151]
expect spot(-1, -1) == Spot { column: 399, row: 0 }
expect spot(400, 152) == Spot { column: 0, row: 151 }
expect shortest_way(39, 1) == 2 and shortest_way(1, 39) == -2
expect columns_between(399, 1) == 2 and columns_between(0, 399) == -1
expect cell_at(-0.05) == -1 and cell_at(0.25) == 2
expect [11, 12, 139, 140].map(row => spot(0, row).is_on_shoulder()) == [true, false, false, true]
