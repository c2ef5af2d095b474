// A road whose rows have a crest and then a trough in each `columns` cells.
fn corrugated(columns: Int, grains: Size, first_row: Int = 0, end_row: Int = grid.rows) -> Gravel {
  var road = Gravel()
  for row in first_row..end_row {
    for column in 0..grid.columns by columns {
      road.move(grid.spot(column + columns / 2, row), grid.spot(column, row), grains)
    }
  }

  road
}

test "a level road has no ripples, and nor does one that's only rough" (lane: Lane) {
  expect measure(Gravel(), lane) is none
  expect measure(corrugated(10, 10_000), lane) is none
}

test "ripples are measured from crest to crest, and from trough to crest" {
  ripples =
    measure(corrugated(16, 25_000), each(Lane.far, Lane.near)) else panic("no ripples were found")
  expect (ripples.spacing - 1.6).abs() < 0.001 and (ripples.height - 0.05).abs() < 0.001
}

test "a lane's figures leave out the other lane, the shoulders and the meter beside the middle" {
  (first_row, end_row, has_far, has_near) = each(
    (0, 12, false, false),
    (12, 20, true, false),
    (58, 66, true, false),
    (66, 86, false, false),
    (86, 94, false, true),
    (132, 140, false, true),
    (140, 152, false, false),
  )
  road = corrugated(16, 25_000, first_row, end_row)
  expect (measure(road, :far) is not none, measure(road, :near) is not none) == (has_far, has_near)
}

// A level road with three crests across it, which are 1.2 meters apart and each taller than the
// last.
fn three_crests(first: Int) -> Gravel {
  var road = Gravel()
  for row in 0..grid.rows {
    for k in 0..3 {
      column = first + k * 12
      road.move(grid.spot(column - 6, row), grid.spot(column, row), 20_000 * (k + 1))
    }
  }

  road
}

test "ripples that lie over the loop's seam are measured like any others" {
  ripples = measure(three_crests(each(100, 380, 392)), each(Lane.far, Lane.near))
    else panic("no ripples were found")
  expect (ripples.spacing - 1.2).abs() < 0.001 and (ripples.height - 0.1).abs() < 0.001
}

// Gravel that's moved a little way along every row, which makes a crest and a trough.
data Ridge { column: Near, from_behind: Near, grains: RidgeGrains }
type Near = Int where -30 <= it <= 30
type RidgeGrains = Int where 0 <= it <= 150_000

fn ridged(ridges: [Ridge], shift: Int) -> Gravel {
  var road = Gravel()
  for ridge in ridges {
    for row in 0..grid.rows {
      column = ridge.column + shift
      road.move(grid.spot(column - ridge.from_behind, row), grid.spot(column, row), ridge.grains)
    }
  }

  road
}

test "the figures are the same wherever on the loop the ripples lie" (
  ridges: [Ridge; 6],
  shift: Near,
  lane: Lane,
) {
  expect measure(ridged(ridges, shift), lane) == measure(ridged(ridges, 200), lane)
}
