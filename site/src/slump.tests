fn settle_rows(edit road: Gravel, times: Int) {
  for _ in 0..times {
    for row in 40..60 { settle_row(edit road, row) }
  }
}

test "a gentle slope stands" {
  var road = Gravel()
  road.move(grid.spot(100, 50), grid.spot(200, 50), 20_000)
  before = copy road
  settle_rows(edit road, 2)
  expect road == before
}

test "a spike spreads into a heap, on both sides of the loop's seam" {
  var road = Gravel()
  for column in 100..104 { road.move(grid.spot(column, 5), grid.spot(0, 50), 300_000) }
  settle_rows(edit road, 30)

  expect 0.05 < road.height(grid.spot(0, 50)) < 0.15
  for (column, row) in [(399, 50), (1, 50), (0, 49), (0, 51)] {
    expect road.height(grid.spot(column, row)) > 0.03
  }
}
