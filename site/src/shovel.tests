const middle = grid.spot(100, 70)

test "a bump stands where it's put, and its gravel comes from the shoulders" {
  var road = Gravel()
  heap(edit road, middle)
  expect has_enough_for_bump(road)
  expect (road.height(middle) - 0.26).abs() < 0.001
  expect road.height(grid.spot(100, 85)) > 0.05 and road.height(grid.spot(110, 70)) == 0

  added = road.ledger().road - Gravel().ledger().road
  expect added > 0 and Gravel().ledger().shoulders - road.ledger().shoulders == added
}

test "a pothole's gravel is spread thinly over the shoulders" {
  var road = Gravel()
  dig(edit road, middle)
  expect (road.height(middle) + 0.26).abs() < 0.001
  expect road.ledger().shoulders > Gravel().ledger().shoulders
  expect road.cells.all(cell => cell.height() < 0.03)
}

test "bumps can't be piled without limit, and a pothole stops at the bottom of the gravel" {
  var piled = Gravel(), dug = Gravel()
  for _ in 0..5 {
    heap(edit piled, middle)
    dig(edit dug, middle)
  }

  expect 0.41 < piled.height(middle) < 0.421
  expect dug.depth(middle) < shovelfuls
}

test "bare shoulders have nothing to build a bump with" {
  var road = Gravel()
  for row in 0..grid.rows {
    for column in 0..grid.columns {
      spot = grid.spot(column, row)
      if spot.is_on_shoulder() { road.move(spot, grid.spot(column, 20), level_depth) }
    }
  }

  expect not has_enough_for_bump(road)
  heap(edit road, middle)
  expect road.height(middle) == 0
}
