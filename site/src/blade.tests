import ./helpers/gauges { roughness }
import ./shovel

fn at(column: Line) -> Position { Position { column, row: 70 } }

test "the blade cuts down a bump and fills a pothole, and leaves other rows alone" {
  var road = Gravel()
  shovel.heap(edit road, grid.spot(200, 70))
  shovel.dig(edit road, grid.spot(230, 70))
  shovel.heap(edit road, grid.spot(215, 116))
  drag(edit road, at(100), at(260))

  expect roughness(road, 70, 190) < 0.025
  expect roughness(road, 116, 190) > 0.25
  expect road.at(grid.spot(200, 70)).packing == graded_packing
}

test "what the blade takes from the road stays on it" {
  var road = Gravel()
  drag(edit road, at(100), at(101))
  expect road.on_blade == 45 * 15_000
  expect road.ledger().road == Gravel().ledger().road - 45 * 15_000
}

test "the blade's load stops growing, however far it's dragged" {
  var road = Gravel()
  for lap in 0..12 { drag(edit road, at(lap * 100), at(lap * 100 + 100)) }

  expect 0 < road.on_blade <= empty_cut * grains_per_rise
}

test "a drag past the end of the loop goes on at its start" {
  var road = Gravel()
  drag(edit road, at(395), at(405))
  expect road.height(grid.spot(0, 70)) < 0 and road.height(grid.spot(200, 70)) == 0
}

test "a blade that's held still does nothing" {
  var road = Gravel()
  drag(edit road, at(5), at(5))
  expect road == Gravel()
}
