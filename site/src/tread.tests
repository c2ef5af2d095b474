import ./gravel { level_depth }

fn tread_at(column: Int, row: Int, sunk: Int, heading: Heading = :right) -> Tread {
  Tread { middle: grid.spot(column, row), underside: level_depth - sunk, heading, softness: 1000 }
}

fn gain(road: Gravel, column: Int, row: Int) -> Int {
  road.at(grid.spot(column, row)).depth - level_depth
}

test "a wheel in the air, or one that only grazes the road, leaves it alone" {
  var road = Gravel()
  expect tread_at(10, 50, each(-50_000, -1, 0)).roll(edit road) == 0
  expect road == Gravel()
}

test "a wheel that lands shoves gravel forward and to both sides" {
  var road = Gravel()

  // Each of seven cells has a load of 50, which takes 180 grains a unit.
  expect tread_at(10, 50, 50_000).roll(edit road) == 7 * 9000
  expect [46, 47, 53, 54].map(row => gain(road, 10, row)) == [0, -9000, -9000, 0]
  expect [42, 43, 57, 58].map(row => gain(road, 12, row)) == [0, 2250, 2250, 0]
  expect [9, 11, 13, 14].map(column => gain(road, column, 50)) == [0, 0, 2250, 0]
}

test "gravel that's shoved past the end of the loop lands at its start" {
  var road = Gravel()
  _ = tread_at(0, 50, 50_000, heading: :left).roll(edit road)
  expect gain(road, 398, 50) > 0 and gain(road, 2, 50) == 0
}

test "a wheel at the edge of the grid keeps its stones on the shoulder" {
  var road = Gravel()
  expect tread_at(10, each(0, 151), 50_000).roll(edit road) == 4 * 9000
  expect road.ledger() == Gravel().ledger()
}

test "a loose cell gives up more than a packed one beside it" {
  var road = Gravel()
  road.set_packing(grid.spot(10, 49), 0)
  road.set_packing(grid.spot(10, 51), fully_packed)
  _ = tread_at(10, 50, 50_000).roll(edit road)
  expect (gain(road, 10, 49), gain(road, 10, 51)) == (-12_000, -4500)
}

test "a wheel packs what it rolls on, and loosens where its stones land" {
  var road = Gravel()
  _ = tread_at(10, 50, 50_000).roll(edit road)
  expect road.at(grid.spot(10, 50)).packing > 60 > road.at(grid.spot(12, 50)).packing
}

// How deep and how packed a cell is before the wheel comes.
data Patch { depth: Depth, packing: Packing }
type Depth = Int where 0 <= it <= 2 * level_depth

// Lays the patches across column 10, from row 47 to row 53.
fn road_of(patches: [Patch; 7]) -> Gravel {
  var road = Gravel()
  for k, patch in patches {
    (spot, pile) = (grid.spot(10, 47 + k), grid.spot(200, k))
    road.move(spot, pile, level_depth)
    road.move(pile, spot, patch.depth)
    road.set_packing(spot, patch.packing)
  }

  road
}

test "each cell under a wheel loses what its own squash and packing call for" (
  patches: [Patch; 7],
  underside: Depth,
  softness: Softness,
) {
  var road = road_of(patches), total = 0
  moved = Tread { middle: grid.spot(10, 50), underside, heading: :right, softness }.roll(edit road)
  for k, patch in patches {
    load = (min(max(patch.depth - underside, 0), 120_000) + softness - 1) / softness
    lost = min(load * (240 - patch.packing), patch.depth)
    expect road.depth(grid.spot(10, 47 + k)) == patch.depth - lost
    total += lost
  }

  expect moved == total
}

test "the looser of two cells gives more, from the lightest touch to the hardest" {
  packing = each(0, 59, fully_packed - 1)
  var road = Gravel()
  road.set_packing(grid.spot(10, 47), packing + 1)
  road.set_packing(grid.spot(10, 53), packing)
  _ = tread_at(10, 50, each(1, 999, 1001, 120_000, level_depth)).roll(edit road)
  expect gain(road, 10, 53) < gain(road, 10, 47) < 0
}
