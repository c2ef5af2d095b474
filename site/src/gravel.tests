const here = grid.spot(10, 50)
const there = grid.spot(11, 50)

test "a move takes grains from one cell and gives them to the other" {
  var gravel = Gravel()
  gravel.move(here, there, 50_000)
  expect gravel.at(here) == Cell { depth: 250_000, packing: 60 }
  expect gravel.at(there) == Cell { depth: 350_000, packing: 30 }
  expect (gravel.height(there) - 0.05).abs() < 0.0001
}

test "a cell can't give more than it has" {
  var gravel = Gravel()
  gravel.move(here, there, 999_999)
  expect gravel.at(here).depth == 0
  expect gravel.at(there) == Cell { depth: 600_000, packing: 0 }
}

test "a move from a cell to itself changes no depth" {
  var gravel = Gravel()
  gravel.move(here, here, 1000)
  expect gravel.at(here).depth == level_depth
}

test "the ledger tells the road from both of its shoulders" {
  var gravel = Gravel()
  gravel.move(grid.spot(0, 12), grid.spot(399, 11), 5)
  gravel.move(grid.spot(399, 139), grid.spot(0, 140), 7)
  expect gravel.ledger()
    == Ledger { road: 128 * 400 * 300_000 - 12, shoulders: 24 * 400 * 300_000 + 12, blade: 0 }
}

test "the liters are rounded so that they still add up" {
  var gravel = Gravel()
  gravel.move(here, grid.spot(0, 0), 140_000)
  gravel.scrape(there, 230_000)
  expect gravel.liters() == Ledger { road: 153_597, shoulders: 28_801, blade: 2 }
}
