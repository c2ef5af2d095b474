import ./blade { Position }
import ./gravel { Cell }
import ./helpers/gauges { cells_of }
import ./shovel

// This finds the shoulders by their rows, and not by asking.
fn shoulders_of(road: Gravel) -> List<Int> {
  (road.cells[..12 * 400] + road.cells[140 * 400..]).map(cell => cell.depth)
}

fn is_flat_at(road: Gravel, lane: Lane, depth: Int) -> Bool {
  cells_of(road, lane).all(cell => cell.depth == depth and cell.packing == 60)
}

test "a bump's gravel goes back to the shoulders, and a pothole's comes back from them" {
  (lane, row) = each((Lane.far, 44), (Lane.near, 108))
  var road = Gravel()
  spot = grid.spot(100, row)
  if each(true, false) { shovel.heap(edit road, spot) } else { shovel.dig(edit road, spot) }
  lay_lane(edit road, lane)
  expect is_flat_at(road, lane, 300_000) and road.ledger() == Gravel().ledger()
  expect shoulders_of(road).all(depth => (depth - 300_000).abs() < 5000)
}

test "a bump across the road's middle is cut off just there" {
  (lane, other) = each((Lane.far, Lane.near), (Lane.near, Lane.far))
  var road = Gravel()
  shovel.heap(edit road, grid.spot(0, 76))
  before = copy road
  lay_lane(edit road, lane)
  expect is_flat_at(road, lane, 300_000) and cells_of(road, other) == cells_of(before, other)
}

test "a heap on a shoulder is the first to be skimmed, and a hole the first to be filled" {
  (in_lane, on_shoulder) = (grid.spot(7, 44), grid.spot(300, 145))
  (from, to) = each((in_lane, on_shoulder), (on_shoulder, in_lane))
  var road = Gravel()
  road.move(from, to, 123_456)
  lay_lane(edit road, :far)
  expect is_flat_at(road, :far, 300_000)

  // The shoulders are worked in layers of a millimeter.
  expect shoulders_of(road).all(depth => (depth - 300_000).abs() < 1000)
}

// Tips the shoulders' gravel, and the top of the far lane's, into the near lane.
fn starve_far_lane(edit road: Gravel, left_on_shoulders: Size, taken_from_lane: Size) {
  for k in 0..24 * 400 {
    road.move(shoulder_spot(k), spot_at(76 * 400 + k), 300_000 - left_on_shoulders)
  }

  for k in 12 * 400..76 * 400 {
    road.move(spot_at(k), spot_at(k + 64 * 400), taken_from_lane)
  }
}

// A grain in each of the shoulders' cells is 3/8 of one in each of a lane's.
test "a lane that the shoulders can't fill is flat and lower, and stays so if it's laid again" {
  (left, taken, depth, left_over) = each(
    (8000, 3000, 300_000, 0),
    (7999, 3000, 299_999, 16_000),
    (8000, 50_000, 253_000, 0),
    (0, 300_000, 0, 0),
  )

  var road = Gravel()
  starve_far_lane(edit road, left, taken)
  road.scrape(grid.spot(0, 108), 200_000)
  near = cells_of(road, :near)
  for _ in 0..2 {
    lay_lane(edit road, :far)
    expect is_flat_at(road, :far, depth) and cells_of(road, :near) == near
    expect road.ledger().shoulders == left_over and road.on_blade == 200_000
  }
}

type Work = heap(Spot) | dig(Spot) | grade(Spot, Spot)
type FewWorks = List<Work> where it.size <= 8

test "after any work, a lane is as deep as its gravel and the shoulders' allow, and no more moves" (
  works: FewWorks,
  lane: Lane,
  is_starved: Bool,
) {
  set_time_limit(4m)
  var road = Gravel()
  if is_starved { starve_far_lane(edit road, 8000, 3000) }
  for work in works {
    match work {
      :heap(spot) => shovel.heap(edit road, spot)
      :dig(spot) => shovel.dig(edit road, spot)
      :grade(from, to) => blade.drag(
        edit road,
        Position { column: from.column, row: from.row },
        Position { column: to.column, row: to.row },
      )
    }
  }

  before = copy road
  lay_lane(edit road, lane)

  other = if lane == :far { Lane.near } else { Lane.far }
  expect cells_of(road, other) == cells_of(before, other) and road.on_blade == before.on_blade

  (were, are) = (shoulders_of(before), shoulders_of(road))
  at_hand = cells_of(before, lane).sum(cell => cell.depth) + were.sum()
  expect is_flat_at(road, lane, min(at_hand / 25_600, 300_000))

  // The shoulders only give or only take.
  moved = List.filled_by(are.size, k => (are[k] - were[k]).abs()).sum()
  expect moved == (are.sum() - were.sum()).abs()
}
