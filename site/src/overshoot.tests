// Drags that go off the picture.
import shading { vec2 }
import ./gravel { Cell }
import ./grid { Spot }
import ./survey
import ./world { World }
import ./helpers/viewer { beside_record, cell_under, new_road_in }

// The cell that's drawn at a pixel of the picture beside the record.
fn spot_at(world: World, x: F32, y: F32) -> Spot {
  (column, row) = cell_under(world, vec2(x / 870, y / 720))
  grid.spot(column, row)
}

fn is_graded(world: World, x: F32, y: F32) -> Bool {
  world.road.gravel.at(spot_at(world, x, y)).packing == 25
}

test "a blade that overshoots onto the record grades to the picture's edge, and no farther" {
  set_time_limit(120s)
  var world = new_road_in(beside_record)
  for x in 40..=340 by 60 { beside_record.drag(edit world, [vec2(F32(x), 440)], 1) }
  before = copy world.road.gravel
  ripples = survey.measure(before, :near) else panic("the bumps read as none")
  expect ripples.height.to_fixed(2) == "0.17" and ripples.spacing.to_fixed(2) == "2.76"

  world.obey(:take_tool(:blade))
  beside_record.drag(edit world, [vec2(700, 440), vec2(1250, 440)], each(1, 7, 550))
  expect every x in 704..870 { is_graded(world, F32(x), 440) }
  expect every index, cell in before.cells {
    cell.depth <= 300_000 or world.road.gravel.cells[index] == cell
  }

  expect survey.measure(world.road.gravel, :near) == ripples
}

test "a shovel that overshoots onto the record leaves one bump" {
  set_time_limit(120s)
  var world = new_road_in(beside_record)
  beside_record.drag(edit world, [vec2(850, 400), vec2(1250, 400)], each(1, 40))
  expect world.road.gravel.liters().road == 154_085
}

test "a blade that goes out and comes back grades two strips, and not the edge between them" {
  set_time_limit(120s)
  var world = new_road_in(beside_record)
  world.obey(:take_tool(:blade))
  path = [vec2(700, 440), vec2(1000, 440), vec2(1000, 300), vec2(800, 300)]
  beside_record.drag(edit world, path, each(1, 50))
  expect every x in 704..868 { is_graded(world, F32(x), 440) }
  expect every x in 804..868 { is_graded(world, F32(x), 300) }

  // The blade reaches 39 pixels up and down.
  for row in spot_at(world, 0, 342).row..=spot_at(world, 0, 398).row {
    expect every column in 0..grid.columns {
      world.road.gravel.at(grid.spot(column, row)) == Cell { depth: 300_000, packing: 60 }
    }
  }
}
