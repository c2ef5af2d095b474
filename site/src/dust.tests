import ./helpers/tracks { trenched_road }
import ./gravel { Gravel }

fn drive_for(edit car: Vehicle, edit dust: Dust, steps: Int) {
  var road = Gravel()
  for _ in 0..steps {
    car.drive(edit road, 0.05, 1.0 / 120.0)
    dust.raise(car, 0.05, 6)
  }
}

test "a car raises no dust while it falls, and throws stones forward once it lands" {
  var car = Vehicle(0, :car, :left, 20, 5, 2), dust = Dust()
  drive_for(edit car, edit dust, 65)
  expect dust.specks.is_empty()

  drive_for(edit car, edit dust, 120)
  stones = dust.specks.filter(speck => speck.stuff == :stone)
  expect stones.size > 4 and stones.all(stone => stone.velocity.x < 0)

  dust.drift(2)
  expect dust.specks.is_empty()
}

test "a wheel that hangs over a trench throws no stones, though its partner does" {
  var car = Vehicle(0, :car, :right, 20, 7.55, 0), road = trenched_road(82), dust = Dust()
  for _ in 0..240 {
    car.drive(edit road, 0.05, 1.0 / 120.0)
    dust.raise(car, 0.05, 6)
  }

  expect dust.specks.count(speck => speck.place.y < 7.55) > 4
  expect dust.specks.count(speck => speck.place.y > 7.55) == 0
}
