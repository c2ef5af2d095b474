// These open the page with a GPU, which is all that runs its shaders, and look at the picture.
import test_tabs { open_tab, wait }
import ./pictures { contrast, open_road, pixel, play, point_to, seen_at, stretch }
import ./world { World }

with test_tabs

test "the first picture has a sunset, mesas, desert and a rippled road" {
  set_time_limit(120s)
  tab = open_road()

  (sun, sky, mesa) = (pixel(tab, 192, 65), pixel(tab, 440, 66), pixel(tab, 520, 70))
  expect sun.r > 245 and sun.g > 230 and sky.g < 180
  expect Int(mesa.r) < Int(sky.r) - 40
  expect Int(pixel(tab, 320, 380).g) < Int(pixel(tab, 320, 317).g) - 25
  expect contrast(stretch(tab, 9, 14, across: 12)) > 70
}

test "cars are drawn where they are, in their own colors" {
  set_time_limit(120s)
  tab = open_road()
  var twin = World()
  twin.advance(0.1)

  doors = twin.road.traffic.drivers.map(driver => {
    seen_at(tab, driver.vehicle.along, driver.vehicle.across + 0.66, up: 0.85)
  })

  (teal, red, blue) = (doors[0], doors[1], doors[2])
  expect Int(teal.g) > Int(teal.r) + 15
  expect Int(red.r) > Int(red.g) * 2
  expect Int(blue.b) > Int(blue.r) + 30
}

test "the shovel's ring and the blade follow the pointer" {
  set_time_limit(120s)
  tab = open_road()
  point_to(tab, 20, 2)
  play(tab, 0s)
  expect stretch(tab, 18.8, 19.4, across: 2).any(color => color.b > 175)
  expect not stretch(tab, 19.6, 20.4, across: 2).any(color => color.b > 175)

  tab.click("Blade")
  expect tab.is_visible("Drag the blade along the road to shave the crests into the troughs.")
  point_to(tab, 20, 2)
  play(tab, 0s)
  expect stretch(tab, 18, 21, across: 1).any(color => color.r > 220 and color.b < 90)
}

test "the picture comes back after the GPU is lost" {
  set_time_limit(120s)
  tab = open_road()
  tab.lose_gpu(missing_for: 1s)
  play(tab, 3s)
  expect pixel(tab, 192, 65).r > 245
}

test "a browser with no GPU is told what it needs" {
  set_time_limit(120s)
  tab = open_tab("/")
  wait(100ms)
  expect tab.is_visible("This page needs a browser that has WebGPU.")
}
