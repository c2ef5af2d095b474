// These open the page with a GPU, which is all that runs its shaders, and look at the picture.
import test_tabs { open_tab, wait }
import ./pictures { contrast, open_road, pixel, play, strip }

with test_tabs

test "the first picture has a sunset, mesas, desert and a rippled road" {
  set_time_limit(120s)
  tab = open_road()

  (sun, sky, mesa) = (pixel(tab, 192, 65), pixel(tab, 440, 66), pixel(tab, 520, 70))
  expect sun.r > 245 and sun.g > 230 and sky.g < 180
  expect Int(mesa.r) < Int(sky.r) - 40
  expect Int(pixel(tab, 320, 380).g) < Int(pixel(tab, 320, 317).g) - 25
  expect contrast(strip(tab, 300, 360, 270)) > 70
}

test "the picture comes back after the GPU is lost" {
  set_time_limit(120s)
  tab = open_road()
  tab.lose_gpu(missing_for: 1s)
  play(tab, 3s)
  expect pixel(tab, 192, 65).r > 245
}

test "a browser with no GPU is told what it needs" {
  set_time_limit(120s)
  tab = open_tab("/")
  wait(100ms)
  expect tab.is_visible("This page needs a browser that has WebGPU.")
}
