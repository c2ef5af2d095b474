// These open the page with a GPU, which is all that runs its shaders, and look at the picture.
import test_tabs { css, open_tab, wait }
import ./lanes { Lane }
import ./helpers/pictures {
  brightness, click_road, contrast, counts, door_of, draw, lane_figures, liters, open_empty_road,
  open_road, patch, pixel, point_to, ripple_figures, seen_at, stop_drawing, stretch, strip,
  window_point,
}
import ./world { Order, World }

with test_tabs

test "the first picture has a sunset, mesas, a cactus, desert and a rippled road" {
  set_time_limit(8m)
  tab = open_road()
  draw(tab)

  (sun, sky, mesa) = (pixel(tab, 192, 54), pixel(tab, 440, 55), pixel(tab, 520, 59))
  expect sun.r > 245 and sun.g > 230 and sky.g < 180
  expect Int(mesa.r) < Int(sky.r) - 40
  cactus = seen_at(tab, 33, -1.2, up: 2.3)
  expect Int(cactus.r) < Int(sky.r) - 60 and Int(cactus.g) > Int(cactus.b)
  expect Int(pixel(tab, 320, 369).g) < Int(pixel(tab, 320, 306).g) - 25
  expect contrast(stretch(tab, 9, 14, across: 12)) > 70
}

test "cars are drawn where they are, in their own colors" {
  set_time_limit(8m)
  tab = open_road()
  draw(tab)

  // The page has run for five frames by the time that its picture is read.
  var twin = World()
  twin.advance(0.25)

  doors = twin.road.traffic.drivers.map(driver => door_of(tab, driver.vehicle))
  (teal, red, blue) = (doors[0], doors[1], doors[2])
  expect Int(teal.g) > Int(teal.r) + 15
  expect Int(red.r) > Int(red.g) * 2
  expect Int(blue.b) > Int(blue.r) + 30
}

test "the shovel's ring and the blade follow the pointer" {
  set_time_limit(8m)
  tab = open_road()
  point_to(tab, 20, 2)
  draw(tab)
  expect stretch(tab, 18.8, 19.4, across: 2).any(color => color.b > 175)
  expect not stretch(tab, 19.6, 20.4, across: 2).any(color => color.b > 175)

  tab.click("Blade")
  point_to(tab, 20, 2)
  draw(tab)
  expect tab.is_visible("Drag the blade along the road to shave the crests into the troughs.")
  expect stretch(tab, 18, 21, across: 1).any(color => color.r > 220 and color.b < 90)
}

test "a lane that's chosen alone has a line along each edge, and nothing over its ripples" {
  set_time_limit(8m)
  tab = open_empty_road()
  point_to(tab, 20, -4)
  draw(tab)
  ripples = [stretch(tab, 10, 14, across: 4.4), stretch(tab, 10, 14, across: 10.8)]
  for lined in [[true, true, false], [false, true, true], [false, false, false]] {
    tab.press("l")
    draw(tab)
    edges = [F32(1.2), F32(7.6), F32(14)].map(across => stretch(tab, 10, 14, across))
    expect edges.map(pixels => pixels.count(color => color.b > 200) > 20) == lined
    expect [stretch(tab, 10, 14, across: 4.4), stretch(tab, 10, 14, across: 10.8)] == ripples
  }
}

test "a bump is lit on its left, a pothole on its right, and the blade takes both away" {
  set_time_limit(8m)
  tab = open_empty_road()
  click_road(tab, 15, 3.5)
  tab.click("Pothole")
  click_road(tab, 25, 3.5)
  point_to(tab, 20, -4)
  draw(tab)
  level = brightness(stretch(tab, 19, 21, across: 3.5))
  expect brightness(stretch(tab, 14.3, 14.6, across: 3.5)) > level + 20
  expect brightness(stretch(tab, 15.4, 15.9, across: 3.6)) < level - 40
  expect brightness(stretch(tab, 24.4, 24.9, across: 3.6)) < level - 40

  stop_drawing(tab)
  tab.click("Blade")
  point_to(tab, 5, 3.5)
  tab.pointer_down()
  point_to(tab, 20, 3.5)
  point_to(tab, 32, 3.5)
  draw(tab)
  expect brightness(stretch(tab, 15.4, 15.9, across: 3.6)) > level - 15
  expect brightness(stretch(tab, 24.4, 24.9, across: 3.6)) > level - 15
}

test "a truck and square wheels can be mixed in, and cast shadows once they land" {
  set_time_limit(8m)
  tab = open_empty_road()
  tab.click("More controls")
  expect counts(tab) == ["0", "0", "0"] and tab.is_disabled("Remove a car")
  tab.click("Add a truck")
  tab.click("Add square wheels")
  tab.type("Speed", "7")
  tab.click("Real time")
  wait(2s)
  draw(tab)
  tab.click("More controls")
  expect counts(tab) == ["0", "1", "1"] and tab.is_visible("Speed: 7 km/h")

  var twin = World()
  for _ in 0..8 { twin.obey(:remove(:car)) }
  for order in [Order.new_road_or_lane, Order.add(:truck), Order.add(:square), Order.set_speed(7)] {
    twin.obey(order)
  }

  twin.advance(2.1)
  (truck, van) = (twin.road.traffic.drivers[0].vehicle, twin.road.traffic.drivers[1].vehicle)
  hay = seen_at(tab, truck.along - 1, truck.across + 0.68, up: 1.7)
  expect Int(hay.g) > Int(hay.b) + 20
  door = door_of(tab, van)
  expect Int(door.b) > Int(door.g) + 40
  (x, y) = window_point(van.axle_along(0), van.across + 1, van.axles[0].hub.height)
  expect patch(tab, x - 6, y - 4, x + 6, y + 4).any(color => Int(color.g) > Int(color.r) + 30)

  shaded = stretch(tab, van.along + 4, van.along + 5, van.across + 1.7)
  sunlit = stretch(tab, van.along - 5, van.along - 4, van.across + 1.7)
  expect brightness(shaded) < brightness(sunlit) - 20
}

test "the figures follow the gravel from the shoulders to the road and onto the blade" {
  set_time_limit(8m)
  tab = open_empty_road()
  for lane in Lane.all { expect lane_figures(tab, lane) == ["none", "none", "0%"] }
  expect liters(tab) == ["153,600 L", "28,800 L", "0 L"]

  // A bump is 0.3 of a cylinder that's 0.26 meters high, on an oval of 0.9 by 2.2: 485 liters.
  click_road(tab, 15, 3.5)
  wait(50ms)
  expect liters(tab) == ["154,085 L", "28,315 L", "0 L"]

  // At each of ten columns, the blade gains 1.5% of what it lacks of 450 liters: 63 in all.
  tab.click("Blade")
  point_to(tab, 25, 3.5)
  tab.pointer_down()
  point_to(tab, 26, 3.5)
  tab.pointer_up()
  wait(50ms)
  expect liters(tab) == ["154,022 L", "28,315 L", "63 L"]
}

test "the figures describe the first ripples" {
  set_time_limit(8m)
  tab = open_road()
  titles = tab.texts(css(".figures td:first-child"))
  expect titles == ["Ripple height", "Crest to crest", "Wheels in the air"]
  expect tab.texts(css(".figures th"))[1..] == ["Far lane", "Near lane"]
  for lane in Lane.all {
    shown = ripple_figures(tab, lane)
    expect 6.0 < shown[0] < 12.0 and 1.1 < shown[1] < 1.6 and 10.0 < shown[2] < 40.0
  }
}

test "riding along shows a tire, its spring and its trail from close by" {
  set_time_limit(8m)
  tab = open_road()
  tab.click("More controls")
  tab.click("Ride along")
  wait(3s)
  tab.click("Slow motion")
  wait(2.5s)
  draw(tab)

  // The car faces left, and its front wheel is around (260, 230).
  expect patch(tab, 242, 226, 248, 238).any(color => color.r < 60)
  expect patch(tab, 256, 204, 264, 222)
    .any(color => color.r > 190 and color.g > 150 and color.b < 100)
  trail = patch(tab, 270, 234, 350, 260)
  expect trail.any(color => color.r > 235 and color.g > 200 and color.b < 130)
  expect trail.any(color => Int(color.b) > Int(color.r) + 60)
}

test "three seconds after a ride, the picture is as it was, even if the frames come slowly" {
  set_time_limit(8m)
  tab = open_road()
  tab.click("Pause")
  draw(tab)
  before = strip(tab, 0, 640, 250, step: 8)

  stop_drawing(tab)
  tab.press("r")
  wait(3s)
  tab.set_frame_rate(4)
  tab.press("r")
  wait(2.5s)
  tab.set_gpu_drawing(true)
  wait(500ms)
  expect strip(tab, 0, 640, 250, step: 8) == before
}

test "dust hangs where the cars were, and then clears" {
  set_time_limit(8m)
  tab = open_empty_road()
  draw(tab)
  dusty = strip(tab, 0, 640, 173, step: 8)

  stop_drawing(tab)
  tab.click("Real time")
  wait(2s)
  draw(tab)
  clear = strip(tab, 0, 640, 173, step: 8)
  dimming = List.filled_by(clear.size, k => Int(dusty[k].r) - Int(clear[k].r))
  expect dimming.count(amount => amount > 5) > 5
}

test "in a time-lapse the traffic fades, and the ripples grow quickly" {
  set_time_limit(8m)
  tab = open_road()
  tab.click("Time-lapse")
  wait(10s)
  draw(tab)
  for lane in Lane.all { expect ripple_figures(tab, lane)[0] > 10.0 }

  // Nothing but a car's paint is greener or bluer than this.
  expect List
    .filled_by(5, k => 149 + 30 * k)
    .flat_map(y => strip(tab, 0, 640, y, step: 10))
    .all(color => Int(color.g) < Int(color.r) + 5 and Int(color.b) < Int(color.r) + 25)
}

test "keys choose a tool, add traffic, and pause and resume" {
  set_time_limit(8m)
  tab = open_road()
  tab.resize(1280, 720)
  for key in ["3", "t", "q", "q", "p"] { tab.press(key) }
  wait(50ms)
  expect counts(tab) == ["7", "1", "2"]
  expect ["Blade", "Pause"].all(label => tab.attribute(label, "aria-pressed") == "true")
  expect tab.attribute("Pause", "data-tip-keys") == "P"

  tab.press("p")
  wait(50ms)
  expect tab.attribute("Real time", "aria-pressed") == "true"
}

test "a pace's key chooses that pace, or real time if it's chosen already" {
  set_time_limit(8m)
  tab = pictures.open_wide_new_road()
  for (key, pace) in [
    ("f", "Time-lapse"), ("p", "Pause"), ("p", "Real time"), ("s", "Slow motion"),
    ("s", "Real time"), ("f", "Time-lapse"), ("f", "Real time"),
  ] {
    pictures.press_key(tab, key)
    expect tab.attribute(css(".terse [aria-pressed=true]"), "aria-label") == pace
  }
}

test "the road stays paused while P is held down" {
  set_time_limit(8m)
  tab = open_road()
  tab.key_down("p")
  wait(50ms)
  tab.key_repeat("p")
  wait(50ms)
  expect tab.attribute("Pause", "aria-pressed") == "true"
}

test "holding any shortcut's key does no more than pressing it" {
  set_time_limit(8m)
  tab = open_road()
  tab.resize(1280, 720)
  for command in keys.commands(:normal) {
    tab.key_down(command.keys)
    wait(50ms)
    pressed = tab.texts(css("[aria-pressed=true], output"))
    buttons = tab.bounding_boxes(css("[aria-pressed=true]"))

    tab.key_repeat(command.keys)
    tab.key_up(command.keys)
    wait(50ms)
    expect tab.texts(css("[aria-pressed=true], output")) == pressed
    expect tab.bounding_boxes(css("[aria-pressed=true]")) == buttons
  }
}

test "a bump can be added with only the keyboard" {
  set_time_limit(8m)
  tab = open_empty_road()
  for _ in 0..20 {
    if not tab.is_focused(css("canvas")) { tab.press("shift+tab") }
  }

  expect tab.is_focused(css("canvas"))
  tab.press("space")
  wait(50ms)
  expect liters(tab) == ["154,085 L", "28,315 L", "0 L"]
}

test "each tool does the same by the keys as by the mouse" {
  set_time_limit(8m)
  tab = open_empty_road()
  tab.press(each("1", "2", "3"))

  // The keys start in the middle of the window, and each moves the hand by 8 of its pixels.
  tab.press_in(css("canvas"), "down")
  tab.key_down("space")
  for key in ["right", "right", "right", "up", "right", "right", "left"] {
    tab.press(key)
    tab.key_repeat("space")
  }

  tab.key_up("space")
  for _ in 0..6 { tab.press("left") }
  wait(50ms)
  by_keys = liters(tab)
  expect by_keys[0] != "153,600 L"

  tab.press("n")
  tab.point_at(css("canvas"), 320.0, 208.0)
  tab.pointer_down()
  for (x, y) in [
    (328, 208), (336, 208), (344, 208), (344, 200), (352, 200), (360, 200), (352, 200),
  ] {
    tab.point_at(css("canvas"), F64(x), F64(y))
  }

  tab.pointer_up()
  wait(50ms)
  expect liters(tab) == by_keys
}

test "the keys are explained while the road has the focus, and the blade lifts when it loses it" {
  set_time_limit(8m)
  hint = "The arrow keys move your hand. Press Space to click, or hold it to drag."
  tab = open_empty_road()
  expect not tab.is_visible(hint)

  tab.press_in(css("canvas"), "3")
  tab.key_down("space")
  expect tab.is_visible(hint)

  tab.press("tab")
  tab.press("shift+tab")
  tab.press("right")
  wait(50ms)
  expect liters(tab)[2] == "0 L"
}

test "on a phone the controls fit, and a second finger doesn't dig" {
  set_time_limit(8m)
  tab = open_empty_road()
  tab.resize(390, 800)
  wait(100ms)
  panel = tab.bounding_box(css(".panel"))
  expect panel.x >= 0.0 and panel.x + panel.width <= 390.0 and panel.y > 520.0

  tab.finger_down(css("canvas"), 100.0, 400.0)
  wait(50ms)
  after_one = liters(tab)
  expect after_one[0] == "154,085 L"

  tab.finger_down(css("canvas"), 300.0, 400.0, finger: 2)
  wait(500ms)
  expect liters(tab) == after_one
}

test "the page says so when the shoulders have no gravel left for a bump" {
  set_time_limit(8m)
  notice = "The shoulders have no gravel left for a bump. Dig a pothole to get some."
  tab = open_empty_road()
  point_to(tab, 4, 3.5)
  tab.pointer_down()
  wait(50ms)
  expect not tab.is_visible(notice)

  for k in 0..84 {
    point_to(tab, 4 + F32(k % 14) * 2.4, 3.5 + F32(k / 14 % 3) * 4.2)
  }

  tab.pointer_up()
  wait(50ms)
  expect tab.is_visible(notice)
}

test "a tall bump shades the level road beyond it, even across the loop's seam" {
  set_time_limit(8m)
  tab = open_empty_road()
  for _ in 0..2 { click_road(tab, 39.5, 3.5) }
  point_to(tab, 20, -4)
  draw(tab)
  shaded = brightness(stretch(tab, 40.5, 40.8, across: 3.95))
  expect shaded < brightness(stretch(tab, 37, 38, across: 3.95)) - 40
}

test "the blade shows on both sides of the window when it lies over the loop's seam" {
  set_time_limit(8m)
  tab = open_empty_road()
  tab.click("Blade")
  tab.point_at(css("canvas"), 2.0, 165.0)
  draw(tab)
  expect strip(tab, 0, 20, 169, step: 1).any(color => color.r > 200 and color.b < 90)
  expect strip(tab, 610, 640, 135, step: 1).any(color => color.r > 200 and color.b < 90)
}

test "the picture comes back after the GPU is lost" {
  set_time_limit(8m)
  tab = open_road()
  tab.lose_gpu(missing_for: 1s)
  wait(3s)
  draw(tab)
  expect pixel(tab, 192, 54).r > 245
}

test "a browser that has taken its GPU away isn't told that it has no WebGPU" {
  set_time_limit(8m)
  tab = open_road()
  tab.lose_gpu(missing_for: 5s)
  wait(3s)
  expect not tab.is_visible("This page needs a browser that has WebGPU.")
}

test "however long the GPU is away, the page says that it's waiting, and keeps the road" {
  set_time_limit(8m)
  notice = "The browser has taken its GPU away. Your road is kept until it's back."
  seconds = each(1, 3, 9)
  tab = open_empty_road()
  click_road(tab, 15, 3.5)
  tab.lose_gpu(missing_for: 1s * seconds)
  for _ in 0..seconds * 2 - 1 {
    wait(500ms)
    expect tab.is_visible(notice) and tab.count(css("[role=alert]")) == 1
    expect liters(tab) == ["154,085 L", "28,315 L", "0 L"]
  }

  wait(3s)
  expect tab.count(css("[role=alert]")) == 0
  expect liters(tab) == ["154,085 L", "28,315 L", "0 L"]
}

test "a browser with no GPU is told what it needs" {
  set_time_limit(8m)
  tab = open_tab("/")
  wait(100ms)
  expect tab.is_visible("This page needs a browser that has WebGPU.")
}
