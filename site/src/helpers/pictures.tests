// Helpers for tests that open the page, work its controls and look at its picture.
import shading
import test_tabs { BrowserTab, TestColor, css, open_blank_tab, wait }
import ../lanes { Lane }
import ../vehicle { Vehicle }

// A tab that's ready for the page, but hasn't been to it yet.
pub fn tab_with_gpu(width: Int, height: Int) -> BrowserTab {
  tab = open_blank_tab()
  tab.add_gpu()
  tab.resize(width, height)
  tab.set_frame_rate(20)
  tab.set_gpu_drawing(false)
  tab
}

// The first picture, in a window that shows 40 meters at 16 pixels each. It's small enough for some
// of the controls to be folded away.
pub fn open_road() -> BrowserTab {
  tab = tab_with_gpu(640, 400)
  tab.visit("/")
  wait(100ms)
  tab
}

// The first picture, in a window that has room for all of the controls.
pub fn open_wide_road() -> BrowserTab {
  tab = open_road()
  tab.resize(1280, 720)
  wait(50ms)
  tab
}

// A paused new road in that window, with the first picture's cars.
pub fn open_wide_new_road() -> BrowserTab {
  tab = open_wide_road()
  press_buttons(tab, ["Pause", "New road"])
  tab
}

// Gives the page a frame to obey each one.
pub fn press_buttons(tab: BrowserTab, labels: [Str]) {
  for label in labels {
    tab.click(label)
    wait(50ms)
  }
}

pub fn tap_button(tab: BrowserTab, label: Str) {
  tab.tap(label)
  wait(50ms)
}

pub fn press_key(tab: BrowserTab, key: Str) {
  tab.press(key)
  wait(50ms)
}

// Clicks a pixel of the picture with the mouse.
pub fn click_at(tab: BrowserTab, x: F64, y: F64) {
  tab.point_at(css(".picture"), x, y)
  tab.pointer_down()
  tab.pointer_up()
  wait(50ms)
}

// The chosen lanes' cars, trucks and vehicles with square wheels.
pub fn counts(tab: BrowserTab) -> List<Text> { tab.texts(css("output")) }

// The gravel on the road, on the shoulders and on the blade.
pub fn liters(tab: BrowserTab) -> List<Text> { tab.texts(css(".ledger dd")) }

pub const new_road_liters: List<Text> = ["153,600 L", "28,800 L", "0 L"]

// Drawing is slow in a test, so it's only turned on for the two frames before a look.
pub fn draw(tab: BrowserTab) {
  tab.set_gpu_drawing(true)
  wait(100ms)
}

pub fn stop_drawing(tab: BrowserTab) { tab.set_gpu_drawing(false) }

pub fn pixel(tab: BrowserTab, x: Int, y: Int) -> TestColor {
  tab.color_at(css(".picture"), F64(x), F64(y))
}

// Every `step`th pixel of a row, from `left` up to `right`.
pub fn strip(tab: BrowserTab, left: Int, right: Int, y: Int, step: Int = 2) -> List<TestColor> {
  List.filled_by((right - left) / step, k => pixel(tab, left + k * step, y))
}

// How much brighter the brightest of some pixels is than the darkest.
pub fn contrast(pixels: [TestColor]) -> Int {
  reds = pixels.map(color => Int(color.r))
  (reds.max() else 0) - (reds.min() else 0)
}

// Where a place on the road should be in the window. It's worked out here again, and not by the
// camera, so that a mistake there shows.
pub fn window_point(along: F32, across: F32, up: F32 = 0) -> (Int, Int) {
  x = shading.modulo(along + 0.42 * (across - 7.6), 40) * 16
  y = (0.8 * across - up + 7.5) * 16
  (x.to_int_clamped(0, 639), y.to_int_clamped(0, 399))
}

pub fn seen_at(tab: BrowserTab, along: F32, across: F32, up: F32 = 0) -> TestColor {
  (x, y) = window_point(along, across, up)
  pixel(tab, x, y)
}

pub fn point_to(tab: BrowserTab, along: F32, across: F32) {
  (x, y) = window_point(along, across)
  tab.point_at(css("canvas"), F64(x), F64(y))
}

// The pixels of a stretch of level road.
pub fn stretch(tab: BrowserTab, from: F32, to: F32, across: F32) -> List<TestColor> {
  ((left, y), (right, _)) = (window_point(from, across), window_point(to, across))
  strip(tab, left, right, y, step: 1)
}

// A level road with nothing on it, where time stands still.
pub fn open_empty_road() -> BrowserTab {
  tab = open_road()
  tab.click("Pause")
  tab.click("More controls")
  for _ in 0..8 { tab.click("Remove a car") }
  tab.click("New road")
  wait(50ms)
  tab
}

pub fn click_road(tab: BrowserTab, along: F32, across: F32) {
  point_to(tab, along, across)
  tab.pointer_down()
  tab.pointer_up()
}

// The mean of some pixels' red, which says how much of the sun reaches them.
pub fn brightness(pixels: [TestColor]) -> Int { pixels.sum(color => Int(color.r)) / pixels.size }

// The color of a car's side, between its wheels. The body rises and falls as it drives.
pub fn door_of(tab: BrowserTab, vehicle: Vehicle) -> TestColor {
  body = (vehicle.axles[0].body.height + vehicle.axles[1].body.height) / 2
  seen_at(tab, vehicle.along, vehicle.across + 0.66, up: body + 0.55)
}

// Every other pixel of a rectangle.
pub fn patch(tab: BrowserTab, left: Int, top: Int, right: Int, bottom: Int) -> List<TestColor> {
  List.filled_by((bottom - top) / 2, k => top + 2 * k).flat_map(y => strip(tab, left, right, y))
}

// A lane's three figures, from the top down.
pub fn lane_figures(tab: BrowserTab, lane: Lane) -> List<Text> {
  tab.texts(css(".figures td:nth-child({if lane == :far { 2 } else { 3 }})"))
}

// The same without their units.
pub fn ripple_figures(tab: BrowserTab, lane: Lane) -> List<F64> {
  lane_figures(tab, lane).map(text => {
    text.cut(' ').0.replace("%", "").to_float() else panic("a figure isn't a number")
  })
}
