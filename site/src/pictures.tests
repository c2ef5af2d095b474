// Helpers for tests that look at the picture. The window shows 40 meters at 16 pixels each.
import shading
import test_tabs { BrowserTab, TestColor, css, open_blank_tab, wait }

pub fn open_road() -> BrowserTab {
  tab = open_blank_tab()
  tab.add_gpu()
  tab.resize(640, 400)
  tab.set_frame_rate(20)
  tab.set_gpu_drawing(false)
  tab.visit("/")
  play(tab, 100ms)
  tab
}

// Lets time pass without drawing, which is slow in a test, and then draws what has become of it.
pub fn play(tab: BrowserTab, time: Duration) {
  tab.set_gpu_drawing(false)
  wait(time)
  tab.set_gpu_drawing(true)
  wait(100ms)
}

pub fn pixel(tab: BrowserTab, x: Int, y: Int) -> TestColor {
  tab.color_at(css("canvas"), F64(x), F64(y))
}

// Every `step`th pixel of a row, from `left` up to `right`.
pub fn strip(tab: BrowserTab, left: Int, right: Int, y: Int, step: Int = 2) -> List<TestColor> {
  List.filled_by((right - left) / step, k => pixel(tab, left + k * step, y))
}

// How much brighter the brightest of some pixels is than the darkest.
pub fn contrast(pixels: [TestColor]) -> Int {
  reds = pixels.map(color => Int(color.r))
  (reds.max() else 0) - (reds.min() else 0)
}

// Where a place on the road should be in the window. It's worked out here again, and not by the
// camera, so that a mistake there shows.
pub fn window_point(along: F32, across: F32, up: F32 = 0) -> (Int, Int) {
  x = shading.modulo(along + 0.42 * (across - 7.6), 40) * 16
  y = (0.8 * across - up + 8.2) * 16
  (x.to_int_clamped(0, 639), y.to_int_clamped(0, 399))
}

pub fn seen_at(tab: BrowserTab, along: F32, across: F32, up: F32 = 0) -> TestColor {
  (x, y) = window_point(along, across, up)
  pixel(tab, x, y)
}

pub fn point_to(tab: BrowserTab, along: F32, across: F32) {
  (x, y) = window_point(along, across)
  tab.point_at(css("canvas"), F64(x), F64(y))
}

// The pixels of a stretch of level road.
pub fn stretch(tab: BrowserTab, from: F32, to: F32, across: F32) -> List<TestColor> {
  ((left, y), (right, _)) = (window_point(from, across), window_point(to, across))
  strip(tab, left, right, y, step: 1)
}
