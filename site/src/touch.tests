// Strokes of a finger, which the browser mustn't take for its own gestures.
import test_tabs { BrowserTab, css, open_blank_tab, wait }

with test_tabs

// The page is come to from another, so that the browser has somewhere to go back to.
fn arrive(width: Int, height: Int) -> BrowserTab {
  tab = open_blank_tab()
  tab.add_gpu()
  tab.add_touch_screen()
  tab.resize(width, height)
  tab.set_frame_rate(20)
  tab.set_gpu_drawing(false)
  tab.visit("/?before")
  tab.visit("/")
  wait(2s)
  tap_button(tab, "Pause")
  tap_button(tab, "Blade")
  tab
}

fn tap_button(tab: BrowserTab, label: Str) {
  tab.tap(label)
  wait(50ms)
}

fn stroke(tab: BrowserTab, x: F64, y: F64, right: F64, down: F64 = 0.0) {
  tab.finger_down(css("body"), x, y)
  tab.finger_move(css("body"), x + right, y + down)
  tab.finger_up()
  wait(500ms)
}

fn clock_and_liters(tab: BrowserTab) -> List<Text> { tab.texts(css(".clock dd, .ledger dd")) }

test "with More open, a stroke along the road only folds it away, and the next one grades" {
  set_time_limit(8m)
  tab = arrive(844, 390)
  before = clock_and_liters(tab)
  tap_button(tab, "More controls")
  expect tab.is_visible("Add a truck") and before[0] == "0:42"

  stroke(tab, 127.0, 164.0, 379.0)
  expect tab.address() == "/" and clock_and_liters(tab) == before
  expect not tab.is_visible("Add a truck")

  stroke(tab, 127.0, 164.0, 379.0)
  expect clock_and_liters(tab)[3] != "0 L"
}

test "a stroke to the right along the top of the open record keeps the page" {
  set_time_limit(8m)
  tab = arrive(844, 390)
  tap_button(tab, "Record")
  stroke(tab, 20.0, 20.0, 480.0)
  expect tab.address() == "/" and tab.texts(css(".picker b")) == ["0:40"]
}

test "a stroke to the right from the Blade button keeps the page" {
  set_time_limit(8m)
  tab = arrive(1366, 768)
  before = clock_and_liters(tab)
  button = tab.bounding_box("Blade")
  stroke(tab, button.x + 20.0, button.y + 20.0, 500.0)
  expect tab.address() == "/" and clock_and_liters(tab) == before
}
