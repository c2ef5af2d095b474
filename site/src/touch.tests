// Strokes of a finger, which the browser mustn't take for its own gestures.
import test_tabs { BrowserTab, css, wait }
import ./helpers/pictures { tab_with_gpu, tap_button }

with test_tabs

// The tab has a page before this one and a page after it, so that Back and Forward go somewhere.
fn arrive(width: Int, height: Int) -> BrowserTab {
  tab = tab_with_gpu(width, height)
  tab.add_touch_screen()
  for address in ["/?before", "/", "/?after"] { tab.visit(address) }
  tab.back()
  wait(2s)
  tap_button(tab, "Pause")
  tap_button(tab, "Blade")
  tab
}

fn stroke(tab: BrowserTab, x: F64, y: F64, right: F64, down: F64 = 0.0) {
  tab.finger_down(css("body"), x, y)
  tab.finger_move(css("body"), x + right, y + down)
  tab.finger_up()
  wait(200ms)
}

fn clock_and_liters(tab: BrowserTab) -> List<Text> { tab.texts(css(".clock dd, .ledger dd")) }

test "with More open, a stroke along the road only folds it away, and the next one grades" {
  set_time_limit(8m)
  tab = arrive(844, 390)
  before = clock_and_liters(tab)
  tap_button(tab, "More controls")
  expect tab.is_visible("Add a truck") and before[0] == "0:42"

  stroke(tab, 127.0, 164.0, 379.0)
  expect tab.address() == "/" and clock_and_liters(tab) == before
  expect not tab.is_visible("Add a truck")

  stroke(tab, 127.0, 164.0, 379.0)
  expect clock_and_liters(tab)[3] != "0 L"
}

test "a stroke to the right along the top of the open record keeps the page" {
  set_time_limit(8m)
  tab = arrive(844, 390)
  tap_button(tab, "Record")
  stroke(tab, 20.0, 20.0, 480.0)
  expect tab.address() == "/" and tab.texts(css(".picker b")) == ["0:40"]
}

test "a stroke to the right from the Blade button keeps the page" {
  set_time_limit(8m)
  tab = arrive(1366, 768)
  before = clock_and_liters(tab)
  button = tab.bounding_box("Blade")
  stroke(tab, button.x + 20.0, button.y + 20.0, 500.0)
  expect tab.address() == "/" and clock_and_liters(tab) == before
}

test "no stroke leaves or reloads the page, wherever it begins and whatever is open" {
  set_time_limit(8m)
  (width, height, opener) = each(
    (844, 390, "More controls"),
    (844, 390, "Record"),
    (360, 640, "More controls"),
    (360, 640, "Record"),
    (1366, 768, "Blade"),
    (1366, 768, "Record"),
  )
  tab = arrive(width, height)
  for across in [0.02, 0.25, 0.8] {
    for down in [0.03, 0.3, 0.55, 0.75, 0.95] {
      // Each stroke goes to the farther side of the window, and the next to its farther end.
      (x, y) = (across * F64(width), down * F64(height))
      to_x = if across < 0.5 { width - 1 } else { 0 }
      to_y = if down < 0.5 { height - 1 } else { 0 }
      for (right, lower) in [(F64(to_x) - x, 0.0), (0.0, F64(to_y) - y)] {
        if tab.count(css(".unfolded, .record")) == 0 { tap_button(tab, opener) }
        stroke(tab, x, y, right, lower)
        expect (x, y, tab.address()) == (x, y, "/")

        // A page that had been reloaded would be running.
        expect tab.attribute("Pause", "aria-pressed") == "true"
      }
    }
  }
}

test "a finger can move both sliders" {
  set_time_limit(8m)
  tab = arrive(844, 390)
  for (opener, slider, least) in [("More controls", "Speed", "7"), ("Record", "Entry", "0")] {
    tap_button(tab, opener)
    box = tab.bounding_box(slider)
    stroke(tab, box.x + box.width * 0.9, box.y + box.height / 2.0, -box.width)
    expect tab.value(slider) == least
    tab.press("escape")
  }
}

test "a finger can scroll a record that its window is too small for" {
  set_time_limit(8m)
  tab = arrive(640, 220)
  tap_button(tab, "Record")
  top = tab.bounding_box(css(".chart")).y
  stroke(tab, 15.0, 140.0, 0.0, -120.0)
  expect tab.bounding_box(css(".chart")).y < top - 10.0
}
