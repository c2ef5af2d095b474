// The tools on the page, worked by the mouse.
import test_tabs { BrowserTab, css, wait }
import ./helpers/pictures {
  click_at, liters, new_road_liters, open_wide_new_road, press_buttons, press_key,
}

with test_tabs

const picture = css(".picture")

fn hold_at(tab: BrowserTab, x: F64, y: F64) {
  tab.point_at(picture, x, y)
  tab.pointer_down()
}

// Moving the pointer doesn't bring the figures up to date at once, so this waits until they are.
fn jump_to(tab: BrowserTab, x: F64, y: F64) {
  tab.point_at(picture, x, y)
  wait(450ms)
}

test "a shovel does nothing at the picture's edge, and nor does Space until the hand is back" {
  set_time_limit(8m)
  tab = open_wide_new_road()
  press_buttons(tab, ["Record"])
  hold_at(tab, 700.0, 440.0)
  jump_to(tab, 1250.0, 440.0)
  tab.pointer_up()
  wait(50ms)
  expect liters(tab) == ["154,085 L", "28,315 L", "0 L"]

  press_key(tab, "space")
  expect liters(tab) == ["154,085 L", "28,315 L", "0 L"]

  press_key(tab, "left")
  press_key(tab, "space")
  expect liters(tab) == ["154,570 L", "27,830 L", "0 L"]
}

test "a drag goes on with each tool that's taken during it, and a new road empties the blade" {
  set_time_limit(8m)
  tab = open_wide_new_road()
  hold_at(tab, 300.0, 440.0)
  press_key(tab, "3")
  jump_to(tab, 600.0, 440.0)
  expect liters(tab) == ["153,690 L", "28,315 L", "395 L"]

  press_key(tab, "2")
  jump_to(tab, 900.0, 440.0)
  tab.pointer_up()
  wait(50ms)
  expect liters(tab) == ["153,205 L", "28,800 L", "395 L"]

  press_buttons(tab, ["New road"])
  expect liters(tab) == new_road_liters
}

test "an empty blade that starts in a pothole sinks, and so ends with more than its usual load" {
  set_time_limit(8m)
  tab = open_wide_new_road()
  press_buttons(tab, ["Pothole"])
  click_at(tab, 640.0, 440.0)
  press_buttons(tab, ["Blade"])
  hold_at(tab, 640.0, 440.0)
  jump_to(tab, 1000.0, 440.0)
  tab.pointer_up()
  wait(50ms)
  expect liters(tab) == ["152,571 L", "29,285 L", "544 L"]
}

// A test's tab has no middle button, so that one is checked beside `is_tool_button`.
test "the right button moves no gravel, and the left one then leaves a bump" {
  set_time_limit(8m)
  tab = open_wide_new_road()
  tab.point_at(picture, 640.0, 440.0)
  tab.right_click(picture)
  wait(450ms)
  expect liters(tab) == new_road_liters

  click_at(tab, 640.0, 440.0)
  expect liters(tab) == ["154,085 L", "28,315 L", "0 L"]
}
