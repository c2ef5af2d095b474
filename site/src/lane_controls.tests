// The page's controls and figures for each lane.
import test_tabs { BrowserTab, css, wait }
import ./helpers/pictures { counts, open_wide_new_road, open_wide_road, press_buttons, press_key }

with test_tabs

fn set_speed(tab: BrowserTab, choice: Str, speed: Int) {
  press_buttons(tab, [choice])
  tab.type("Speed", "{speed}")
  wait(50ms)
}

test "trucks go to the chosen lane, and with both chosen, square wheels go to the quieter one" {
  set_time_limit(8m)
  tab = open_wide_road()
  expect tab.attribute("Both lanes", "aria-pressed") == "true"

  press_buttons(tab, ["Far lane"])
  expect counts(tab) == ["4", "0", "0"]

  press_buttons(tab, ["Add a truck", "Add a truck", "Add a truck"])
  expect counts(tab) == ["2", "3", "0"]

  press_buttons(tab, ["Near lane"])
  expect counts(tab) == ["4", "0", "0"] and tab.is_disabled("Remove a truck")

  press_buttons(tab, ["Both lanes"])
  expect counts(tab) == ["6", "3", "0"]

  press_buttons(tab, ["Add square wheels", "Near lane"])
  expect counts(tab) == ["4", "0", "1"]
}

test "L chooses each lane in turn, and the vehicles' keys go to that lane" {
  set_time_limit(8m)
  tab = open_wide_road()
  expect tab.attribute("Near lane", "data-tip-keys") == "L"
  for (keys, chosen, vehicles) in [
    ("l c", "Far lane", "5 0 0"), ("l t q", "Near lane", "3 1 1"), ("l", "Both lanes", "8 1 1"),
  ] {
    for key in keys.split(' ') { tab.press(key) }
    wait(50ms)
    expect tab.attribute(chosen, "aria-pressed") == "true" and counts(tab).join(" ") == vehicles
    expect tab.is_disabled("Add a car") == (chosen == "Far lane")
  }
}

test "when cars and trucks tie as a full lane's commonest other kind, a car goes" {
  set_time_limit(8m)
  tab = open_wide_new_road()
  press_buttons(tab, ["Far lane"])
  for key in ["t", "t", "q"] { press_key(tab, key) }
  expect counts(tab) == ["2", "2", "1"]

  press_key(tab, "q")
  expect counts(tab) == ["1", "2", "2"]
}

test "the slider stands halfway between two speeds, rounded down" {
  set_time_limit(8m)
  tab = open_wide_new_road()
  set_speed(tab, "Far lane", 14)
  set_speed(tab, "Near lane", 35)
  press_buttons(tab, ["Both lanes"])
  expect tab.is_visible("Speed: 14 and 35 km/h") and tab.value("Speed") == "24"
}

test "speeds that differ both show, until the slider sets both" {
  set_time_limit(8m)
  tab = open_wide_road()
  set_speed(tab, "Far lane", 14)
  set_speed(tab, "Near lane", 36)
  press_buttons(tab, ["Both lanes"])
  expect tab.is_visible("Speed: 14 and 36 km/h")
  for (lane, speed) in [("Far lane", "14"), ("Near lane", "36")] {
    press_buttons(tab, [lane])
    expect tab.is_visible("Speed: {speed} km/h") and tab.value("Speed") == speed
  }

  set_speed(tab, "Both lanes", 22)
  for choice in ["Both lanes", "Far lane", "Near lane"] {
    press_buttons(tab, [choice])
    expect tab.is_visible("Speed: 22 km/h")
  }
}

test "a ride ends when the chosen lane is emptied, and can't start while that alone is chosen" {
  set_time_limit(8m)
  tab = open_wide_road()
  press_buttons(tab, ["Pause", "Far lane", "Ride along"] + List.filled(3, "Remove a car"))
  expect tab.attribute("Ride along", "aria-pressed") == "true"

  press_buttons(tab, ["Remove a car"])
  tab.press("r")
  wait(50ms)
  expect tab.attribute("Ride along", "aria-pressed") == "false" and tab.is_disabled("Ride along")

  press_buttons(tab, ["Both lanes", "Ride along"])
  expect tab.attribute("Ride along", "aria-pressed") == "true"
}

test "each lane's figures are in its own column" {
  set_time_limit(8m)
  tab = open_wide_road()
  press_buttons(tab, ["Far lane"] + List.filled(4, "Remove a car"))
  press_buttons(tab, ["Both lanes", "New road", "Time-lapse"])
  wait(5s)
  expect pictures.lane_figures(tab, :far) == ["none", "none", "0%"]
  expect pictures.ripple_figures(tab, :near).all(figure => figure > 1.0)
}

test "README.md's first experiment gives the figures that it says" {
  set_time_limit(8m)
  tab = open_wide_road()
  set_speed(tab, "Far lane", 14)
  set_speed(tab, "Near lane", 36)
  press_buttons(tab, ["Both lanes", "New road"])
  tab.press("f")
  wait(15s)
  press_key(tab, "p")
  expect tab.texts(css(".clock dd")) == ["3:00"]
  expect (pictures.ripple_figures(tab, :far)[1] - 1.0).abs() < 0.2
  expect (pictures.ripple_figures(tab, :near)[1] - 2.3).abs() < 0.2
}

test "the button for a new road, and its tooltip, follow the choice of lane without moving" {
  set_time_limit(8m)
  tab = open_wide_road()
  box = tab.bounding_box("New road")
  for label in ["New road", "New lane", "New lane", "New road"] {
    tab.hover("Ride along")
    tab.hover(label)
    wait(400ms)
    expect tab.texts(css(".new-road-or-lane, [role=tooltip]")) == [label, "{label} N"]
    expect tab.bounding_box(label) == box

    tab.press("l")
    wait(50ms)
  }
}

test "N lays the chosen lane afresh, and the other's figures, the clock and the pick stay" {
  set_time_limit(8m)
  tab = open_wide_road()
  press_buttons(tab, ["Pause", "Record", "Earlier entry", "Near lane"])
  far = pictures.lane_figures(tab, :far)
  tab.press("n")
  wait(50ms)
  expect pictures.lane_figures(tab, :near)[..2] == ["none", "none"]
  expect pictures.lane_figures(tab, :far) == far and not far.has("none")
  expect tab.texts(css(".clock dd, .picker b")) == ["0:40", "0:35"]
  expect ["Pause", "Near lane"].all(label => tab.attribute(label, "aria-pressed") == "true")
}

test "N goes by a choice that was made in the same frame, before the page could show it" {
  set_time_limit(8m)
  tab = open_wide_road()
  press_buttons(tab, ["Pause"])
  near = pictures.lane_figures(tab, :near)
  tab.press("l")
  press_key(tab, "n")
  expect pictures.lane_figures(tab, :far)[..2] == ["none", "none"]
  expect pictures.lane_figures(tab, :near) == near and tab.texts(css(".clock dd")) == ["0:40"]
}
