// The clock and the open record, on the page.
import test_tabs { BrowserTab, css, wait }
import ./helpers/pictures {
  click_at, counts, open_wide_new_road, open_wide_road, press_buttons, press_key,
}

with test_tabs

fn picked(tab: BrowserTab) -> Text {
  tab.texts(css(".picker p")).join("").words().list().join(" ")
}

// A lane's column of the entry's two tables.
fn readout(tab: BrowserTab, lane: lanes.Lane) -> List<Text> {
  tab.texts(css(".entry td:nth-child({if lane == :far { 2 } else { 3 }})"))
}

test "the clock starts at 0:40, follows the pace, and restarts with a new road" {
  set_time_limit(8m)
  tab = open_wide_road()
  expect tab.texts(css(".clock dd")) == ["0:40"]

  press_buttons(tab, ["Time-lapse"])
  wait(2s)
  press_buttons(tab, ["Pause"])
  wait(2s)
  expect tab.texts(css(".clock dd")) == ["1:04"]

  press_buttons(tab, ["New road"])
  expect tab.texts(css(".clock dd")) == ["0:00"] and counts(tab) == ["8", "0", "0"]
}

test "the Record button and its key open and close the record" {
  set_time_limit(8m)
  tab = open_wide_road()
  expect tab.attribute("Record", "data-tip-keys") == "E" and tab.count(css(".record")) == 0
  for is_open in [true, false] {
    press_buttons(tab, ["Record"])
    expect tab.is_visible("Earlier entry") == is_open
  }

  for is_open in [true, false] {
    press_key(tab, "e")
    expect tab.is_visible("Earlier entry") == is_open
    expect tab.attribute("Record", "aria-pressed") == "{is_open}"
  }
}

test "keys and buttons pick an entry, which shows the traffic and the figures of its time" {
  set_time_limit(8m)
  tab = open_wide_road()
  press_buttons(tab, ["Far lane", "Add a truck", "Add a truck", "Add square wheels"])
  tab.type("Speed", "30")
  wait(6s)
  press_buttons(tab, ["Pause", "Record"])
  (far, near) = (readout(tab, :far), readout(tab, :near))
  expect picked(tab) == "Latest 0:45" and tab.is_disabled("Later entry")
  expect far[..4] == ["30", "2", "2", "1"] and far[7] == "yes"
  expect near[..4] == ["22", "4", "0", "0"] and near[7] == "no"

  press_key(tab, "left")
  expect picked(tab) == "Picked 0:40"
  expect readout(tab, :far) == ["22", "4", "0", "0", "8 cm", "1.39 m", "14%", "no"]
  expect readout(tab, :near) == ["22", "4", "0", "0", "9 cm", "1.39 m", "18%", "no"]

  press_key(tab, "home")
  expect picked(tab) == "Picked 0:00" and tab.is_disabled("Earlier entry")
  expect readout(tab, :far)[4..] == ["none", "none", "0%", "no"]

  press_buttons(tab, ["Later entry", "Later entry", "Earlier entry"])
  expect picked(tab) == "Picked 0:05" and tab.value("Entry") == "5"
}

test "a bump across the road's middle marks both lanes" {
  set_time_limit(8m)
  tab = open_wide_new_road()
  click_at(tab, 640.0, 380.0)
  press_buttons(tab, ["Real time"])
  wait(6s)
  press_buttons(tab, ["Pause", "Record"])
  expect picked(tab) == "Latest 0:05"
  expect readout(tab, :far)[7] == "yes" and readout(tab, :near)[7] == "yes"
}

test "a pick outlasts closing the record, but not a new road" {
  set_time_limit(8m)
  tab = open_wide_road()
  press_buttons(tab, ["Record", "Earlier entry", "Record", "Record"])
  expect picked(tab) == "Picked 0:35"

  press_buttons(tab, ["New road", "Time-lapse"])
  wait(4.3s)
  press_buttons(tab, ["Pause"])
  expect picked(tab) == "Latest 0:50" and tab.value("Entry") == "50"
}

// Presses a plot at some shares of its width and its height.
fn click_plot(tab: BrowserTab, plot: Str, across: F64, down: F64) {
  box = tab.bounding_box(css("{plot} .area"))
  tab.point_at(css("{plot} .area"), box.width * across, box.height * down)
  tab.pointer_down()
  tab.pointer_up()
  wait(50ms)
}

test "the chart has a line for each lane and its marks, and a click on it picks an entry" {
  set_time_limit(8m)
  tab = open_wide_road()
  press_buttons(tab, ["Far lane"] + List.filled(4, "Remove a car"))
  press_buttons(tab, ["Both lanes", "New road", "Record"])
  press_buttons(tab, ["Near lane", "Add a truck", "Time-lapse"])
  wait(4s)
  press_buttons(tab, ["Pause"])
  expect tab.attribute(css(".line.far"), "d") == ""
  expect (tab.attribute(css(".line.near"), "d") else "").starts_with("M")

  // There are ten entries, and only the second is marked.
  (area, mark) = (tab.bounding_box(css(".chart .area")), tab.bounding_box(css(".area .mark")))
  expect tab.count(css(".area .mark.near")) == 1
  expect (mark.x + mark.width / 2.0 - area.x - area.width * 0.15).abs() < 1.0

  click_plot(tab, ".chart", 0.49, 0.5)
  expect picked(tab) == "Picked 0:20"

  // A pointer that only passes over picks nothing, and the keys go on from the click.
  tab.point_at(css(".chart .area"), 5.0, 5.0)
  press_key(tab, "right")
  expect picked(tab) == "Picked 0:25"
}

// The red of a lane's map, at some meters along the loop and a share of the way down.
fn map_red(tab: BrowserTab, lane: Str, meters: F64, down: F64) -> Int {
  box = tab.bounding_box(css(".map.{lane} canvas"))
  tab.color_at(css(".map.{lane} canvas"), box.width * meters / 40.0, box.height * down).r
}

test "a bump is light and a pothole dark on their own lanes' maps, from the next entry down" {
  set_time_limit(8m)
  tab = pictures.open_empty_road()
  pictures.click_road(tab, 20, 10.8)
  tab.click("Pothole")
  pictures.click_road(tab, 10, 4.4)
  tab.resize(1280, 720)
  press_buttons(tab, ["Record", "Time-lapse"])
  wait(950ms)
  press_buttons(tab, ["Pause"])
  expect tab.texts(css(".clock dd")) == ["0:12"]
  expect tab.texts(css(".map.far .down-ticks span")) == ["0:00", "0:05", "0:10"]
  expect tab.texts(css(".map.far .across-ticks span")) == ["0", "10", "20", "30", "40"]
  for down in [0.5, 0.9] {
    expect map_red(tab, "near", 20.0, down) > 220 and map_red(tab, "near", 10.0, down) == 170
    expect map_red(tab, "far", 10.0, down) < 70 and map_red(tab, "far", 20.0, down) == 170
  }

  expect map_red(tab, "near", 20.0, 0.1) == 170 and map_red(tab, "far", 10.0, 0.1) == 170

  click_plot(tab, ".map.far", 0.9, 0.5)
  expect picked(tab) == "Picked 0:05"

  press_buttons(tab, ["New road"])
  expect map_red(tab, "near", 20.0, 0.9) == 170 and picked(tab) == "Latest 0:00"
}
