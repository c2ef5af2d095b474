// The page in windows of many shapes. These find the road by tapping, as a viewer would, and not by
// asking the camera.
import test_tabs { BrowserTab, css, wait }
import ./helpers/pictures {
  brightness, draw, liters, new_road_liters, open_empty_road, open_road, strip, tap_button,
}

with test_tabs

const road = css(".picture")

fn resize(tab: BrowserTab, width: Int, height: Int) {
  tab.resize(width, height)
  wait(100ms)
}

fn tap(tab: BrowserTab, x: F64, y: F64) {
  tab.finger_down(road, x, y)
  tab.finger_up()
  wait(50ms)
}

// Whether a tap at this height leaves a bump. The road has to be new, and is left new.
fn is_gravel_at(tab: BrowserTab, y: F64) -> Bool {
  tap(tab, 100.0, y)
  if liters(tab) == new_road_liters { return false }
  tab.press("n")
  wait(50ms)
  true
}

// The heights between which nothing lies over the picture.
fn clearing(tab: BrowserTab) -> (F64, F64) {
  var top = 0.0, bottom = tab.bounding_box(road).height
  for box in tab.bounding_boxes(
    css("h1, .figures, .hint, .key-hint, .panel, .panel :is(button, input)")
  ) {
    if box.height == 0.0 { continue }
    if box.y < 180.0 { top = max(top, box.y + box.height) } else { bottom = min(bottom, box.y) }
  }

  (top, bottom)
}

// The gravel begins below all that's at the top, and ends above all that's at the bottom.
fn is_road_clear(tab: BrowserTab) -> Bool {
  (top, bottom) = clearing(tab)
  not is_gravel_at(tab, top + 1.0)
    and not is_gravel_at(tab, bottom - 1.0)
    and is_gravel_at(tab, tab.bounding_box(road).height / 2.0)
}

// The height of the gravel's edge, between one that's on it and one that isn't.
fn edge(tab: BrowserTab, inside: F64, outside: F64) -> F64 {
  middle = (inside + outside) / 2.0
  if (inside - outside).abs() < 0.5 { return middle }
  if is_gravel_at(tab, middle) { edge(tab, middle, outside) } else { edge(tab, inside, middle) }
}

// Where the middle of a lane is in the window, and how many pixels make a meter.
data DrawnLane { y: F64, x_at_20: F64, scale: F64 }

// The grid is drawn 12.16 meters high. The lane's middle is 8.64 down it, and sheared by 1.344.
fn find_near_lane(tab: BrowserTab) -> DrawnLane {
  (top, bottom) = clearing(tab)
  whole = tab.bounding_box(road)
  far = edge(tab, whole.height / 2.0, top)
  scale = (edge(tab, whole.height / 2.0, bottom) - far) / 12.16
  DrawnLane { y: far + 8.64 * scale, x_at_20: whole.width / 2.0 + 1.344 * scale, scale }
}

fn DrawnLane.x(self, along: F64) -> F64 { @x_at_20 + (along - 20.0) * @scale }

fn DrawnLane.brightness(self, tab: BrowserTab, from: F64, to: F64) -> Int {
  (left, right) = (@x(from).round().to_int_clamped(), @x(to).round().to_int_clamped())
  brightness(strip(tab, left, right, @y.to_int_clamped(), step: 1))
}

// A bump is lit on its left, and shaded on its right.
fn DrawnLane.shows_bump(self, tab: BrowserTab, along: F64) -> Bool {
  @brightness(tab, along - 0.6, along - 0.2) > @brightness(tab, along + 0.2, along + 0.6) + 40
}

test "on a sideways phone, nothing hides the road, and a tap on the near lane leaves a bump there" {
  set_time_limit(8m)
  (width, height) = each((844, 390), (640, 360))
  tab = open_empty_road()
  resize(tab, width, height)
  expect is_road_clear(tab)

  lane = find_near_lane(tab)
  tap(tab, lane.x(20.0), lane.y)
  expect liters(tab) == ["154,085 L", "28,315 L", "0 L"]

  draw(tab)
  expect lane.shows_bump(tab, 20.0) and not lane.shows_bump(tab, 10.0)
}

// The smallest windows, common ones, and those on each side of a change in the page's layout.
const windows = [
  (640, 360), (640, 520), (640, 521), (700, 360), (701, 360), (701, 521), (844, 390), (932, 430),
  (1024, 521), (1280, 600), (1280, 720), (1920, 360), (1920, 1080), (3440, 900), (360, 640),
  (360, 780), (360, 781), (390, 800), (360, 1400), (560, 640), (561, 640), (700, 781), (768, 1024),
]

test "in any window, nothing lies over the road, whichever hint shows" {
  set_time_limit(8m)
  tab = open_empty_road()
  for (width, height) in windows {
    resize(tab, width, height)
    expect (width, height, is_road_clear(tab)) == (width, height, true)

    // No hint takes any more room, and nor does the keys' hint.
    room = clearing(tab)
    for key in ["2", "3", "1"] {
      tab.press_in(road, key)
      wait(50ms)
      expect (width, height, clearing(tab)) == (width, height, room)
    }
  }
}

test "in any window, every control is within reach, and big enough for a finger" {
  set_time_limit(8m)
  tab = open_empty_road()
  for (width, height) in windows {
    resize(tab, width, height)
    is_folded = tab.is_visible("More controls")
    if is_folded { tab.click("More controls") }
    boxes = tab.bounding_boxes(css("button, input"))
    expect boxes.size == if is_folded { 21 } else { 20 }
    for box in boxes {
      expect box.width >= 44.0 and box.height >= 44.0
      expect 0.0 <= box.x <= F64(width) - box.width and 0.0 <= box.y <= F64(height) - box.height
      expect boxes.count(other => other.overlaps(box)) == 1
    }

    if is_folded { tab.press("escape") }
  }
}

test "the longest hints take no more room than the others, so they don't move the road" {
  set_time_limit(8m)
  tab = open_empty_road()
  tab.press("c")
  for (width, height) in [(360, 640), (561, 640), (640, 360), (701, 521)] {
    resize(tab, width, height)
    room = clearing(tab)
    for is_riding in [true, false] {
      tab.press("r")
      wait(50ms)
      expect tab.has_text(css(".hint"), "trail") == is_riding and clearing(tab) == room
    }
  }
}

test "a blade that's held while the phone is turned is lifted, and works when it's pressed again" {
  set_time_limit(8m)
  tab = open_empty_road()
  resize(tab, 390, 800)
  tab.click("Blade")
  tab.finger_down(road, 50.0, 420.0)
  wait(50ms)
  tab.resize(844, 390)
  tab.finger_move(road, 400.0, 200.0)
  tab.finger_up()
  wait(50ms)
  expect liters(tab) == new_road_liters

  tab.finger_down(road, 400.0, 200.0)
  tab.finger_move(road, 440.0, 200.0)
  tab.finger_up()
  wait(50ms)
  expect liters(tab)[2] != "0 L"
}

test "the tap that folds the controls away uses no tool, and the next one does" {
  set_time_limit(8m)
  tab = open_empty_road()
  expect not tab.is_visible("Add a truck")

  tab.click("More controls")
  expect tab.is_visible("Add a truck")

  tab.finger_down(css("main"), 60.0, 200.0)
  tab.finger_up()
  wait(50ms)
  expect not tab.is_visible("Add a truck") and liters(tab) == new_road_liters
  expect is_gravel_at(tab, 200.0)
}

test "on an upright phone, a finger can put a bump at each end of the loop, and see it there" {
  set_time_limit(8m)
  (width, height) = each((390, 800), (360, 640))
  tab = open_empty_road()
  resize(tab, width, height)
  lane = find_near_lane(tab)
  for (along, on_road) in [(2.0, "154,085 L"), (20.0, "154,570 L"), (38.0, "155,055 L")] {
    expect 0.0 < lane.x(along) < F64(width)
    tap(tab, lane.x(along), lane.y)
    expect liters(tab)[0] == on_road
  }

  draw(tab)
  expect [2.0, 20.0, 38.0].all(along => lane.shows_bump(tab, along))
  expect not lane.shows_bump(tab, 10.0)
}

test "on an upright phone, the controls line up in two columns, folded or not" {
  set_time_limit(8m)
  tab = open_empty_road()
  for (width, height) in [(360, 640), (360, 781), (390, 800), (430, 932), (560, 640)] {
    resize(tab, width, height)
    is_folded = tab.is_visible("More controls")
    if is_folded { tab.click("More controls") }
    panels: List<Text> = if is_folded { [".cramped", ".unfolded .panel"] } else { [".panel"] }
    for panel in panels {
      boxes = tab.bounding_boxes(css("{panel} > button, {panel} > fieldset > :last-child"))
      columns = Set.of(boxes.map(box => "{box.x.round()} to {(box.x + box.width).round()}"))
      rows = Set.of(boxes.map(box => "{box.y.round()} to {(box.y + box.height).round()}"))
      expect (width, columns.size, rows.size * 2) == (width, 2, boxes.size)
    }

    if is_folded { tab.press("escape") }
  }
}

test "on a phone, a finger can lay the far lane afresh, which folds the controls away" {
  set_time_limit(8m)
  tab = open_empty_road()
  resize(tab, 360, 640)
  near = find_near_lane(tab)

  // The far lane's middle is 5.12 meters higher in the picture, and sheared 2.688 to the left.
  far = DrawnLane { ..near, y: near.y - 5.12 * near.scale, x_at_20: near.x(20.0 - 2.688) }
  tap(tab, near.x(20.0), near.y)
  for along in [10.0, 13.0, 16.0] { tap(tab, far.x(along), far.y) }
  tap_button(tab, "Pothole")
  for along in [25.0, 28.0, 31.0] { tap(tab, far.x(along), far.y) }
  draw(tab)
  expect far.shows_bump(tab, 13.0) and pictures.lane_figures(tab, :far)[1] != "none"

  pictures.stop_drawing(tab)
  for label in ["More controls", "Far lane", "New lane"] { tap_button(tab, label) }
  expect not tab.is_visible("New lane") and not tab.is_visible("Add a truck")
  expect pictures.lane_figures(tab, :far) == ["none", "none", "0%"]
  expect liters(tab) == ["154,085 L", "28,315 L", "0 L"]

  draw(tab)
  expect near.shows_bump(tab, 20.0) and not near.shows_bump(tab, 10.0)
  expect [10.0, 13.0, 16.0].all(along => not far.shows_bump(tab, along))
}

test "from 1280 by 720 upward, the whole road shows beside the open record, and a tool works there" {
  set_time_limit(8m)
  tab = open_empty_road()
  tap_button(tab, "Record")
  for (width, height) in [(3440, 900), (1920, 1080), (1280, 1400), (1280, 720)] {
    resize(tab, width, height)
    (picture, record) = (tab.bounding_box(road), tab.bounding_box(css(".record")))
    expect picture.x == 0.0 and picture.width <= record.x + 0.1 and is_road_clear(tab)
  }

  // The loop is as wide as the picture, or narrower.
  lane = find_near_lane(tab)
  expect lane.scale * 40.0 < tab.bounding_box(road).width + 2.0

  tab.point_at(road, lane.x(20.0), lane.y)
  tab.pointer_down()
  tab.pointer_up()
  wait(50ms)
  expect liters(tab)[0] == "154,085 L"

  tab.point_at(road, 5.0, 5.0)
  draw(tab)
  expect lane.shows_bump(tab, 20.0) and not lane.shows_bump(tab, 10.0)
}

test "by mouse or touch, a shovel stops over the record, and goes on when it comes back" {
  set_time_limit(8m)
  is_finger = each(false, true)
  tab = open_empty_road()
  resize(tab, 1280, 720)
  tap_button(tab, "Record")
  if is_finger {
    tab.finger_down(road, 850.0, 440.0)
  } else {
    tab.point_at(road, 850.0, 440.0)
    tab.pointer_down()
  }

  for (x, y, bumps) in [(1250.0, 440.0, 1), (1250.0, 340.0, 1), (850.0, 340.0, 2)] {
    if is_finger { tab.finger_move(road, x, y) } else { tab.point_at(road, x, y) }
    wait(450ms)
    expect liters(tab)[0] == "{(153_600 + 485 * bumps).with_commas()} L"
  }
}

// The traffic, the pace, the tool and the gravel, whichever of them the window shows.
fn settings(tab: BrowserTab) -> List<Text> {
  tab.texts(css("output, .speed legend, .ledger dd"))
    + ["Bump", "Pause"].map(label => tab.attribute(label, "aria-pressed") else "")
}

test "four clicks in one place open and close the record twice, and change nothing else" {
  set_time_limit(8m)
  tab = open_road()
  tap_button(tab, "Pause")
  for (width, height) in [
    (1280, 720), (1366, 768), (1536, 864), (1920, 1080), (844, 390), (360, 640),
  ] {
    resize(tab, width, height)
    before = settings(tab)
    tab.hover("Record")
    for is_open in [true, false, true, false] {
      tab.pointer_down()
      tab.pointer_up()
      wait(100ms)
      expect (width, tab.is_visible("Earlier entry")) == (width, is_open)
    }

    expect settings(tab) == before
  }
}

test "in any window, opening or closing the record moves no control, and leaves its button uncovered" {
  set_time_limit(8m)
  tab = open_road()
  tap_button(tab, "Pause")
  controls = css(".panel :is(button, input)")
  large = [(1279, 720), (1280, 719), (1280, 1400), (1700, 900), (2560, 1440)]
  for (width, height) in windows[..] + large {
    resize(tab, width, height)

    // Before each press of the record's key, another one changes the page's words.
    for key in ["l", "r", "3", "r"] {
      tab.press(key)
      wait(50ms)
      before = tab.bounding_boxes(controls)
      tab.press("e")
      wait(50ms)
      expect (width, height, key, tab.bounding_boxes(controls)) == (width, height, key, before)

      // Hovering fails if anything lies over the button.
      tab.hover("Record")
    }
  }
}

test "in any window, all of the open record shows, in words and controls that are big enough" {
  set_time_limit(8m)
  tab = open_road()
  tap_button(tab, "Record")
  for (width, height) in windows {
    resize(tab, width, height)
    whole = tab.bounding_box(css(".record"))
    expect not whole.overlaps(tab.bounding_box(css(".panel")))
    parts = tab.bounding_boxes(css(".plot, .guide, .picker, .entry table"))
    for box in parts {
      is_inside = whole.x <= box.x
        and box.x + box.width <= whole.x + whole.width
        and whole.y <= box.y
        and box.y + box.height <= whole.y + whole.height
      expect (width, height, is_inside, parts.count(other => other.overlaps(box)))
        == (width, height, true, 1)
    }

    expect tab.bounding_boxes(css(".area")).all(box => box.width >= 130.0 and box.height >= 50.0)
    expect tab.bounding_boxes(css(".picker :is(button, input)"))
      .all(box => box.width >= 44.0 and box.height >= 44.0)
    expect tab.bounding_boxes(css(".entry td")).all(box => box.height >= 13.0)
  }
}

// Drags a finger from one corner of a plot to well beyond the opposite one.
fn swipe(tab: BrowserTab, plot: Str) {
  area = css("{plot} .area")
  box = tab.bounding_box(area)
  tab.finger_down(area, 2.0, 2.0)
  for k in 1..=4 {
    tab.finger_move(area, box.width * F64(k) * 0.26, box.height * F64(k) * 0.3)
    wait(50ms)
  }

  tab.finger_up()
  wait(50ms)
}

test "on a phone, the record can be read by touch with the blade in hand, and no gravel moves" {
  set_time_limit(8m)
  (width, height) = each((640, 360), (360, 640))
  tab = open_road()
  tap_button(tab, "Pause")
  resize(tab, width, height)
  expect tab.is_visible("0:40") and tab.is_visible("Far lane") and tab.is_visible("Near lane")

  tap_button(tab, "Blade")
  (top, bottom) = clearing(tab)
  draw(tab)
  before = pictures.patch(tab, 100, (top + 2.0).to_int_clamped(), 108, bottom.to_int_clamped())
  liters_before = liters(tab)
  pictures.stop_drawing(tab)

  tap_button(tab, "Record")
  for plot in [".chart", ".map.far", ".map.near"] {
    tab.tap(css("{plot} .area"))
    wait(50ms)
    expect tab.texts(css(".picker b")) == ["0:20"]

    swipe(tab, plot)
    expect tab.texts(css(".picker b")) == ["0:40"]
  }

  for _ in 0..4 { tap_button(tab, "Earlier entry") }
  expect tab.texts(css(".picker b")) == ["0:20"]

  tap_button(tab, "Record")
  draw(tab)
  expect liters(tab) == liters_before and liters_before[2] == "0 L"
  expect pictures.patch(tab, 100, (top + 2.0).to_int_clamped(), 108, bottom.to_int_clamped())
    == before
}
