import random { Rng }
import test_tabs { BrowserTab, css, open_blank_tab, wait }
import ../builder/builder { build }
import ../playing { line_up, middle, pin_namesakes, placing, press_keys, reads, store_work }
import ../rules/pose { Point, point }
import ../rules/progress { Progress }

with test_tabs

fn open_first_house(width: Int, height: Int, has_touch: Bool) -> BrowserTab {
  tab = open_blank_tab()
  if has_touch { tab.add_touch_screen() }
  tab.resize(width, height)
  tab.set_frame_rate(5)
  tab.visit("/?house=1")
  tab
}

fn readings(tab: BrowserTab) -> Text { tab.texts(css(".reading")).join(" ") }

// The dials' knobs have to be where their readings say.
fn is_lined_up(tab: BrowserTab) -> Bool {
  readings(tab) == "-10° 132%"
    and [tab.value("Turn"), tab.value("Scale")] == ["-10", "132"]
    and reads(tab, 100)
}

fn scroll_to_foot(tab: BrowserTab) {
  tab.scroll_by(css("h2"), 0.0, 2000.0)
  wait(1s)
}

// The finger lands this far along the dial, and then goes to each of these offsets from there.
fn stroke(tab: BrowserTab, dial: Str, along: F64, path: [(F64, F64)]) {
  box = tab.bounding_box(dial)
  (x, y) = (box.width * along, box.height / 2.0)
  tab.finger_down(dial, x, y)
  for (across, down) in path {
    scrolled = tab.bounding_box(dial).y - box.y
    tab.finger_move(dial, x + across, y + down - scrolled)
  }

  tab.finger_up()
}

test "on a phone, a swipe down from either dial scrolls the page, and the sheet stays lined up" {
  set_time_limit(300s)
  tab = open_first_house(390, 750, true)
  line_up(tab)
  for dial in ["Scale", "Turn"] {
    if dial == "Turn" { pin_namesakes(tab, ["Well"]) }
    scroll_to_foot(tab)
    top = tab.bounding_box(dial).y
    stroke(tab, dial, 0.8, [(0.0, 120.0)])
    expect tab.bounding_box(dial).y > top + 60.0
    expect is_lined_up(tab)
    tab.reload()
    expect is_lined_up(tab)
  }
}

test "on a phone, the Scale dial's knob can be dragged to the end of its track" {
  set_time_limit(120s)
  tab = open_first_house(390, 750, true)
  scroll_to_foot(tab)
  stroke(tab, "Scale", 0.26, [(190.0, 0.0)])
  expect readings(tab) == "0° 250%"
  expect placing(tab) == "translate(1560.0 700.0) rotate(0.00) scale(2.5000)"
}

// This is quicker than lining it up by hand. Its scale is one that no dial could give it back.
fn store_lined_up(tab: BrowserTab) {
  var work = Progress {}
  work.on(:edwardian).resting = build(1).sheet(:edwardian).true_pose()
  store_work(tab, 1, work)
}

test "a swipe that scrolls the page never moves the sheet, however it starts, bends or ends" {
  set_time_limit(300s)
  (width, has_pin) = each((320, false), (390, true), (740, false))
  var rng = random.new(width)
  tab = open_first_house(width, 500, true)
  store_lined_up(tab)
  if has_pin { pin_namesakes(tab, ["Well"]) }
  before = (placing(tab), tab.stored(:local, "houses"))
  for _ in 0..6 {
    scroll_to_foot(tab)
    tab.scroll_by(css(".dials"), 0.0, -60.0)
    wait(1s)
    (dial, along) = (["Turn", "Scale"][rng.below(2)], rng.float())
    down = [-50.0, 70.0][rng.below(2)]
    wobble = (F64(rng.between(-8, 8)), 0.0)
    swipe = (down * (rng.float() - 0.5), down)
    bend = (F64(rng.between(-60, 60)), down)
    path = [wobble, swipe, bend][rng.below(2)..2 + rng.below(2)]
    top = tab.bounding_box(dial).y
    always(
      () => (placing(tab), tab.stored(:local, "houses")) == before,
      () => stroke(tab, dial, along, path),
    )
    expect tab.bounding_box(dial).y != top and is_lined_up(tab)
  }
}

test "a touch that's interrupted sets nothing, nor does one that starts sideways and veers off" {
  set_time_limit(120s)
  tab = open_first_house(390, 750, true)
  store_lined_up(tab)
  tab.finger_down("Scale", 200.0, 10.0)
  tab.cancel_touch()
  expect is_lined_up(tab)
  stroke(tab, "Turn", 0.8, [(-11.0, 0.0), (-22.0, -50.0)])
  expect is_lined_up(tab)
}

test "two fingers that swipe down from one dial aren't taken for a sideways drag" {
  set_time_limit(120s)
  tab = open_first_house(390, 750, true)
  store_lined_up(tab)
  scroll_to_foot(tab)
  for (finger, x) in each([(1, 200.0), (2, 110.0)], [(2, 110.0), (1, 200.0)]) {
    tab.finger_down("Scale", x, 10.0, finger: finger)
  }

  for (finger, x) in each([(1, 200.0), (2, 110.0)], [(2, 110.0), (1, 200.0)]) {
    tab.finger_move("Scale", x + 2.0, 100.0, finger: finger)
  }

  for finger in [1, 2] { tab.finger_up(finger: finger) }
  expect is_lined_up(tab)
}

test "a touch on a dial doesn't carry over to another sheet that's taken up before it lifts" {
  set_time_limit(120s)
  tab = open_first_house(390, 750, true)
  tab.finger_down("Scale", 200.0, 10.0)
  tab.press_in(css("[role=tab][aria-selected=true]"), "right")
  tab.finger_up()
  expect tab.texts(css("h2")) == ["The Principal Floor"] and readings(tab) == "0° 100%"
}

test "a tap, a sideways drag, a click and the keys all set a dial, even just after a swipe" {
  set_time_limit(300s)
  (dial, at_start, at_end, next_to_start) = each(
    ("Turn", "-180° 132%", "179° 132%", "-179° 132%"),
    ("Scale", "-10° 50%", "-10° 250%", "-10° 51%"),
  )

  tab = open_first_house(390, 750, true)
  for way in ["tap", "shaky tap", "drag", "click", "keys"] {
    store_lined_up(tab)
    scroll_to_foot(tab)
    stroke(tab, dial, 0.8, [(0.0, 60.0)])
    match way {
      "tap" => stroke(tab, dial, 0.01, [])
      "shaky tap" => stroke(tab, dial, 0.01, [(3.0, 5.0)])
      "drag" => {
        // The sheet follows before the finger lifts.
        tab.finger_down(dial, 100.0, 10.0)
        tab.finger_move(dial, 260.0, 30.0)
        expect readings(tab) == at_end
        tab.finger_move(dial, 0.0, 30.0)
        tab.finger_up()
      }
      "click" => {
        tab.point_at(dial, 2.0, 10.0)
        tab.pointer_down()
        tab.pointer_up()
      }
      else => tab.press_in(dial, "home")
    }

    expect readings(tab) == at_start
    tab.press_in(dial, "right")
    expect readings(tab) == next_to_start
  }
}

// Clicks or taps a point of the window, whatever is there by now.
fn press_at(tab: BrowserTab, spot: Point, has_touch: Bool) {
  surface = if tab.is_visible(css("dialog")) { css("dialog") } else { css("html") }
  box = tab.bounding_box(surface)
  if has_touch {
    tab.finger_down(surface, spot.x - box.x, spot.y - box.y)
    tab.finger_up()
  } else {
    tab.point_at(surface, spot.x - box.x, spot.y - box.y)
    tab.pointer_down()
    tab.pointer_up()
  }
}

test "one click too many on Undo leaves the sheet lined up, whether it's soon or late" {
  set_time_limit(300s)
  tab = open_first_house(1280, 800, false)
  line_up(tab)
  pin_namesakes(tab, ["Sundial"])
  tab.double_click("Undo")
  wait(1s)
  expect tab.count(css(".pin")) == 0 and is_lined_up(tab)
  pin_namesakes(tab, ["Well", "Sundial"])
  tab.hover("Undo")
  for _ in 0..3 {
    tab.pointer_down()
    tab.pointer_up()
    wait(1s)
  }

  expect tab.count(css(".pin")) == 0 and is_lined_up(tab)
}

test "a double click or a double tap on the hint leaves the sheet lined up" {
  set_time_limit(300s)
  (width, height, has_touch) = each((1280, 800, false), (390, 750, true))
  tab = open_first_house(width, height, has_touch)
  line_up(tab)
  scroll_to_foot(tab)
  spot = middle(tab.bounding_box("Hint from the archive"))
  for _ in 0..2 { press_at(tab, spot, has_touch) }
  expect tab.texts(css(".archive li")) == ["Sundial: carted off before 2027."] and is_lined_up(tab)
}

// Presses a button somewhere that's above or below the dials' tracks, and returns that spot.
fn press_button(edit rng: Rng, tab: BrowserTab, label: Str, has_touch: Bool) -> Point {
  (button, track) = (tab.bounding_box(label), tab.bounding_box("Scale"))
  left = max(button.x, track.x) + 4.0
  right = min(button.x + button.width, track.x + track.width) - 4.0
  spot = point(left + (right - left) * rng.float(), button.y + 4.0 + 20.0 * rng.float())
  press_at(tab, spot, has_touch)
  wait(1s)
  spot
}

fn scroll_to(tab: BrowserTab, target: Str, y: F64) {
  tab.scroll_by(css(".desk"), 0.0, middle(tab.bounding_box(target)).y - y)
  wait(1s)
  expect (middle(tab.bounding_box(target)).y - y).abs() < 2.0
}

// Which dial comes to a button's place depends on the layout, so here each is scrolled there. The
// window is low enough for them to reach a dialog's buttons.
test "whichever button was pressed, more presses there never set a dial that has come to the spot" {
  set_time_limit(300s)
  has_touch = each(false, true)
  var rng = random.new(if has_touch { 1 } else { 2 })
  tab = open_first_house(390, 260, has_touch)
  for label in [
    "Hint from the archive",
    "Undo",
    "Start again",
    "Cancel",
    "Start this sheet again",
    "Snap to the walls",
  ] {
    store_lined_up(tab)
    if label is "Undo" | "Start again" | "Cancel" { pin_namesakes(tab, ["Well"]) }
    if label == "Snap to the walls" { press_keys(tab, "up up") }
    if label is "Start again" | "Cancel" {
      tab.click("Start this sheet again")
      wait(1s)
    } else {
      scroll_to(tab, label, 230.0)
    }

    spot = press_button(edit rng, tab, label, has_touch)
    before = (placing(tab), tab.stored(:local, "houses"))
    for (dial, pause) in [("Turn", 0s), ("Scale", 100ms), ("Scale", 1h)] {
      scroll_to(tab, dial, spot.y)
      wait(pause)
      press_at(tab, spot + point(rng.float() - 0.5, rng.float() - 0.5) * 16.0, has_touch)
      expect (placing(tab), tab.stored(:local, "houses")) == before
    }
  }
}

test "after a button, a dial is still set by a drag from that spot, the keys, or a press elsewhere" {
  set_time_limit(300s)
  (has_touch, way) = (each(false, true), each("drag", "keys", "press"))
  tab = open_first_house(390, 260, has_touch)
  scroll_to(tab, "Hint from the archive", 230.0)
  spot = middle(tab.bounding_box("Hint from the archive"))
  press_at(tab, spot, has_touch)
  scroll_to(tab, "Scale", spot.y)
  press_at(tab, spot, has_touch)
  expect readings(tab) == "0° 100%"
  track = tab.bounding_box("Scale")
  match way {
    "drag" if has_touch => stroke(tab, "Scale", (spot.x - track.x) / track.width, [(250.0, 0.0)])
    "drag" => {
      tab.pointer_down()
      tab.point_at("Scale", track.width, 10.0)
      tab.pointer_up()
    }
    "keys" => tab.press_in("Scale", "end")
    else => press_at(tab, point(track.x + track.width - 2.0, spot.y), has_touch)
  }

  expect readings(tab) == "0° 250%"

  // Only a press elsewhere makes it an ordinary spot again.
  press_at(tab, spot, has_touch)
  expect (readings(tab) == "0° 250%") == (way != "press")
}
