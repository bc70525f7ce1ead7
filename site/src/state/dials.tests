import test_tabs { BrowserTab, css, open_blank_tab, wait }
import ../playing { bring_near, pin_namesakes, placing, press_keys, reads }

with test_tabs

fn open_first_house(width: Int, height: Int, has_touch: Bool) -> BrowserTab {
  tab = open_blank_tab()
  if has_touch { tab.add_touch_screen() }
  tab.resize(width, height)
  tab.set_frame_rate(5)
  tab.visit("/?house=1")
  tab
}

fn line_up(tab: BrowserTab) {
  bring_near(tab)
  press_keys(tab, "down")
  tab.click("Snap to the walls")
  wait(1s)
}

// The dials' knobs have to be where their readings say.
fn is_lined_up(tab: BrowserTab) -> Bool {
  tab.texts(css(".reading")) == ["-10°", "132%"]
    and [tab.value("Turn"), tab.value("Scale")] == ["-10", "132"]
    and reads(tab, 100)
}

fn scroll_to_foot(tab: BrowserTab) {
  tab.scroll_by(css("h2"), 0.0, 2000.0)
  wait(1s)
}

// The finger lands this far along the dial, and then goes to each of these offsets from there.
fn stroke(tab: BrowserTab, dial: Str, along: F64, path: [(F64, F64)]) {
  box = tab.bounding_box(dial)
  (x, y) = (box.width * along, box.height / 2.0)
  tab.finger_down(dial, x, y)
  for (across, down) in path { tab.finger_move(dial, x + across, y + down) }
  tab.finger_up()
}

test "on a phone, a swipe down from either dial scrolls the page, and the sheet stays lined up" {
  set_time_limit(300s)
  tab = open_first_house(390, 750, true)
  line_up(tab)
  for dial in ["Scale", "Turn"] {
    if dial == "Turn" { pin_namesakes(tab, ["Well"]) }
    scroll_to_foot(tab)
    top = tab.bounding_box(dial).y
    stroke(tab, dial, 0.8, [(0.0, 120.0)])
    expect tab.bounding_box(dial).y > top + 60.0
    expect is_lined_up(tab)
    tab.reload()
    expect is_lined_up(tab)
  }
}

test "on a phone, the Scale dial's knob can be dragged to the end of its track" {
  set_time_limit(120s)
  tab = open_first_house(390, 750, true)
  scroll_to_foot(tab)
  stroke(tab, "Scale", 0.26, [(190.0, 0.0)])
  expect tab.texts(css(".reading")) == ["0°", "250%"]
  expect placing(tab) == "translate(1560.0 700.0) rotate(0.00) scale(2.5000)"
}
