import random { Rng }
import test_tabs { BrowserTab, css, wait }
import ../playing { line_up, middle, pin_namesakes, placing, press_keys }
import ../rules/pose { Point, point }
import ./dialing { is_lined_up, open_first_house, readings, scroll_to_foot, store_lined_up, stroke }

with test_tabs

// Clicks or taps a point of the window, whatever is there by now.
fn press_at(tab: BrowserTab, spot: Point, has_touch: Bool) {
  surface = if tab.is_visible(css("dialog")) { css("dialog") } else { css("html") }
  box = tab.bounding_box(surface)
  if has_touch {
    tab.finger_down(surface, spot.x - box.x, spot.y - box.y)
    tab.finger_up()
  } else {
    tab.point_at(surface, spot.x - box.x, spot.y - box.y)
    tab.pointer_down()
    tab.pointer_up()
  }
}

test "one click too many on Undo leaves the sheet lined up, whether it's soon or late" {
  set_time_limit(300s)
  tab = open_first_house(1280, 800, false)
  line_up(tab)
  pin_namesakes(tab, ["Sundial"])
  tab.double_click("Undo")
  wait(1s)
  expect tab.count(css(".pin")) == 0 and is_lined_up(tab)
  pin_namesakes(tab, ["Well", "Sundial"])
  tab.hover("Undo")
  for _ in 0..3 {
    tab.pointer_down()
    tab.pointer_up()
    wait(1s)
  }

  expect tab.count(css(".pin")) == 0 and is_lined_up(tab)
}

test "a double click or a double tap on the hint leaves the sheet lined up" {
  set_time_limit(300s)
  (width, height, has_touch) = each((1280, 800, false), (390, 750, true))
  tab = open_first_house(width, height, has_touch)
  line_up(tab)
  scroll_to_foot(tab)
  spot = middle(tab.bounding_box("Hint from the archive"))
  for _ in 0..2 { press_at(tab, spot, has_touch) }
  expect tab.texts(css(".archive li")) == ["Sundial: carted off before 2027."] and is_lined_up(tab)
}

// Presses a button somewhere that's above or below the dials' tracks, and returns that spot.
fn press_button(edit rng: Rng, tab: BrowserTab, label: Str, has_touch: Bool) -> Point {
  (button, track) = (tab.bounding_box(label), tab.bounding_box("Scale"))
  left = max(button.x, track.x) + 4.0
  right = min(button.x + button.width, track.x + track.width) - 4.0
  spot = point(left + (right - left) * rng.float(), button.y + 4.0 + 20.0 * rng.float())
  press_at(tab, spot, has_touch)
  wait(1s)
  spot
}

fn scroll_to(tab: BrowserTab, target: Str, y: F64) {
  tab.scroll_by(css(".desk"), 0.0, middle(tab.bounding_box(target)).y - y)
  wait(1s)
  expect (middle(tab.bounding_box(target)).y - y).abs() < 2.0
}

// Which dial comes to a button's place depends on the layout, so here each is scrolled there. The
// window is low enough for them to reach a dialog's buttons.
test "whichever button was pressed, more presses there never set a dial that has come to the spot" {
  set_time_limit(300s)
  has_touch = each(false, true)
  var rng = random.new(if has_touch { 1 } else { 2 })
  tab = open_first_house(390, 260, has_touch)
  for label in [
    "Hint from the archive",
    "Undo",
    "Start again",
    "Cancel",
    "Start this sheet again",
    "Snap to the walls",
  ] {
    store_lined_up(tab)
    if label is "Undo" | "Start again" | "Cancel" { pin_namesakes(tab, ["Well"]) }
    if label == "Snap to the walls" { press_keys(tab, "up up") }
    if label is "Start again" | "Cancel" {
      tab.click("Start this sheet again")
      wait(1s)
    } else {
      scroll_to(tab, label, 230.0)
    }

    spot = press_button(edit rng, tab, label, has_touch)
    before = (placing(tab), tab.stored(:local, "houses"))
    for (dial, pause) in [("Turn", 0s), ("Scale", 100ms), ("Scale", 1h)] {
      scroll_to(tab, dial, spot.y)
      wait(pause)
      press_at(tab, spot + point(rng.float() - 0.5, rng.float() - 0.5) * 16.0, has_touch)
      expect (placing(tab), tab.stored(:local, "houses")) == before
    }
  }
}

test "after a button, a dial is still set by a drag from that spot, the keys, or a press elsewhere" {
  set_time_limit(300s)
  (has_touch, way) = (each(false, true), each("drag", "keys", "press"))
  tab = open_first_house(390, 260, has_touch)
  scroll_to(tab, "Hint from the archive", 230.0)
  spot = middle(tab.bounding_box("Hint from the archive"))
  press_at(tab, spot, has_touch)
  scroll_to(tab, "Scale", spot.y)
  press_at(tab, spot, has_touch)
  expect readings(tab) == "0° 100%"
  track = tab.bounding_box("Scale")
  match way {
    "drag" if has_touch => stroke(tab, "Scale", (spot.x - track.x) / track.width, [(250.0, 0.0)])
    "drag" => {
      tab.pointer_down()
      tab.point_at("Scale", track.width, 10.0)
      tab.pointer_up()
    }
    "keys" => tab.press_in("Scale", "end")
    else => press_at(tab, point(track.x + track.width - 2.0, spot.y), has_touch)
  }

  expect readings(tab) == "0° 250%"

  // Only a press elsewhere makes it an ordinary spot again.
  press_at(tab, spot, has_touch)
  expect (readings(tab) == "0° 250%") == (way != "press")
}
