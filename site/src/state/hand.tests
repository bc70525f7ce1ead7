import test_tabs { css, open_tab }
import ../builder/builder { build }
import ../playing { drag, light_table, pin_namesakes, placing }

with test_tabs

test "a loose sheet slides with a drag and with the arrow keys, and stays when it's let go" {
  tab = open_tab("/")
  drag(tab, point(0.0, 0.0), point(-400.0, 200.0))
  tab.point_at(light_table, 100.0, 100.0)
  expect placing(tab) == "translate(1160.0 900.0) rotate(0.00) scale(1.0000)"
  tab.press_in(light_table, "right")
  tab.press_in(light_table, "up")
  expect placing(tab) == "translate(1185.0 875.0) rotate(0.00) scale(1.0000)"
}

test "the sliders turn and scale the sheet" {
  tab = open_tab("/")
  tab.type("Turn", "-35")
  tab.type("Scale", "140")
  expect tab.texts(css(".reading")) == ["-35°", "140%"]
  expect placing(tab) == "translate(1560.0 700.0) rotate(-35.00) scale(1.4000)"
}

test "a corner turns and scales the sheet about its middle" {
  tab = open_tab("/")
  (middle, corner) = (point(1560.0, 700.0), build(1).sheets[1].corners()[0])
  drag(tab, middle + corner, middle + point(-corner.y, corner.x) * 0.8)
  expect placing(tab) == "translate(1560.0 700.0) rotate(90.00) scale(0.8000)"
}

test "two fingers scale the sheet, and a touch that's canceled lets go of it" {
  set_time_limit(120s)
  tab = open_tab("/")
  tab.finger_down(light_table, 0.0, -400.0)
  tab.finger_down(light_table, 400.0, -400.0, finger: 2)
  tab.finger_move(light_table, 600.0, -400.0, finger: 2)
  tab.cancel_touch()
  drag(tab, point(400.0, 0.0), point(0.0, 200.0))
  expect tab.texts(css(".reading")) == ["0°", "150%"]
}

test "a sheet swings about its one pin, and two pins hold it fast" {
  set_time_limit(120s)
  tab = open_tab("/")
  pin_namesakes(tab, ["Stair"])

  // Today's stair is drawn at (1203, 400).
  drag(tab, point(203.0, 400.0), point(1203.0, -400.0))
  expect tab.texts(css(".reading")) == ["90°", "80%"]
  expect tab.texts(css(".error")) == ["0 cm"]
  pin_namesakes(tab, ["Pillar"])
  held = placing(tab)
  drag(tab, point(203.0, 400.0), point(1203.0, -400.0))
  expect placing(tab) == held and tab.is_disabled("Turn") and tab.is_disabled("Scale")
}

test "a drag doesn't carry over to another sheet that's taken up in the middle of it" {
  tab = open_tab("/")
  tab.point_at(light_table, 0.0, 0.0)
  tab.pointer_down()
  tab.point_at(light_table, -200.0, 0.0)
  tab.press_in(css("[role=tab][aria-selected=true]"), "right")
  tab.point_at(light_table, -400.0, 0.0)
  tab.pointer_up()
  expect tab.texts(css("h2")) == ["The Principal Floor"]
  expect placing(tab) == "translate(1560.0 700.0) rotate(0.00) scale(1.0000)"
}

test "Alt+Left, which is the browser's Back, doesn't slide the sheet" {
  tab = open_tab("/")
  before = placing(tab)
  tab.press_in(light_table, "alt+left")
  expect placing(tab) == before
}

test "each key that works the table does so only when it isn't part of a shortcut" {
  set_time_limit(120s)
  (stage, keys) = each(("1908", "left right up down"), ("shaft", "right down left up enter"))
  tab = open_tab("/")
  tab.click(css("#tab-{stage}"))
  tab.press_in(light_table, "right")
  for key in keys.words() {
    before = (placing(tab), tab.screen())
    for held in ["alt+", "ctrl+", "meta+", ""] {
      tab.press_in(light_table, held + key)
      expect ((placing(tab), tab.screen()) == before) == (held != "")
    }
  }
}
