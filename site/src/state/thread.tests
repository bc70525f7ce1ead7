import test_tabs { BrowserTab, css, open_tab, wait }
import ../playing { light_table, pin_namesakes }

with test_tabs

// Today's well is at (1400, 1432).
fn drag_from_well(tab: BrowserTab, x: F64, y: F64) {
  tab.hover("Well, 1908")
  tab.pointer_down()
  tab.point_at(light_table, x, y)
  expect tab.count(css(".thread")) == 1
}

test "a thread that's dragged to a feature makes a pin" {
  tab = open_tab("/")
  drag_from_well(tab, 1380.0, 1450.0)
  tab.pointer_up()
  expect tab.texts(css(".ends")) == ["Well → Well"]
  expect tab.count(css(".thread, .target")) == 0
}

test "a thread that misses leaves the pin to be finished by a click" {
  tab = open_tab("/")
  drag_from_well(tab, 0.0, 0.0)
  tab.pointer_up()
  expect tab.count(css(".thread, .pin")) == 0
  tab.click("Well, 2027")
  expect tab.texts(css(".ends")) == ["Well → Well"]
}

test "Escape drops a thread, and the rings work afterward" {
  tab = open_tab("/")
  drag_from_well(tab, 1380.0, 1450.0)
  tab.press("escape")
  tab.point_at(light_table, 1400.0, 1432.0)
  tab.pointer_up()
  pin_namesakes(tab, ["Stair"])
  expect tab.texts(css(".ends")) == ["Stair → Stair"]
}

test "a thread whose ring goes away under the finger doesn't haunt the next pin" {
  tab = open_tab("/")
  tab.finger_down("Well, 1908", 10.0, 10.0)
  tab.finger_move(light_table, 1400.0, 1432.0)
  tab.press_in(css("[role=tab][aria-selected=true]"), "left")
  tab.finger_up()
  tab.click(css("#tab-1908"))
  wait(1s)
  tab.click("Well, 1908")
  expect tab.count(css(".thread, .pin")) == 0 and tab.count(css(".target")) == 7
}
