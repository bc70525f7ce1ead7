import test_tabs { BrowserTab, css, open_tab, wait }
import ../playing {
  count_in_reach, drag, holds, middle, pin_namesakes, pin_pairs, placing, wipe_sheet,
}
import ../rules/pose { Point, origin, point }

with test_tabs

test "rings that swing past the edge of the table are brought back into view" {
  tab = open_tab("/")
  tab.set_reduced_motion(true)
  pin_namesakes(tab, ["Dovecote"])
  tab.type("Turn", "179")
  wait(1s)
  glass = tab.bounding_box(css(".glass"))
  rings = tab.bounding_boxes(css(".ring"))
  expect rings.size == 7 and rings.all(ring => ring.x + ring.width < glass.x + glass.width)
  pin_namesakes(tab, ["Pillar"])
}

// These two false pins throw the 1816 plan of house 52 far off the bottom of the table.
fn open_thrown_sheet() -> BrowserTab {
  tab = open_tab("/?house=52")
  tab.set_reduced_motion(true)
  pin_namesakes(tab, ["Stair", "Trapdoor", "Well", "Oak"])
  tab.click(css("#tab-1816"))
  pin_pairs(tab, :regency, [("Yew", "Yew"), ("Pond a", "Pond")])
  tab
}

test "a sheet that two false pins throw off the table can still take a third" {
  set_time_limit(120s)
  tab = open_thrown_sheet()
  tab.resize(each(1280, 320), 800)
  expect tab.has_text(css(".advice"), "The walls disagree") and count_in_reach(tab, ".ring") == 7
  tab.click("Chimney, 1816")
  expect count_in_reach(tab, ".target") == 7
  tab.click("Cancel")
  pin_pairs(tab, :regency, [("Stair", "Stair")])
  expect tab.texts(css(".ends")) == ["Yew → Yew", "Pond a → Pond", "Stair → Stair"]
}

test "with the view drawn back, a thread that's let go just inside a target is tied to it" {
  set_time_limit(120s)
  tab = open_thrown_sheet()
  tab.resize(320, 800)
  tab.hover("Stair, 1816")
  tab.pointer_down()
  tab.point_at(css(".glass"), 20.0, 20.0)
  tab.point_at("Stair, 1908", 2.0, 12.0)
  tab.pointer_up()
  expect tab.texts(css(".ends")).last() == "Stair → Stair"
}

test "wherever the view had gone, each corner of the grid can be chosen for drilling" {
  set_time_limit(120s)
  tab = open_thrown_sheet()
  tab.resize(each(1280, 320), 800)
  tab.click(css("#tab-shaft"))
  for (column, x) in [("A", 10.0), ("I", 1790.0)] {
    for (row, y) in [(1, 10.0), (6, 1190.0)] {
      drag(tab, point(x, y), point(x, y))
      expect tab.is_visible("Drill at {column}{row}")
    }
  }
}

// A tiny 1816 plan lies on a huge one of 1908, so no one view suits them both.
fn open_ill_matched_sheets() -> BrowserTab {
  tab = open_tab("/")
  tab.set_reduced_motion(true)
  tab.type("Scale", "250")
  tab.click(css("#tab-1816"))
  tab.type("Scale", "50")
  wait(1s)
  tab
}

test "a sheet follows a drag at any zoom, from any part of the glass" {
  tab = open_ill_matched_sheets()
  drag(tab, point(2700.0, 700.0), point(2300.0, 900.0))
  expect placing(tab) == "translate(1160.0 900.0) rotate(0.00) scale(0.5000)"
}

test "the view holds still while a thread is dragged, and then goes to the targets" {
  tab = open_ill_matched_sheets()
  before = tab.bounding_box(css("#table"))
  tab.hover("Well, 1816")
  tab.pointer_down()
  tab.point_at(css(".glass"), 5.0, 5.0)
  expect tab.bounding_box(css("#table")) == before and count_in_reach(tab, ".target") < 7
  tab.pointer_up()
  expect count_in_reach(tab, ".target") == 7
}

// The pointer goes as near to the target as the window allows, even past the edge of the glass.
fn drop_thread(tab: BrowserTab, ring: Str, target: Str) -> Point {
  tab.hover(ring)
  tab.pointer_down()
  tab.point_at(css(".glass"), 5.0, 5.0)
  window = tab.bounding_box(css("html"))
  at = middle(tab.bounding_box(target)).max(origin).min(point(window.width, window.height) - 1.0)
  glass = tab.bounding_box(css(".glass"))
  tab.point_at(css(".glass"), at.x - glass.x, at.y - glass.y)
  tab.pointer_up()
  at
}

test "a thread that's let go over the notebook isn't tied to a feature that can't be seen" {
  tab = open_ill_matched_sheets()
  at = drop_thread(tab, "Dovecote, 1816", "Dovecote, 1908")
  expect at.x > tab.bounding_box(css(".notebook")).x
  expect tab.texts(css(".ends")) == []
}

test "a thread that's let go on a like feature is tied just if that's on the glass" {
  set_time_limit(120s)
  tab = open_ill_matched_sheets()
  (width, height) = each((1280, 800), (320, 1400))  // The phone is tall, so that it won't scroll.
  tab.resize(width, height)
  for name in ["Stair", "Pillar a", "Well", "Yew", "Dovecote"] {
    at = drop_thread(tab, "{name}, 1816", "{name.cut(' ').0}, 1908")
    glass = tab.bounding_box(css(".glass"))
    is_seen = 0.0 < at.x - glass.x < glass.width and 0.0 < at.y - glass.y < glass.height
    expect (tab.count(css(".pin")) == 1) == is_seen
    wipe_sheet(tab)
    tab.type("Scale", "50")
    wait(1s)
  }
}

test "a thread whose sheet is put away doesn't go on holding the view" {
  tab = open_ill_matched_sheets()
  tab.finger_down("Well, 1816", 10.0, 10.0)
  tab.finger_move(css(".glass"), 5.0, 5.0)
  tab.press_in(css("[role=tab][aria-selected=true]"), each("end", "right"))
  tab.finger_up()
  tab.click(css("#tab-1816"))
  tab.press_in("Well, 1816", "enter")
  expect count_in_reach(tab, ".target") == 7 and tab.count(css(".thread")) == 0
}
