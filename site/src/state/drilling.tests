import test_tabs { css, open_tab }
import ../playing { align_all, light_table, perform, placing, press_keys }

with test_tabs

test "with every sheet settled one cell glows, and drilling it sinks the shaft" {
  set_time_limit(120s)
  tab = open_tab("/")
  align_all(tab, 1)
  expect tab.is_visible("Light gets through 1 cell") and tab.has_text(css(".advice"), "All five")
  expect tab.attribute(css(".lit"), "data-cell") == "A2"
  expect tab.texts(css(".step .left")) == ["32", "15", "10", "4", "1"]
  tab.point_at(light_table, 20.0, 380.0)
  tab.pointer_down()
  tab.pointer_up()
  expect tab.texts(css("#tab-shaft small")) == ["Not sunk"]
  tab.click("Drill at A2")
  expect tab.texts(css("#tab-shaft small")) == ["Sunk"]
  expect tab.has_text(css(".advice"), "with your first hole, and no hints.")
}

test "drilling early is warned of, and each wrong hole is listed once with the wall it struck" {
  tab = open_tab("/")
  tab.click(css("#tab-shaft"))
  expect tab.has_text(css(".advice"), "The 1908 plan isn't settled")
  before = placing(tab)
  press_keys(tab, "enter right enter enter down right right right right right enter")
  expect tab.texts(css(".strike"))
    == ["At A1 the drill struck a wall of 1908.", "At F2 the drill struck a wall of 1611."]
  expect tab.attribute(css(".hole + .hole"), "transform") == "translate(1100 300)"
  expect tab.attribute(css(".chosen"), "d") == "M1000 200H1200V400H1000Z"
  expect tab.is_disabled("Drill at F2") and placing(tab) == before
  expect tab.texts(css("#tab-shaft small")) == ["Not sunk"]
}

test "a lucky guess ends with the true house, and an honest count of holes and hints" {
  tab = open_tab("/")
  tab.click("Hint from the archive")
  tab.click(css("#tab-shaft"))
  press_keys(tab, "right enter right enter left down enter")
  expect tab.is_visible("The shaft at A2 misses every wall")
  expect tab.is_visible("You found it after 2 wrong holes, with 1 hint.")
  expect tab.texts(css(".step .left")) == ["32", "15", "10", "4", "1"]
  expect tab.texts(css(".story text")) == ["1611", "1724", "1816", "1908", "2027"]
  oldest_walls = tab.attribute(css(".era-jacobean .coping"), "d") else ""
  expect oldest_walls.starts_with("M291 55H1131V105H291Z")
  expect tab.attribute(css(".era-today .hole"), "d") == "M14 214H186V386H14Z"
  expect tab.attribute(css(".car .lid"), "d")
    == "M-78.2 -114.1L50.6 -100.1L-13.8 -67.9L-142.6 -81.9Z"
}

test "reading the archive after the shaft is sunk doesn't count as a hint" {
  tab = open_tab("/")
  tab.click(css("#tab-shaft"))
  press_keys(tab, "down down enter")
  tab.click(css("#tab-1908"))
  perform(tab, :hint)
  expect tab.texts(css(".archive li")) == ["Sundial: carted off before 2027."]
  tab.click(css("#tab-shaft"))
  expect tab.has_text(css(".advice"), "with your first hole, and no hints.")
}
