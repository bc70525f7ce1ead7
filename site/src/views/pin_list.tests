import test_tabs { css, open_tab }
import ../playing { pin_namesakes }

with test_tabs

test "each row gives its pin's strain and error, and the worst says that it's the largest" {
  set_time_limit(120s)
  tab = open_tab("/?house=1")
  pin_namesakes(tab, ["Stair", "Sundial", "Well"])
  expect tab.texts(css(".pin small")) == ["doubtful", "strained", "strained · largest error"]
  expect tab.texts(css(".pin .error")) == ["87 cm", "145 cm", "182 cm"]
}
