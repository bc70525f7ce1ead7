import test_tabs { css, open_tab }
import ../playing { pin_namesakes, pin_pairs }

with test_tabs

test "each row gives its pin's strain and error, and the worst says that it's the largest" {
  set_time_limit(120s)
  tab = open_tab("/?house=1")
  pin_namesakes(tab, ["Stair", "Sundial", "Well"])
  expect tab.texts(css(".pin small")) == ["doubtful", "strained", "strained · largest error"]
  expect tab.texts(css(".pin .error")) == ["87 cm", "145 cm", "182 cm"]
}

test "pins that disagree by just over 15 cm don't read as 15 cm" {
  tab = open_tab("/?house=11")
  tab.click(css("#tab-1611"))
  pin_pairs(tab, :jacobean, [("Yew c", "Yew a"), ("Chimney", "Chimney")])
  expect tab.texts(css("#tab-1611 small")) == ["Pins disagree"]
  expect tab.count(css(".error")) == 2 and not tab.texts(css(".error")).has("15 cm")
}

test "a double click pulls only one pin" {
  tab = open_tab("/")
  pin_namesakes(tab, ["Stair", "Pillar"])
  tab.double_click("Pull pin 1")
  expect tab.texts(css(".ends")) == ["Pillar → Pillar"]
}
