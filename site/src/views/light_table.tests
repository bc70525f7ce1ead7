import test_tabs { css, open_tab }

with test_tabs

test "going back in time stacks more sheets on today's" {
  tab = open_tab("/")
  expect tab.texts(css(".sheet .title")) == ["Ground floor, 2027", "Plan for the Drains, 1908"]
  tab.click(css("#tab-1611"))
  expect tab.count(css(".sheet")) == 5
  expect tab.texts(css(".top .title")) == ["A Platt of the Howse, 1611"]
  expect tab.texts(css(".beneath .title")) == ["An Exact Draught, 1724"]
}
