import test_tabs { css, open_tab }

with test_tabs

test "half a pin is dropped by Escape, by a second click, or by changing sheets" {
  tab = open_tab("/")
  tab.click("Well, 1908")
  expect tab.count(css(".target")) == 7
  match each(0, 1, 2) {
    0 => tab.press("escape")
    1 => tab.click("Well, 1908")
    else => tab.click(css("#tab-1816"))
  }

  expect tab.count(css(".target")) == 0 and tab.count(css(".pin")) == 0
}
