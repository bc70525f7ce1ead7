import test_tabs { BrowserTab, css, open_tab }
import ../playing { align_all, glowing }

with test_tabs

test "a screen reader is told which cells glow, right or wrong, in words that aren't seen" {
  set_time_limit(120s)
  tab = open_tab("/?house=1")
  align_all(tab, 1, eras: [:edwardian, :regency, :georgian])
  tab.click(css("#tab-shaft"))
  expect glowing(tab) == ["Glowing: A2, F2, F6"]
  box = tab.bounding_box(css("p", text: "Glowing: A2, F2, F6"))
  expect box.width <= 1.0 and box.height <= 1.0
  tab.click(css("#tab-1611"))
  expect glowing(tab).is_empty()
  align_all(tab, 1, eras: [:jacobean])
  expect glowing(tab) == ["Glowing: A2"]
}
