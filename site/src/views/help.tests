import test_tabs { css, open_tab }
import ../playing { holds }

with test_tabs

test "the first screen says what the job is, and the instructions open and close" {
  tab = open_tab("/")
  expect tab.has_text(css(".brief"), "Wren Court needs an elevator.")
  tab.click("How to play")
  expect tab.count(css("dialog li")) == 5
  for words in [
    "Hatched walls survived",
    "“Walls agree”",
    "the sheet snaps",
    "can be on a true pin",
    "“Undo” takes back",
  ] {
    expect tab.has_text(css("dialog"), words)
  }

  // They once called the flag a good guide among five pins, but even there it can be on a true one.
  expect not tab.has_text(css("dialog"), "good guide")
  tab.click("Close")
  expect tab.count(css("dialog")) == 0
}

test "on a small phone, the instructions open at their start" {
  tab = open_tab("/")
  tab.resize(320, 700)
  tab.click("How to play")
  expect holds(tab.bounding_box(css("dialog")), tab.bounding_box(css("dialog h2")))
}
