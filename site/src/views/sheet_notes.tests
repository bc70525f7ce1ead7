import test_tabs { BrowserTab, css, open_tab, wait }
import ../playing { pin_namesakes }

with test_tabs

fn expect_notebook_as_it_began(tab: BrowserTab) {
  expect tab.texts(css(".notebook > :first-child b")) == ["Wren Court needs an elevator."]
  expect tab.texts(css(".wanted"))
    == ["1 sets the place", "2 sets the turn and scale", "3 tests the other two"]
  expect tab.texts(css(".dials small")) == ["Drag the sheet to slide it, or a corner to turn it."]
}

test "the opening words, the empty rows and the tip follow the pins, and come back with Undo" {
  set_time_limit(120s)
  tab = open_tab("/?house=1")
  expect_notebook_as_it_began(tab)
  pin_namesakes(tab, ["Stair"])
  expect not tab.has_text(css(".notebook"), "needs an elevator")
  expect tab.texts(css(".wanted")) == ["2 sets the turn and scale", "3 tests the other two"]
  expect tab.texts(css(".dials small")) == ["Drag the sheet to swing it about its pin."]
  pin_namesakes(tab, ["Well"])
  expect tab.texts(css(".wanted")) == ["3 tests the other two"]
  expect tab.texts(css(".dials small")) == ["The pins now set the turn and the scale."]
  for _ in 0..2 {
    tab.click("Undo")
    wait(1s)
  }

  expect_notebook_as_it_began(tab)
}
