import test_tabs { BrowserTab, css, open_tab, wait }
import ../playing { holds, pin_namesakes }

with test_tabs

fn expect_notebook_as_it_began(tab: BrowserTab) {
  expect tab.texts(css(".notebook > :first-child b")) == ["Wren Court needs an elevator."]
  expect tab.texts(css(".wanted"))
    == ["1 sets the place", "2 sets the turn and scale", "3 tests the other two"]
  expect tab.texts(css(".dials small")) == ["Drag the sheet to slide it, or a corner to turn it."]
}

test "the opening words, the empty rows and the tip follow the pins, and come back with Undo" {
  set_time_limit(120s)
  tab = open_tab("/?house=1")
  expect_notebook_as_it_began(tab)
  pin_namesakes(tab, ["Stair"])
  expect not tab.has_text(css(".notebook"), "needs an elevator")
  expect tab.texts(css(".wanted")) == ["2 sets the turn and scale", "3 tests the other two"]
  expect tab.texts(css(".dials small")) == ["Drag the sheet to swing it about its pin."]
  pin_namesakes(tab, ["Well"])
  expect tab.texts(css(".wanted")) == ["3 tests the other two"]
  expect tab.texts(css(".dials small")) == ["The pins now set the turn and the scale."]
  for _ in 0..2 {
    tab.click("Undo")
    wait(1s)
  }

  expect_notebook_as_it_began(tab)
}

test "the archive names just this sheet's false friends" {
  tab = open_tab("/")
  tab.click("Hint from the archive")
  expect tab.texts(css(".archive li")) == ["Sundial: carted off before 2027."]
  tab.click(css("#tab-1816"))
  expect tab.count(css(".archive")) == 0
  tab.click("Hint from the archive")
  expect tab.texts(css(".archive li"))
    == ["Pillar b: taken out before 1908.", "Yew: felled before 1908."]
}

test "the sheet's buttons are whole even on a small phone, with Undo beside starting again" {
  set_time_limit(120s)
  width = each(320, 1280)
  tab = open_tab("/?house=1")
  tab.resize(width, 700)
  pin_namesakes(tab, ["Well"])
  for label in ["Hint from the archive", "Start this sheet again", "Undo"] {
    box = tab.bounding_box(label)
    expect holds(tab.bounding_box(css(".notebook")), box) and box.x + box.width <= F64(width)
    expect not tab.overflows_horizontally(label)
  }

  expect not tab.overflows_horizontally(css("html"))
  expect tab.bounding_box("Undo").y == tab.bounding_box("Start this sheet again").y
}
