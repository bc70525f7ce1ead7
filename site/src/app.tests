// These are about the page as a whole. Any other test is beside the file that it checks.
import test_tabs { BrowserTab, css, open_tab, wait }
import ./playing { advises, drag, glowing, pin_namesakes, pin_pairs, reads }
import ./rules/pose { point }

with test_tabs

test "on a phone, the table and the advice are both in view, and taps make a pin" {
  tab = open_tab("/")
  tab.resize(360, 740)
  expect not tab.overflows_horizontally(css("html"))
  advice = tab.bounding_box(css(".advice"))
  expect advice.y + advice.height < 740.0 and tab.bounding_box(css(".glass")).width > 330.0
  tab.tap("Well, 1908")
  tab.tap("Well, 2027")
  expect tab.texts(css(".ends")) == ["Well → Well"]
}

test "random play never breaks the page, and a sheet with pins always has one flag" {
  set_time_limit(300s)
  tab = open_tab("/?house={each(1, 17, 60)}")
  tab.set_reduced_motion(true)
  always(
    () => tab.count(css(".flag")) == min(tab.count(css(".pin")), 1),
    () => tab.run_random_steps(80),
  )
}

fn is_settled_with_light(tab: BrowserTab, year: Int, cells: Str) -> Bool {
  tab.texts(css("#tab-{year} small, .light-count")) == ["Settled", "Light gets through {cells}"]
    and reads(tab, 100)
}

test "the walk through house 1 in README.md goes as it says" {
  set_time_limit(300s)
  tab = open_tab("/?house=1")
  expect tab.texts(css("#houses")) == ["Wren Court"]
  pin_namesakes(tab, ["Stair"])
  expect advises(tab, "One pin is a hinge. Pin a second, and the sheet will turn and scale to fit.")
  pin_namesakes(tab, ["Sundial"])
  expect reads(tab, 0)
  expect advises(tab, "The walls disagree, so at least one of these pins is false.")
  tab.click("Hint from the archive")
  expect tab.texts(css(".archive li")) == ["Sundial: carted off before 2027."]
  tab.click("Pull pin 2")
  wait(1s)
  pin_namesakes(tab, ["Well"])
  expect reads(tab, 100) and advises(tab, "The walls agree with these two pins. Pin a third.")
  pin_namesakes(tab, ["Pillar"])
  expect is_settled_with_light(tab, 1908, "15 cells")

  tab.click("Take up the 1816 plan")
  pin_pairs(tab, :regency, [("Stair", "Stair"), ("Well", "Well"), ("Dovecote", "Dovecote")])
  expect is_settled_with_light(tab, 1816, "10 cells")
  tab.click("Take up the 1724 plan")
  pin_pairs(tab, :georgian, [("Chimney a", "Chimney"), ("Well", "Well"), ("Dovecote", "Dovecote")])
  expect is_settled_with_light(tab, 1724, "4 cells")
  tab.click("Take up the 1611 plan")
  pin_pairs(tab, :jacobean, [("Pillar a", "Pillar b"), ("Yew", "Yew"), ("Dovecote", "Dovecote")])
  expect is_settled_with_light(tab, 1611, "1 cell")

  tab.click("Place the shaft")
  expect advises(tab, "All five plans agree. Choose the cell that still glows.")
  expect glowing(tab) == ["Glowing: A2"]
  drag(tab, point(100.0, 300.0), point(100.0, 300.0))
  tab.click("Drill at A2")
  expect advises(tab, "You found it with your first hole, and 1 hint. Not a stone was harmed.")
}
