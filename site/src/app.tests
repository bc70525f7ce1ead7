import test_tabs { css, open_tab }
import ./art/symbols { symbol }
import ./playing { holds, pin_namesakes }

with test_tabs

test "going back in time stacks more sheets on today's" {
  tab = open_tab("/")
  expect tab.texts(css(".sheet .title")) == ["Ground floor, 2027", "Plan for the Drains, 1908"]
  tab.click(css("#tab-1611"))
  expect tab.count(css(".sheet")) == 5
  expect tab.texts(css(".top .title")) == ["A Platt of the Howse, 1611"]
  expect tab.texts(css(".beneath .title")) == ["An Exact Draught, 1724"]
}

test "the archive names just this sheet's false friends" {
  tab = open_tab("/")
  tab.click("Hint from the archive")
  expect tab.texts(css(".archive li")) == ["Sundial: carted off before 2027."]
  tab.click(css("#tab-1816"))
  expect tab.count(css(".archive")) == 0
  tab.click("Hint from the archive")
  expect tab.texts(css(".archive li"))
    == ["Pillar b: taken out before 1908.", "Yew: felled before 1908."]
}

test "light gets through just the cells that the walls of 2027 and 1908 both miss" {
  set_time_limit(120s)
  tab = open_tab("/")
  pin_namesakes(tab, ["Stair", "Pillar", "Well"])
  expect tab.count(css(".lit")) == 15 and tab.is_visible("Light gets through 15 cells")
  for name in "A2 F2 H2 I2 F4 H4 I4 A5 B5 A6 B6 E6 F6 H6 I6".words() {
    expect tab.count(css(".lit[data-cell={name}]")) == 1
  }

  expect tab.attribute(css(".lit[data-cell=F2]"), "d") == "M1009 209H1191V391H1009Z"
}

test "the first screen says what the job is, and the instructions open and close" {
  tab = open_tab("/")
  expect tab.has_text(css(".brief"), "Wren Court needs an elevator.")
  tab.click("How to play")
  expect tab.count(css("dialog li")) == 5
  for words in [
    "Hatched walls survived",
    "“Walls agree”",
    "the sheet snaps",
    "can be on a true pin",
    "“Undo” takes back",
  ] {
    expect tab.has_text(css("dialog"), words)
  }

  // They once called the flag a good guide among five pins, but even there it can be on a true one.
  expect not tab.has_text(css("dialog"), "good guide")
  tab.click("Close")
  expect tab.count(css("dialog")) == 0
}

test "on a small phone, the instructions open at their start" {
  tab = open_tab("/")
  tab.resize(320, 700)
  tab.click("How to play")
  expect holds(tab.bounding_box(css("dialog")), tab.bounding_box(css("dialog h2")))
}

test "on a phone, the table and the advice are both in view, and taps make a pin" {
  tab = open_tab("/")
  tab.resize(360, 740)
  expect not tab.overflows_horizontally(css("html"))
  advice = tab.bounding_box(css(".advice"))
  expect advice.y + advice.height < 740.0 and tab.bounding_box(css(".glass")).width > 330.0
  tab.tap("Well, 1908")
  tab.tap("Well, 2027")
  expect tab.texts(css(".ends")) == ["Well → Well"]
}

test "random play never breaks the page, and a sheet with pins always has one flag" {
  set_time_limit(300s)
  tab = open_tab("/?house={each(1, 17, 60)}")
  tab.set_reduced_motion(true)
  always(
    () => tab.count(css(".flag")) == min(tab.count(css(".pin")), 1),
    () => tab.run_random_steps(80),
  )
}

// The 1908 plan is drawn at 76%, and turned by 10°. Its first feature is the stair.
test "a sheet's walls, symbols and scale bar are all drawn at its surveyor's scale" {
  tab = open_tab("/")
  walls = tab.attribute(css(".top .walls"), "d") else ""
  expect walls.starts_with("M-74 66H529V94H-74Z") and walls.split('Z').list().size == 6 * 4 + 1
  expect tab.attribute(css(".top g:has(> .walls)"), "transform")
    == "translate(-627.7 -770.1) rotate(10.00) scale(0.7600)"
  stair = css(".top .symbols > :first-child")
  expect tab.attribute(stair, "d") == symbol(:stair)
  expect tab.attribute(stair, "transform") == "translate(220.0 -312.7) rotate(10.00) scale(0.7600)"
  expect (tab.attribute(css(".top path.rule"), "d") else "").starts_with("M0 0h-370.88")
}
