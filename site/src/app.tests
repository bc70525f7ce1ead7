import test_tabs { css, open_tab, wait }
import ./art/symbols { symbol }
import ./playing { advises, holds, pin_namesakes, pin_pairs, reads }
import ./rules/plan { Era }

with test_tabs

test "going back in time stacks more sheets on today's" {
  tab = open_tab("/")
  expect tab.texts(css(".sheet .title")) == ["Ground floor, 2027", "Plan for the Drains, 1908"]
  tab.click(css("#tab-1611"))
  expect tab.count(css(".sheet")) == 5
  expect tab.texts(css(".top .title")) == ["A Platt of the Howse, 1611"]
  expect tab.texts(css(".beneath .title")) == ["An Exact Draught, 1724"]
}

test "the tab and the advice follow the pins" {
  set_time_limit(120s)
  tab = open_tab("/")
  expect tab.has_text(css(".advice"), "of 1908 that you can also see on the 2027 plan")
  steps = [
    ("Stair", "One pin", "One pin is a hinge."),
    ("Pillar", "Two pins", "Pin a third"),
    ("Sundial", "Pins disagree", "Pin 2 is the furthest out. But a false pin"),
    ("Well", "Pins disagree", "Pin 4 is the furthest out. But a false pin"),
    ("Dovecote", "Pins disagree", "Pin 3 is the furthest out. It's probably false"),
  ]

  for (name, standing, words) in steps {
    pin_namesakes(tab, [name])
    expect tab.texts(css("#tab-1908 small")) == [standing] and tab.has_text(css(".advice"), words)
  }

  tab.click("Pull pin 3")
  expect tab.texts(css(".stage small"))[..2] == ["Settled", "Loose"]
}

test "among five pins that disagree, the advice warns that the flagged one may be true" {
  set_time_limit(120s)
  tab = open_tab("/?house=3")
  tab.click(css("#tab-1724"))
  pin_pairs(tab, :georgian, [
    ("Chimney", "Chimney"),
    ("Trapdoor", "Trapdoor"),
    ("Well", "Well a"),
    ("Oak", "Oak"),
    ("Pond b", "Pond"),
  ])

  expect tab.texts(css(".error")) == ["51 cm", "100 cm", "137 cm", "121 cm", "236 cm"]
  expect tab.texts(css(".flagged .head")) == ["5"]
  expect tab.texts(css(".advice")) == [
    "Pin 5 is the furthest out. It's probably false, but several false pins can put the flag on a "
      + "true one. Pull it, and see whether the others relax.",
  ]
}

test "among three pins that disagree, the advice is to add another or try each" {
  set_time_limit(120s)
  tab = open_tab("/?house=1")
  pin_namesakes(tab, ["Stair", "Sundial", "Well"])
  expect tab.texts(css(".error")) == ["87 cm", "145 cm", "182 cm"]
  expect tab.texts(css(".advice")) == [
    "Pin 3 is the furthest out. But a false pin drags true ones with it, so add another, or try "
      + "pulling each in turn.",
  ]
}

test "the walls show up a false second pin and bear out a true one, but only a third settles" {
  set_time_limit(120s)
  tab = open_tab("/?house=1")
  pin_namesakes(tab, ["Stair", "Sundial"])
  expect reads(tab, 0)
  expect advises(tab, "The walls disagree, so at least one of these pins is false.")
  tab.click("Pull pin 2")
  wait(1s)
  pin_namesakes(tab, ["Well"])
  expect reads(tab, 100) and advises(tab, "The walls agree with these two pins. Pin a third.")
  expect tab.texts(css("#tab-1908 small")) == ["Two pins"]
  pin_namesakes(tab, ["Pillar"])
  expect reads(tab, 100) and tab.texts(css("#tab-1908 small")) == ["Settled"]
  tab.click(css("#tab-shaft"))
  expect tab.count(css(".hatched, .agreeing, .agreement")) == 0
}

test "two true pins and two false ones can both leave the walls partly agreeing" {
  set_time_limit(120s)
  (house, era, pairs, percent) = each(
    (38, Era.regency, [("Yew", "Yew"), ("Pond a", "Pond")], 71),
    (47, Era.jacobean, [("Oven a", "Oven c"), ("Oven b", "Oven b")], 70),
  )

  tab = open_tab("/?house={house}")
  tab.click(css("#tab-{era.year}"))
  pin_pairs(tab, era, pairs)
  expect reads(tab, percent)
  expect advises(tab, "The walls only partly agree. Pin a third to test these two.")
}

test "walls that mostly agree don't excuse three pins that disagree" {
  set_time_limit(120s)
  tab = open_tab("/?house=8")
  tab.click(css("#tab-1724"))
  pin_pairs(tab, :georgian, [("Pillar", "Pillar"), ("Oven b", "Oven a"), ("Pond", "Pond")])
  expect reads(tab, 91) and tab.texts(css("#tab-1724 small")) == ["Pins disagree"]
  expect tab.texts(css(".error")) == ["261 cm", "96 cm", "166 cm"]
  expect tab.texts(css(".flagged .head")) == ["1"]
  expect tab.texts(css(".advice")) == [
    "Pin 1 is the furthest out. But a false pin drags true ones with it, so add another, or try "
      + "pulling each in turn.",
  ]
}

test "the archive names just this sheet's false friends" {
  tab = open_tab("/")
  tab.click("Hint from the archive")
  expect tab.texts(css(".archive li")) == ["Sundial: carted off before 2027."]
  tab.click(css("#tab-1816"))
  expect tab.count(css(".archive")) == 0
  tab.click("Hint from the archive")
  expect tab.texts(css(".archive li"))
    == ["Pillar b: taken out before 1908.", "Yew: felled before 1908."]
}

test "light gets through just the cells that the walls of 2027 and 1908 both miss" {
  set_time_limit(120s)
  tab = open_tab("/")
  pin_namesakes(tab, ["Stair", "Pillar", "Well"])
  expect tab.count(css(".lit")) == 15 and tab.is_visible("Light gets through 15 cells")
  for name in "A2 F2 H2 I2 F4 H4 I4 A5 B5 A6 B6 E6 F6 H6 I6".words() {
    expect tab.count(css(".lit[data-cell={name}]")) == 1
  }

  expect tab.attribute(css(".lit[data-cell=F2]"), "d") == "M1009 209H1191V391H1009Z"
}

test "the first screen says what the job is, and the instructions open and close" {
  tab = open_tab("/")
  expect tab.has_text(css(".brief"), "Wren Court needs an elevator.")
  tab.click("How to play")
  expect tab.count(css("dialog li")) == 5
  for words in [
    "Hatched walls survived",
    "“Walls agree”",
    "the sheet snaps",
    "can be on a true pin",
    "“Undo” takes back",
  ] {
    expect tab.has_text(css("dialog"), words)
  }

  // They once called the flag a good guide among five pins, but even there it can be on a true one.
  expect not tab.has_text(css("dialog"), "good guide")
  tab.click("Close")
  expect tab.count(css("dialog")) == 0
}

test "on a small phone, the instructions open at their start" {
  tab = open_tab("/")
  tab.resize(320, 700)
  tab.click("How to play")
  expect holds(tab.bounding_box(css("dialog")), tab.bounding_box(css("dialog h2")))
}

test "on a phone, the table and the advice are both in view, and taps make a pin" {
  tab = open_tab("/")
  tab.resize(360, 740)
  expect not tab.overflows_horizontally(css("html"))
  advice = tab.bounding_box(css(".advice"))
  expect advice.y + advice.height < 740.0 and tab.bounding_box(css(".glass")).width > 330.0
  tab.tap("Well, 1908")
  tab.tap("Well, 2027")
  expect tab.texts(css(".ends")) == ["Well → Well"]
}

test "random play never breaks the page, and a sheet with pins always has one flag" {
  set_time_limit(300s)
  tab = open_tab("/?house={each(1, 17, 60)}")
  tab.set_reduced_motion(true)
  always(
    () => tab.count(css(".flag")) == min(tab.count(css(".pin")), 1),
    () => tab.run_random_steps(80),
  )
}

// The 1908 plan is drawn at 76%, and turned by 10°. Its first feature is the stair.
test "a sheet's walls, symbols and scale bar are all drawn at its surveyor's scale" {
  tab = open_tab("/")
  walls = tab.attribute(css(".top .walls"), "d") else ""
  expect walls.starts_with("M-74 66H529V94H-74Z") and walls.split('Z').list().size == 6 * 4 + 1
  expect tab.attribute(css(".top g:has(> .walls)"), "transform")
    == "translate(-627.7 -770.1) rotate(10.00) scale(0.7600)"
  stair = css(".top .symbols > :first-child")
  expect tab.attribute(stair, "d") == symbol(:stair)
  expect tab.attribute(stair, "transform") == "translate(220.0 -312.7) rotate(10.00) scale(0.7600)"
  expect (tab.attribute(css(".top path.rule"), "d") else "").starts_with("M0 0h-370.88")
}
