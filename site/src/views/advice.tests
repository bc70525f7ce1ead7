import test_tabs { css, open_tab, wait }
import ../playing {
  advises, align_all, glowing, lined_up_advice, open_close_on_a_pin, pin_namesakes, pin_pairs,
  press_keys, reads, set_dials, snap_button,
}
import ../rules/plan { Era }

with test_tabs

test "a settled sheet's button leads to the newest plan that isn't settled" {
  set_time_limit(120s)
  tab = open_tab("/?house=1")
  tab.click(css("#tab-1816"))
  pin_pairs(tab, :regency, [("Stair", "Stair"), ("Well", "Well"), ("Dovecote", "Dovecote")])
  expect advises(tab, "The pins agree, and the walls that survived now lie on top of each other.")
  tab.click("Take up the 1908 plan")
  pin_namesakes(tab, ["Stair", "Pillar", "Well"])
  expect tab.texts(css(".advice button")) == ["Take up the 1724 plan"]
  tab.click(css("#tab-shaft"))
  expect advises(
    tab,
    "The 1724 plan isn't settled, so the light may mislead you. You can still choose a cell.",
  )
}

test "a hinged sheet that's half a turn out gets the usual advice if its walls only partly match" {
  set_time_limit(300s)
  tab = open_tab("/?house=16")
  align_all(tab, 16, eras: [:edwardian, :regency, :georgian])
  pin_pairs(tab, :jacobean, [("Well a", "Well b")])
  set_dials(tab, 80, 154)
  expect reads(tab, 68)
  expect advises(tab, "One pin is a hinge. Pin a second, and the sheet will turn and scale to fit.")
}

test "the tab and the advice follow the pins" {
  set_time_limit(120s)
  tab = open_tab("/")
  expect tab.has_text(css(".advice"), "of 1908 that you can also see on the 2027 plan")
  steps = [
    ("Stair", "One pin", "One pin is a hinge."),
    ("Pillar", "Two pins", "Pin a third"),
    ("Sundial", "Pins disagree", "Pin 2 is the furthest out. But a false pin"),
    ("Well", "Pins disagree", "Pin 4 is the furthest out. But a false pin"),
    ("Dovecote", "Pins disagree", "Pin 3 is the furthest out. It's probably false"),
  ]

  for (name, standing, words) in steps {
    pin_namesakes(tab, [name])
    expect tab.texts(css("#tab-1908 small")) == [standing] and tab.has_text(css(".advice"), words)
  }

  tab.click("Pull pin 3")
  expect tab.texts(css(".stage small"))[..2] == ["Settled", "Loose"]
}

test "among five pins that disagree, the advice warns that the flagged one may be true" {
  set_time_limit(120s)
  tab = open_tab("/?house=3")
  tab.click(css("#tab-1724"))
  pin_pairs(tab, :georgian, [
    ("Chimney", "Chimney"),
    ("Trapdoor", "Trapdoor"),
    ("Well", "Well a"),
    ("Oak", "Oak"),
    ("Pond b", "Pond"),
  ])

  expect tab.texts(css(".error")) == ["51 cm", "100 cm", "137 cm", "121 cm", "236 cm"]
  expect tab.texts(css(".flagged .head")) == ["5"]
  expect tab.texts(css(".advice")) == [
    "Pin 5 is the furthest out. It's probably false, but several false pins can put the flag on a "
      + "true one. Pull it, and see whether the others relax.",
  ]
}

test "among three pins that disagree, the advice is to add another or try each" {
  set_time_limit(120s)
  tab = open_tab("/?house=1")
  pin_namesakes(tab, ["Stair", "Sundial", "Well"])
  expect tab.texts(css(".error")) == ["87 cm", "145 cm", "182 cm"]
  expect tab.texts(css(".advice")) == [
    "Pin 3 is the furthest out. But a false pin drags true ones with it, so add another, or try "
      + "pulling each in turn.",
  ]
}

test "the walls show up a false second pin and bear out a true one, but only a third settles" {
  set_time_limit(120s)
  tab = open_tab("/?house=1")
  pin_namesakes(tab, ["Stair", "Sundial"])
  expect reads(tab, 0)
  expect advises(tab, "The walls disagree, so at least one of these pins is false.")
  tab.click("Pull pin 2")
  wait(1s)
  pin_namesakes(tab, ["Well"])
  expect reads(tab, 100) and advises(tab, "The walls agree with these two pins. Pin a third.")
  expect tab.texts(css("#tab-1908 small")) == ["Two pins"]
  pin_namesakes(tab, ["Pillar"])
  expect reads(tab, 100) and tab.texts(css("#tab-1908 small")) == ["Settled"]
  tab.click(css("#tab-shaft"))
  expect tab.count(css(".hatched, .agreeing, .agreement")) == 0
}

test "two true pins and two false ones can both leave the walls partly agreeing" {
  set_time_limit(120s)
  (house, era, pairs, percent) = each(
    (38, Era.regency, [("Yew", "Yew"), ("Pond a", "Pond")], 71),
    (47, Era.jacobean, [("Oven a", "Oven c"), ("Oven b", "Oven b")], 70),
  )

  tab = open_tab("/?house={house}")
  tab.click(css("#tab-{era.year}"))
  pin_pairs(tab, era, pairs)
  expect reads(tab, percent)
  expect advises(tab, "The walls only partly agree. Pin a third to test these two.")
}

test "walls that mostly agree don't excuse three pins that disagree" {
  set_time_limit(120s)
  tab = open_tab("/?house=8")
  tab.click(css("#tab-1724"))
  pin_pairs(tab, :georgian, [("Pillar", "Pillar"), ("Oven b", "Oven a"), ("Pond", "Pond")])
  expect reads(tab, 91) and tab.texts(css("#tab-1724 small")) == ["Pins disagree"]
  expect tab.texts(css(".error")) == ["261 cm", "96 cm", "166 cm"]
  expect tab.texts(css(".flagged .head")) == ["1"]
  expect tab.texts(css(".advice")) == [
    "Pin 1 is the furthest out. But a false pin drags true ones with it, so add another, or try "
      + "pulling each in turn.",
  ]
}

test "a chosen ring's advice comes before the walls'" {
  set_time_limit(120s)
  tab = open_close_on_a_pin()
  tab.click("Stair, 1908")
  expect advises(tab, "Now choose the same stair on the 2027 plan.")
  expect tab.texts(css(".advice button")) == ["Cancel"]
  tab.click("Cancel")
  expect tab.texts(css(".advice button")) == [snap_button]
}

test "the keyboard keeps its place when another tab's move takes the button away" {
  set_time_limit(120s)
  tab = open_close_on_a_pin()
  tab.focus(snap_button)
  tab.store(:local, "houses", "[]")
  expect not tab.is_visible(snap_button) and tab.count(css(".desk:focus-within")) == 1
}

const wrong_way = "These walls match, but the sheet is the wrong way round."

test "a sheet whose walls match when it's upside down is said to be the wrong way round" {
  set_time_limit(300s)
  tab = open_tab("/?house=26")
  align_all(tab, 26, eras: [:edwardian, :regency, :georgian])
  set_dials(tab, 19, 167)
  press_keys(tab, "left ".repeat(23))
  expect reads(tab, 100) and advises(tab, wrong_way) and not tab.is_visible(snap_button)
  expect tab.is_enabled("Hint from the archive")
  tab.click(css("#ring-0"))
  expect tab.texts(css(".advice button")) == ["Cancel"] and not advises(tab, wrong_way)
  tab.click(css("#tab-shaft"))
  expect glowing(tab) == ["Glowing: F2, A3, C4"]
  tab.click(css("#tab-1611"))
  tab.type("Turn", "-161")
  press_keys(tab, "left ".repeat(6) + "up ".repeat(8))
  expect reads(tab, 100)
    and advises(tab, lined_up_advice)
    and tab.is_visible("Light gets through 1 cell")
}

test "a sheet that's upside down gets the usual advice if its walls don't match" {
  set_time_limit(120s)
  tab = open_tab("/?house=1")
  set_dials(tab, 170, 132)
  press_keys(tab, "left ".repeat(23) + "down down down")
  expect reads(tab, 0)
  expect advises(tab, "Choose a ringed feature of 1908 that you can also see on the 2027 plan.")
}
