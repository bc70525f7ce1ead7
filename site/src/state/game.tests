// The fits here were worked out apart from the page, by least squares over complex numbers.
import test_tabs { css, open_tab, wait }
import ../playing { pin_namesakes, pin_pairs, placing, wipe_sheet }

with test_tabs

test "a false pin strains the sheet and is flagged, and pulling it lets the sheet settle" {
  set_time_limit(120s)
  tab = open_tab("/")
  pin_namesakes(tab, ["Stair", "Pillar", "Sundial", "Well", "Dovecote"])
  expect placing(tab) == "translate(1029.6 829.4) rotate(-16.67) scale(1.1963)"
  expect tab.texts(css(".error")) == ["29 cm", "77 cm", "237 cm", "137 cm", "139 cm"]
  expect tab.texts(css(".flagged .ends")) == ["Sundial → Sundial"]
  expect tab.texts(css(".anchor:has(.flag) > span")) == ["3", "237 cm"]
  expect tab.texts(css(".anchor .head.doubtful")) == ["1", "2"]
  spring = tab.attribute(css(".spring.doubtful + .spring.strained"), "d") else panic("it's drawn")
  expect spring.starts_with("M2030.2 1239.2") and spring.ends_with("2027.0 1002.0")

  tab.click("Pull pin 3")
  wait(1s)
  expect placing(tab) == "translate(990.0 855.5) rotate(-10.21) scale(1.3158)"
  expect tab.texts(css(".snug .error")) == ["1 cm", "1 cm", "1 cm", "0 cm"]
  expect tab.count(css(".flagged")) == 1
}

test "of two pins that tie, the flag is on whichever was pushed in last" {
  set_time_limit(120s)
  tab = open_tab("/")
  reloads = each(false, true)
  for name in ["Stair", "Well", "Stair"] {
    pin_namesakes(tab, [name])
    if reloads { tab.reload() }
    expect tab.texts(css(".error")).all(error => error == "0 cm")
    expect tab.texts(css(".flagged .ends")) == ["{name} → {name}"]
  }
}

// Each of these is 3407.5 mm out, and noise used to round the older up and the newer down.
test "a tie that falls on half a millimeter still flags the newer pin" {
  tab = open_tab("/?house=36")
  tab.click(css("#tab-1611"))
  pin_pairs(tab, :jacobean, [("Dovecote b", "Dovecote"), ("Well a", "Well b")])
  expect tab.texts(css(".error")) == ["341 cm", "341 cm"]
  expect tab.texts(css(".flagged .ends")) == ["Well a → Well b"]
}

test "pins that disagree by just over 15 cm don't read as 15 cm" {
  tab = open_tab("/?house=11")
  tab.click(css("#tab-1611"))
  pin_pairs(tab, :jacobean, [("Yew c", "Yew a"), ("Chimney", "Chimney")])
  expect tab.texts(css("#tab-1611 small")) == ["Pins disagree"]
  expect tab.count(css(".error")) == 2 and not tab.texts(css(".error")).has("15 cm")
}

test "half a pin is dropped by Escape, by a second click, or by changing sheets" {
  tab = open_tab("/")
  tab.click("Well, 1908")
  expect tab.count(css(".target")) == 7
  match each(0, 1, 2) {
    0 => tab.press("escape")
    1 => tab.click("Well, 1908")
    else => tab.click(css("#tab-1816"))
  }

  expect tab.count(css(".target")) == 0 and tab.count(css(".pin")) == 0
}

test "pinning a feature again moves its pin, and the keyboard can do it" {
  tab = open_tab("/")
  pin_namesakes(tab, ["Well", "Stair"])
  tab.press_in("Well, 1908", "enter")

  // The well is the fifth of today's features.
  for _ in 0..5 { tab.press("tab") }
  tab.press("enter")
  expect tab.texts(css(".ends")) == ["Stair → Stair", "Well → Well"]
  expect tab.is_focused("Well, 1908")
}

test "a sheet stays where it is when its pins are pulled, until it's started again" {
  set_time_limit(120s)
  tab = open_tab("/")
  pin_namesakes(tab, ["Stair", "Pillar"])
  for _ in 0..2 {
    tab.click("Pull pin 1")
    wait(1s)
    expect placing(tab) == "translate(989.4 856.1) rotate(-10.04) scale(1.3173)"
  }

  pin_namesakes(tab, ["Well"])
  wipe_sheet(tab)
  wait(1s)
  expect placing(tab) == "translate(1560.0 700.0) rotate(0.00) scale(1.0000)"
  expect tab.count(css(".pin")) == 0
}

test "a double click pulls only one pin" {
  tab = open_tab("/")
  pin_namesakes(tab, ["Stair", "Pillar"])
  tab.double_click("Pull pin 1")
  expect tab.texts(css(".ends")) == ["Pillar → Pillar"]
}

test "a double click pins two features that already lie together" {
  tab = open_tab("/")
  pin_namesakes(tab, ["Stair", "Pillar"])

  // Pointing moves the test to a real browser, which knows what lies under the second click.
  tab.point_at("Well, 1908", 10.0, 10.0)
  tab.double_click("Well, 1908")
  expect tab.texts(css(".ends")) == ["Stair → Stair", "Pillar → Pillar", "Well → Well"]
}

test "unlike features can't be pinned, and the page says why" {
  tab = open_tab("/")
  tab.click("Yew, 1908")
  expect tab.is_visible("The 2027 plan shows no yew, so try something else.")
  tab.click("Cancel")
  tab.click("Well, 1908")
  tab.click("Oven, 2027")
  expect tab.is_visible("No surveyor would take the well for the oven.")
  expect tab.is_visible("Now choose the same well on the 2027 plan.")
  tab.click("Well, 2027")
  expect tab.texts(css(".ends")) == ["Well → Well"]
}

test "a ring sits on its symbol, and a pin's head on the symbol beneath" {
  tab = open_tab("/")
  tab.set_reduced_motion(true)
  pin_namesakes(tab, ["Stair", "Pillar", "Sundial", "Well", "Dovecote"])
  pairs = [
    ("Sundial, 1908", css(".top .symbols > :nth-child(6)")),
    (css(".anchor:has(.flag) .head"), css(".beneath .symbols > :nth-child(7)")),
  ]

  for (marker, symbol) in pairs {
    expect tab.bounding_box(marker).overlaps(tab.bounding_box(symbol))
  }
}

test "starting a sheet again asks first, unless it has no pins" {
  set_time_limit(120s)
  tab = open_tab("/?house=1")
  pin_namesakes(tab, ["Stair", "Pillar", "Well"])
  tab.click("Start this sheet again")
  expect tab.is_visible("Pull 3 pins from the 1908 plan?")
  tab.click("Cancel")
  expect tab.texts(css("#tab-1908 small")) == ["Settled"]
  tab.reload()
  expect tab.texts(css("#tab-1908 small")) == ["Settled"]

  tab.click(css("#tab-1908"))
  tab.click("Start this sheet again")
  tab.click("Start again")
  expect tab.texts(css("#tab-1908 small, .reading")) == ["Loose", "0°", "100%"]
  tab.type("Turn", "40")
  tab.click("Start this sheet again")
  expect tab.count(css("dialog")) == 0 and tab.texts(css(".reading")) == ["0°", "100%"]
}

test "a question about one house's pins changes nothing once Back has opened another" {
  set_time_limit(120s)
  tab = open_tab("/?house=2")
  if each(false, true) { pin_namesakes(tab, ["Well"]) }

  // Leaving a house forgets its steps.
  second_house = tab.screen().replace("[Undo]", "[Undo, disabled]")
  tab.click("Alder Hall")
  tab.click("Wren Court")
  pin_namesakes(tab, ["Stair"])
  tab.click("Start this sheet again")
  expect tab.is_visible("Pull 1 pin from the 1908 plan?")
  tab.back()
  if tab.is_visible("Start again") { tab.click("Start again") }
  expect tab.screen() == second_house
  tab.visit("/?house=1")
  expect tab.texts(css(".ends")) == ["Stair → Stair"]
}
