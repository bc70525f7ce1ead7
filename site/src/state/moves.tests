// The fits here were worked out apart from the page, by least squares over complex numbers.
import test_tabs { css, open_tab, wait }
import ../builder/builder { build }
import ../playing {
  advises, bring_near, light_table, lined_up_advice, open_close_on_a_pin, pin_namesakes, pin_pairs,
  placing, press_keys, reads, saved_text, set_dials, snap_button, store_work, wipe_sheet,
}
import ../rules/progress { Progress }

with test_tabs

test "a false pin strains the sheet and is flagged, and pulling it lets the sheet settle" {
  set_time_limit(120s)
  tab = open_tab("/")
  pin_namesakes(tab, ["Stair", "Pillar", "Sundial", "Well", "Dovecote"])
  expect placing(tab) == "translate(1029.6 829.4) rotate(-16.67) scale(1.1963)"
  expect tab.texts(css(".error")) == ["29 cm", "77 cm", "237 cm", "137 cm", "139 cm"]
  expect tab.texts(css(".flagged .ends")) == ["Sundial → Sundial"]
  expect tab.texts(css(".anchor:has(.flag) > span")) == ["3", "237 cm"]
  expect tab.texts(css(".anchor .head.doubtful")) == ["1", "2"]
  spring = tab.attribute(css(".spring.doubtful + .spring.strained"), "d") else panic("it's drawn")
  expect spring.starts_with("M2030.2 1239.2") and spring.ends_with("2027.0 1002.0")

  tab.click("Pull pin 3")
  wait(1s)
  expect placing(tab) == "translate(990.0 855.5) rotate(-10.21) scale(1.3158)"
  expect tab.texts(css(".snug .error")) == ["1 cm", "1 cm", "1 cm", "0 cm"]
  expect tab.count(css(".flagged")) == 1
}

test "of two pins that tie, the flag is on whichever was pushed in last" {
  set_time_limit(120s)
  tab = open_tab("/")
  reloads = each(false, true)
  for name in ["Stair", "Well", "Stair"] {
    pin_namesakes(tab, [name])
    if reloads { tab.reload() }
    expect tab.texts(css(".error")).all(error => error == "0 cm")
    expect tab.texts(css(".flagged .ends")) == ["{name} → {name}"]
  }
}

// Each of these is 3407.5 mm out, and noise used to round the older up and the newer down.
test "a tie that falls on half a millimeter still flags the newer pin" {
  tab = open_tab("/?house=36")
  tab.click(css("#tab-1611"))
  pin_pairs(tab, :jacobean, [("Dovecote b", "Dovecote"), ("Well a", "Well b")])
  expect tab.texts(css(".error")) == ["341 cm", "341 cm"]
  expect tab.texts(css(".flagged .ends")) == ["Well a → Well b"]
}

test "pinning a feature again moves its pin, and the keyboard can do it" {
  tab = open_tab("/")
  pin_namesakes(tab, ["Well", "Stair"])
  tab.press_in("Well, 1908", "enter")

  // The well is the fifth of today's features.
  for _ in 0..5 { tab.press("tab") }
  tab.press("enter")
  expect tab.texts(css(".ends")) == ["Stair → Stair", "Well → Well"]
  expect tab.is_focused("Well, 1908")
}

test "a sheet stays where it is when its pins are pulled, until it's started again" {
  set_time_limit(120s)
  tab = open_tab("/")
  pin_namesakes(tab, ["Stair", "Pillar"])
  for _ in 0..2 {
    tab.click("Pull pin 1")
    wait(1s)
    expect placing(tab) == "translate(989.4 856.1) rotate(-10.04) scale(1.3173)"
  }

  pin_namesakes(tab, ["Well"])
  wipe_sheet(tab)
  wait(1s)
  expect placing(tab) == "translate(1560.0 700.0) rotate(0.00) scale(1.0000)"
  expect tab.count(css(".pin")) == 0
}

test "unlike features can't be pinned, and the page says why" {
  tab = open_tab("/")
  tab.click("Yew, 1908")
  expect tab.is_visible("The 2027 plan shows no yew, so try something else.")
  tab.click("Cancel")
  tab.click("Well, 1908")
  tab.click("Oven, 2027")
  expect tab.is_visible("No surveyor would take the well for the oven.")
  expect tab.is_visible("Now choose the same well on the 2027 plan.")
  tab.click("Well, 2027")
  expect tab.texts(css(".ends")) == ["Well → Well"]
}

test "the arrows bring a sheet close, the button snaps it, and it can be moved away again" {
  set_time_limit(300s)
  tab = open_tab("/?house=1")
  tab.set_frame_rate(5)
  bring_near(tab)
  expect reads(tab, 61) and not tab.is_visible(snap_button)
  press_keys(tab, "down")
  wait(1s)
  expect reads(tab, 63) and advises(tab, "The walls are close.")
  expect placing(tab) == "translate(985.0 775.0) rotate(-10.00) scale(1.3200)"
  tab.press_in(snap_button, "enter")
  expect tab.is_focused(light_table)
  wait(1s)
  for _ in 0..2 {
    expect reads(tab, 100) and advises(tab, lined_up_advice) and not tab.is_visible(snap_button)
    expect placing(tab) == "translate(989.3 854.4) rotate(-10.00) scale(1.3158)"
    expect tab.is_visible("Light gets through 15 cells")
    expect tab.texts(css("#tab-1908 small")) == ["Loose"]
      and tab.is_enabled("Hint from the archive")
    tab.reload()
  }

  // Four steps are exactly a meter.
  press_keys(tab, "up up up up")
  expect tab.is_visible(snap_button)
  press_keys(tab, "up up")
  wait(1s)
  expect placing(tab) == "translate(989.3 704.4) rotate(-10.00) scale(1.3158)"
}

test "a sheet snaps about a true pin, and not about a false one" {
  set_time_limit(120s)
  tab = open_close_on_a_pin()
  expect reads(tab, 35) and advises(tab, "The walls are close.")
  tab.click(snap_button)
  wait(1s)
  expect tab.texts(css("#tab-1908 small, .error, .reading")) == ["One pin", "0 cm", "-10°", "132%"]
  expect reads(tab, 100)
    and advises(tab, lined_up_advice)
    and tab.texts(css(".ends")) == ["Well → Well"]

  wipe_sheet(tab)
  wait(1s)
  pin_namesakes(tab, ["Sundial"])
  set_dials(tab, -10, 132)
  expect reads(tab, 38) and not tab.is_visible(snap_button)
  expect advises(tab, "One pin is a hinge. Pin a second, and the sheet will turn and scale to fit.")
}

test "a snap goes by what another tab has saved, even if this one hadn't heard" {
  set_time_limit(120s)
  tab = open_close_on_a_pin()

  // The other tab has pulled the well's pin, and pinned the sundial, which is false.
  var work = Progress {}
  work.make(build(1).house, :edwardian, :pin(Pin { above: 5, below: 6 }, Pose {}))
  store_work(tab, 1, work, is_heard: false)
  tab.click(snap_button)
  expect tab.stored(:local, "houses") == saved_text(1, work)
  expect tab.texts(css(".ends")) == ["Sundial → Sundial"]
}

test "a sheet still snaps when the browser can't save" {
  set_time_limit(120s)
  tab = open_tab("/?house=1")
  tab.set_storage_full(true)
  pin_namesakes(tab, ["Well"])
  set_dials(tab, -8, 130)
  tab.click(snap_button)
  expect reads(tab, 100) and tab.texts(css(".ends")) == ["Well → Well"]
}
