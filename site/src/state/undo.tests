import test_tabs { BrowserTab, css, open_tab, wait }
import ../playing {
  advises, light_table, line_up, open_house, pin_namesakes, pin_pairs, placing, press_keys, reads,
  set_dials, wipe_sheet,
}

with test_tabs

fn undo(tab: BrowserTab) {
  tab.click("Undo")
  wait(1s)
}

fn has_pins(tab: BrowserTab, names: [Str]) -> Bool {
  tab.texts(css(".ends")) == names.map(name => "{name} → {name}")
}

test "moving and snapping aren't steps, and Undo puts back a sheet that a false pin threw out" {
  set_time_limit(300s)
  tab = open_tab("/?house=1")
  tab.set_frame_rate(5)
  expect tab.is_disabled("Undo")
  line_up(tab)
  expect reads(tab, 100) and tab.is_disabled("Undo")
  pin_namesakes(tab, ["Sundial"])
  expect reads(tab, 38)
  tab.press_in("Undo", "enter")
  wait(1s)
  expect has_pins(tab, []) and reads(tab, 100) and tab.is_visible("Light gets through 15 cells")
  expect tab.is_disabled("Undo") and tab.is_focused(light_table)
}

test "Undo goes back a step at a time, and doesn't snap a sheet that it leaves close" {
  set_time_limit(120s)
  tab = open_tab("/?house=1")
  pin_namesakes(tab, ["Well"])
  set_dials(tab, -8, 130)
  expect reads(tab, 35)
  pin_namesakes(tab, ["Sundial"])
  expect reads(tab, 0) and tab.texts(css(".reading")) == ["-44°", "158%"]
  undo(tab)
  expect tab.texts(css("#tab-1908 small, .reading")) == ["One pin", "-8°", "130%"]
  expect reads(tab, 35) and advises(tab, "The walls are close.") and tab.is_focused("Undo")
  undo(tab)
  expect tab.texts(css("#tab-1908 small, .reading")) == ["Loose", "0°", "100%"]
  expect reads(tab, 0) and tab.is_visible("Light gets through 17 cells")
}

test "Undo brings back the pins that a new one pushed out, in their order" {
  set_time_limit(120s)
  tab = open_tab("/?house=1")
  tab.click(css("#tab-1724"))
  pin_pairs(tab, :georgian, [("Pillar a", "Pillar a"), ("Pillar b", "Pillar b"), ("Well", "Well")])
  shown = tab.texts(css(".error, .flagged .head"))
  expect shown == ["261 cm", "2", "292 cm", "176 cm"]
  pin_pairs(tab, :georgian, [("Pillar a", "Pillar b")])
  expect tab.count(css(".pin")) == 2
  undo(tab)
  expect has_pins(tab, ["Pillar a", "Pillar b", "Well"])
  expect tab.texts(css(".error, .flagged .head")) == shown
}

test "Undo puts a pulled pin back in its place, and a reload keeps that but forgets the steps" {
  set_time_limit(120s)
  tab = open_tab("/?house=1")
  pin_namesakes(tab, ["Stair", "Sundial", "Well", "Pillar"])
  tab.click("Pull pin 2")
  expect tab.texts(css("#tab-1908 small")) == ["Settled"]
  undo(tab)
  for is_reloaded in [false, true] {
    if is_reloaded { tab.reload() }
    expect has_pins(tab, ["Stair", "Sundial", "Well", "Pillar"])
    expect tab.texts(css(".error")) == ["112 cm", "154 cm", "165 cm", "47 cm"]
    expect tab.texts(css("#tab-1908 small, .flagged .head")) == ["Pins disagree", "3"]
    expect tab.is_disabled("Undo") == is_reloaded
  }
}

test "starting again is a step and a refused pin isn't, and Undo lets go of a chosen ring" {
  set_time_limit(120s)
  tab = open_tab("/?house=1")
  pin_namesakes(tab, ["Stair", "Pillar", "Well"])
  wipe_sheet(tab)
  undo(tab)
  expect tab.texts(css("#tab-1908 small")) == ["Settled"]
  expect tab.is_visible("Light gets through 15 cells")
  pin_pairs(tab, :edwardian, [("Yew", "Well")])
  expect tab.count(css(".ring[aria-pressed=true]")) == 1 and tab.count(css(".target")) == 7
  undo(tab)
  expect tab.count(css(".ring[aria-pressed=true], .target")) == 0
  expect has_pins(tab, ["Stair", "Pillar"])
}

test "each sheet keeps its own steps, until another house is opened" {
  set_time_limit(120s)
  tab = open_tab("/?house=1")
  pin_namesakes(tab, ["Stair", "Well"])
  tab.click(css("#tab-1816"))
  expect tab.is_disabled("Undo")
  pin_pairs(tab, :regency, [("Well", "Well"), ("Pillar a", "Pillar")])
  tab.click(css("#tab-shaft"))
  expect not tab.is_visible("Undo")
  tab.click(css("#tab-1908"))
  undo(tab)
  expect has_pins(tab, ["Stair"]) and tab.texts(css("#tab-1816 small")) == ["Two pins"]
  expect tab.is_enabled("Undo")

  open_house(tab, "Alder Hall")
  open_house(tab, "Wren Court")
  expect has_pins(tab, ["Stair"]) and tab.is_disabled("Undo")
  tab.click(css("#tab-1816"))
  expect tab.texts(css(".ends")) == ["Well → Well", "Pillar a → Pillar"] and tab.is_disabled("Undo")
}

// The last step leaves no pins, which is how the next house or game begins too.
test "a step isn't carried into another house, or into this one when it's played again" {
  set_time_limit(120s)
  tab = open_tab("/?house=1")
  pin_namesakes(tab, ["Stair"])
  tab.click("Pull pin 1")
  expect tab.is_enabled("Undo")
  if each(false, true) {
    open_house(tab, "Alder Hall")
  } else {
    tab.click(css("#tab-shaft"))
    press_keys(tab, "down down enter")
    tab.click("Play this house again")
    tab.click("Erase")
  }

  press_keys(tab, "right")
  expect tab.is_disabled("Undo")
}

test "the sheet glides back to where it lay, though it's been moved by hand since" {
  set_time_limit(120s)
  tab = open_tab("/?house=1")
  tab.type("Turn", "20")
  pin_namesakes(tab, ["Well"])
  set_dials(tab, 90, 60)
  lay = "translate(1560.0 700.0) rotate(20.00) scale(1.0000)"
  moved = placing(tab)
  tab.click("Undo")
  wait(500ms)
  expect placing(tab) != moved and placing(tab) != lay
  wait(1s)
  expect placing(tab) == lay
}

test "if the sheet beneath has moved, the pins that come back hold the top sheet to it" {
  set_time_limit(120s)
  pairs = [("Well", "Well"), ("Pillar a", "Pillar")][..each(1, 2)]
  (tab, untouched) = (open_tab("/?house=1"), open_tab("/?house=1", browser: "other"))
  for player in [tab, untouched] {
    player.click(css("#tab-1816"))
    pin_pairs(player, :regency, pairs)
    if player == tab { wipe_sheet(tab) }
    player.click(css("#tab-1908"))
    set_dials(player, 30, 120)
    player.click(css("#tab-1816"))
  }

  undo(tab)
  expect placing(tab) == placing(untouched) and tab.count(css(".pin")) == pairs.size
  expect tab.texts(css(".error")).all(error => error == "0 cm")
}

test "Undo gives back no hint or hole, and putting back a sheet with no pins isn't a step" {
  set_time_limit(120s)
  tab = open_tab("/?house=1")
  pin_namesakes(tab, ["Stair"])
  tab.click("Pull pin 1")
  wipe_sheet(tab)
  tab.click("Hint from the archive")
  tab.click(css("#tab-shaft"))
  press_keys(tab, "right enter")
  tab.click(css("#tab-1908"))
  undo(tab)
  expect has_pins(tab, ["Stair"]) and tab.count(css(".archive")) == 1
  tab.click(css("#tab-shaft"))
  expect tab.texts(css(".strike")) == ["At A1 the drill struck a wall of 1908."]
}

test "Undo works when the browser can't save" {
  set_time_limit(120s)
  tab = open_tab("/?house=1")
  pin_namesakes(tab, ["Stair"])
  tab.set_storage_full(true)
  pin_namesakes(tab, ["Well", "Pillar"])
  undo(tab)
  expect has_pins(tab, ["Stair", "Well"])
}

test "two tabs take turns, and neither can undo a pin of the other's" {
  set_time_limit(120s)
  (first, second) = (open_tab("/?house=1"), open_tab("/?house=1"))
  pin_namesakes(first, ["Stair"])
  expect first.is_enabled("Undo") and second.is_disabled("Undo")
  pin_namesakes(second, ["Well"])
  expect first.is_disabled("Undo")
  undo(second)
  expect has_pins(first, ["Stair"]) and second.is_disabled("Undo")

  // Work that leaves this sheet's pins alone is no obstacle, and is kept.
  second.type("Turn", "40")
  second.click(css("#tab-1816"))
  pin_pairs(second, :regency, [("Well", "Well")])
  undo(first)
  expect first.texts(css("#tab-1908 small, #tab-1816 small")) == ["Loose", "One pin"]
}

test "Undo keeps a pin that another tab has made, even if this one hadn't heard" {
  set_time_limit(120s)
  (tab, other) = (open_tab("/?house=1"), open_tab("/?house=1", browser: "other"))
  pin_namesakes(tab, ["Stair"])
  pin_namesakes(other, ["Stair", "Well"])
  saved = other.stored(:local, "houses") else panic("it has made a move")
  tab.store(:local, "houses", saved, is_heard: false)
  if each(false, true) { pin_namesakes(tab, ["Pillar"]) }
  undo(tab)
  expect has_pins(tab, ["Stair", "Well"]) and tab.stored(:local, "houses") == saved
  expect tab.is_disabled("Undo") and tab.is_focused(light_table)
}

test "the steps are forgotten when another tab plays the house again" {
  set_time_limit(120s)
  is_heard = each(true, false)
  tab = open_tab("/?house=1")
  pin_namesakes(tab, ["Stair"])
  tab.click("Pull pin 1")
  tab.store(:local, "houses", "[]", is_heard: is_heard)
  if not is_heard { undo(tab) }
  press_keys(tab, "right")
  expect has_pins(tab, []) and tab.is_disabled("Undo")
}

test "a step can be taken back on a sheet that was saved with an unlike pin, at an absurd place" {
  set_time_limit(120s)
  figure = each("0", "1e308", "1e999")
  resting = `{"shift":{"x":N,"y":N},"degrees":N,"scale":N}`.replace("N", figure)
  work = `{"pins":{"all":[{"above":6,"below":0}]},"resting":` + resting + `}`
  tab = open_tab("/?house=1")
  tab.store(:local, "houses", `[[1,{"sheets":[{},` + work + `,{},{},{}]}]]`)
  tab.click("Hint from the archive")
  lay = placing(tab)
  pin_namesakes(tab, ["Stair"])
  undo(tab)
  tab.reload()
  expect has_pins(tab, []) and placing(tab) == lay and tab.count(css(".archive")) == 1
}
