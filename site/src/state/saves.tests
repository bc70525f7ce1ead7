import json
import test_tabs { BrowserTab, css, open_tab, wait }
import ../answers { add_pins, true_pins }
import ../builder/builder { build, house_count }
import ../playing { Deed, align_all, perform, pin_namesakes, placing, press_keys, store_work }
import ../rules/ground { cell_name }
import ../rules/plan { old_eras }

with test_tabs

test "a reload keeps the pins, and opens the first sheet that isn't settled" {
  set_time_limit(120s)
  tab = open_tab("/")
  pin_namesakes(tab, ["Stair", "Pillar", "Well"])
  fitted = placing(tab)
  tab.reload()
  expect tab.texts(css("h2")) == ["The Principal Floor"]
  expect tab.attribute(css(".sheet.beneath"), "transform") == fitted
}

test "each house keeps its own work, and half a pin isn't carried to the next" {
  set_time_limit(120s)
  tab = open_tab("/")
  pin_namesakes(tab, ["Stair"])
  tab.click("Well, 1908")
  tab.click("Wren Court")
  expect tab.texts(css("nav small")) == ["begun"]
  tab.click("Fox Grange")
  expect tab.texts(css("#houses")) == ["Fox Grange"]
    and tab.count(css(".pin, .target, dialog")) == 0
  tab.back()
  expect tab.texts(css(".ends")) == ["Stair → Stair"]
  tab.forward()
  tab.visit("/")
  expect tab.texts(css("#houses")) == ["Fox Grange"]
}

test "a solved house stays solved, and leads to another that can be solved" {
  set_time_limit(120s)
  tab = open_tab("/")
  tab.click(css("#tab-shaft"))
  press_keys(tab, "down down enter")
  tab.reload()
  tab.click("On to Alder Hall")
  align_all(tab, 2)
  expect tab.is_visible("Light gets through 1 cell") and tab.count(css(".chosen")) == 0
  tab.click("Alder Hall")
  expect tab.texts(css("nav small")) == ["sunk", "begun"]
}

test "two tabs add to the same work, even with a pin half made" {
  set_time_limit(120s)
  (first, second) = (open_tab("/"), open_tab("/"))
  first.click("Well, 1908")
  pin_namesakes(second, ["Stair"])
  first.click("Well, 2027")
  wait(1s)
  for tab in [first, second] {
    expect tab.texts(css(".ends")) == ["Stair → Stair", "Well → Well"]
  }
}

// The 1908 plan of the first house is pinned by its stair, pillar and well.
const three_pins = `{"above":0,"below":1},{"above":1,"below":2},{"above":2,"below":4}`

test "a hint taken in a tab that was frozen keeps the pins that another tab made meanwhile" {
  tab = open_tab("/")
  sheets = `[{},{"pins":{"all":[` + three_pins + `]}},{},{},{}]`
  tab.store(:local, "houses", `[[1,{"sheets":` + sheets + `}]]`, is_heard: false)
  tab.click("Hint from the archive")
  expect tab.texts(css(".ends")) == ["Stair → Stair", "Pillar → Pillar", "Well → Well"]
}

// The pins, hint and holes of the 1908 plan, as they come back after a reload.
fn kept_work(tab: BrowserTab) -> List<Text> {
  tab.reload()
  tab.click(css("#tab-1908"))
  notes = tab.texts(css(".ends, .archive"))
  tab.click(css("#tab-shaft"))
  notes + tab.texts(css(".strike"))
}

test "any move keeps the same work, whether or not its tab had heard of another's" {
  set_time_limit(120s)
  deed = each(Deed.all)
  sheets = `[{},{"pins":{"all":[` + three_pins + `]},"has_read_archive":true},{},{},{}]`
  (awake, frozen) = (open_tab("/", browser: "awake"), open_tab("/", browser: "frozen"))
  for tab in [awake, frozen] {
    pin_namesakes(tab, ["Stair"])
    tab.store(
      :local,
      "houses",
      `[[1,{"drilled":[5],"sheets":` + sheets + `}]]`,
      is_heard: tab == awake,
    )

    perform(tab, deed)
  }

  expect kept_work(frozen) == kept_work(awake) and not kept_work(awake).is_empty()
}

test "a reload keeps the tab's house, whatever other tabs have opened since" {
  set_time_limit(120s)
  first = open_tab("/")
  pin_namesakes(first, ["Stair"])
  _ = open_tab("/?house=7")
  third = open_tab("/?house=99")
  first.reload()
  expect first.texts(css("#houses, .ends")) == ["Wren Court", "Stair → Stair"]
  expect first.address() == "/?house=1"
  expect third.texts(css("#houses")) == ["Mill Court"] and third.address() == "/?house=7"
}

test "however a tab came to its house, the address names it, and a reload and Back both keep to it" {
  set_time_limit(120s)
  address = each("/", "/?house=", "/?house=0", "/?house=61", "/?house=wren", "/?from=mail", "/#top")
  (tab, other) = (open_tab("/?house=2"), open_tab("/?house=3"))
  tab.visit(address)
  expect tab.address() == "/?house=3"
  tab.click("Fox Grange")
  tab.click("Harrow Lodge")
  for (number, name) in [(4, "Harrow Lodge"), (3, "Fox Grange"), (2, "Alder Hall")] {
    other.visit("/?house=7")
    tab.reload()
    expect tab.texts(css("#houses")) == [name] and tab.address() == "/?house={number}"
    if number > 2 { tab.back() }
  }
}

test "an address that names no house opens the first" {
  tab = open_tab("/?house={each("0", "61", "wren", "")}")
  expect tab.texts(css("#houses")) == ["Wren Court"]
}

test "saved pins are used only if they name real features of one kind, once each" {
  set_time_limit(120s)
  (pins, shown) = each(
    (`{"above":5,"below":6}`, 1),
    (`{"above":6,"below":0}`, 0),
    (`{"above":7,"below":0}`, 0),
    (`{"above":1,"below":0},{"above":2,"below":0}`, 0),
  )
  tab = open_tab("/")
  tab.store(:local, "houses", `[[1,{"sheets":[{},{"pins":{"all":[` + pins + `]}},{},{},{}]}]]`)
  tab.reload()
  expect tab.count(css(".pin")) == shown and tab.count(css(".ring")) == 7
}

test "a saved pin between unlike features is dropped, and the rest of the work is kept" {
  set_time_limit(120s)
  tab = open_tab("/")
  pins = `{"above":0,"below":1},{"above":6,"below":0},{"above":1,"below":2},{"above":2,"below":4}`
  sheets = `[{},{"pins":{"all":[` + pins + `]},"has_read_archive":true},{},{},{}]`
  tab.store(:local, "houses", `[[1,{"drilled":[0],"sheets":` + sheets + `}]]`)

  // Without a reload, it comes as another tab's change.
  if each(true, false) { tab.reload() }
  tab.click(css("#tab-1908"))
  expect tab.texts(css(".ends")) == ["Stair → Stair", "Pillar → Pillar", "Well → Well"]
  expect tab.texts(css("#tab-1908 small")) == ["Settled"] and tab.count(css(".archive")) == 1
  tab.click(css("#tab-shaft"))
  expect tab.texts(css(".strike")) == ["At A1 the drill struck a wall of 1908."]
}

test "a saved pin that can't be read doesn't cost the player another house" {
  tab = open_tab("/")
  damaged = `{"sheets":[{},{"pins":{"all":[{"above":7,"below":0}]}},{},{},{}]}`
  tab.store(:local, "houses", `[[1,{"drilled":[9],"is_solved":true}],[2,` + damaged + `]]`)
  tab.reload()
  expect tab.texts(css("#tab-shaft small")) == ["Sunk"]
}

// Each X is a part of a house's saved entry, from the whole of it down to one figure.
const saved_parts: List<Text> = [
  `X`,
  `[X,{}]`,
  `[2,X]`,
  `[2,{"is_solved":X}]`,
  `[2,{"drilled":[X]}]`,
  `[2,{"sheets":X}]`,
  `[2,{"sheets":[{},X,{},{},{}]}]`,
  `[2,{"sheets":[{},{"resting":{"scale":X}},{},{},{}]}]`,
  `[2,{"sheets":[{},{"has_read_archive":X},{},{},{}]}]`,
  `[2,{"sheets":[{},{"pins":{"all":[{"above":X,"below":1},{"above":0,"below":2}]}},{},{},{}]}]`,
]

test "whatever is wrong with one saved house, the others are kept, and so is the damaged text" {
  set_time_limit(120s)
  part = each(saved_parts)
  tab = open_tab("/")
  for junk in ["null", "0", "3", "99", "[]", `"wren"`] {
    text = `[[1,{"drilled":[0]}],` + part.replace("X", junk) + `,[3,{"is_solved":true}]]`
    tab.store(:local, "houses", text)
    perform(tab, :slide)
    kept = json.decode<Map<Int, Progress>>(tab.stored(:local, "houses") else "")
    expect kept.get(1)?.drilled == Set.of([0]) and kept.get(3)?.is_solved == true
    if json.try_decode<Map<Int, Progress>>(text) is none {
      expect tab.stored_keys(:local).any(key => tab.stored(:local, key) == text)
    }
  }
}

test "a sheet that was saved at an absurd place, turn or size can still be pinned" {
  set_time_limit(120s)
  figure = each("0", "-1e308", "1e308", "1e999")
  resting = `{"shift":{"x":N,"y":N},"degrees":N,"scale":N}`.replace("N", figure)
  tab = open_tab("/")
  tab.store(:local, "houses", `[[1,{"sheets":[{},{"resting":` + resting + `},{},{},{}]}]]`)
  tab.reload()
  expect not (placing(tab) else panic("it's drawn")).contains("NaN")
  pin_namesakes(tab, ["Stair", "Pillar", "Well"])
  expect tab.texts(css("#tab-1908 small")) == ["Settled"]
}

// The first version of the page saved this, at house 52.
const first_save: [u8] = embed "first_save.json"

test "work that the first version saved still opens as it was left" {
  tab = open_tab("/?house=52")
  tab.store(:local, "houses", first_save.utf8_lossy())
  tab.reload()
  expect tab.texts(css(".stage small")) == ["Settled", "Settled", "Settled", "Settled", "Not sunk"]
  expect tab.texts(css(".step .left")) == ["29", "15", "10", "4", "1"]
  expect tab.texts(css(".strike")) == ["At A1 the drill struck a wall of 1724."]
}

// The other tests of all sixty houses run as native code, and the page builds its own in
// JavaScript.
test "in every house, the page opens saved true pins as settled, with the shaft's cell lit" {
  set_time_limit(600s)
  tab = open_tab("/")
  for house in 1..=house_count {
    puzzle = build(house)
    var work = Progress {}
    for era in old_eras { add_pins(edit work, puzzle, era, true_pins(puzzle, era)) }
    store_work(tab, house, work, is_heard: false)
    tab.visit("/?house={house}")
    expect tab.count(css(".stage .is-settled")) == 4
    expect tab.attribute(css(".lit"), "data-cell") == cell_name(puzzle.house.shaft)
  }
}
