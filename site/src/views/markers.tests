import random
import test_tabs { BoundingBox, BrowserTab, css, open_tab, wait }
import ../answers { add_pins, careless_work, possible_pins }
import ../builder/builder { HouseNumber, build, house_count }
import ../playing { align_all, holds, light_table, middle, pin_namesakes, pin_pairs, store_work }
import ../rules/plan { old_eras }
import ../rules/pose { point }
import ../rules/sheet { Sheet }

with test_tabs

const any_name = css(".ring span")

fn boxes(tab: BrowserTab, target: Str) -> List<BoundingBox> {
  if tab.is_visible(target) { tab.bounding_boxes(target) } else { [] }
}

fn fixtures(tab: BrowserTab) -> List<BoundingBox> {
  boxes(tab, css(".glass .head, .flag, .light-count, .agreement"))
}

fn expect_names_apart_on_the_glass(tab: BrowserTab) {
  (glass, shown) = (tab.bounding_box(css(".glass")), boxes(tab, any_name))
  for name in shown {
    expect holds(glass, name) and shown.count(other => other.overlaps(name)) == 1
  }
}

test "on a small phone no name hides another, and Tab shows each in turn" {
  tab = open_tab("/?house=30")
  tab.resize(320, 700)
  tab.click(css("#tab-1611"))
  wait(1s)
  expect_names_apart_on_the_glass(tab)
  tab.focus(light_table)
  for name in ["Chimney", "Pillar", "Oven", "Trapdoor a", "Trapdoor b", "Yew", "Pond"] {
    tab.press("tab")
    expect tab.is_focused("{name}, 1611") and tab.texts(any_name).has(name)
    expect_names_apart_on_the_glass(tab)
  }
}

test "on a phone, the flag of a settled sheet covers no name" {
  set_time_limit(120s)
  tab = open_tab("/?house=30")
  tab.resize(390, 800)
  align_all(tab, 30, eras: [:edwardian, :regency, :georgian])
  pin_pairs(tab, :jacobean, [("Oven", "Oven"), ("Trapdoor b", "Trapdoor"), ("Yew", "Yew b")])
  expect tab.texts(css(".anchor:has(.flag) > span")) == ["2", "2 cm"]
  expect tab.texts(any_name).has("Oven")
  expect boxes(tab, any_name).all(name => not fixtures(tab).any(other => other.overlaps(name)))
}

test "on a wide screen, the first house shows all seven names" {
  tab = open_tab("/")
  tab.resize(1280, 800)
  expect tab.texts(any_name) == ["Stair", "Pillar", "Well", "Yew", "Dovecote", "Sundial", "Pond"]
}

fn open_settled_on_a_phone(number: HouseNumber) -> BrowserTab {
  tab = open_tab("/?house={number}")
  tab.resize(320, 700)
  align_all(tab, number, eras: [:edwardian])
  tab.click(css("#tab-1908"))
  tab
}

test "a name that has no room is heard, and shows while its ring is singled out" {
  set_time_limit(120s)
  tab = open_settled_on_a_phone(13)
  ring = css("#ring-0")
  shows = css("#ring-0 span")
  for way in ["pointer", "keyboard", "finger"] {
    expect not tab.is_visible(shows) and tab.name_of(ring) == "Stair, 1908"
    match way {
      "pointer" => tab.hover(ring)
      "keyboard" => tab.press_in(light_table, "tab")
      else => tab.tap(ring)
    }

    expect tab.texts(shows) == ["Stair"]
    expect_names_apart_on_the_glass(tab)
    tab.click(css("#tab-1908"))
  }
}

test "a name beneath that has no room shows while a thread or the pointer is on its ring" {
  set_time_limit(120s)
  tab = open_settled_on_a_phone(22)
  name = css("[aria-label='Chimney, 2027'] span")
  tab.hover(css("#ring-0"))
  tab.pointer_down()
  tab.point_at(css(".glass"), 5.0, 5.0)
  expect not tab.is_visible(name)
  tab.point_at("Chimney, 2027", 12.0, 12.0)
  expect tab.texts(name) == ["Chimney"]
  tab.point_at(css(".glass"), 5.0, 5.0)
  tab.pointer_up()
  tab.hover("Chimney, 2027")
  expect tab.texts(name) == ["Chimney"]

  // The ring goes from under the pointer, and has forgotten it when it comes back.
  tab.press("escape")
  tab.hover("How to play")
  tab.press_in(css("#ring-0"), "enter")
  expect tab.count(css(".target")) == 7 and not tab.is_visible(name)
}

// These are the spaces below, above and beside a ring that would hold a name with a little to
// spare.
fn spaces_for(name: BoundingBox, ring: BoundingBox) -> List<BoundingBox> {
  size = point(name.width, name.height) + 6.0
  reach = (size + ring.width) / 2.0 - 1.0
  [point(0.0, 1.0), point(0.0, -1.0), point(1.0, 0.0), point(-1.0, 0.0)].map(way => {
    corner = middle(ring) + way * reach - size / 2.0
    BoundingBox { x: corner.x, y: corner.y, width: size.x, height: size.y }
  })
}

// `rings` selects the seven that can be chosen, and `labels` are what a screen reader calls them.
fn expect_readable_names(tab: BrowserTab, rings: Str, labels: [Text]) {
  tab.hover("How to play")
  tab.focus(light_table)
  expect_names_apart_on_the_glass(tab)
  (glass, fixed) = (tab.bounding_box(css(".glass")), fixtures(tab))
  expect boxes(tab, css("{rings} span")).all(name => not fixed.any(other => other.overlaps(name)))
  (taken, shown) = (fixed + boxes(tab, any_name), tab.texts(css("{rings} span")))

  for label in labels {
    name = label.cut(',').0
    if shown.has(name) { continue }

    // A name that's left out had no room, and it shows for the keyboard or the pointer.
    own_name = css("[aria-label='{label}'] span")
    tab.press_in(label, "shift+tab")
    tab.press("tab")
    expect tab.texts(own_name) == [name]
    expect_names_apart_on_the_glass(tab)
    for space in spaces_for(tab.bounding_box(own_name), tab.bounding_box(label)) {
      expect not holds(glass, space) or taken.any(other => other.overlaps(space))
    }

    tab.focus(light_table)
    tab.hover(label)
    expect tab.texts(own_name) == [name]
    expect_names_apart_on_the_glass(tab)
    tab.hover("How to play")
  }
}

fn labels_of(sheet: Sheet) -> List<Text> {
  List.filled_by(7, id => "{sheet.name_of(id)}, {sheet.era.year}")
}

test "after careless play, each name above or beneath is whole, or else had no room" {
  set_time_limit(300s)
  number = each(3, 17, 30, 42, 52)
  puzzle = build(number)
  var rng = random.new(number)
  tab = open_tab("/?house={number}")
  tab.set_reduced_motion(true)
  for (width, height) in [(320, 700), (740, 360), (1280, 800)] {
    store_work(tab, number, careless_work(edit rng, puzzle))
    tab.resize(width, height)
    for era in old_eras {
      (above, below) = (labels_of(puzzle.sheet(era)), labels_of(puzzle.sheet(era.later())))
      tab.click(css("#tab-{era.year}"))
      expect_readable_names(tab, ".ring", above)
      chosen = above[rng.below(7)]
      tab.click(chosen)
      expect_readable_names(tab, ".target", below)
      expect tab.texts(css("[aria-pressed=true] span")) == [chosen.cut(',').0]
    }
  }
}

const flagged_parts = css(".anchor:has(.flag) > span")

// Pins have no z-index, so each is painted over those that come before it in the page.
fn is_flagged_pin_covered(tab: BrowserTab) -> Bool {
  later_heads = boxes(tab, css(".anchor:has(.flag) ~ .anchor .head"))
  boxes(tab, flagged_parts).any(part => later_heads.any(head => head.overlaps(part)))
}

test "on a phone, a pin that's made later doesn't cover the flag" {
  set_time_limit(120s)
  (house, names, errors, flagged) = each(
    (36, "Pond Well Dovecote Pillar Chimney", "203 391 137 109 112", "2: 391 cm"),
    (29, "Chimney Pillar Pond", "103", "1: 103 cm"),
  )

  tab = open_tab("/?house={house}")
  tab.resize(390, 750)
  pin_namesakes(tab, names.words().list())
  expect tab.texts(css(".error")).join("").replace("cm", "").starts_with(errors)
  expect tab.texts(flagged_parts).join(": ") == flagged and tab.is_visible(css(".flag svg"))
  expect not is_flagged_pin_covered(tab)
}

test "however a sheet is pinned, no other pin covers the flag or the flagged pin's number" {
  set_time_limit(300s)
  (width, height) = each((320, 700), (390, 750), (568, 320))
  var rng = random.new(width), crowded = 0
  tab = open_tab("/")
  tab.set_reduced_motion(true)
  tab.resize(width, height)
  for _ in 0..5 {
    number = rng.between(1, house_count)
    puzzle = build(number)
    var work = careless_work(edit rng, puzzle)
    for era in old_eras {
      add_pins(edit work, puzzle, era, rng.sample(possible_pins(puzzle, era), 3))
    }

    store_work(tab, number, work)
    tab.visit("/?house={number}")
    for era in old_eras {
      tab.click(css("#tab-{era.year}"))
      expect tab.texts(flagged_parts) == tab.texts(css(".flagged :is(.head, .error)"))
      expect not is_flagged_pin_covered(tab)
      (parts, others) =
        (boxes(tab, flagged_parts), boxes(tab, css(".anchor:not(:has(.flag)) .head")))
      if parts.any(part => others.any(head => head.overlaps(part))) { crowded += 1 }
    }
  }

  expect crowded >= 2
}

test "a ring that's under the flag can still be chosen" {
  set_time_limit(120s)
  tab = open_tab("/?house=3")
  tab.resize(390, 750)
  pin_namesakes(tab, ["Dovecote", "Well", "Pond"])
  at = middle(tab.bounding_box("Pond, 1908"))
  expect holds(tab.bounding_box(css(".flag")), BoundingBox {
    x: at.x,
    y: at.y,
    width: 0.0,
    height: 0.0,
  })

  tab.tap("Pond, 1908")
  expect tab.attribute("Pond, 1908", "aria-pressed") == "true"
}
