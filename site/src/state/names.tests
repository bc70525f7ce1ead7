import random
import test_tabs { BoundingBox, BrowserTab, css, open_tab, wait }
import ../answers { careless_work }
import ../builder/builder { HouseNumber, build }
import ../playing { align_all, boxes, holds, light_table, middle, pin_pairs, store_work }
import ../rules/plan { old_eras }
import ../rules/pose { point }
import ../rules/sheet { Sheet }

with test_tabs

const any_name = css(".ring span")

fn fixtures(tab: BrowserTab) -> List<BoundingBox> {
  boxes(tab, css(".glass .head, .flag, .light-count, .agreement"))
}

fn expect_names_apart_on_the_glass(tab: BrowserTab) {
  (glass_box, shown) = (tab.bounding_box(css(".glass")), boxes(tab, any_name))
  for name in shown {
    expect holds(glass_box, name) and shown.count(other => other.overlaps(name)) == 1
  }
}

test "on a small phone no name hides another, and Tab shows each in turn" {
  tab = open_tab("/?house=30")
  tab.resize(320, 700)
  tab.click(css("#tab-1611"))
  wait(1s)
  expect_names_apart_on_the_glass(tab)
  tab.focus(light_table)
  for name in ["Chimney", "Pillar", "Oven", "Trapdoor a", "Trapdoor b", "Yew", "Pond"] {
    tab.press("tab")
    expect tab.is_focused("{name}, 1611") and tab.texts(any_name).has(name)
    expect_names_apart_on_the_glass(tab)
  }
}

test "on a phone, the flag of a settled sheet covers no name" {
  set_time_limit(120s)
  tab = open_tab("/?house=30")
  tab.resize(390, 800)
  align_all(tab, 30, eras: [:edwardian, :regency, :georgian])
  pin_pairs(tab, :jacobean, [("Oven", "Oven"), ("Trapdoor b", "Trapdoor"), ("Yew", "Yew b")])
  expect tab.texts(css(".anchor:has(.flag) > span")) == ["2", "2 cm"]
  expect tab.texts(any_name).has("Oven")
  expect boxes(tab, any_name).all(name => not fixtures(tab).any(other => other.overlaps(name)))
}

test "on a wide screen, the first house shows all seven names" {
  tab = open_tab("/")
  tab.resize(1280, 800)
  expect tab.texts(any_name) == ["Stair", "Pillar", "Well", "Yew", "Dovecote", "Sundial", "Pond"]
}

fn open_settled_on_a_phone(number: HouseNumber) -> BrowserTab {
  tab = open_tab("/?house={number}")
  tab.resize(320, 700)
  align_all(tab, number, eras: [:edwardian])
  tab.click(css("#tab-1908"))
  tab
}

test "a name that has no room is heard, and shows while its ring is singled out" {
  set_time_limit(120s)
  tab = open_settled_on_a_phone(13)
  ring = css("#ring-0")
  shows = css("#ring-0 span")
  for way in ["pointer", "keyboard", "finger"] {
    expect not tab.is_visible(shows) and tab.name_of(ring) == "Stair, 1908"
    match way {
      "pointer" => tab.hover(ring)
      "keyboard" => tab.press_in(light_table, "tab")
      else => tab.tap(ring)
    }

    expect tab.texts(shows) == ["Stair"]
    expect_names_apart_on_the_glass(tab)
    tab.click(css("#tab-1908"))
  }
}

test "a name beneath that has no room shows while a thread or the pointer is on its ring" {
  set_time_limit(120s)
  tab = open_settled_on_a_phone(22)
  name = css("[aria-label='Chimney, 2027'] span")
  tab.hover(css("#ring-0"))
  tab.pointer_down()
  tab.point_at(css(".glass"), 5.0, 5.0)
  expect not tab.is_visible(name)
  tab.point_at("Chimney, 2027", 12.0, 12.0)
  expect tab.texts(name) == ["Chimney"]
  tab.point_at(css(".glass"), 5.0, 5.0)
  tab.pointer_up()
  tab.hover("Chimney, 2027")
  expect tab.texts(name) == ["Chimney"]

  // The ring goes from under the pointer, and has forgotten it when it comes back.
  tab.press("escape")
  tab.hover("How to play")
  tab.press_in(css("#ring-0"), "enter")
  expect tab.count(css(".target")) == 7 and not tab.is_visible(name)
}

// These are the spaces below, above and beside a ring that would hold a name with a little to
// spare.
fn spaces_for(name: BoundingBox, ring: BoundingBox) -> List<BoundingBox> {
  size = point(name.width, name.height) + 6.0
  reach = (size + ring.width) / 2.0 - 1.0
  [point(0.0, 1.0), point(0.0, -1.0), point(1.0, 0.0), point(-1.0, 0.0)].map(way => {
    corner = middle(ring) + way * reach - size / 2.0
    BoundingBox { x: corner.x, y: corner.y, width: size.x, height: size.y }
  })
}

// `rings` selects the seven that can be chosen, and `labels` are what a screen reader calls them.
fn expect_readable_names(tab: BrowserTab, rings: Str, labels: [Text]) {
  tab.hover("How to play")
  tab.focus(light_table)
  expect_names_apart_on_the_glass(tab)
  (glass_box, fixed) = (tab.bounding_box(css(".glass")), fixtures(tab))
  expect boxes(tab, css("{rings} span")).all(name => not fixed.any(other => other.overlaps(name)))
  (taken, shown) = (fixed + boxes(tab, any_name), tab.texts(css("{rings} span")))

  for label in labels {
    name = label.cut(',').0
    if shown.has(name) { continue }

    // A name that's left out had no room, and it shows for the keyboard or the pointer.
    own_name = css("[aria-label='{label}'] span")
    tab.press_in(label, "shift+tab")
    tab.press("tab")
    expect tab.texts(own_name) == [name]
    expect_names_apart_on_the_glass(tab)
    for space in spaces_for(tab.bounding_box(own_name), tab.bounding_box(label)) {
      expect not holds(glass_box, space) or taken.any(other => other.overlaps(space))
    }

    tab.focus(light_table)
    tab.hover(label)
    expect tab.texts(own_name) == [name]
    expect_names_apart_on_the_glass(tab)
    tab.hover("How to play")
  }
}

fn labels_of(sheet: Sheet) -> List<Text> {
  List.filled_by(7, id => "{sheet.name_of(id)}, {sheet.era.year}")
}

test "after careless play, each name above or beneath is whole, or else had no room" {
  set_time_limit(300s)
  number = each(3, 17, 30, 42, 52)
  puzzle = build(number)
  var rng = random.new(number)
  tab = open_tab("/?house={number}")
  tab.set_reduced_motion(true)
  for (width, height) in [(320, 700), (740, 360), (1280, 800)] {
    store_work(tab, number, careless_work(edit rng, puzzle))
    tab.resize(width, height)
    for era in old_eras {
      (above, below) = (labels_of(puzzle.sheet(era)), labels_of(puzzle.sheet(era.later())))
      tab.click(css("#tab-{era.year}"))
      expect_readable_names(tab, ".ring", above)
      chosen = above[rng.below(7)]
      tab.click(chosen)
      expect_readable_names(tab, ".target", below)
      expect tab.texts(css("[aria-pressed=true] span")) == [chosen.cut(',').0]
    }
  }
}
