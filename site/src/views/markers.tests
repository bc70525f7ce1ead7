import random
import test_tabs { BoundingBox, BrowserTab, css, open_tab }
import ../answers { add_pins, careless_work, possible_pins }
import ../builder/builder { build, house_count }
import ../playing {
  boxes, count_in_reach, holds, middle, pin_namesakes, pin_pairs, pin_truly, store_work,
}
import ../rules/plan { old_eras }

with test_tabs

test "a ring sits on its symbol, and a pin's head on the symbol beneath" {
  tab = open_tab("/")
  tab.set_reduced_motion(true)
  pin_namesakes(tab, ["Stair", "Pillar", "Sundial", "Well", "Dovecote"])
  pairs = [
    ("Sundial, 1908", css(".top .symbols > :nth-child(6)")),
    (css(".anchor:has(.flag) .head"), css(".beneath .symbols > :nth-child(7)")),
  ]

  for (marker, symbol) in pairs {
    expect tab.bounding_box(marker).overlaps(tab.bounding_box(symbol))
  }
}

test "a double click pins two features that already lie together" {
  tab = open_tab("/")
  pin_namesakes(tab, ["Stair", "Pillar"])

  // Pointing moves the test to a real browser, which knows what lies under the second click.
  tab.point_at("Well, 1908", 10.0, 10.0)
  tab.double_click("Well, 1908")
  expect tab.texts(css(".ends")) == ["Stair → Stair", "Pillar → Pillar", "Well → Well"]
}

fn shows_flag(tab: BrowserTab) -> Bool {
  flag = tab.bounding_box(css(".flag"))
  holds(tab.bounding_box(css(".glass")), flag)
    and not tab.bounding_boxes(css(".light-count, .agreement")).any(other => flag.overlaps(other))
}

test "after careless play, every ring, target and flag is in view on a wide screen and a phone" {
  set_time_limit(300s)
  number = each(3, 17, 30, 52, 60)
  puzzle = build(number)
  var rng = random.new(number)
  tab = open_tab("/?house={number}")
  tab.set_reduced_motion(true)
  for (width, height) in [(1280, 800), (320, 640), (740, 360)] {
    work = careless_work(edit rng, puzzle)
    store_work(tab, number, work)
    tab.resize(width, height)
    for era in old_eras {
      tab.click(css("#tab-{era.year}"))
      expect tab.count(css(".pin")) == work.on(era).pins.all.size
      is_loose = work.on(era).pins.all.is_empty()
      expect count_in_reach(tab, ".ring") == 7 and (is_loose or shows_flag(tab))
      tab.click(css("#ring-{rng.below(7)}"))
      expect count_in_reach(tab, ".target") == 7 and (is_loose or shows_flag(tab))
    }
  }
}

test "on a phone, the flag on the first house's sundial can be read to its end" {
  tab = open_tab("/")
  tab.set_reduced_motion(true)
  pin_namesakes(tab, ["Stair", "Pillar", "Sundial", "Well", "Dovecote"])
  tab.resize(320, 640)
  expect shows_flag(tab)
}

test "the flag stays in view when false pins shrink a sheet, and the view closes in on it" {
  tab = open_tab("/?house=42")
  tab.set_reduced_motion(true)
  pin_truly(tab, 42, :edwardian)
  tab.click(css("#tab-1816"))
  pin_pairs(tab, :regency, [("Pond", "Pond"), ("Well a", "Well"), ("Pillar", "Pillar")])
  expect shows_flag(tab)
}

const flagged_parts = css(".anchor:has(.flag) > span")

// Pins have no z-index, so each is painted over those that come before it in the page.
fn is_flagged_pin_covered(tab: BrowserTab) -> Bool {
  later_heads = boxes(tab, css(".anchor:has(.flag) ~ .anchor .head"))
  boxes(tab, flagged_parts).any(part => later_heads.any(head => head.overlaps(part)))
}

test "on a phone, a pin that's made later doesn't cover the flag" {
  set_time_limit(120s)
  (house, names, errors, flagged) = each(
    (36, "Pond Well Dovecote Pillar Chimney", "203 391 137 109 112", "2: 391 cm"),
    (29, "Chimney Pillar Pond", "103", "1: 103 cm"),
  )

  tab = open_tab("/?house={house}")
  tab.resize(390, 750)
  pin_namesakes(tab, names.words().list())
  expect tab.texts(css(".error")).join("").replace("cm", "").starts_with(errors)
  expect tab.texts(flagged_parts).join(": ") == flagged and tab.is_visible(css(".flag svg"))
  expect not is_flagged_pin_covered(tab)
}

test "however a sheet is pinned, no other pin covers the flag or the flagged pin's number" {
  set_time_limit(300s)
  (width, height) = each((320, 700), (390, 750), (568, 320))
  var rng = random.new(width), crowded = 0
  tab = open_tab("/")
  tab.set_reduced_motion(true)
  tab.resize(width, height)
  for _ in 0..5 {
    number = rng.between(1, house_count)
    puzzle = build(number)
    var work = careless_work(edit rng, puzzle)
    for era in old_eras {
      add_pins(edit work, puzzle, era, rng.sample(possible_pins(puzzle, era), 3))
    }

    store_work(tab, number, work)
    tab.visit("/?house={number}")
    for era in old_eras {
      tab.click(css("#tab-{era.year}"))
      expect tab.texts(flagged_parts) == tab.texts(css(".flagged :is(.head, .error)"))
      expect not is_flagged_pin_covered(tab)
      (parts, others) =
        (boxes(tab, flagged_parts), boxes(tab, css(".anchor:not(:has(.flag)) .head")))
      if parts.any(part => others.any(head => head.overlaps(part))) { crowded += 1 }
    }
  }

  expect crowded >= 2
}

test "a ring that's under the flag can still be chosen" {
  set_time_limit(120s)
  tab = open_tab("/?house=3")
  tab.resize(390, 750)
  pin_namesakes(tab, ["Dovecote", "Well", "Pond"])
  at = middle(tab.bounding_box("Pond, 1908"))
  expect holds(tab.bounding_box(css(".flag")), BoundingBox {
    x: at.x,
    y: at.y,
    width: 0.0,
    height: 0.0,
  })

  tab.tap("Pond, 1908")
  expect tab.attribute("Pond, 1908", "aria-pressed") == "true"
}
