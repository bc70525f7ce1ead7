import test_tabs { BrowserTab, css, open_tab, wait }
import ../builder/builder { build }
import ../playing { bring_near, holds, lines, pin_namesakes, pin_pairs, placing, reads, set_dials }
import ../rules/plan { old_eras }
import ../rules/survival { surviving_walls }

with test_tabs

test "the first house's four surviving stretches are hatched on both sheets" {
  tab = open_tab("/?house=1")
  for sheet in [".top", ".beneath"] {
    expect lines(tab, "{sheet} .hatched").sorted() == [
      "M-60.0 1260.0L1309.0 1260.0",
      "M-60.0 80.0L-60.0 1260.0",
      "M1309.0 80.0L1309.0 1260.0",
      "M1860.0 80.0L1860.0 489.0",
    ]

    expect tab.attribute(css("{sheet} .hatching"), "transform")
      == tab.attribute(css("{sheet} g:has(> .walls)"), "transform")
  }
}

test "each tab hatches what its own two sheets share, and the Shaft tab nothing" {
  tab = open_tab("/?house=8")
  house = build(8).house
  for era in old_eras {
    tab.click(css("#tab-{era.year}"))
    shared =
      surviving_walls(house.plan(era), house.plan(era.later())).map(it => line(it.diagonal()))
    expect lines(tab, ".top .hatched") == shared and lines(tab, ".beneath .hatched") == shared
    expect tab.count(css(".hatched")) == 2 * shared.size
  }

  tab.click(css("#tab-shaft"))
  expect tab.count(css(".hatched, .agreeing, .agreement")) == 0
}

fn number(tab: BrowserTab, selector: Str, name: Str) -> F64 {
  text = tab.attribute(css(selector), name) else panic("it's drawn")
  (text.cut_text("scale(").1 else text).replace(")", "").to_float() else panic("it's a number")
}

test "on a small phone, the strokes are apart and stand out from the wall, at any size of sheet" {
  tab = open_tab("/?house=1")
  tab.set_reduced_motion(true)
  tab.resize(320, 700)
  for percent in ["50", "250"] {
    tab.type("Scale", percent)
    wait(1s)
    for (sheet, thickness) in [(".top", 28.0), (".beneath", 20.0)] {
      pixels_per_cm = tab.bounding_box(css("#table")).width / 3200.0
        * number(tab, sheet, "transform") * number(tab, "{sheet} .hatching", "transform")
      pitch =
        number(tab, "{sheet} pattern", "width") * number(tab, "{sheet} pattern", "patternTransform")
      band = number(tab, "{sheet} .hatched:first-of-type", "stroke-width")
      expect pitch * pixels_per_cm > 5.0 and (band - thickness) / 2.0 * pixels_per_cm > 4.0
    }
  }
}

fn lit_walls(tab: BrowserTab) -> List<Text> {
  path = tab.attribute(css(".top .agreeing"), "d") else panic("it's drawn")
  path.replace("M", ";M").split(';').list()[1..].map(it => copy it).sorted()
}

test "at first no wall is lit, and on a small phone the figure and the count are whole" {
  tab = open_tab("/?house=1")
  tab.resize(320, 700)
  expect lit_walls(tab).is_empty() and reads(tab, 0)
  (glass, names) = (tab.bounding_box(css(".glass")), tab.bounding_boxes(css(".ring span")))
  [count, figure] = tab.bounding_boxes(css(".light-count, .agreement")) else panic("both show")
  expect holds(glass, count) and holds(glass, figure) and not count.overlaps(figure)
  expect not names.any(name => name.overlaps(count) or name.overlaps(figure))
}

// The sheet is about 107 cm too high, so the bottom wall and the top 77 cm of each of the others
// miss.
test "just the stretches that agree are lit" {
  set_time_limit(120s)
  tab = open_tab("/?house=1")
  bring_near(tab)
  expect reads(tab, 61) and tab.count(css(".agreeing")) == 1
  expect lit_walls(tab)
    == ["M-60.0 157.7L-60.0 1260.0", "M1309.0 156.9L1309.0 1260.0", "M1860.0 156.7L1860.0 489.0"]
}

test "the lit walls follow a glide, while the figure is for where the pins put the sheet" {
  tab = open_tab("/?house=1")
  pin_namesakes(tab, ["Stair"])
  tab.click("Well, 1908")
  tab.click("Well, 2027")
  expect lit_walls(tab).is_empty() and reads(tab, 100)
  wait(1s)
  expect lit_walls(tab) == lines(tab, ".top .hatched").sorted() and reads(tab, 100)
}

test "the figure and the lit walls go by the sheet beneath, wherever that lies" {
  set_time_limit(120s)
  tab = open_tab("/?house=1")
  tab.click(css("#tab-1816"))
  pin_pairs(tab, :regency, [("Well", "Well"), ("Pillar a", "Pillar")])
  expect reads(tab, 100)
  before = placing(tab)
  tab.click(css("#tab-1908"))
  set_dials(tab, 40, 200)
  tab.click(css("#tab-1816"))
  expect reads(tab, 100) and placing(tab) != before
  expect lit_walls(tab) == lines(tab, ".top .hatched").sorted()
}
