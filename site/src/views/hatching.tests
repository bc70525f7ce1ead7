import test_tabs { BrowserTab, css, open_tab, wait }
import ../builder/builder { build }
import ../playing { lines }
import ../rules/plan { old_eras }
import ../rules/survival { surviving_walls }

with test_tabs

test "the first house's four surviving stretches are hatched on both sheets" {
  tab = open_tab("/?house=1")
  for sheet in [".top", ".beneath"] {
    expect lines(tab, "{sheet} .hatched").sorted() == [
      "M-60.0 1260.0L1309.0 1260.0",
      "M-60.0 80.0L-60.0 1260.0",
      "M1309.0 80.0L1309.0 1260.0",
      "M1860.0 80.0L1860.0 489.0",
    ]

    expect tab.attribute(css("{sheet} .hatching"), "transform")
      == tab.attribute(css("{sheet} g:has(> .walls)"), "transform")
  }
}

test "each tab hatches what its own two sheets share, and the Shaft tab nothing" {
  tab = open_tab("/?house=8")
  house = build(8).house
  for era in old_eras {
    tab.click(css("#tab-{era.year}"))
    shared =
      surviving_walls(house.plan(era), house.plan(era.later())).map(it => line(it.diagonal()))
    expect lines(tab, ".top .hatched") == shared and lines(tab, ".beneath .hatched") == shared
    expect tab.count(css(".hatched")) == 2 * shared.size
  }

  tab.click(css("#tab-shaft"))
  expect tab.count(css(".hatched")) == 0
}

fn number(tab: BrowserTab, selector: Str, name: Str) -> F64 {
  text = tab.attribute(css(selector), name) else panic("it's drawn")
  (text.cut_text("scale(").1 else text).replace(")", "").to_float() else panic("it's a number")
}

test "on a small phone, the strokes are apart and stand out from the wall, at any size of sheet" {
  tab = open_tab("/?house=1")
  tab.set_reduced_motion(true)
  tab.resize(320, 700)
  for percent in ["50", "250"] {
    tab.type("Scale", percent)
    wait(1s)
    for (sheet, thickness) in [(".top", 28.0), (".beneath", 20.0)] {
      pixels_per_cm = tab.bounding_box(css("#table")).width / 3200.0
        * number(tab, sheet, "transform") * number(tab, "{sheet} .hatching", "transform")
      pitch =
        number(tab, "{sheet} pattern", "width") * number(tab, "{sheet} pattern", "patternTransform")
      band = number(tab, "{sheet} .hatched:first-of-type", "stroke-width")
      expect pitch * pixels_per_cm > 5.0 and (band - thickness) / 2.0 * pixels_per_cm > 4.0
    }
  }
}
