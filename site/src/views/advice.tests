import test_tabs { css, open_tab }
import ../playing { advises, align_all, pin_namesakes, pin_pairs, reads, set_dials }

with test_tabs

const hinged = "One pin is a hinge. Pin a second, and the sheet will turn and scale to fit."

test "a settled sheet's button leads to the newest plan that isn't settled" {
  set_time_limit(120s)
  tab = open_tab("/?house=1")
  tab.click(css("#tab-1816"))
  pin_pairs(tab, :regency, [("Stair", "Stair"), ("Well", "Well"), ("Dovecote", "Dovecote")])
  expect advises(tab, "The pins agree, and the walls that survived now lie on top of each other.")
  tab.click("Take up the 1908 plan")
  pin_namesakes(tab, ["Stair", "Pillar", "Well"])
  expect tab.texts(css(".advice button")) == ["Take up the 1724 plan"]
  tab.click(css("#tab-shaft"))
  expect advises(
    tab,
    "The 1724 plan isn't settled, so the light may mislead you. You can still choose a cell.",
  )
}

test "a hinged sheet that's half a turn out gets the usual advice if its walls only partly match" {
  set_time_limit(300s)
  tab = open_tab("/?house=16")
  align_all(tab, 16, eras: [:edwardian, :regency, :georgian])
  pin_pairs(tab, :jacobean, [("Well a", "Well b")])
  set_dials(tab, 80, 154)
  expect reads(tab, 68) and advises(tab, hinged)
}
