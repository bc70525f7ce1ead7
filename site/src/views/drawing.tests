import test_tabs { css, open_tab }
import ../art/symbols { symbol }

with test_tabs

// The 1908 plan is drawn at 76%, and turned by 10°. Its first feature is the stair.
test "a sheet's walls, symbols and scale bar are all drawn at its surveyor's scale" {
  tab = open_tab("/")
  walls = tab.attribute(css(".top .walls"), "d") else ""
  expect walls.starts_with("M-74 66H529V94H-74Z") and walls.split('Z').list().size == 6 * 4 + 1
  expect tab.attribute(css(".top g:has(> .walls)"), "transform")
    == "translate(-627.7 -770.1) rotate(10.00) scale(0.7600)"
  stair = css(".top .symbols > :first-child")
  expect tab.attribute(stair, "d") == symbol(:stair)
  expect tab.attribute(stair, "transform") == "translate(220.0 -312.7) rotate(10.00) scale(0.7600)"
  expect (tab.attribute(css(".top path.rule"), "d") else "").starts_with("M0 0h-370.88")
}
