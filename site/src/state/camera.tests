import test_tabs { css, open_tab, wait }
import ../playing { pin_namesakes }

with test_tabs

test "rings that swing past the edge of the table are brought back into view" {
  tab = open_tab("/")
  tab.set_reduced_motion(true)
  pin_namesakes(tab, ["Dovecote"])
  tab.type("Turn", "179")
  wait(1s)
  glass = tab.bounding_box(css(".glass"))
  rings = tab.bounding_boxes(css(".ring"))
  expect rings.size == 7 and rings.all(ring => ring.x + ring.width < glass.x + glass.width)
  pin_namesakes(tab, ["Pillar"])
}
