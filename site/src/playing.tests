// Steps that page tests share.
import test_tabs { BrowserTab, css, wait }
import ./rules/pose { Point }

pub const light_table = css("#table")

pub fn placing(tab: BrowserTab) -> Text? { tab.attribute(css(".sheet.top"), "transform") }

pub fn drag(tab: BrowserTab, from: Point, to: Point) {
  tab.point_at(light_table, from.x, from.y)
  tab.pointer_down()
  tab.point_at(light_table, to.x, to.y)
  tab.pointer_up()
}

// Pins each of these features of 1908 to its namesake of 2027. At the first house, the stair,
// pillar, well and dovecote are true, and the sundial was moved.
pub fn pin_namesakes(tab: BrowserTab, names: [Str]) {
  for name in names {
    tab.click("{name}, 1908")
    tab.click("{name}, 2027")
    wait(1s)
  }
}
