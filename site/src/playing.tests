// Steps that page tests share.
import test_tabs { BrowserTab, css, wait }
import ./answers { true_pins }
import ./builder/builder { HouseNumber, build }
import ./rules/plan { old_eras }
import ./rules/pose { Point }

pub const light_table = css("#table")

pub fn placing(tab: BrowserTab) -> Text? { tab.attribute(css(".sheet.top"), "transform") }

pub fn drag(tab: BrowserTab, from: Point, to: Point) {
  tab.point_at(light_table, from.x, from.y)
  tab.pointer_down()
  tab.point_at(light_table, to.x, to.y)
  tab.pointer_up()
}

// Pins each of these features of 1908 to its namesake of 2027. At the first house, the stair,
// pillar, well and dovecote are true, and the sundial was moved.
pub fn pin_namesakes(tab: BrowserTab, names: [Str]) {
  for name in names {
    tab.click("{name}, 1908")
    tab.click("{name}, 2027")
    wait(1s)
  }
}

// Pins every sheet truly, and follows the page's own buttons as far as the drilling.
pub fn align_all(tab: BrowserTab, number: HouseNumber) {
  tab.set_reduced_motion(true)
  puzzle = build(number)
  for era in old_eras {
    for pin in true_pins(puzzle, era) {
      tab.click("{puzzle.sheet(era).name_of(pin.above)}, {era.year}")
      tab.click("{puzzle.sheet(era.later()).name_of(pin.below)}, {era.later().year}")
      wait(1s)
    }

    tab.click(css(".advice .primary"))
    wait(1s)
  }
}

pub fn press_keys(tab: BrowserTab, keys: Str) {
  for key in keys.words() { tab.press_in(light_table, key) }
}
