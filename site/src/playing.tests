// Steps that page tests share.
import json
import test_tabs { BoundingBox, BrowserTab, css, open_tab, wait }
import ./answers { true_pins }
import ./builder/builder { HouseNumber, build }
import ./rules/plan { Era, old_eras }
import ./rules/pose { Point, point }
import ./rules/progress { Progress }

pub const light_table = css("#table")
pub const snap_button = "Snap to the walls"

pub const lined_up_advice = "The walls agree. Pin the features that lie on top of each other."

pub fn placing(tab: BrowserTab) -> Text? { tab.attribute(css(".sheet.top"), "transform") }

pub fn middle(box: BoundingBox) -> Point {
  point(box.x + box.width / 2.0, box.y + box.height / 2.0)
}

pub fn holds(outer: BoundingBox, inner: BoundingBox) -> Bool {
  outer.x <= inner.x <= outer.x + outer.width - inner.width
    and outer.y <= inner.y <= outer.y + outer.height - inner.height
}

// Unlike `bounding_boxes`, this allows there to be none.
pub fn boxes(tab: BrowserTab, target: Str) -> List<BoundingBox> {
  if tab.is_visible(target) { tab.bounding_boxes(target) } else { [] }
}

// Counts the rings that are wholly on the glass, with no other ring over their middles.
pub fn count_in_reach(tab: BrowserTab, selector: Str) -> Int {
  glass = tab.bounding_box(css(".glass"))
  rings = tab.bounding_boxes(css(selector))
  rings.count(ring => {
    over_it = rings.count(other => (middle(other) - middle(ring)).length() <= other.width / 2.0)
    over_it == 1 and holds(glass, ring)
  })
}

pub fn drag(tab: BrowserTab, from: Point, to: Point) {
  tab.point_at(light_table, from.x, from.y)
  tab.pointer_down()
  tab.point_at(light_table, to.x, to.y)
  tab.pointer_up()
}

// Pins each of these features of 1908 to its namesake of 2027. At the first house, the stair,
// pillar, well and dovecote are true, and the sundial was moved.
pub fn pin_namesakes(tab: BrowserTab, names: [Str]) {
  pin_pairs(tab, :edwardian, names.map(name => (name, name)))
}

// Each pair names a feature of the top sheet, which is that of `era`, and then one beneath.
pub fn pin_pairs(tab: BrowserTab, era: Era, pairs: [(Str, Str)]) {
  tab.set_frame_rate(5)  // Chromium is slow to draw each frame of the sheet's glide.
  for (above, below) in pairs {
    tab.click("{above}, {era.year}")
    tab.click("{below}, {era.later().year}")
    wait(1s)
  }
}

// Makes every true pin of the top sheet, which is that of `era`.
pub fn pin_truly(tab: BrowserTab, number: HouseNumber, era: Era) {
  puzzle = build(number)
  names = true_pins(puzzle, era).map(pin => {
    (puzzle.sheet(era).name_of(pin.above), puzzle.sheet(era.later()).name_of(pin.below))
  })

  pin_pairs(tab, era, names.map(((above, below)) => (above[..], below[..])))
}

// Pins these sheets truly, and follows the page's own button after each, which ends at the
// drilling.
pub fn align_all(tab: BrowserTab, number: HouseNumber, eras: [Era] = old_eras) {
  tab.set_reduced_motion(true)
  for era in eras {
    pin_truly(tab, number, era)
    tab.click(css(".advice .primary"))
    wait(1s)
  }
}

// This is what the browser keeps when just one house has been played.
pub fn saved_text(number: HouseNumber, work: Progress) -> Text {
  "[[{number},{json.encode(work)}]]"
}

// The page takes this for another tab's save, which it may have missed.
pub fn store_work(tab: BrowserTab, number: HouseNumber, work: Progress, is_heard: Bool = true) {
  tab.store(:local, "houses", saved_text(number, work), is_heard: is_heard)
}

pub fn open_house(tab: BrowserTab, name: Str) {
  tab.click(css("#houses"))
  tab.click(css("nav a", showing: name))
}

pub fn wipe_sheet(tab: BrowserTab) {
  has_pins = tab.count(css(".pin")) > 0
  tab.click("Start this sheet again")
  if has_pins { tab.click("Start again") }
}

pub fn press_keys(tab: BrowserTab, keys: Str) {
  for key in keys.words() { tab.press_in(light_table, key) }
}

// These are all the kinds of move that are saved.
pub type Deed = slide | turn | pin | pull | start_again | hint | drill

// Makes a move on the 1908 plan of the first house, unless the page has disabled its control.
pub fn perform(tab: BrowserTab, deed: Deed) {
  match deed {
    :slide => press_keys(tab, "right")
    :turn => if tab.is_enabled("Turn") { tab.type("Turn", "40") }
    :pin => pin_namesakes(tab, ["Dovecote"])
    :pull => tab.click("Pull pin 1")
    :start_again => wipe_sheet(tab)
    :hint => if tab.is_enabled("Hint from the archive") { tab.click("Hint from the archive") }
    :drill => {
      tab.click(css("#tab-shaft"))
      if tab.is_visible(light_table) { press_keys(tab, "right enter") }
    }
  }
}

// These are the path data of a run of siblings.
pub fn lines(tab: BrowserTab, selector: Str) -> List<Text> {
  List.filled_by(tab.count(css(selector)), i => {
    tab.attribute(css("{selector}:nth-of-type({i + 1})"), "d") else panic("it's a path")
  })
}

pub fn reads(tab: BrowserTab, percent: Int) -> Bool {
  tab.texts(css(".agreement")) == ["Walls agree: {percent}%"]
}

pub fn set_dials(tab: BrowserTab, degrees: Int, percent: Int) {
  tab.type("Turn", "{degrees}")
  tab.type("Scale", "{percent}")
}

// This leaves the first house's 1908 plan just over a meter above its true place.
pub fn bring_near(tab: BrowserTab) {
  set_dials(tab, -10, 132)
  press_keys(tab, "left ".repeat(23) + "down down")
}

// This brings that plan to its true place by hand, with no pins.
pub fn line_up(tab: BrowserTab) {
  bring_near(tab)
  press_keys(tab, "down")
  tab.click(snap_button)
  wait(1s)
}

// This leaves that plan close to its place, on one true pin.
pub fn open_close_on_a_pin() -> BrowserTab {
  tab = open_tab("/?house=1")
  pin_namesakes(tab, ["Well"])
  set_dials(tab, -8, 130)
  tab
}

pub fn advises(tab: BrowserTab, words: Str) -> Bool { tab.texts(css(".advice p")) == [words] }

// This is what a screen reader is told of the cells that glow.
pub fn glowing(tab: BrowserTab) -> List<Text> {
  tab.texts(css("p:not([aria-hidden=true], [aria-hidden=true] *)"))
    .filter(it => it.starts_with("Glowing"))
}
