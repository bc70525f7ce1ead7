// Steps that the tests of the dials and of a button's spot share.
import test_tabs { BrowserTab, css, open_blank_tab, wait }
import ../builder/builder { build }
import ../playing { reads, store_work }
import ../rules/progress { Progress }

pub fn open_first_house(width: Int, height: Int, has_touch: Bool) -> BrowserTab {
  tab = open_blank_tab()
  if has_touch { tab.add_touch_screen() }
  tab.resize(width, height)
  tab.set_frame_rate(5)
  tab.visit("/?house=1")
  tab
}

pub fn readings(tab: BrowserTab) -> Text { tab.texts(css(".reading")).join(" ") }

// The dials' knobs have to be where their readings say.
pub fn is_lined_up(tab: BrowserTab) -> Bool {
  readings(tab) == "-10° 132%"
    and [tab.value("Turn"), tab.value("Scale")] == ["-10", "132"]
    and reads(tab, 100)
}

// This is quicker than lining it up by hand. Its scale is one that no dial could give it back.
pub fn store_lined_up(tab: BrowserTab) {
  var work = Progress {}
  work.on(:edwardian).resting = build(1).sheet(:edwardian).true_pose()
  store_work(tab, 1, work)
}

pub fn scroll_to_foot(tab: BrowserTab) {
  tab.scroll_by(css("h2"), 0.0, 2000.0)
  wait(1s)
}

// The finger lands this far along the dial, and then goes to each of these offsets from there.
pub fn stroke(tab: BrowserTab, dial: Str, along: F64, path: [(F64, F64)]) {
  box = tab.bounding_box(dial)
  (x, y) = (box.width * along, box.height / 2.0)
  tab.finger_down(dial, x, y)
  for (across, down) in path {
    scrolled = tab.bounding_box(dial).y - box.y
    tab.finger_move(dial, x + across, y + down - scrolled)
  }

  tab.finger_up()
}
