import test_tabs { BrowserTab, css, open_tab, wait }
import ../art/paths { transform }
import ../builder/builder { build }
import ../playing {
  advises, bring_near, drag, light_table, pin_namesakes, placing, reads, set_dials, store_work,
}
import ../rules/progress { Progress }

with test_tabs

test "a loose sheet slides with a drag and with the arrow keys, and stays when it's let go" {
  tab = open_tab("/")
  drag(tab, point(0.0, 0.0), point(-400.0, 200.0))
  tab.point_at(light_table, 100.0, 100.0)
  expect placing(tab) == "translate(1160.0 900.0) rotate(0.00) scale(1.0000)"
  tab.press_in(light_table, "right")
  tab.press_in(light_table, "up")
  expect placing(tab) == "translate(1185.0 875.0) rotate(0.00) scale(1.0000)"
}

test "a corner turns and scales the sheet about its middle" {
  tab = open_tab("/")
  (middle, corner) = (point(1560.0, 700.0), build(1).sheets[1].corners()[0])
  drag(tab, middle + corner, middle + point(-corner.y, corner.x) * 0.8)
  expect placing(tab) == "translate(1560.0 700.0) rotate(90.00) scale(0.8000)"
}

test "two fingers scale the sheet, and a touch that's canceled lets go of it" {
  set_time_limit(120s)
  tab = open_tab("/")
  tab.finger_down(light_table, 0.0, -400.0)
  tab.finger_down(light_table, 400.0, -400.0, finger: 2)
  tab.finger_move(light_table, 600.0, -400.0, finger: 2)
  tab.cancel_touch()
  drag(tab, point(400.0, 0.0), point(0.0, 200.0))
  expect tab.texts(css(".reading")) == ["0°", "150%"]
}

test "a sheet swings about its one pin, and two pins hold it fast" {
  set_time_limit(120s)
  tab = open_tab("/")
  pin_namesakes(tab, ["Stair"])

  // Today's stair is drawn at (1203, 400).
  drag(tab, point(203.0, 400.0), point(1203.0, -400.0))
  expect tab.texts(css(".reading")) == ["90°", "80%"]
  expect tab.texts(css(".error")) == ["0 cm"]
  pin_namesakes(tab, ["Pillar"])
  held = placing(tab)
  drag(tab, point(203.0, 400.0), point(1203.0, -400.0))
  expect placing(tab) == held and tab.is_disabled("Turn") and tab.is_disabled("Scale")
}

test "a drag doesn't carry over to another sheet that's taken up in the middle of it" {
  tab = open_tab("/")
  tab.point_at(light_table, 0.0, 0.0)
  tab.pointer_down()
  tab.point_at(light_table, -200.0, 0.0)
  tab.press_in(css("[role=tab][aria-selected=true]"), "right")
  tab.point_at(light_table, -400.0, 0.0)
  tab.pointer_up()
  expect tab.texts(css("h2")) == ["The Principal Floor"]
  expect placing(tab) == "translate(1560.0 700.0) rotate(0.00) scale(1.0000)"
}

test "Alt+Left, which is the browser's Back, doesn't slide the sheet" {
  tab = open_tab("/")
  before = placing(tab)
  tab.press_in(light_table, "alt+left")
  expect placing(tab) == before
}

test "each key that works the table does so only when it isn't part of a shortcut" {
  set_time_limit(120s)
  (stage, keys) = each(("1908", "left right up down"), ("shaft", "right down left up enter"))
  tab = open_tab("/")
  tab.click(css("#tab-{stage}"))
  tab.press_in(light_table, "right")
  for key in keys.words() {
    before = (placing(tab), tab.screen())
    for held in ["alt+", "ctrl+", "meta+", ""] {
      tab.press_in(light_table, held + key)
      expect ((placing(tab), tab.screen()) == before) == (held != "")
    }
  }
}

// This is where the first house's 1908 plan belongs.
const true_placing = "translate(989.3 854.4) rotate(-10.00) scale(1.3158)"

test "a close sheet doesn't snap while it's held, and glides into place when it's let go" {
  set_time_limit(300s)
  tab = open_tab("/?house=1")
  tab.set_frame_rate(10)
  bring_near(tab)
  tab.point_at(light_table, 200.0, 500.0)
  tab.pointer_down()
  tab.point_at(light_table, 200.0, 550.0)
  wait(1s)
  held = placing(tab)
  expect reads(tab, 65) and held == "translate(985.0 800.0) rotate(-10.00) scale(1.3200)"
  tab.pointer_up()
  wait(300ms)
  expect placing(tab) != held and placing(tab) != true_placing
  wait(1s)
  expect reads(tab, 100) and placing(tab) == true_placing

  // A drag that ends more than a meter out is left there.
  drag(tab, point(200.0, 500.0), point(200.0, 350.0))
  wait(1s)
  expect placing(tab) == "translate(989.3 704.4) rotate(-10.00) scale(1.3158)"
}

fn open_with(work: Progress) -> BrowserTab {
  tab = open_tab("/?house=1")
  tab.set_reduced_motion(true)
  store_work(tab, 1, work)
  tab
}

fn open_close() -> BrowserTab {
  var work = Progress {}
  work.on(:edwardian).resting = Pose { shift: point(985.0, 800.0), degrees: -10.0, scale: 1.32 }
  open_with(work)
}

test "a tap doesn't snap a close sheet, nor does a canceled drag, or a tap after that" {
  set_time_limit(120s)
  tab = open_close()
  drag(tab, point(200.0, 500.0), point(200.0, 500.0))
  expect advises(tab, "The walls are close.")
  tab.finger_down(light_table, 200.0, 500.0)
  tab.finger_move(light_table, 200.0, 800.0)
  tab.finger_move(light_table, 200.0, 490.0)
  tab.cancel_touch()
  for fingers in 0..=2 {
    for finger in 1..=fingers {
      tab.finger_down(light_table, 200.0, 300.0 * F64(finger), finger: finger)
    }

    for finger in 1..=fingers { tab.finger_up(finger: finger) }
    expect placing(tab) == "translate(985.0 790.0) rotate(-10.00) scale(1.3200)"
  }

  expect advises(tab, "The walls are close.")
}

test "a pinch snaps a close sheet when its last finger lifts" {
  set_time_limit(120s)
  tab = open_close()
  tab.finger_down(light_table, 0.0, 500.0)
  tab.finger_down(light_table, 1800.0, 500.0, finger: 2)
  tab.finger_move(light_table, 2100.0, 500.0, finger: 2)
  tab.finger_move(light_table, 1820.0, 500.0, finger: 2)
  tab.finger_up(finger: 2)
  expect advises(tab, "The walls are close.")
  tab.finger_up()
  expect placing(tab) == true_placing
}

test "a sheet that's swung about a true pin snaps when it's let go, and a chosen ring stays chosen" {
  set_time_limit(120s)
  tab = open_tab("/?house=1")
  pin_namesakes(tab, ["Well"])
  set_dials(tab, -20, 130)
  tab.click("Stair, 1908")

  // Today's well is drawn at about (1400, 1430), so this turns the sheet by 9°.
  drag(tab, point(400.0, 1430.0), point(412.0, 1274.0))
  wait(1s)
  expect reads(tab, 100) and tab.texts(css(".error, .reading")) == ["0 cm", "-10°", "132%"]
  expect tab.count(css(".target")) == 7
}

test "a sheet snaps to the one beneath, wherever that lies" {
  set_time_limit(120s)
  var work = Progress {}
  sheets = build(1).sheets
  work.on(:edwardian).resting = Pose { shift: point(900.0, 600.0), degrees: 40.0, scale: 0.9 }
  home = work.on(:edwardian).resting.after(sheets[1].survey).after(sheets[2].true_pose())
  work.on(:regency).resting = Pose { ..home, shift: home.shift + point(300.0, 0.0) }
  tab = open_with(work)
  tab.click(css("#tab-1816"))
  drag(tab, point(-200.0, 500.0), point(-450.0, 500.0))
  expect reads(tab, 100) and placing(tab) == transform(home)
}
