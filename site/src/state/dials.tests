import random
import test_tabs { css, open_tab, wait }
import ../playing { line_up, pin_namesakes, placing }
import ./dialing { is_lined_up, open_first_house, readings, scroll_to_foot, store_lined_up, stroke }

with test_tabs

test "the sliders turn and scale the sheet" {
  tab = open_tab("/")
  tab.type("Turn", "-35")
  tab.type("Scale", "140")
  expect tab.texts(css(".reading")) == ["-35°", "140%"]
  expect placing(tab) == "translate(1560.0 700.0) rotate(-35.00) scale(1.4000)"
}

test "on a phone, a swipe down from either dial scrolls the page, and the sheet stays lined up" {
  set_time_limit(300s)
  tab = open_first_house(390, 750, true)
  line_up(tab)
  for dial in ["Scale", "Turn"] {
    if dial == "Turn" { pin_namesakes(tab, ["Well"]) }
    scroll_to_foot(tab)
    top = tab.bounding_box(dial).y
    stroke(tab, dial, 0.8, [(0.0, 120.0)])
    expect tab.bounding_box(dial).y > top + 60.0
    expect is_lined_up(tab)
    tab.reload()
    expect is_lined_up(tab)
  }
}

test "on a phone, the Scale dial's knob can be dragged to the end of its track" {
  set_time_limit(120s)
  tab = open_first_house(390, 750, true)
  scroll_to_foot(tab)
  stroke(tab, "Scale", 0.26, [(190.0, 0.0)])
  expect readings(tab) == "0° 250%"
  expect placing(tab) == "translate(1560.0 700.0) rotate(0.00) scale(2.5000)"
}

test "a swipe that scrolls the page never moves the sheet, however it starts, bends or ends" {
  set_time_limit(300s)
  (width, has_pin) = each((320, false), (390, true), (740, false))
  var rng = random.new(width)
  tab = open_first_house(width, 500, true)
  store_lined_up(tab)
  if has_pin { pin_namesakes(tab, ["Well"]) }
  before = (placing(tab), tab.stored(:local, "houses"))
  for _ in 0..6 {
    scroll_to_foot(tab)
    tab.scroll_by(css(".dials"), 0.0, -60.0)
    wait(1s)
    (dial, along) = (["Turn", "Scale"][rng.below(2)], rng.float())
    down = [-50.0, 70.0][rng.below(2)]
    wobble = (F64(rng.between(-8, 8)), 0.0)
    swipe = (down * (rng.float() - 0.5), down)
    bend = (F64(rng.between(-60, 60)), down)
    path = [wobble, swipe, bend][rng.below(2)..2 + rng.below(2)]
    top = tab.bounding_box(dial).y
    always(
      () => (placing(tab), tab.stored(:local, "houses")) == before,
      () => stroke(tab, dial, along, path),
    )
    expect tab.bounding_box(dial).y != top and is_lined_up(tab)
  }
}

test "a touch that's interrupted sets nothing, nor does one that starts sideways and veers off" {
  set_time_limit(120s)
  tab = open_first_house(390, 750, true)
  store_lined_up(tab)
  tab.finger_down("Scale", 200.0, 10.0)
  tab.cancel_touch()
  expect is_lined_up(tab)
  stroke(tab, "Turn", 0.8, [(-11.0, 0.0), (-22.0, -50.0)])
  expect is_lined_up(tab)
}

test "two fingers that swipe down from one dial aren't taken for a sideways drag" {
  set_time_limit(120s)
  tab = open_first_house(390, 750, true)
  store_lined_up(tab)
  scroll_to_foot(tab)
  for (finger, x) in each([(1, 200.0), (2, 110.0)], [(2, 110.0), (1, 200.0)]) {
    tab.finger_down("Scale", x, 10.0, finger: finger)
  }

  for (finger, x) in each([(1, 200.0), (2, 110.0)], [(2, 110.0), (1, 200.0)]) {
    tab.finger_move("Scale", x + 2.0, 100.0, finger: finger)
  }

  for finger in [1, 2] { tab.finger_up(finger: finger) }
  expect is_lined_up(tab)
}

test "a touch on a dial doesn't carry over to another sheet that's taken up before it lifts" {
  set_time_limit(120s)
  tab = open_first_house(390, 750, true)
  tab.finger_down("Scale", 200.0, 10.0)
  tab.press_in(css("[role=tab][aria-selected=true]"), "right")
  tab.finger_up()
  expect tab.texts(css("h2")) == ["The Principal Floor"] and readings(tab) == "0° 100%"
}

test "a tap, a sideways drag, a click and the keys all set a dial, even just after a swipe" {
  set_time_limit(300s)
  (dial, at_start, at_end, next_to_start) = each(
    ("Turn", "-180° 132%", "179° 132%", "-179° 132%"),
    ("Scale", "-10° 50%", "-10° 250%", "-10° 51%"),
  )

  tab = open_first_house(390, 750, true)
  for way in ["tap", "shaky tap", "drag", "click", "keys"] {
    store_lined_up(tab)
    scroll_to_foot(tab)
    stroke(tab, dial, 0.8, [(0.0, 60.0)])
    match way {
      "tap" => stroke(tab, dial, 0.01, [])
      "shaky tap" => stroke(tab, dial, 0.01, [(3.0, 5.0)])
      "drag" => {
        // The sheet follows before the finger lifts.
        tab.finger_down(dial, 100.0, 10.0)
        tab.finger_move(dial, 260.0, 30.0)
        expect readings(tab) == at_end
        tab.finger_move(dial, 0.0, 30.0)
        tab.finger_up()
      }
      "click" => {
        tab.point_at(dial, 2.0, 10.0)
        tab.pointer_down()
        tab.pointer_up()
      }
      else => tab.press_in(dial, "home")
    }

    expect readings(tab) == at_start
    tab.press_in(dial, "right")
    expect readings(tab) == next_to_start
  }
}
