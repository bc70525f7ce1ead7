import test_tabs { BrowserTab, css, open_tab, wait }
import ../builder/builder { build }
import ../playing {
  advises, bring_near, light_table, lined_up_advice, open_close_on_a_pin, pin_namesakes, placing,
  press_keys, reads, saved_text, set_dials, snap_button, store_work, wipe_sheet,
}
import ../rules/pins { Pin }
import ../rules/pose { Pose }
import ../rules/progress { Progress }

with test_tabs

test "the arrows bring a sheet close, the button snaps it, and it can be moved away again" {
  set_time_limit(300s)
  tab = open_tab("/?house=1")
  tab.set_frame_rate(5)
  bring_near(tab)
  expect reads(tab, 61) and not tab.is_visible(snap_button)
  press_keys(tab, "down")
  wait(1s)
  expect reads(tab, 63) and advises(tab, "The walls are close.")
  expect placing(tab) == "translate(985.0 775.0) rotate(-10.00) scale(1.3200)"
  tab.press_in(snap_button, "enter")
  expect tab.is_focused(light_table)
  wait(1s)
  for _ in 0..2 {
    expect reads(tab, 100) and advises(tab, lined_up_advice) and not tab.is_visible(snap_button)
    expect placing(tab) == "translate(989.3 854.4) rotate(-10.00) scale(1.3158)"
    expect tab.is_visible("Light gets through 15 cells")
    expect tab.texts(css("#tab-1908 small")) == ["Loose"]
      and tab.is_enabled("Hint from the archive")
    tab.reload()
  }

  // Four steps are exactly a meter.
  press_keys(tab, "up up up up")
  expect tab.is_visible(snap_button)
  press_keys(tab, "up up")
  wait(1s)
  expect placing(tab) == "translate(989.3 704.4) rotate(-10.00) scale(1.3158)"
}

test "a sheet snaps about a true pin, and not about a false one" {
  set_time_limit(120s)
  tab = open_close_on_a_pin()
  expect reads(tab, 35) and advises(tab, "The walls are close.")
  tab.click(snap_button)
  wait(1s)
  expect tab.texts(css("#tab-1908 small, .error, .reading")) == ["One pin", "0 cm", "-10°", "132%"]
  expect reads(tab, 100)
    and advises(tab, lined_up_advice)
    and tab.texts(css(".ends")) == ["Well → Well"]

  wipe_sheet(tab)
  wait(1s)
  pin_namesakes(tab, ["Sundial"])
  set_dials(tab, -10, 132)
  expect reads(tab, 38) and not tab.is_visible(snap_button)
  expect advises(tab, "One pin is a hinge. Pin a second, and the sheet will turn and scale to fit.")
}

test "a snap goes by what another tab has saved, even if this one hadn't heard" {
  set_time_limit(120s)
  tab = open_close_on_a_pin()

  // The other tab has pulled the well's pin, and pinned the sundial, which is false.
  var work = Progress {}
  work.make(build(1).house, :edwardian, :pin(Pin { above: 5, below: 6 }, Pose {}))
  store_work(tab, 1, work, is_heard: false)
  tab.click(snap_button)
  expect tab.stored(:local, "houses") == saved_text(1, work)
  expect tab.texts(css(".ends")) == ["Sundial → Sundial"]
}

test "a sheet still snaps when the browser can't save" {
  set_time_limit(120s)
  tab = open_tab("/?house=1")
  tab.set_storage_full(true)
  pin_namesakes(tab, ["Well"])
  set_dials(tab, -8, 130)
  tab.click(snap_button)
  expect reads(tab, 100) and tab.texts(css(".ends")) == ["Well → Well"]
}

fn expect_notebook_as_it_began(tab: BrowserTab) {
  expect tab.texts(css(".notebook > :first-child b")) == ["Wren Court needs an elevator."]
  expect tab.texts(css(".wanted"))
    == ["1 sets the place", "2 sets the turn and scale", "3 tests the other two"]
  expect tab.texts(css(".dials small")) == ["Drag the sheet to slide it, or a corner to turn it."]
}

test "the opening words, the empty rows and the tip follow the pins, and come back with Undo" {
  set_time_limit(120s)
  tab = open_tab("/?house=1")
  expect_notebook_as_it_began(tab)
  pin_namesakes(tab, ["Stair"])
  expect not tab.has_text(css(".notebook"), "needs an elevator")
  expect tab.texts(css(".wanted")) == ["2 sets the turn and scale", "3 tests the other two"]
  expect tab.texts(css(".dials small")) == ["Drag the sheet to swing it about its pin."]
  pin_namesakes(tab, ["Well"])
  expect tab.texts(css(".wanted")) == ["3 tests the other two"]
  expect tab.texts(css(".dials small")) == ["The pins now set the turn and the scale."]
  for _ in 0..2 {
    tab.click("Undo")
    wait(1s)
  }

  expect_notebook_as_it_began(tab)
}
