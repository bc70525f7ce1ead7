import test_tabs { BrowserTab, css, open_tab }
import ../answers { add_pins, true_pins }
import ../builder/builder { build }
import ../playing { open_house, pin_namesakes, press_keys, saved_text, store_work }
import ../rules/plan { old_eras }
import ../rules/progress { Progress, SheetWork }

with test_tabs

test "starting a sheet again asks first, unless it has no pins" {
  set_time_limit(120s)
  tab = open_tab("/?house=1")
  pin_namesakes(tab, ["Stair", "Pillar", "Well"])
  tab.click("Start this sheet again")
  expect tab.is_visible("Pull 3 pins from the 1908 plan?")
  tab.click("Cancel")
  expect tab.texts(css("#tab-1908 small")) == ["Settled"]
  tab.reload()
  expect tab.texts(css("#tab-1908 small")) == ["Settled"]

  tab.click(css("#tab-1908"))
  tab.click("Start this sheet again")
  tab.click("Start again")
  expect tab.texts(css("#tab-1908 small, .reading")) == ["Loose", "0°", "100%"]
  tab.type("Turn", "40")
  tab.click("Start this sheet again")
  expect tab.count(css("dialog")) == 0 and tab.texts(css(".reading")) == ["0°", "100%"]
}

test "a question about one house's pins changes nothing once Back has opened another" {
  set_time_limit(120s)
  tab = open_tab("/?house=2")
  if each(false, true) { pin_namesakes(tab, ["Well"]) }

  // Leaving a house forgets its steps.
  second_house = tab.screen().replace("[Undo]", "[Undo, disabled]")
  tab.click("Alder Hall")
  tab.click("Wren Court")
  pin_namesakes(tab, ["Stair"])
  tab.click("Start this sheet again")
  expect tab.is_visible("Pull 1 pin from the 1908 plan?")
  tab.back()
  if tab.is_visible("Start again") { tab.click("Start again") }
  expect tab.screen() == second_house
  tab.visit("/?house=1")
  expect tab.texts(css(".ends")) == ["Stair → Stair"]
}

test "no sheet loses its pins without a yes, even if its tab hadn't heard of them" {
  set_time_limit(120s)
  (is_heard, refusal) = (each(true, false), each("Cancel", "escape"))
  puzzle = build(1)
  tab = open_tab("/")
  tab.set_reduced_motion(true)
  var work = Progress {}
  for age, era in old_eras {
    tab.click(css("#tab-{era.year}"))
    add_pins(edit work, puzzle, era, true_pins(puzzle, era)[..4 - age])
    store_work(tab, 1, work, is_heard: is_heard)
    saved = saved_text(1, work)
    tab.click(css("#ring-0"))
    tab.click("Start this sheet again")
    expect tab.stored(:local, "houses") == saved
    pins = ["4 pins", "3 pins", "2 pins", "1 pin"][age]
    expect tab.is_visible("Pull {pins} from the {era.year} plan?")
    if refusal == "escape" {
      tab.press("escape")
    } else {
      tab.click(css("dialog button", text: refusal))
    }

    expect tab.stored(:local, "houses") == saved and tab.count(css("dialog")) == 0
    expect tab.count(css(".target")) == 7  // The pin that was half made still is.
  }

  // A yes is for that sheet alone.
  tab.click("Start this sheet again")
  tab.click("Start again")
  work.on(:jacobean) = SheetWork {}
  expect tab.stored(:local, "houses") == saved_text(1, work)
}

test "playing a house again asks first" {
  set_time_limit(120s)
  tab = open_tab("/")
  pin_namesakes(tab, ["Stair"])
  tab.click(css("#tab-shaft"))
  press_keys(tab, "down down enter")
  tab.click("Play this house again")
  tab.press("escape")
  expect tab.texts(css(".stage small")) == ["One pin", "Loose", "Loose", "Loose", "Sunk"]
  tab.click("Play this house again")
  tab.click("Erase")
  expect tab.texts(css(".stage small")) == ["Loose", "Loose", "Loose", "Loose", "Not sunk"]
}

// Alder Hall has been begun, and Wren Court has been opened from there and solved.
fn open_question_about_wren_court() -> BrowserTab {
  tab = open_tab("/?house=2")
  pin_namesakes(tab, ["Well"])
  open_house(tab, "Wren Court")
  tab.click(css("#tab-shaft"))
  press_keys(tab, "down down enter")
  tab.click("Play this house again")
  expect tab.is_visible("Erase your work on Wren Court?")
  tab
}

fn marks_in_list(tab: BrowserTab, number: Int) -> List<Text> {
  tab.texts(css("nav a[href='?house={number}'] small"))
}

test "erasing one house spares the work on another" {
  set_time_limit(120s)
  tab = open_question_about_wren_court()
  tab.click("Erase")
  tab.reload()
  tab.click(css("#houses"))
  expect marks_in_list(tab, 1) == [] and marks_in_list(tab, 2) == ["begun"]
  tab.click(css("nav a", showing: "Alder Hall"))
  expect tab.texts(css("h2, .ends")) == ["Plan for the Drains", "Well → Well"]
}

test "Back closes the question about a house, and erases neither house" {
  set_time_limit(120s)
  tab = open_question_about_wren_court()
  tab.back()
  expect tab.count(css("dialog")) == 0
  expect tab.texts(css("#houses, .ends")) == ["Alder Hall", "Well → Well"]
  tab.click(css("#houses"))
  expect marks_in_list(tab, 1) == ["sunk"] and marks_in_list(tab, 2) == ["begun"]
}
