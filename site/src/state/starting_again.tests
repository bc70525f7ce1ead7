import test_tabs { BrowserTab, css, open_tab }
import ../playing { open_house, pin_namesakes, press_keys }

with test_tabs

// Alder Hall has been begun, and Wren Court has been opened from there and solved.
fn open_question_about_wren_court() -> BrowserTab {
  tab = open_tab("/?house=2")
  pin_namesakes(tab, ["Well"])
  open_house(tab, "Wren Court")
  tab.click(css("#tab-shaft"))
  press_keys(tab, "down down enter")
  tab.click("Play this house again")
  expect tab.is_visible("Erase your work on Wren Court?")
  tab
}

fn marks_in_list(tab: BrowserTab, number: Int) -> List<Text> {
  tab.texts(css("nav a[href='?house={number}'] small"))
}

test "erasing one house spares the work on another" {
  set_time_limit(120s)
  tab = open_question_about_wren_court()
  tab.click("Erase")
  tab.reload()
  tab.click(css("#houses"))
  expect marks_in_list(tab, 1) == [] and marks_in_list(tab, 2) == ["begun"]
  tab.click(css("nav a", showing: "Alder Hall"))
  expect tab.texts(css("h2, .ends")) == ["Plan for the Drains", "Well → Well"]
}

test "Back closes the question about a house, and erases neither house" {
  set_time_limit(120s)
  tab = open_question_about_wren_court()
  tab.back()
  expect tab.count(css("dialog")) == 0
  expect tab.texts(css("#houses, .ends")) == ["Alder Hall", "Well → Well"]
  tab.click(css("#houses"))
  expect marks_in_list(tab, 1) == ["sunk"] and marks_in_list(tab, 2) == ["begun"]
}
