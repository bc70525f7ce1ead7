import test_tabs { BoundingBox, BrowserTab, css, open_tab, wait }
import ../playing { align_all, holds, pin_pairs }

with test_tabs

const any_name = css(".ring span")

fn boxes(tab: BrowserTab, target: Str) -> List<BoundingBox> {
  if tab.is_visible(target) { tab.bounding_boxes(target) } else { [] }
}

fn fixtures(tab: BrowserTab) -> List<BoundingBox> {
  boxes(tab, css(".glass .head, .flag, .light-count"))
}

fn expect_names_apart_on_the_glass(tab: BrowserTab) {
  (glass, shown) = (tab.bounding_box(css(".glass")), boxes(tab, any_name))
  for name in shown {
    expect holds(glass, name) and shown.count(other => other.overlaps(name)) == 1
  }
}

test "on a small phone no name hides another, and Tab shows each in turn" {
  tab = open_tab("/?house=30")
  tab.resize(320, 700)
  tab.click(css("#tab-1611"))
  wait(1s)
  expect_names_apart_on_the_glass(tab)
  tab.focus(css("#table"))
  for name in ["Chimney", "Pillar", "Oven", "Trapdoor a", "Trapdoor b", "Yew", "Pond"] {
    tab.press("tab")
    expect tab.is_focused("{name}, 1611") and tab.texts(any_name).has(name)
    expect_names_apart_on_the_glass(tab)
  }
}

test "on a phone, the flag of a settled sheet covers no name" {
  set_time_limit(120s)
  tab = open_tab("/?house=30")
  tab.resize(390, 800)
  align_all(tab, 30, eras: [:edwardian, :regency, :georgian])
  pin_pairs(tab, :jacobean, [("Oven", "Oven"), ("Trapdoor b", "Trapdoor"), ("Yew", "Yew b")])
  expect tab.texts(css(".anchor:has(.flag) > span")) == ["2", "2 cm"]
  expect tab.texts(any_name).has("Oven")
  expect boxes(tab, any_name).all(name => not fixtures(tab).any(other => other.overlaps(name)))
}

test "on a wide screen, the first house shows all seven names" {
  tab = open_tab("/")
  tab.resize(1280, 800)
  expect tab.texts(any_name) == ["Stair", "Pillar", "Well", "Yew", "Dovecote", "Sundial", "Pond"]
}
