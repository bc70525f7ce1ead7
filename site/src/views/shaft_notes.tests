import random
import test_tabs { BrowserTab, css, open_tab }
import ../answers { careless_work }
import ../builder/builder { build }
import ../playing { advises, align_all, glowing, press_keys, store_work }
import ../rules/stack { lay, lit_cells }

with test_tabs

test "a screen reader is told which cells glow, right or wrong, in words that aren't seen" {
  set_time_limit(120s)
  tab = open_tab("/?house=1")
  align_all(tab, 1, eras: [:edwardian, :regency, :georgian])
  tab.click(css("#tab-shaft"))
  expect glowing(tab) == ["Glowing: A2, F2, F6"]
  box = tab.bounding_box(css("p", text: "Glowing: A2, F2, F6"))
  expect box.width <= 1.0 and box.height <= 1.0
  tab.click(css("#tab-1611"))
  expect glowing(tab).is_empty()
  align_all(tab, 1, eras: [:jacobean])
  expect glowing(tab) == ["Glowing: A2"]
}

// This reads the drawing, and goes through the grid a row at a time.
fn cells_drawn_lit(tab: BrowserTab) -> List<Text> {
  drawn = List.filled_by(tab.count(css(".lit")), i => {
    tab.attribute(css(".lit:nth-child({i + 1})"), "data-cell") else panic("it names its cell")
  })

  drawn.sorted_by(name => (name[1], name[0]))
}

test "however the sheets lie, the cells that a screen reader is told of are just those that glow" {
  set_time_limit(300s)
  var rng = random.new(4), counts = Set<Int>()
  for number in [1, 26, 53] {
    tab = open_tab("/?house={number}")
    tab.click(css("#tab-shaft"))
    puzzle = build(number)

    // Few stacks let no light through, so many are drawn, and sampled from the darkest up.
    stacks = List
      .filled_by(60, _ => careless_work(edit rng, puzzle))
      .sorted_by(work => lit_cells(puzzle.sheets, lay(puzzle, work).map(layer => layer.pose)).size)
    for i in 0..stacks.size by 10 {
      store_work(tab, number, stacks[i])
      cells = cells_drawn_lit(tab)
      expect glowing(tab) == ["Glowing: {if cells.is_empty() { "none" } else { cells.join(", ") }}"]
      counts.add(min(cells.size, 2))
    }

    tab.close()
  }

  expect counts.has(0) and counts.has(2)
}

test "once the last house is solved, no cells are said to glow, and the link leads to the first" {
  set_time_limit(120s)
  tab = open_tab("/?house=60")
  tab.click(css("#tab-shaft"))
  expect tab.texts(css("#houses")) == ["Quince End"] and glowing(tab).size == 1
  press_keys(tab, "right right right right right down down")
  tab.click("Drill at E3")
  expect advises(tab, "You found it with your first hole, and no hints. Not a stone was harmed.")
  expect glowing(tab).is_empty()
  expect tab.attribute("On to Wren Court", "href") == "?house=1"
}

test "the verdict counts one wrong hole, and the hints of two sheets" {
  set_time_limit(120s)
  tab = open_tab("/?house=1")
  for year in [1908, 1816] {
    tab.click(css("#tab-{year}"))
    tab.click("Hint from the archive")
  }

  tab.click(css("#tab-shaft"))
  press_keys(tab, "right right enter")
  expect tab.texts(css(".strike")) == ["At B1 the drill struck a wall of 2027."]
  press_keys(tab, "left down enter")
  expect advises(tab, "You found it after 1 wrong hole, with 2 hints.")
}
