import test_tabs { css, open_tab }
import ../playing { pin_namesakes }

with test_tabs

test "light gets through just the cells that the walls of 2027 and 1908 both miss" {
  set_time_limit(120s)
  tab = open_tab("/")
  pin_namesakes(tab, ["Stair", "Pillar", "Well"])
  expect tab.count(css(".lit")) == 15 and tab.is_visible("Light gets through 15 cells")
  for name in "A2 F2 H2 I2 F4 H4 I4 A5 B5 A6 B6 E6 F6 H6 I6".words() {
    expect tab.count(css(".lit[data-cell={name}]")) == 1
  }

  expect tab.attribute(css(".lit[data-cell=F2]"), "d") == "M1009 209H1191V391H1009Z"
}
