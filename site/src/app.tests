// These are about the page as a whole. Any other test is beside the file that it checks.
import test_tabs { css, open_tab }

with test_tabs

test "on a phone, the table and the advice are both in view, and taps make a pin" {
  tab = open_tab("/")
  tab.resize(360, 740)
  expect not tab.overflows_horizontally(css("html"))
  advice = tab.bounding_box(css(".advice"))
  expect advice.y + advice.height < 740.0 and tab.bounding_box(css(".glass")).width > 330.0
  tab.tap("Well, 1908")
  tab.tap("Well, 2027")
  expect tab.texts(css(".ends")) == ["Well → Well"]
}

test "random play never breaks the page, and a sheet with pins always has one flag" {
  set_time_limit(300s)
  tab = open_tab("/?house={each(1, 17, 60)}")
  tab.set_reduced_motion(true)
  always(
    () => tab.count(css(".flag")) == min(tab.count(css(".pin")), 1),
    () => tab.run_random_steps(80),
  )
}
