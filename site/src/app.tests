import test_tabs { css, open_tab }
import ./page_helpers { open_bench }

with test_tabs

test "a damaged link says so, and leads to the bench" {
  tab = open_tab("/#pump.ccgccc.1x24-2x")
  expect tab.is_visible("This link's record can't be read")
  tab.click("Go to the bench")
  expect tab.is_visible("Work order")
}

test "the bench and a debrief fit a phone, with the two replays still side by side" {
  tab = open_bench("axle.cccccccccccc.1x24")
  tab.resize(360, 740)
  tab.click("Coach")
  expect not tab.overflows_horizontally(css("html"))
  expect tab.bounding_box("Pull bolt 1").width >= 44.0
  tab.visit("/#axle.cccccccccccc.1x24")
  expect not tab.overflows_horizontally(css("html"))
  expect tab.bounding_box(css(".yours")).y == tab.bounding_box(css(".model")).y
}

test "nothing that's pressed at random breaks the page" {
  set_time_limit(3m)
  tab = open_bench("gearbox.ccgcccrc.1x8-5x8")
  tab.run_random_steps(60)
  tab.visit("/#pump.ccgccc.1x24-2x40-i1")
  tab.run_random_steps(30)
}
