import test_tabs { BrowserTab, css, wait }
import ./by_hand { pump_order }
import ./page_helpers {
  make_passes, open_bench, pull_bolts, run_leak_test, start_leak_test, written_passes,
}

with test_tabs

fn verdict(tab: BrowserTab) -> List<Text> { tab.texts(css(".verdict > *")) }

test "a cover that's tightened gradually and crosswise is sealed" {
  tab = open_bench("pump.cccccc.")
  make_passes(tab, pump_order, [8, 16, 24, 24])
  run_leak_test(tab)
  expect verdict(tab) == [
    "It's sealed",
    "The wrench clicked 24 times, and the gasket held 3.0 bar all the way round.",
  ]
  expect tab.count(css(".leak")) == 0
}

test "bubbles come only from beside the dirty bolt, once the pressure is high enough" {
  tab = open_bench("pump.ccgccc.{written_passes(pump_order, [8, 16, 24, 24, 24, 24])}")
  start_leak_test(tab)
  wait(2s)
  expect tab.is_visible("Pumping up…") and tab.count(css(".leak")) == 0
  wait(1s)

  // Under bolt 3 there's (15,000 + 4 × 9,600 + 15,000) / 6 = 11,400 N, and 12,000 holds 3 bar.
  expect tab.is_visible("The wrench clicked 36 times, but the gasket held only 2.8 bar.")
  expect tab.texts(css(".reading")) == ["3.0 bar"]
  expect tab.attribute(css(".pointer"), "style") == "rotate: 60deg;"
  expect tab.count(css(".leak")) == 3
  expect tab.count(css(`[data-spot="3"], [data-spot="4"], [data-spot="5"]`)) == 3
}

test "a cover that was never tightened leaks everywhere" {
  tab = open_bench("pump.cccccc.")
  run_leak_test(tab)
  expect verdict(tab) == ["It leaks", "The wrench clicked 0 times, and air came through at once."]
  expect tab.count(css(".leak")) == 12
}

test "a test that's broken off starts again from zero, and judges the latest work" {
  tab = open_bench("pump.cccccc.{written_passes(pump_order, [8, 16, 24])}")
  run_leak_test(tab)
  expect verdict(tab)[0] == "It leaks"
  tab.click("Back to the bench")
  pull_bolts(tab, pump_order)
  start_leak_test(tab)
  wait(1s)
  tab.press("escape")
  start_leak_test(tab)
  expect tab.texts(css(".reading")) == ["0.0 bar"]
  wait(3s)
  expect tab.is_visible("It's sealed")
}
