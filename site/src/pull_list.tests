import test_tabs { css }
import ./page_helpers { open_bench, pull_bolts }

with test_tabs

test "the record lists every step in order, even a pull that turned nothing" {
  tab = open_bench("pump.gccccc.i1-b1")
  pull_bolts(tab, [4, 4])
  tab.click("8 N·m")
  pull_bolts(tab, [2])
  expect tab.texts(css(".steps li")) == ["saw 1", "brushed 1", "4 at 24", "4 at 24", "2 at 8"]
  expect tab.is_visible("3 clicks")
}
