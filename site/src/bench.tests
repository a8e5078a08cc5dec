// Nothing that's been done on the bench is lost without a word.
import test_tabs { css, wait }
import ./page_helpers { open_bench }

with test_tabs

test "a fresh part asks before it scraps threads that were inspected and brushed" {
  tab = open_bench("pump.cgcccc.i1-i2-b2")
  tab.click("Take a fresh part")
  expect tab.is_visible("Scrap it")
  tab.click("Cancel")
  expect tab.texts(css(".steps li")) == ["saw 1", "saw 2", "brushed 2"]
}

test "a fresh part asks before it scraps a tested cover that the logbook couldn't save" {
  tab = open_bench("pump.cccccc.1x8")
  tab.set_storage_full(true)
  tab.click("Run the leak test")
  wait(3s)
  tab.click("Back to the bench")
  tab.click("Take a fresh part")
  expect tab.is_visible("Scrap it")
}
