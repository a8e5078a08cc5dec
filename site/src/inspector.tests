import test_tabs { BrowserTab, css }
import ./page_helpers { commentary_on, open_bench, pull_bolts }

with test_tabs

fn finding(tab: BrowserTab) -> Text { tab.texts(css(".finding p")).join("") }

test "a dirty thread is found and brushed, and then its bolt turns the full amount" {
  tab = open_bench("pump.cgrccc.")
  tab.click("Inspect the threads")
  expect finding(tab) == "The thread is bright, with a light film of oil."
  expect not tab.is_visible("Brush it")
  tab.click("Next bolt")
  expect finding(tab) == "There's casting sand packed into the thread."
  expect tab.count(css(".dirt.gritty:not(.brushed)")) == 1
  tab.click("Brush it")
  expect tab.count(css(".dirt.brushed")) == 1
  expect finding(tab) == "The thread is bright, with a light film of oil."
  expect tab.is_focused("Next bolt")
  tab.click("Next bolt")
  expect finding(tab) == "The thread is dry and rough with rust."
  tab.click("Done")
  expect tab.is_visible("3 of 6 inspected")
  pull_bolts(tab, [2])
  expect commentary_on(tab) == "Bolt 2 turned 150° and clicked at 24 N·m."
  pull_bolts(tab, [3])
  expect commentary_on(tab) == "Bolt 3 turned 78° and clicked at 24 N·m."
}

test "looking through the bolts never loosens a tight one unasked" {
  tab = open_bench("pump.gccccc.1x24")
  tab.click("Inspect the threads")
  expect finding(tab) == "If you back it out, you'll have to tighten it again."
  for _ in 0..6 { tab.click("Next bolt") }
  expect tab.count(css(".click-tag")) == 1
  tab.click("Back it out")
  expect finding(tab) == "There's casting sand packed into the thread."
  expect tab.count(css(".click-tag")) == 0
  expect tab.stored(:tab, "pump") == "34-3025482923.pump.gccccc.1x24-i2-i3-i4-i5-i6-i1"
}

test "an inspection that's broken off goes on from the first bolt that wasn't seen" {
  tab = open_bench("pump.cccccc.")
  tab.click("Inspect the threads")
  tab.click("Next bolt")
  tab.press("escape")
  tab.click("Inspect the threads")
  expect tab.is_visible("Bolt 3 under the magnifier")
}
