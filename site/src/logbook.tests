import json
import test_tabs { BrowserTab, css, open_tab }
import ./by_hand { pump_order }
import ./page_helpers { open_bench, pull_bolts, test_and_return, written_passes }

with test_tabs

fn cells(tab: BrowserTab) -> List<Text> { tab.texts(css(".logbook tbody td")) }

test "each test is logged once, with the newest first, and other tabs see it" {
  tab = open_bench("pump.cccccc.{written_passes(pump_order, [8, 16, 24])}")
  expect tab.count(css(".logbook")) == 0
  test_and_return(tab)
  test_and_return(tab)
  pull_bolts(tab, pump_order)
  test_and_return(tab)
  expect cells(open_tab("/")) == [
    "Water pump", "Sealed", "24", "13.4 kN", "Debrief", "Water pump", "Leaks", "18", "11.0 kN",
    "Debrief",
  ]
}

test "a cover that's been tested is scrapped without a question, and can still be replayed" {
  tab = open_bench("pump.cccccc.1x24")
  test_and_return(tab)
  tab.click("Take a fresh part")
  expect tab.count(css(".click-tag")) == 0
  tab.click("Debrief")
  expect tab.is_visible("After 1 click, the water pump cover leaks")
}

test "the logbook keeps twenty tests, and skips one that it can't read" {
  tab = open_bench("pump.cccccc.")
  earlier = List.filled_by(19, i => "gearbox.cccccccc.1x{i + 4}")
  tab.store(:local, "logbook", json.encode(Saved { records: ["nonsense"] + earlier }))
  test_and_return(tab)
  expect tab.count(css(".logbook a")) == 19
  expect not (tab.stored(:local, "logbook") else "1x22").contains("1x22")
}

test "an entry from before there were envelopes is still its job's only one" {
  tab = open_bench("pump.cccccc.1x24")
  tab.store(:local, "logbook", json.encode(Saved { records: ["pump.cccccc.1x24"] }))
  tab.reload()
  if each(false, true) { test_and_return(tab) }
  tab.click("Take a fresh part")
  expect tab.count(css(".click-tag")) == 0 and tab.count(css(".logbook a")) == 1
  tab.click("Debrief")
  expect tab.is_visible("After 1 click, the water pump cover leaks")
  expect tab.count(css(".alert")) == 0
}
