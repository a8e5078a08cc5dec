// What the tab keeps through a reload. bench.tests has what happens when it can't.
import test_tabs { css, open_tab }
import ./envelope
import ./page_helpers { open_bench, pull_bolts }

with test_tabs

test "each cover keeps its own work, through a reload too" {
  tab = open_bench("gearbox.cccccccc.1x24")
  tab.click("Rear axle 12 bolts")
  expect tab.count(css(".bolt")) == 12 and tab.count(css(".click-tag")) == 0
  tab.click("8 N·m")
  pull_bolts(tab, [12])
  tab.click("Water pump 6 bolts")
  tab.click("Rear axle 12 bolts")
  tab.reload()
  expect tab.texts(css(".click-tag")) == ["✓ 8"] and tab.value("Torque") == "8"
  tab.click("Gearbox 8 bolts")
  expect tab.texts(css(".click-tag")) == ["✓ 24"]
}

test "a saved job that's damaged, or is another cover's, gives way to a fresh part" {
  cut_short = envelope.wrap("gearbox.cccccccc.1x24-5x24").replace("-5x24", "")
  tab = open_tab("/")
  tab.store(:tab, "gearbox", each("gearbox.cc.9x99", "pump.cccccc.1x24", cut_short))
  tab.reload()
  expect tab.count(css(".bolt")) == 8 and tab.count(css(".click-tag")) == 0
}

test "a job that was saved before there were envelopes is still on the bench" {
  tab = open_tab("/")
  tab.store(:tab, "gearbox", "gearbox.cccccccc.1x8-5x8")
  tab.reload()
  expect tab.texts(css(".steps li")) == ["1 at 8", "5 at 8"]
}
