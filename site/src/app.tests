import test_tabs { css, open_tab }
import ./page_helpers { commentary, open_bench, pull_bolts }

with test_tabs

test "a bolt that has clicked turns again once its neighbor is tight" {
  tab = open_bench("gearbox.cccccccc.")
  pull_bolts(tab, [1])
  expect commentary(tab) == "Bolt 1 turned 150° and clicked at 24 N·m."
  pull_bolts(tab, [1])
  expect commentary(tab) == "Bolt 1 clicked at 24 N·m without turning."
  pull_bolts(tab, [2, 1])
  expect commentary(tab) == "Bolt 1 turned 33° and clicked at 24 N·m."
}

test "each bolt is tagged with the highest setting that it clicked at" {
  tab = open_bench("pump.cccccc.")
  tab.click("8 N·m")
  pull_bolts(tab, [1, 4])
  tab.type("Torque", "19")
  pull_bolts(tab, [4])
  tab.click("16 N·m")
  pull_bolts(tab, [4])
  expect tab.texts(css(".click-tag")) == ["✓ 8", "✓ 19"]
}

test "each cover keeps its own work, through a reload too" {
  tab = open_bench("gearbox.cccccccc.1x24")
  tab.click("Rear axle 12 bolts")
  expect tab.count(css(".bolt")) == 12 and tab.count(css(".click-tag")) == 0
  tab.click("8 N·m")
  pull_bolts(tab, [12])
  tab.click("Water pump 6 bolts")
  tab.click("Rear axle 12 bolts")
  tab.reload()
  expect tab.texts(css(".click-tag")) == ["✓ 8"] and tab.value("Torque") == "8"
  tab.click("Gearbox 8 bolts")
  expect tab.texts(css(".click-tag")) == ["✓ 24"]
}

test "a fresh part asks before it scraps any work" {
  tab = open_bench("gearbox.cccccccc.1x24")
  tab.click("Take a fresh part")
  tab.click("Cancel")
  expect tab.count(css(".click-tag")) == 1
  tab.click("Take a fresh part")
  tab.click("Scrap it")
  tab.reload()
  expect tab.count(css(".click-tag")) == 0
}

test "a saved job that's damaged, or is another cover's, gives way to a fresh part" {
  tab = open_tab("/")
  tab.store(:tab, "gearbox", each("gearbox.cc.9x99", "pump.cccccc.1x24"))
  tab.reload()
  expect tab.count(css(".bolt")) == 8 and tab.count(css(".click-tag")) == 0
}

test "the record lists every step in order, even a pull that turned nothing" {
  tab = open_bench("pump.gccccc.i1-b1")
  pull_bolts(tab, [4, 4])
  tab.click("8 N·m")
  pull_bolts(tab, [2])
  expect tab.texts(css(".steps li")) == ["saw 1", "brushed 1", "4 at 24", "4 at 24", "2 at 8"]
  expect tab.is_visible("3 clicks")
}
