import test_tabs { css, open_tab, wait }
import ./envelope
import ./page_helpers { commentary, open_bench, pull_bolts, start_leak_test }

with test_tabs

test "a bolt that has clicked turns again once its neighbor is tight" {
  tab = open_bench("gearbox.cccccccc.")
  pull_bolts(tab, [1])
  expect commentary(tab) == "Bolt 1 turned 150° and clicked at 24 N·m."
  pull_bolts(tab, [1])
  expect commentary(tab) == "Bolt 1 clicked at 24 N·m without turning."
  pull_bolts(tab, [2, 1])
  expect commentary(tab) == "Bolt 1 turned 33° and clicked at 24 N·m."
}

test "each bolt is tagged with the highest setting that it clicked at" {
  tab = open_bench("pump.cccccc.")
  tab.click("8 N·m")
  pull_bolts(tab, [1, 4])
  tab.type("Torque", "19")
  pull_bolts(tab, [4])
  tab.click("16 N·m")
  pull_bolts(tab, [4])
  expect tab.texts(css(".click-tag")) == ["✓ 8", "✓ 19"]
}

test "each cover keeps its own work, through a reload too" {
  tab = open_bench("gearbox.cccccccc.1x24")
  tab.click("Rear axle 12 bolts")
  expect tab.count(css(".bolt")) == 12 and tab.count(css(".click-tag")) == 0
  tab.click("8 N·m")
  pull_bolts(tab, [12])
  tab.click("Water pump 6 bolts")
  tab.click("Rear axle 12 bolts")
  tab.reload()
  expect tab.texts(css(".click-tag")) == ["✓ 8"] and tab.value("Torque") == "8"
  tab.click("Gearbox 8 bolts")
  expect tab.texts(css(".click-tag")) == ["✓ 24"]
}

test "a fresh part asks before it scraps any work" {
  tab = open_bench("gearbox.cccccccc.1x24")
  tab.click("Take a fresh part")
  tab.click("Cancel")
  expect tab.count(css(".click-tag")) == 1
  tab.click("Take a fresh part")
  tab.click("Scrap it")
  tab.reload()
  expect tab.count(css(".click-tag")) == 0
}

test "a saved job that's damaged, or is another cover's, gives way to a fresh part" {
  cut_short = envelope.wrap("gearbox.cccccccc.1x24-5x24").replace("-5x24", "")
  tab = open_tab("/")
  tab.store(:tab, "gearbox", each("gearbox.cc.9x99", "pump.cccccc.1x24", cut_short))
  tab.reload()
  expect tab.count(css(".bolt")) == 8 and tab.count(css(".click-tag")) == 0
}

test "a job that was saved before there were envelopes is still on the bench" {
  tab = open_tab("/")
  tab.store(:tab, "gearbox", "gearbox.cccccccc.1x8-5x8")
  tab.reload()
  expect tab.texts(css(".steps li")) == ["1 at 8", "5 at 8"]
}

test "the record lists every step in order, even a pull that turned nothing" {
  tab = open_bench("pump.gccccc.i1-b1")
  pull_bolts(tab, [4, 4])
  tab.click("8 N·m")
  pull_bolts(tab, [2])
  expect tab.texts(css(".steps li")) == ["saw 1", "brushed 1", "4 at 24", "4 at 24", "2 at 8"]
  expect tab.is_visible("3 clicks")
}

test "the keys set the wrench and pull the bolts that the cover has" {
  tab = open_bench("axle.cccccccccccc.")
  for key in ["a", "1", "s", "0", ".", "q", "d", ",", "w", "x"] { tab.press(key) }
  expect tab.texts(css(".steps li")) == ["1 at 8", "10 at 16", "11 at 17", "12 at 23"]
  expect tab.is_checked("X-ray")
  tab.click("Water pump 6 bolts")
  tab.press("7")
  expect tab.is_visible("0 clicks")
}

test "the wrench can't be set past either end of its scale" {
  tab = open_bench("pump.cccccc.")
  for (end, key) in [("4", ","), ("40", ".")] {
    tab.type("Torque", end)
    tab.press(key)
    expect tab.value("Torque") == end
  }
}

test "no key pulls a bolt during a leak test or a debrief" {
  tab = open_bench("pump.cccccc.1x8")
  start_leak_test(tab)
  tab.press("2")
  wait(3s)
  tab.press("2")
  tab.click("See why")
  tab.press("2")
  tab.back()
  expect tab.texts(css(".steps li")) == ["1 at 8"]
}

test "the help gives the model's own figures, and leads to a typical failure" {
  tab = open_tab("/")
  tab.click("How it works")
  expect tab.has_text(css(".help"), "15.0 kN, a gritty one with 9.6 kN and a rusty one with 7.8 kN")
  tab.click("Watch a typical cover fail")
  expect tab.is_visible("After 8 clicks, the gearbox cover leaks") and tab.count(css(".help")) == 0
  expect tab.count(css(".alert")) == 0
}

test "a pull works with the sound on, and muting is remembered" {
  tab = open_tab("/")
  pull_bolts(tab, [1])
  expect tab.is_visible("1 click") and tab.attribute("Mute", "aria-pressed") == "false"
  tab.click("Mute")
  tab.reload()
  expect tab.attribute("Mute", "aria-pressed") == "true"
}

test "both screens fit a phone, with the two replays still side by side" {
  tab = open_bench("axle.cccccccccccc.1x24")
  tab.resize(360, 740)
  tab.click("Coach")
  expect not tab.overflows_horizontally(css("html"))
  expect tab.bounding_box("Pull bolt 1").width >= 44.0
  tab.visit("/#axle.cccccccccccc.1x24")
  expect not tab.overflows_horizontally(css("html"))
  expect tab.bounding_box(css(".yours")).y == tab.bounding_box(css(".model")).y
}

test "nothing that's pressed at random breaks the page" {
  set_time_limit(3m)
  tab = open_bench("gearbox.ccgcccrc.1x8-5x8")
  tab.run_random_steps(60)
  tab.visit("/#pump.ccgccc.1x24-2x40-i1")
  tab.run_random_steps(30)
}

test "a key that's held down pulls its bolt once" {
  tab = open_bench("pump.cccccc.")
  tab.key_down("1")
  tab.key_repeat("1")
  tab.key_up("1")
  expect tab.is_visible("1 click")
}

test "the X-ray doesn't flash on and off while its key is held down" {
  tab = open_bench("pump.cccccc.")
  tab.key_down("x")
  tab.key_repeat("x")
  expect tab.is_checked("X-ray")
}

test "holding any key does what one press does, unless it's one that winds the wrench" {
  every_key = "abcdefghijklmnopqrstuvwxyz0123456789,."
  at = each(0..every_key.size)
  name = every_key[at..=at]
  tab = open_bench("axle.cccccccccccc.")
  tab.key_down(name)
  pressed_once = tab.screen()
  tab.key_repeat(name)
  expect (tab.screen() != pressed_once) == (name == "," or name == ".")
}
