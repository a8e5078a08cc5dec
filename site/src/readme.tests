// README.md's examples, press by press, on each pump that the bench can deal.
import test_tabs { BrowserTab, css }
import ./by_hand { gradually, pump_order }
import ./page_helpers {
  advice_on, audit_verdict, make_passes, open_bench, pull_bolts, test_and_debrief,
}

with test_tabs

fn open_pump(gritty: Int) -> BrowserTab {
  open_bench("pump.{"c".repeat(gritty - 1)}g{"c".repeat(6 - gritty)}.")
}

test "README.md's first try leaks, and leads to the coach without a question" {
  tab = open_pump(each(1..=6))
  pull_bolts(tab, [1, 2, 3, 4, 5, 6])
  test_and_debrief(tab)
  expect tab.is_visible("After 6 clicks, the water pump cover leaks")
  expect tab.texts(css(".findings :is(h3, h4)"))
    == ["Why it leaks", "Pinched gasket", "Dirty threads", "Loosened by neighbors"]
  tab.click("Try it with the coach")
  expect advice_on(tab) == "Inspect every thread first. You haven't seen bolt 1."
}

test "README.md's second try is sealed" {
  tab = open_pump(each(1..=6))
  tab.click("Coach")
  tab.click("Inspect the threads")
  for number in 1..=6 {
    if tab.is_visible("Brush it") { tab.click("Brush it") }
    tab.click(if number < 6 { "Next bolt" } else { "Done" })
  }

  make_passes(tab, pump_order, gradually)
  expect advice_on(tab) == "That's every pass. Run the leak test."
  test_and_debrief(tab)
  expect tab.is_visible("After 30 clicks, the water pump cover is sealed")
  expect tab.has_text(css(".debrief"), "Its weakest spot had 14.0 kN, between bolts 1 and 2.")
}

test "README.md's audit is approved once its threads are brushed" {
  tab = open_pump(1)
  tab.click("Audit an instruction")
  tab.type("Torque of pass 1", "8")
  tab.type("Order of pass 1", "Crisscross")
  for i, torque in [16, 24, 24] {
    tab.click("Add a pass")
    tab.type("Torque of pass {i + 2}", "{torque}")
  }

  expect audit_verdict(tab) == "Not approved: 6 of 6 deliveries leak."
  expect tab.is_visible("To get it approved, brush the dirty threads first.")
  tab.click("Apply the remedy")
  expect audit_verdict(tab) == "Approved: 0 of 6 deliveries leak."
}
