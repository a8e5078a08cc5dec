// Steps and questions that the page tests share.
import test_tabs { BrowserTab, css, open_tab, wait }
import ./by_hand { gradually }
import ./parts { Cover }
import ./record_text

// Opens the page with this record on the bench, so that a test knows which threads are dirty. It's
// muted, since a test that makes a sound has to run in Chromium, which is slow.
pub fn open_bench(record: Str) -> BrowserTab {
  job = record_text.read(record) else panic("the test's record can't be read")
  cover = job.part.cover.name
  tab = open_tab("/")
  tab.store(:tab, "cover", cover)
  tab.store(:tab, cover, record_text.write(job))
  tab.store(:local, "muted", "true")
  tab.reload()
  tab
}

pub fn pull_bolts(tab: BrowserTab, numbers: [Int]) {
  for number in numbers { tab.click("Pull bolt {number}") }
}

// One pass through the bolts at each torque, which has to be one of the wrench's usual settings.
pub fn make_passes(tab: BrowserTab, numbers: [Int], torques: [Int]) {
  for torque in torques {
    tab.click("{torque} N·m")
    pull_bolts(tab, numbers)
  }
}

// The gradual crisscross, pulling whichever bolt the coach points at.
pub fn make_coached_passes(tab: BrowserTab) {
  for torque in gradually {
    tab.click("{torque} N·m")
    for _ in 0..tab.count(css(".bolt")) { tab.click(css(".bolt.next")) }
  }
}

// Pulls bolt 2 of another cover, which is the gearbox if this is the pump, and comes back.
pub fn look_away(tab: BrowserTab, cover: Cover) {
  tab.click(if cover == :pump { "Gearbox 8 bolts" } else { "Water pump 6 bolts" })
  tab.click("Pull bolt 2")
  tab.click("{cover.title} {cover.bolt_count} bolts")
}

pub fn start_leak_test(tab: BrowserTab) { tab.click("Run the leak test") }

// It leaves the verdict showing.
pub fn run_leak_test(tab: BrowserTab) {
  start_leak_test(tab)
  wait(3s)
}

pub fn test_and_return(tab: BrowserTab) {
  run_leak_test(tab)
  tab.click("Back to the bench")
}

pub fn test_and_debrief(tab: BrowserTab) {
  run_leak_test(tab)
  tab.click("See why")
}

pub fn commentary_on(tab: BrowserTab) -> Text { tab.texts(css(".commentary")).join("") }

pub fn advice_on(tab: BrowserTab) -> Text { tab.texts(css(".advice")).join("") }

// The steps for one pass through the bolts at each torque, as they're written in a record.
pub fn written_passes(numbers: [Int], torques: [Int]) -> Text {
  torques.flat_map(torque => numbers.map(number => "{number}x{torque}")).join("-")
}

// Goes to the audit from the bench, and enters one pass at each torque. `order` is "Circle",
// "Crisscross" or bolt numbers.
pub fn enter_audit(
  tab: BrowserTab,
  cover: Cover,
  order: Str,
  torques: [Int],
  is_brushed: Bool = false,
) {
  tab.click("Audit an instruction")
  if is_brushed { tab.click("Brush dirty threads first") }
  if order is "Circle" | "Crisscross" {
    tab.type("Order of pass 1", order)
  } else {
    tab.type("Order of pass 1", "Typed")
    tab.type("Bolts of pass 1", order)
  }

  for i, torque in torques {
    if i > 0 { tab.click("Add a pass") }
    tab.type("Torque of pass {i + 1}", "{torque}")
  }

  // This comes last, since each change audits again, and an axle's audit is the slowest.
  tab.type("Cover", "{cover.title}, {cover.bolt_count} bolts")
}

pub fn open_audit(
  cover: Cover,
  order: Str,
  torques: [Int],
  is_brushed: Bool = false,
) -> BrowserTab {
  tab = open_tab("/")
  enter_audit(tab, cover, order, torques, is_brushed: is_brushed)
  tab
}

// What's in the audit's fields, as in "pump, brushed: 8 circle, 24 crisscross".
pub fn entered(tab: BrowserTab) -> Text {
  passes = List.filled_by(tab.count(css(".pass")), i => {
    choice = tab.value("Order of pass {i + 1}")
    order = if choice == "typed" { "({tab.value("Bolts of pass {i + 1}")})" } else { choice }
    "{tab.value("Torque of pass {i + 1}")} {order}"
  })

  brushing = if tab.is_checked("Brush dirty threads first") { ", brushed" } else { "" }
  "{tab.value("Cover")}{brushing}: {passes.join(", ")}"
}

pub fn audit_verdict(tab: BrowserTab) -> Text {
  tab.texts(css(".results [role=status] > :not(.damage)")).join(": ")
}

// Its clean part seals, and all of its deliveries leak.
pub fn open_mixed_axle() -> BrowserTab {
  tab = open_audit(:pump, "Crisscross", [8, 16, 24, 24])
  tab.type("Order of pass 4", "Circle")
  tab.type("Cover", "Rear axle, 12 bolts")
  tab
}
