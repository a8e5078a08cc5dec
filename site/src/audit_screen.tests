import test_tabs { BrowserTab, css, open_tab }
import ./page_helpers { audit_verdict, entered, open_audit, open_bench }

with test_tabs

const approved_pump = "Approved: 0 of 6 deliveries leak."

fn open_typed_pump() -> BrowserTab {
  open_audit(:pump, "1, 3, 5 2,4,6", [8, 16, 24, 24], is_brushed: true)
}

fn mistakes(tab: BrowserTab, pass: Int) -> Text {
  tab.texts(css(".pass:nth-child({pass}) .mistakes")).join("")
}

test "an audit starts with the bench's cover, no brushing and one circle at 24 N·m" {
  tab = open_bench("gearbox.ccgcccrc.")
  tab.click("8 N·m")
  tab.click("Audit an instruction")
  expect entered(tab) == "gearbox: 24 circle"
  expect audit_verdict(tab) == "Not approved: 56 of 56 deliveries leak."
  tab.click("Add a pass")
  tab.click("Back to the bench")
  tab.click("Water pump 6 bolts")
  tab.click("Audit an instruction")
  expect entered(tab) == "pump: 24 circle"
}

test "any pass can be removed but the only one, and there can't be an eleventh" {
  tab = open_audit(:pump, "Crisscross", [4, 5, 6, 7, 8, 9, 10, 11, 12])
  expect tab.is_enabled("Add a pass")
  tab.click("Add a pass")
  expect tab.is_disabled("Add a pass")
  tab.type("Order of pass 3", "Circle")
  for number in [10, 1, 1, 3, 3, 3, 3] { tab.click("Remove pass {number}") }
  expect entered(tab) == "pump: 6 circle, 7 crisscross, 12 crisscross"
  expect tab.texts(css(".bolts")) == ["1, 2, 3, 4, 5, 6", "1, 4, 2, 5, 3, 6", "1, 4, 2, 5, 3, 6"]
  for _ in 0..2 { tab.click("Remove pass 2") }
  expect entered(tab) == "pump: 6 circle" and tab.is_disabled("Remove pass 1")
}

test "a mistake in an order is shown at its pass, with no results until it's put right" {
  tab = open_typed_pump()
  expect audit_verdict(tab) == approved_pump and tab.value("Bolts of pass 1") == "1, 3, 5 2,4,6"
  tab.type("Bolts of pass 2", "1 3 5 2 4 4 7")
  expect mistakes(tab, 2) == "Bolt 6 is missing. Bolt 4 is repeated. Bolt 7 isn't on this cover."
  expect tab.count(css(".mistakes")) == 1 and tab.count(css(".results")) == 0
  tab.type("Bolts of pass 2", "1 3 5 and 2 4 6")
  expect mistakes(tab, 2) == "“and” isn't a bolt number." and tab.count(css(".results")) == 0
  tab.type("Bolts of pass 2", "1 3 5 2 4 6")
  expect audit_verdict(tab) == approved_pump and tab.count(css(".mistakes")) == 0
}

test "changing the cover keeps the passes, though a typed order may then be short" {
  tab = open_typed_pump()
  tab.type("Cover", "Gearbox, 8 bolts")
  for pass in 1..=4 { expect mistakes(tab, pass) == "Bolts 7 and 8 are missing." }
  expect tab.count(css(".results")) == 0
  tab.type("Cover", "Water pump, 6 bolts")
  expect audit_verdict(tab) == approved_pump
}

test "a torque of 3 or 41 is never audited, and never gets into the address" {
  // On its way to 41, the field holds a valid 4.
  (torque, last_valid) = each(("3", "24"), ("41", "4"))
  tab = open_typed_pump()
  tab.type("Torque of pass 3", torque)
  expect mistakes(tab, 3).starts_with("A torque of {torque} is out of range.")
  expect tab.count(css(".results")) == 0
  tab.reload()
  expect tab.value("Torque of pass 3") == last_valid
}

test "an instruction survives a reload" {
  tab = open_typed_pump()
  tab.type("Order of pass 4", "Crisscross")
  tab.click("Remove pass 2")
  tab.reload()
  expect entered(tab) == "pump, brushed: 8 (1, 3, 5, 2, 4, 6), 24 (1, 3, 5, 2, 4, 6), 24 crisscross"
}

test "the copied link shows the same instruction and results in a new browser" {
  tab = open_typed_pump()
  tab.click("Copy link")
  link = tab.copied() else ""
  expect link.starts_with("http") and link.ends_with(tab.address())
  other = open_tab("/#{link.cut('#').1 else ""}", browser: "phone")
  order = "(1, 3, 5, 2, 4, 6)"
  expect entered(other) == "pump, brushed: 8 {order}, 16 {order}, 24 {order}, 24 {order}"
  expect other.texts(css(".results")) == tab.texts(css(".results"))
  expect other.has_text(css(".clean"), "13.5 kN, between bolts 1 and 2.")
  tab.type("Torque of pass 1", "3")
  expect tab.is_disabled("Copy link")
}

test "the help explains the audit, and what it assumes" {
  tab = open_typed_pump()
  tab.click("How it works")
  expect tab.has_text(
    css(".help"),
    "assumes an exact wrench, and the bench's share of dirty threads",
  )
  expect tab.has_text(css(".help"), "Approval is about leaks alone")
}

test "another audit's link replaces what's in the fields, mistakes and all" {
  other = open_typed_pump()
  tab = open_audit(:gearbox, "Circle", [12, 24])
  tab.type("Torque of pass 1", each("12", "3"))
  tab.visit(other.address())
  expect audit_verdict(tab) == approved_pump and tab.address() == other.address()
  tab.back()
  expect entered(tab) == "gearbox: 12 circle, 24 circle"
}

test "editing adds nothing to the history, so Back goes to the bench" {
  tab = open_typed_pump()
  tab.back()
  expect tab.is_visible("Run the leak test")
}

test "an address that's cut short, changed or without its checksum is refused" {
  tab = open_typed_pump()
  (_, some(whole)) = tab.address().cut('#') else panic("the address has no instruction")
  (_, some(bare)) = whole.cut('.') else panic("the address has no checksum")
  var damaged: List<Text> = [bare, whole.replace("-16_", "-18_")]
  for size in 1..whole.size { damaged.push(whole[..size]) }
  for address in damaged {
    tab.visit("/#{address}")
    expect tab.is_visible("This link's record can't be read") and tab.count(css(".audit")) == 0
  }
}

test "nothing that's pressed at random breaks an audit" {
  set_time_limit(3m)
  open_audit(:pump, "Circle", [9, 14, 27]).run_random_steps(40)
}
