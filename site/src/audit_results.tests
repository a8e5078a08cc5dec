import test_tabs { BrowserTab, css, open_tab, wait }
import ./by_hand { gradually, rounded_kn }
import ./audit_by_hand
import ./helpers { any_instruction }
import ./instruction { Instruction }
import ./instruction_text
import ./page_helpers {
  audit_verdict, enter_audit, entered, open_audit, open_bench, open_mixed_axle, test_and_return,
}
import ./parts { Cover }

with test_tabs

fn said_of(tab: BrowserTab, part: Str) -> Text {
  "{tab.texts(css(".{part} .badge"))[0]}: {tab.texts(css(".{part} p")).join(" ")}"
}

test "one circle leaks on a clean gearbox, and on every delivery" {
  tab = open_audit(:gearbox, "Circle", [24])
  expect said_of(tab, "clean")
    == "Leaks: It has no dirty thread. Its weakest spot has 0.0 kN, under bolt 1."
  expect said_of(tab, "worst")
    == "Leaks: It comes with bolt 1 rusty and bolt 2 gritty. "
      + "Its weakest spot has 0.0 kN, between bolts 1 and 2."
}

test "an axle's clean part can seal while all of its deliveries leak" {
  tab = open_mixed_axle()
  expect audit_verdict(tab) == "Not approved: 660 of 660 deliveries leak."
  expect said_of(tab, "clean")
    == "Sealed: It has no dirty thread. Its weakest spot has 12.2 kN, between bolts 9 and 10."
  expect said_of(tab, "worst")
    == "Leaks: It comes with bolt 8 gritty, bolt 9 gritty and bolt 10 rusty. "
      + "Its weakest spot has 5.4 kN, under bolt 3."
  expect offer_on(tab) == "To get it approved, brush the dirty threads first."
  tags = tab.texts(css(".leak-tag"))
  expect tags.size == 24 and [0, 5, 20].map(spot => tags[spot].to_int() else -1) == [273, 425, 165]
}

test "the drawing has each spot's leaks at that spot, and says them in words" {
  tab = open_audit(:pump, "Circle", [11, 14, 27, 27, 27])
  expect audit_verdict(tab) == "Not approved: 4 of 6 deliveries leak."
  expect tab.texts(css(".leak-tag")).join(" ") == "0 1 2 1 0 0 0 0 0 0 0 0"
  expect tab.texts(css(".leak-tag.leaks")) == ["1", "2", "1"]
  expect tab.attribute(css(".leak-tag.leaks", text: "2"), "transform") == "translate(232.1 -134.0)"
  expect tab.attribute(css(".leak-map svg"), "aria-label")
    == "Deliveries that leak: 1 between bolts 1 and 2, 2 under bolt 2 and 1 between bolts 2 and 3"
  expect said_of(tab, "clean").ends_with("13.6 kN, under bolt 2.")
  expect said_of(tab, "worst")
    == "Leaks: It comes with bolt 5 gritty. Its weakest spot has 11.1 kN, under bolt 2."
  tab.click("Brush dirty threads first")
  expect tab.count(css(".leaks")) == 0
  expect tab.attribute(css(".leak-map svg"), "aria-label") == "No delivery leaks anywhere"
}

fn offer_on(tab: BrowserTab) -> Text { tab.texts(css(".remedy p:not(.damage)")).join("") }

test "one press applies the gradual crisscross, and Back brings back what was written" {
  tab = open_audit(:gearbox, "Circle", [24])
  expect offer_on(tab).starts_with("No mix of brushing, the crisscross order and repeats gets it")
  tab.click("Apply the remedy")
  expect entered(tab)
    == "gearbox, brushed: 8 crisscross, 16 crisscross, 24 crisscross, 24 crisscross, 24 crisscross"
  expect audit_verdict(tab) == "Approved: 0 of 56 deliveries leak." and offer_on(tab) == ""
  expect said_of(tab, "clean").ends_with("13.8 kN, between bolts 1 and 2.")
  expect tab.is_focused("The results")
  tab.back()
  expect entered(tab) == "gearbox: 24 circle"
  tab.forward()
  tab.click("Back to the bench")
  expect tab.is_visible("Run the leak test")
}

test "each kind of remedy is said in words, and is approved once it's applied" {
  set_time_limit(2m)
  (cover, order, torques, offered, applied, worst) = each(
    (
      Cover.pump,
      "Circle",
      "11 14 27 27 27",
      "use the crisscross order in every pass.",
      "pump: 11 crisscross, 14 crisscross, 27 crisscross, 27 crisscross, 27 crisscross",
      "bolt 1 gritty. Its weakest spot has 12.5 kN, under bolt 1.",
    ),
    (
      Cover.pump,
      "Crisscross",
      "9 14 27",
      "repeat the last pass twice.",
      "pump: 9 crisscross, 14 crisscross, 27 crisscross, 27 crisscross, 27 crisscross",
      "bolt 1 gritty. Its weakest spot has 12.5 kN, under bolt 1.",
    ),
    (
      Cover.axle,
      "Circle",
      "12 24",
      "brush the dirty threads first, use the crisscross order in every pass and repeat the last pass twice.",
      "axle, brushed: 12 crisscross, 24 crisscross, 24 crisscross, 24 crisscross",
      "bolt 1 rusty, bolt 2 gritty and bolt 3 gritty. Its weakest spot has 13.0 kN, between bolts 1 and 2.",
    ),
  )
  tab = open_audit(cover, order, torques.words().list().filter_map(torque => torque.to_int()))
  expect offer_on(tab) == "To get it approved, {offered}"
  tab.click("Apply the remedy")
  expect entered(tab) == applied and audit_verdict(tab).starts_with("Approved: 0 of ")
  expect said_of(tab, "worst") == "Sealed: It comes with {worst}"
}

test "a remedy can be applied again after it's been edited away" {
  tab = open_audit(:pump, "Crisscross", [9, 14, 27])
  for _ in 0..2 {
    tab.click("Apply the remedy")
    expect tab.count(css(".pass")) == 5 and audit_verdict(tab).starts_with("Approved")
    for number in [5, 4] { tab.click("Remove pass {number}") }
  }
}

fn warnings(tab: BrowserTab) -> List<Text> { tab.texts(css(".results .damage")) }

fn of_this(figure: Str) -> Text {
  "This instruction can damage the gasket, by up to {figure} kN."
}

fn of_the_remedy(figure: Str) -> Text {
  "The changed instruction can damage the gasket, by up to {figure} kN."
}

test "an instruction and its remedy both warn of their damage, even once it's approved" {
  (first, second, repeats, given, changed) =
    each((16, 24, "twice", "8.5", "2.0"), (28, 31, "4 times", "18.5", "7.1"))
  tab = open_audit(:gearbox, "Circle", [first, second])
  expect tab.is_visible("Not approved")
  expect warnings(tab) == [of_this(given), of_the_remedy(changed)]
  expect offer_on(tab)
    == "To get it approved, brush the dirty threads first, use the crisscross order in every pass "
      + "and repeat the last pass {repeats}."
  tab.click("Apply the remedy")
  expect tab.is_visible("Approved") and warnings(tab) == [of_this(changed)]
}

test "damage to a delivery that isn't the worst is warned of, however slight" {
  (torque, figure) = each((28, "0.7"), (26, "0.1"))
  tab = open_audit(:pump, "Crisscross", [8, 16, torque, torque, torque])
  expect tab.is_visible("Approved") and warnings(tab) == [of_this(figure)]
}

test "a remedy that does no damage has no warning, before or after it's applied" {
  tab = open_audit(:gearbox, "Crisscross", gradually)
  expect tab.is_visible("Not approved") and warnings(tab) == [of_this("1.9")]
  expect offer_on(tab) == "To get it approved, brush the dirty threads first."
  tab.click("Apply the remedy")
  expect tab.is_visible("Approved") and not tab.has_text(css(".results"), "damage")
}

test "a typed circle that leaks at one spot is mended by its order, and Back undoes that" {
  tab = open_audit(:gearbox, "8 7 6 5 4 3 2 1", gradually, is_brushed: true)
  expect audit_verdict(tab) == "Not approved: 56 of 56 deliveries leak."
  expect warnings(tab) == [of_this("2.0")]
  expect tab.texts(css(".leak-tag")).join(" ") == "0 0 0 0 0 0 0 0 0 0 0 56 0 0 0 0"
  expect tab.attribute(css(".leak-map svg"), "aria-label")
    == "Deliveries that leak: 56 between bolts 6 and 7"
  for part in ["clean", "worst"] {
    expect said_of(tab, part).ends_with("Its weakest spot has 11.8 kN, between bolts 6 and 7.")
  }

  expect offer_on(tab) == "To get it approved, use the crisscross order in every pass."
  tab.click("Apply the remedy")
  expect audit_verdict(tab) == "Approved: 0 of 56 deliveries leak."
  tab.back()
  for pass in 1..=5 {
    expect tab.value("Bolts of pass {pass}") == "8, 7, 6, 5, 4, 3, 2, 1"
  }
}

test "a brushed delivery's record starts by brushing its dirty bolts" {
  tab = open_audit(:axle, "Crisscross", [12, 24, 24, 24], is_brushed: true)
  tab.click("Debrief the worst delivery")
  expect tab.address().contains(".axle.rggccccccccc.b1-b2-b3-1x12-7x12-")
}

test "auditing leaves the bench and the saved leak tests as they were" {
  tab = open_bench("gearbox.ccgcccrc.")
  test_and_return(tab)
  tab.click("Pull bolt 3")
  (bench, stored) = (tab.screen(), all_that_is_stored(tab))
  enter_audit(tab, :pump, "1, 3, 5 2,4,6", [8, 16, 24, 24], is_brushed: true)
  tab.click("Debrief the worst delivery")
  wait(5s)
  tab.click("Back to the audit")
  tab.press("2")
  tab.click("Back to the bench")
  expect tab.texts(css(".steps li")) == ["3 at 24"] and tab.count(css(".logbook tbody tr")) == 1
  expect tab.screen() == bench and all_that_is_stored(tab) == stored
}

fn all_that_is_stored(tab: BrowserTab) -> List<Text?> {
  tab.stored_keys(:tab).map(key => tab.stored(:tab, key))
    + tab.stored_keys(:local).map(key => tab.stored(:local, key))
}

test "the page's figures are those of an audit that's worked by hand" {
  given = any_instruction(each(Cover.pump, Cover.gearbox), each(0..8))
  report = audit_by_hand.report(given)
  tab = open_tab("/#{instruction_text.write(given)}")
  verdict = if report.is_approved { "Approved" } else { "Not approved" }
  expect audit_verdict(tab).starts_with("{verdict}: {report.leak_count} of ")
  expect tab.texts(css(".leak-tag")) == report.leaks_by_spot.map(count => "{count}")
  for (part, spots) in [("clean", report.clean_spots), ("worst", report.worst_spots)] {
    expect said_of(tab, part).contains("has {rounded_kn(spots.sorted()[0])} kN")
  }
}

fn loss_by_hand(given: Instruction) -> List<Text> {
  loss = audit_by_hand.greatest_loss(given)
  if loss == 0 { [] } else if loss < 100 { ["0.1"] } else { [rounded_kn(loss)] }
}

test "any audit warns of just the damage that's worked by hand, and so does its remedy" {
  set_time_limit(2m)
  given = any_instruction(each(Cover.pump, Cover.gearbox), each(0..12))
  tab = open_tab("/#{instruction_text.write(given)}")
  shown = warnings(tab)
  var wanted = loss_by_hand(given).map(figure => of_this(figure))
  if tab.is_visible("Apply the remedy") {
    tab.click("Apply the remedy")
    changed = instruction_text.read(tab.address().cut('#').1 else "") else panic("it's an audit")
    wanted += loss_by_hand(changed).map(figure => of_the_remedy(figure))
  }

  expect shown == wanted
}

test "on a phone, nothing scrolls sideways and the drawing's text can be read" {
  set_time_limit(2m)
  tab = open_mixed_axle()
  tab.resize(390, 844)
  expect not tab.overflows_horizontally(css("html"))

  // The box around a line of text is up to a fifth over its size.
  figures = tab.bounding_boxes(css(".leak-map text"))
  expect figures.size == 24 + 12 and figures.all(box => box.height.round() >= 12.0)
  expect figures.all(figure => figures.count(other => other.overlaps(figure)) == 1)
  tab.type("Order of pass 2", "Typed")
  tab.paste("Bolts of pass 2", "1 2 {"word".repeat(40)}")
  expect tab.count(css(".mistakes")) == 1 and not tab.overflows_horizontally(css("html"))
}
