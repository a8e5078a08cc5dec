import test_tabs { BoundingBox, BrowserTab, css, open_tab, wait }
import ./by_hand { axle_order, gearbox_order, gradually, pump_order }
import ./helpers { any_instruction }
import ./instruction
import ./page_helpers { open_bench, pull_bolts, test_and_debrief, written_passes }
import ./parts { Cover }
import ./record_text

with test_tabs

// One pass round the pump at full torque, with grit in bolt 3.
const round_once = "/#pump.ccgccc.1x24-2x24-3x24-4x24-5x24-6x24"

fn counter(tab: BrowserTab) -> Text { tab.texts(css(".counter")).join("") }

test "the replay ends with the very forces that were on the bench" {
  tab = open_bench("gearbox.cgccrccc.")
  tab.click("X-ray")
  pull_bolts(tab, [1, 2, 3, 8, 5, 1])
  tab.click("16 N·m")
  pull_bolts(tab, [7, 6, 4, 2])
  on_the_bench = tab.texts(css(".force"))
  test_and_debrief(tab)
  expect tab.is_visible("After 10 clicks, the gearbox cover leaks")
  wait(8s)
  expect tab.texts(css(".yours .force")) == on_the_bench

  // So does the same address on another device.
  other = open_tab(tab.address(), browser: "phone")
  other.type("Step", "10")
  expect other.texts(css(".yours .force")) == on_the_bench
  tab.click("Back to the bench")
  expect tab.texts(css(".force")) == on_the_bench and not tab.is_visible("It leaks")
}

test "both sides show the same step, and the shorter waits for the other" {
  tab = open_tab(round_once)
  tab.type("Step", "2")
  expect tab.texts(css(".yours .figure")) == ["12.0", "15.0", "0.0", "0.0", "0.0", "0.0"]
  expect tab.texts(css(".model .figure")) == ["5.0", "0.0", "0.0", "5.0", "0.0", "0.0"]
  expect tab.texts(css(".badge")) == ["Tightening", "Tightening"]
  expect tab.texts(css(".caption")) == [
    "Click 2: bolt 2 at 24 N·m gains 15.0 kN, and takes 3.0 kN from its neighbors.",
    "Click 2: bolt 4 at 8 N·m gains 5.0 kN.",
  ]
  expect tab.attribute(css(".model .trail"), "d") == "M 0.0 -76.0 L 0.0 76.0"
  tab.type("Step", "7")
  expect tab.texts(css(".yours .figure")) == ["8.0", "11.8", "6.0", "11.4", "12.0", "15.0"]
  expect tab.texts(css(".badge")) == ["Leaks", "Tightening"]
  expect tab.count(css(".yours .change")) == 0
  tab.type("Step", "30")
  expect tab.texts(css(".badge")) == ["Leaks", "Sealed"]
  expect tab.count(css(".model .spot.holds")) == 12
}

test "a bar is split into what clamps, what the neighbors took and what the thread absorbed" {
  tab = open_tab(round_once)
  tab.type("Step", "6")
  widths = ["actual", "relaxed", "absorbed"].map(part => {
    tab.attribute(css(".yours li:nth-child(3) .{part}"), "style") else ""
  })

  expect widths == ["width: 40%;", "width: 24%;", "width: 36%;"]
}

test "the replay plays by itself, pauses, steps and stops at both ends" {
  tab = open_tab(round_once)
  wait(1500ms)
  expect counter(tab) == "Step 2 of 30"
  tab.click("Pause")
  wait(5s)
  for _ in 0..3 { tab.click("Step back") }
  expect counter(tab) == "Step 0 of 30"
  tab.click("Fast")
  tab.click("Play")
  wait(7s)
  tab.click("Step forward")
  expect counter(tab) == "Step 30 of 30"
  tab.click("Replay")
  wait(250ms)
  expect counter(tab) == "Step 1 of 30"
}

test "another record in the address starts its own replay" {
  tab = open_tab("/#axle.cccccccccccc.")
  tab.type("Step", "60")
  tab.visit(round_once)
  expect counter(tab) == "Step 0 of 30"
}

test "a sealed cover's link doesn't open as a leak when its last pass is cut off" {
  tab = open_bench("pump.cccccc.{written_passes(pump_order, [8, 16, 24, 24])}")
  test_and_debrief(tab)
  tab.click("Copy link")
  (_, some(record)) = (tab.copied() else "").cut('#') else panic("the link has no record")
  other = open_tab("/#{record}", browser: "phone")
  expect other.is_visible("After 24 clicks, the water pump cover is sealed")
  expect other.count(css(".alert")) == 0
  last_pass = "-{written_passes(pump_order, [24])}"
  cut = record.strip_suffix(last_pass) else panic("the last pass is missing")
  other.visit("/#{cut}")
  expect other.is_visible("This link's record can't be read") and other.count(css(".debrief")) == 0
}

test "an older link still opens, with a warning that it may have been cut short" {
  tab = open_tab("/#pump.cccccc.{written_passes(pump_order, [8, 16, 24])}")
  expect tab.is_visible("After 18 clicks, the water pump cover leaks")
  expect tab.has_text(css(".alert"), "no telling whether it's been cut short or changed")
}

test "the chart follows the weakest bolt, or another that's chosen" {
  tab = open_tab(round_once)
  tab.type("Step", "4")

  // A step is 18.2 units across, and a kilonewton is 6 up from 98. Bolt 3 has 9.6 kN and then 6.6.
  expect tab.attribute(css(".yours .followed"), "d")
    == "M 44.0 98.0 L 62.2 98.0 L 80.4 98.0 L 98.6 40.4 L 116.8 58.4"
  tab.type("The amber line follows", "bolt 1")
  expect tab.attribute(css(".model .followed"), "d")
    == "M 44.0 98.0 L 62.2 68.0 L 80.4 68.0 L 98.6 74.0 L 116.8 75.2"
}

test "the debrief names the causes, and gives this cover's sequence" {
  tab = open_tab(round_once)
  expect tab.texts(css(".findings h3")) == ["Why it leaks"]
  expect tab.texts(css(".findings h4"))
    == ["Pinched gasket", "Dirty threads", "Loosened by neighbors"]
  expect tab.texts(css(".order")) == ["1 → 4 → 2 → 5 → 3 → 6"]
}

fn findings_on(tab: BrowserTab) -> List<Text> { tab.texts(css(".findings :is(h3, h4, .detail)")) }

test "too much torque isn't blamed for a leak at a bolt that had too little force" {
  tab = open_tab("/#pump.rccccc.{written_passes(pump_order, gradually).replace("1x24", "1x30")}")
  expect findings_on(tab) == [
    "Why it leaks",
    "Dirty threads",
    "The wrench clicked as usual at bolt 1, but friction absorbed 9.0 kN of the clamping force.",
    "Also not by the book",
    "Too much torque",
    "The wrench was set above 24 N·m at bolt 1.",
  ]
}

test "a pinch across the cover isn't blamed for a leak" {
  tab = open_tab("/#gearbox.ccccrccc.2x8-1x8-{written_passes(gearbox_order, gradually)}")
  expect findings_on(tab) == [
    "Why it leaks",
    "Dirty threads",
    "The wrench clicked as usual at bolt 5, but friction absorbed 7.2 kN of the clamping force.",
    "Also not by the book",
    "Pinched gasket",
    "The cover tipped and squeezed the gasket thin at bolts 1 and 2. "
      + "That took up to 0.3 kN from the seal for good.",
  ]
}

test "a fault can be under both headings, each time with its own bolts" {
  steps = written_passes(gearbox_order, gradually).replace("1x24", "1x23").replace("5x24", "5x16")
  tab = open_tab("/#gearbox.cccccccc.{steps}")
  expect findings_on(tab) == [
    "Why it leaks",
    "Too little torque",
    "The wrench stopped short of 24 N·m in the last tightening of bolt 5.",
    "Also not by the book",
    "Too little torque",
    "The wrench stopped short of 24 N·m in the last tightening of bolt 1.",
  ]
}

test "too much torque is blamed where it crushed the gasket, and an empty heading is left out" {
  tab = open_tab("/#gearbox.cccccccc.{written_passes(gearbox_order, gradually)}-1x32")
  expect findings_on(tab) == [
    "Why it leaks",
    "Crushed gasket",
    "Over 18.0 kN flattened the gasket at bolt 1. That took 8.0 kN from the seal for good.",
    "Too much torque",
    "The wrench was set above 24 N·m at bolt 1.",
  ]
}

test "touching up a finished cover that has three bolts out pinches the gasket for good" {
  tab = open_bench("pump.cccccc.{written_passes(pump_order, gradually)}-i3-i4-i5")
  pull_bolts(tab, [1])
  test_and_debrief(tab)
  expect tab.is_visible("After 31 clicks, the water pump cover leaks")
  expect tab.has_text(css(".debrief"), "Its weakest spot had 0.0 kN, between bolts 3 and 4.")
  expect findings_on(tab) == [
    "Why it leaks",
    "Left loose",
    "Nothing was clamping at bolts 3, 4 and 5.",
    "Pinched gasket",
    "The cover tipped and squeezed the gasket thin at bolts 1, 2 and 6. "
      + "That took up to 13.8 kN from the seal for good.",
  ]
}

test "an unbrushed crisscross leaks, beside the same part that's been brushed and sealed" {
  tab = open_bench("axle.cgccccrccccg.{written_passes(axle_order, gradually)}")
  test_and_debrief(tab)
  expect tab.is_visible("After 60 clicks, the rear axle cover leaks")
  expect tab.has_text(css(".debrief"), "Its weakest spot had 9.3 kN, under bolt 7.")
  expect findings_on(tab) == [
    "Why it leaks",
    "Dirty threads",
    "The wrench clicked as usual at bolts 2, 7 and 12, "
      + "but friction absorbed up to 7.2 kN of the clamping force.",
  ]
  tab.type("Step", "60")
  yours = tab.texts(css(".yours .figure"))
  expect [2, 7, 12].map(number => yours[number - 1]) == ["9.1", "6.6", "9.6"]
  expect tab.texts(css(".badge")) == ["Leaks", "Sealed"]
  expect tab.texts(css(".model .figure")).chunks(3).map(three => three.join(" "))
    == List<Text>.filled(4, "13.7 14.4 15.0")
}

test "the opening says where the weakest spot is, and takes the first of a tie" {
  pump = written_passes(pump_order, gradually)
  gearbox = written_passes(gearbox_order, gradually)
  (record, verdict, weakest) = each(
    (
      "pump.cccccc.{written_passes([1, 2, 3, 4, 5, 6], gradually)}",
      "is sealed",
      "13.5 kN, between bolts 1 and 2",
    ),
    ("pump.rccccc.{pump.replace("1x24", "1x30")}", "leaks", "11.2 kN, under bolt 1"),
    ("gearbox.ccccrccc.2x8-1x8-{gearbox}", "leaks", "9.7 kN, under bolt 5"),
    (
      "gearbox.cccccccc.{gearbox.replace("1x24", "1x23").replace("5x24", "5x16")}",
      "leaks",
      "11.2 kN, under bolt 5",
    ),
    ("gearbox.cccccccc.{gearbox}-1x32", "leaks", "9.8 kN, under bolt 1"),
    ("gearbox.cccccccc.{gearbox}-i8-i1", "leaks", "0.0 kN, between bolts 8 and 1"),
    ("axle.cccccccccccc.", "leaks", "0.0 kN, under bolt 1"),
    ("gearbox.cccccccc.1x8", "leaks", "0.0 kN, between bolts 2 and 3"),
  )
  tab = open_tab("/#{record}")
  expect tab.has_text(css(".debrief h2"), "cover {verdict}")
  expect tab.has_text(css(".debrief hgroup p"), "Its weakest spot had {weakest}. Beside")
}

test "a sealed cover is praised only if nothing was wrong with it" {
  tab = open_tab("/#pump.cccccc.{written_passes(pump_order, gradually)}")
  expect tab.is_visible("After 30 clicks, the water pump cover is sealed")
  expect tab.has_text(
    css(".debrief"),
    "needs 12.0 kN all the way round. Its weakest spot had 14.0 kN, between bolts 1 and 2.",
  )
  expect tab.texts(css(".findings h3")) == ["Why it's sealed"]
  tab.visit("/#pump.cccccc.{written_passes([1, 2, 3, 4, 5, 6], gradually)}")
  expect tab.texts(css(".findings :is(h3, h4)"))
    == ["It held, but not by the book", "Pinched gasket"]
}

test "a seal with faults held, but not by the book, even if it's stronger than the book's" {
  tab = open_tab("/#gearbox.cccccccc.{written_passes(gearbox_order, [8, 16, 26, 26, 26])}")
  expect tab.has_text(css(".debrief"), "Its weakest spot had 14.9 kN")
  expect findings_on(tab)[..2] == ["It held, but not by the book", "Too much torque"]
  tab.visit("/#gearbox.cccccccc.{written_passes(gearbox_order, [8, 16, 24, 24])}")
  expect findings_on(tab)[..2] == ["It held, but not by the book", "Loosened by neighbors"]
  expect findings_on(tab)[2].starts_with("After the click, bolts 1 and 5 lost")
  tab.visit("/#gearbox.cccccccc.{written_passes(gearbox_order, gradually)}")
  expect findings_on(tab) == ["Why it's sealed"]
}

test "any debrief's heading says only whether it held, and whether it has faults" {
  (cover, seed) = (each(Cover.pump, Cover.gearbox, Cover.axle), each(0..10))
  given = if seed == 0 { instruction.by_the_book(cover) } else { any_instruction(cover, seed) }
  job = given.carry_out(parts.delivered(cover, seed))
  tab = open_tab("/#{record_text.write(job)}")
  heading = tab.texts(css(".findings h3"))[0]
  if not by_hand.work_out(job.part, job.steps).seals() {
    expect heading == "Why it leaks"
  } else if tab.count(css(".findings li")) > 0 {
    expect heading == "It held, but not by the book"
  } else {
    expect heading == "Why it's sealed"
  }
}

test "the copied link holds the whole record" {
  tab = open_tab(round_once)
  tab.click("Copy link")
  expect (tab.copied() else "").starts_with("http") and (tab.copied() else "").ends_with(round_once)
}

test "both sides' bars are to the same scale, even if one was tightened far harder" {
  tab = open_tab("/#pump.cccccc.1x40")
  tab.type("Step", "1")
  widths = ["yours", "model"].map(side => {
    tab.attribute(css(".{side} li:first-child .actual"), "style") else ""
  })

  expect widths == ["width: 100%;", "width: 20%;"]
}

test "a thread that's been brushed isn't drawn dirty, at either end of a replay" {
  tab = open_tab("/#pump.gcrccc.2x8-i1-b1")
  expect tab.count(css(".yours .dial.dirty")) == 2 and tab.count(css(".model .dial.dirty")) == 0
  tab.type("Step", "30")
  expect tab.count(css(".yours .dial.dirty")) == 1
}

// The box around a line of text is a whole number of pixels high, and up to a fifth over its size.
fn is_legible(box: BoundingBox) -> Bool { box.height.round() >= 12.0 }

// Bolts 4 and 10 are at the ring's sides, where a long figure has the least room.
fn open_axle_on_a_phone() -> BrowserTab {
  tab = open_tab("/#axle.cccccccccccc.1x24-10x40-4x40-3x24")
  tab.resize(390, 844)
  tab
}

test "on a phone, both rings are in view with their bolt numbers, and their text can be read" {
  tab = open_axle_on_a_phone()
  for step in 1..=4 {
    tab.type("Step", "{step}")
    for side in [".yours", ".model"] {
      expect tab.texts(css("{side} .position")) == List.filled_by(12, i => "{i + 1}")
      expect tab.count(css("{side} .change")) > 0
      figures = tab.bounding_boxes(css("{side} > svg[aria-hidden] text"))
      expect figures.all(is_legible)
      expect figures.all(figure => figures.count(other => other.overlaps(figure)) == 1)
    }
  }

  expect tab.bounding_box(css(".yours")).y == tab.bounding_box(css(".model")).y
  expect not tab.overflows_horizontally(css("html"))
}

test "on a phone, both charts are tall enough to follow, and show their scale" {
  tab = open_axle_on_a_phone()
  tab.type("Step", "2")
  expect tab.texts(css(".sides svg[role=img] text")) == ["0 kN", "15 kN", "0 kN", "15 kN"]
  expect tab.bounding_boxes(css(".sides svg[role=img] text")).all(is_legible)
  expect tab.bounding_boxes(css(".sides svg[role=img]")).all(chart => chart.height >= 80.0)

  // The scale goes up to 25 kN, so a kilonewton is 2.96 up from 82. Bolt 1 gets 15 kN.
  tab.type("The amber line follows", "bolt 1")
  expect tab.attribute(css(".yours .followed"), "d") == "M 44.0 82.0 L 46.2 37.6 L 48.4 37.6"
}

test "the dials' figures go only from the debrief, and only while the window is narrow" {
  tab = open_axle_on_a_phone()
  expect tab.count(css(".force")) == 0 and tab.texts(css(".figure")).size == 24
  tab.resize(1280, 800)
  expect tab.texts(css(".force")).size == 24
  tab.resize(390, 844)
  tab.click("Back to the bench")
  tab.click("X-ray")
  expect tab.texts(css(".force")).size == 8
}
