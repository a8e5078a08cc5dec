// Fitting a new gasket, as the learner sees it.
import test_tabs { BrowserTab, css }
import ./by_hand { gearbox_order, gradually, pump_order }
import ./assembly { Assembly }
import ./page_helpers {
  advice_on, commentary_on, make_coached_passes, make_passes, open_bench, pull_bolts,
  test_and_debrief, test_and_return,
}
import ./parts { Cover }
import ./record_text
import ./seal

with test_tabs

const fit = "Fit a new gasket"

// The page rounds its forces, so the newtons come from the record that it has saved.
fn saved_job(tab: BrowserTab, cover: Cover) -> Assembly {
  record_text.read(tab.stored(:tab, cover.name) else "") else panic("the job wasn't saved")
}

// A gearbox with bolt 2 gritty and bolt 5 rusty, pulled once round at 24 N·m and tested.
fn open_spoiled_gearbox() -> BrowserTab {
  tab = open_bench("gearbox.cgccrccc.")
  pull_bolts(tab, [1, 2, 3, 4, 5, 6, 7, 8])
  test_and_return(tab)
  tab
}

test "a new gasket has no clicks, tags, force or damage, and inspects no thread" {
  tab = open_spoiled_gearbox()
  expect tab.count(css(".click-tag")) == 8
  tab.click("X-ray")
  expect tab.count(css(".scar")) > 0
  tab.click(fit)
  expect tab.is_visible("0 clicks") and tab.is_visible("0 of 8 inspected")
  expect tab.texts(css(".force")) == List<Text>.filled(8, "0.0")
  expect tab.count(css(".scar")) == 0 and tab.count(css(".change")) == 0
  expect commentary_on(tab) == "Press a bolt to pull it until the wrench clicks."
  expect tab.is_disabled(fit)
  tab.click("X-ray")
  expect tab.count(css(".click-tag")) == 0
}

test "the dirt is in the same holes under a new gasket" {
  number = each(1..=8)
  tab = open_spoiled_gearbox()
  tab.click(fit)
  tab.click("X-ray")
  tab.click("8 N·m")
  pull_bolts(tab, [number])
  (force, shown) = match number {
    2 => (3200, "3.2")
    5 => (2600, "2.6")
    else => (5000, "5.0")
  }

  expect saved_job(tab, :gearbox).joint.bolts[number - 1].force == force
  expect tab.texts(css(".force"))[number - 1] == shown
}

test "a second try is tested on its own pulls, and the first is still in the logbook" {
  tab = open_spoiled_gearbox()
  tab.click(fit)
  make_passes(tab, gearbox_order, gradually)
  test_and_return(tab)
  expect seal.weakest_force(saved_job(tab, :gearbox).joint) == 9764
  expect tab.texts(css(".logbook tbody td"))
    == ["Gearbox", "Leaks", "40", "9.7 kN", "Debrief", "Gearbox", "Leaks", "8", "0.0 kN", "Debrief"]
  tab.click(css(".logbook tbody tr:nth-child(1) a"))
  expect tab.is_visible("After 40 clicks, the gearbox cover leaks")
  expect tab.has_text(css(".debrief"), "Its weakest spot had 9.7 kN, under bolt 5.")
  expect tab.texts(css(".findings h4")) == ["Dirty threads"]
  expect tab.has_text(css(".findings .detail"), "at bolts 2 and 5,")
  tab.click("Back to the bench")
  tab.click(css(".logbook tbody tr:nth-child(2) a"))
  expect tab.is_visible("After 8 clicks, the gearbox cover leaks")
  expect tab.has_text(css(".debrief"), "Its weakest spot had 0.0 kN, under bolt 1.")
}

test "the coach calls for a new gasket, and then leads the same part to a seal" {
  tab = open_spoiled_gearbox()
  tab.click("Coach")
  expect advice_on(tab)
    == "This gasket is damaged, and the crisscross won't seal it. Fit a new gasket."
  tab.click(fit)
  expect advice_on(tab) == "Inspect every thread first. You haven't seen bolt 1."
  for _ in 0..8 {
    tab.click("Inspect the threads")
    if advice_on(tab).ends_with("and brush it.") { tab.click("Brush it") }
    tab.click("Done")
  }

  make_coached_passes(tab)
  expect advice_on(tab) == "That's every pass. Run the leak test."
  test_and_return(tab)
  tab.click(css(".logbook tbody tr:nth-child(1) a"))
  expect tab.is_visible("After 40 clicks, the gearbox cover is sealed")
  expect tab.has_text(css(".debrief"), "Its weakest spot had 13.8 kN, between bolts 1 and 2.")
  expect seal.weakest_force(saved_job(tab, :gearbox).joint) == 13_866
}

test "a new gasket leaves the wrench, the X-ray and the other covers as they were" {
  tab = open_bench("pump.ccgccc.")
  tab.click("Gearbox 8 bolts")
  pull_bolts(tab, [1, 5, 3])
  tab.click("Water pump 6 bolts")
  tab.click("X-ray")
  tab.type("Torque", "40")
  pull_bolts(tab, [1])
  test_and_return(tab)
  (axle, logged) = (saved_job(tab, :axle), tab.stored(:local, "logbook"))
  tab.click(fit)
  expect tab.value("Torque") == "40" and tab.is_checked("X-ray") and not tab.is_checked("Coach")
  expect saved_job(tab, :axle) == axle and tab.stored(:local, "logbook") == logged
  tab.click("Gearbox 8 bolts")
  expect tab.texts(css(".steps li")) == ["1 at 24", "5 at 24", "3 at 24"]
  tab.click("Water pump 6 bolts")
  tab.click("Inspect the threads")
  tab.click(css(".inspector .tab", text: "3"))
  tab.click("Brush it")
  tab.click("Done")
  make_passes(tab, pump_order, gradually)
  test_and_debrief(tab)
  expect tab.is_visible("After 30 clicks, the water pump cover is sealed")
  expect tab.has_text(css(".debrief"), "Its weakest spot had 14.0 kN, between bolts 1 and 2.")
  expect seal.weakest_force(saved_job(tab, :pump).joint) == 14_059
}

test "the button is off until a bolt is pulled, and stays on if that's backed out" {
  tab = open_bench("axle.cgccrcccgccc.")
  expect tab.is_disabled(fit)
  tab.click("Inspect the threads")
  tab.click("Done")
  expect tab.is_visible("1 of 12 inspected") and tab.is_disabled(fit)
  tab.click("8 N·m")
  pull_bolts(tab, [2])
  expect not tab.is_disabled(fit) and not saved_job(tab, :axle).joint.is_damaged()
  tab.click("Inspect the threads")
  tab.click("Back it out")
  tab.click("Done")
  expect tab.count(css(".click-tag")) == 0 and not tab.is_disabled(fit)
}

test "the work on the threads lasts through gasket after gasket, and a reload" {
  tab = open_bench("gearbox.cgccrccc.i2-b2-i5")
  for _ in 0..3 {
    tab.click("X-ray")
    pull_bolts(tab, [2, 5])
    expect tab.texts(css(".force")) == ["0.0", "15.0", "0.0", "0.0", "7.8", "0.0", "0.0", "0.0"]
    test_and_return(tab)
    tab.click(fit)
    tab.reload()
    expect tab.is_visible("2 of 8 inspected") and tab.is_disabled(fit)
    expect tab.texts(css(".steps li")) == ["saw 2", "brushed 2", "saw 5"]
  }

  expect tab.count(css(".logbook a")) == 1
}

test "a job of a thousand steps gets a new gasket, and keeps its work on the threads" {
  set_time_limit(2m)
  steps = List.filled_by(500, i => "{i % 12 + 1}x40-b{i % 3 + 1}")
  tab = open_bench("axle.cgccrcccgccc.{steps.join("-")}")
  tab.click(fit)
  tab.click("Fit it")
  expect tab.texts(css(".steps li")) == ["brushed 1", "brushed 2", "brushed 3"]
}

test "a new gasket asks before it loses pulls that aren't in a saved leak test" {
  tab = open_bench("pump.cccccc.i1-1x8")
  test_and_return(tab)
  pull_bolts(tab, [4])
  tab.click(fit)
  expect tab.is_visible("This try isn't in a saved leak test, so its pulls will be lost.")
  tab.press("2")
  tab.click("Cancel")
  expect tab.texts(css(".steps li")) == ["saw 1", "1 at 8", "4 at 24"]
  tab.click(fit)
  tab.click("Fit it")
  expect tab.texts(css(".steps li")) == ["saw 1"]
}

test "a try that repeats an earlier one shares its saved leak test, and brings that to the top" {
  tab = open_bench("gearbox.cccccccc.")
  pull_bolts(tab, [1, 5])
  test_and_return(tab)
  tab.click(fit)
  pull_bolts(tab, [2])
  test_and_return(tab)
  tab.click(fit)
  pull_bolts(tab, [1, 5])
  tab.click(fit)
  expect not tab.is_visible("Fit it") and tab.is_visible("0 clicks")
  expect tab.texts(css(".logbook tbody td:nth-child(3)")) == ["1", "2"]
  pull_bolts(tab, [1, 5])
  test_and_return(tab)
  expect tab.texts(css(".logbook tbody td:nth-child(3)")) == ["2", "1"]
}

test "the keys still work once the button has turned itself off" {
  tab = open_bench("pump.cccccc.1x24")
  is_tested = each(false, true)
  if is_tested { test_and_return(tab) }
  tab.click(fit)
  if not is_tested { tab.click("Fit it") }
  tab.press("4")
  expect tab.texts(css(".steps li")) == ["4 at 24"]
}

test "the button fits a phone, and shows with the leak test's on a laptop without scrolling" {
  tab = open_bench("axle.cccccccccccc.1x24")
  if each(false, true) { tab.click("Coach") }
  tab.resize(1280, 800)
  top = tab.bounding_box(css(".page")).y
  for label in [fit, "Run the leak test", "Take a fresh part", "Audit an instruction"] {
    box = tab.bounding_box(label)
    expect box.y + box.height - top <= 800.0
  }

  tab.resize(390, 844)
  expect not tab.overflows_horizontally(css("html"))
}
