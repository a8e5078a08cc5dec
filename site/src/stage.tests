import test_tabs { BrowserTab, css }
import ./by_hand { crisscross_order, pump_order }
import ./helpers { assembled, pull }
import ./joint { Step }
import ./page_helpers { commentary_on, open_bench, pull_bolts, written_passes }
import ./parts
import ./record_text

with test_tabs

test "a bolt that has clicked turns again once its neighbor is tight" {
  tab = open_bench("gearbox.cccccccc.")
  pull_bolts(tab, [1])
  expect commentary_on(tab) == "Bolt 1 turned 150° and clicked at 24 N·m."
  pull_bolts(tab, [1])
  expect commentary_on(tab) == "Bolt 1 clicked at 24 N·m without turning."
  pull_bolts(tab, [2, 1])
  expect commentary_on(tab) == "Bolt 1 turned 33° and clicked at 24 N·m."
}

test "a pull is spoken of through a change of setting, but not after anything else" {
  tab = open_bench("pump.cccccc.")
  pull_bolts(tab, [1])
  tab.click("8 N·m")
  expect commentary_on(tab) == "Bolt 1 turned 150° and clicked at 24 N·m."
  presses: List<Text> = each(
    ["Gearbox 8 bolts", "Water pump 6 bolts"],
    ["Inspect the threads", "Back it out", "Done"],
    ["Take a fresh part", "Scrap it"],
  )
  for label in presses { tab.click(label) }
  expect commentary_on(tab) == "Press a bolt to pull it until the wrench clicks."
}

test "each bolt is tagged with the highest setting that it clicked at" {
  tab = open_bench("pump.cccccc.")
  tab.click("8 N·m")
  pull_bolts(tab, [1, 4])
  tab.type("Torque", "19")
  pull_bolts(tab, [4])
  tab.click("16 N·m")
  pull_bolts(tab, [4])
  expect tab.texts(css(".click-tag")) == ["✓ 8", "✓ 19"]
}

test "the forces are hidden until the X-ray shows what each pull gives and takes" {
  tab = open_bench("pump.ccgccc.")
  pull_bolts(tab, [1])
  expect tab.count(css(".force")) == 0
  tab.click("X-ray")
  pull_bolts(tab, [2, 3])
  expect tab.texts(css(".force")) == ["11.6", "13.0", "9.6", "0.0", "0.0", "0.0"]
  expect tab.texts(css(".change")) == ["−0.3", "−1.9", "+9.6"]
  expect tab.count(css(".dial.dirty")) == 1
  expect tab.attribute(css(".bolt:first-of-type"), "aria-description") == "11.6 kN"
}

test "the X-ray marks where the gasket is pinched" {
  tab = open_bench("gearbox.cccccccc.1x24")
  tab.click("X-ray")
  expect tab.count(css(".scar")) == 3 and tab.count(css(".spot.holds")) == 0
}

fn gasket_outline(tab: BrowserTab) -> Text { tab.attribute(css("path.gasket"), "d") else "" }

test "the gasket is squeezed under the bolt that's pulled, and not across from it" {
  tab = open_bench("pump.cccccc.")
  expect gasket_outline(tab).starts_with("M 0 38.0 L 60 38.0 L 120 38.0")

  // Under bolt 1 there's 3,333 N, which takes a quarter off the gasket's 34 units.
  tab.click("8 N·m")
  pull_bolts(tab, [1])
  expect gasket_outline(tab).starts_with("M 0 44.5 L 60 46.5 L 120 44.5")
  expect gasket_outline(tab).contains("L 420 38.0")
}

fn bubble(tab: BrowserTab) -> (Text?, Text?) {
  (tab.attribute(css(".bubble"), "cx"), tab.attribute(css(".bubble"), "cy"))
}

test "the bubble runs away from the low side, and comes back when the cover is level" {
  tab = open_bench("gearbox.cccccccc.3x24")
  expect bubble(tab) == ("-20", "0")
  pull_bolts(tab, [7])
  expect bubble(tab) == ("0", "0")
  pull_bolts(tab, [1])
  expect bubble(tab) == ("0", "20")
}

test "each button lies over its own bolt, and the wrench swings as far as that turns" {
  tab = open_bench("gearbox.cgcccccc.")
  pull_bolts(tab, [2])
  (button, washer) =
    (tab.bounding_box("Pull bolt 2"), tab.bounding_box(css("g:nth-of-type(6) > .washer")))
  expect (button.x + button.width / 2.0).is_near(washer.x + washer.width / 2.0, 1.0)
  expect (button.y + button.height / 2.0).is_near(washer.y + washer.height / 2.0, 1.0)
  expect tab.attribute(css(".wrench"), "style") == "--swing: -96deg;"
}

test "a dial and the gasket's band are drawn in proportion to their forces" {
  tab = open_bench("pump.cccccc.1x8")
  tab.click("X-ray")

  // The bolt has a third of 15 kN. The gasket under it has 3,333 N, and 12,000 fills its 26 units.
  expect tab.count(css(`.needle[style*="dashoffset: 67px"]`)) == 1
  expect tab.count(css(`.spot[style*="width: 7.22"]`)) == 1
}

test "a pinched gasket leaves a gap under the cover" {
  tab = open_bench("gearbox.cccccccc.1x24")

  // Under bolt 1 the cover rests as if on 10,000 N, and the gasket as if on 5,437 more.
  expect (tab.attribute(css("path.cover"), "d") else "").contains("L 45 55.0")
  expect gasket_outline(tab).contains("L 45 58.6")
}

test "a bolt that gains a few newtons isn't said to have clicked without turning" {
  tab = open_bench("pump.cccccc.{written_passes(pump_order, [8, 16, 24, 24, 24, 24, 24])}")
  tab.click("X-ray")
  expect tab.texts(css(".force"))[0] == "14.9"
  pull_bolts(tab, [1])
  expect tab.texts(css(".force"))[0] == "15.0"
  expect commentary_on(tab) == "Bolt 1 turned less than 1° and clicked at 24 N·m."
}

// Each pass gains less than the one before, so these go through every size of gain down to none.
test "a click is said not to turn its bolt exactly when it changes no force" {
  set_time_limit(3m)
  part = parts.delivered(each(Cover.pump, Cover.gearbox, Cover.axle), 1)
  tab = open_bench(record_text.write(assembled(part, [])))
  var steps = List<Step>(), idle_clicks = 0
  while idle_clicks < part.cover.bolt_count {
    for number in crisscross_order(part.cover) {
      before = by_hand.work_out(part, steps)
      steps.push(pull(number, 24))
      pull_bolts(tab, [number])
      is_idle = by_hand.work_out(part, steps) == before
      expect commentary_on(tab).contains("without turning") == is_idle
      if is_idle { idle_clicks += 1 }
    }
  }
}
