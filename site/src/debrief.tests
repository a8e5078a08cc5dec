import test_tabs { BrowserTab, css, open_tab, wait }
import ./page_helpers { open_bench, pull_bolts }

with test_tabs

// One pass round the pump at full torque, with grit in bolt 3.
const round_once = "/#pump.ccgccc.1x24-2x24-3x24-4x24-5x24-6x24"

fn counter(tab: BrowserTab) -> Text { tab.texts(css(".counter")).join("") }

test "the replay ends with the very forces that were on the bench" {
  tab = open_bench("gearbox.cgccrccc.")
  tab.click("X-ray")
  pull_bolts(tab, [1, 2, 3, 8, 5, 1])
  tab.click("16 N·m")
  pull_bolts(tab, [7, 6, 4, 2])
  on_the_bench = tab.texts(css(".force"))
  tab.click("Run the leak test")
  wait(3s)
  tab.click("See why")
  expect tab.is_visible("After 10 clicks, the gearbox cover leaks")
  wait(8s)
  expect tab.texts(css(".yours .force")) == on_the_bench

  // So does the same address on another device.
  other = open_tab(tab.address(), browser: "phone")
  other.type("Step", "10")
  expect other.texts(css(".yours .force")) == on_the_bench
  tab.click("Back to the bench")
  expect tab.texts(css(".force")) == on_the_bench and not tab.is_visible("It leaks")
}

test "both sides show the same step, and the shorter waits for the other" {
  tab = open_tab(round_once)
  tab.type("Step", "2")
  expect tab.texts(css(".yours .figure")) == ["12.0", "15.0", "0.0", "0.0", "0.0", "0.0"]
  expect tab.texts(css(".model .figure")) == ["5.0", "0.0", "0.0", "5.0", "0.0", "0.0"]
  expect tab.texts(css(".badge")) == ["Tightening", "Tightening"]
  expect tab.attribute(css(".model .trail"), "d") == "M 0.0 -76.0 L 0.0 76.0"
  tab.type("Step", "7")
  expect tab.texts(css(".yours .figure")) == ["8.0", "11.8", "6.0", "11.4", "12.0", "15.0"]
  expect tab.texts(css(".badge")) == ["Leaks", "Tightening"]
  expect tab.count(css(".yours .change")) == 0
  tab.type("Step", "30")
  expect tab.texts(css(".badge")) == ["Leaks", "Sealed"]
  expect tab.count(css(".model .spot.holds")) == 12
}

test "a bar is split into what clamps, what the neighbors took and what the thread absorbed" {
  tab = open_tab(round_once)
  tab.type("Step", "6")
  widths = ["actual", "relaxed", "absorbed"].map(part => {
    tab.attribute(css(".yours li:nth-child(3) .{part}"), "style") else ""
  })

  expect widths == ["width: 40%;", "width: 24%;", "width: 36%;"]
}

test "the replay plays by itself, pauses, steps and stops at both ends" {
  tab = open_tab(round_once)
  wait(1500ms)
  expect counter(tab) == "Step 2 of 30"
  tab.click("Pause")
  wait(5s)
  for _ in 0..3 { tab.click("Step back") }
  expect counter(tab) == "Step 0 of 30"
  tab.click("Fast")
  tab.click("Play")
  wait(7s)
  tab.click("Step forward")
  expect counter(tab) == "Step 30 of 30"
  tab.click("Replay")
  wait(250ms)
  expect counter(tab) == "Step 1 of 30"
}

test "another record in the address starts its own replay" {
  tab = open_tab("/#axle.cccccccccccc.")
  tab.type("Step", "60")
  tab.visit(round_once)
  expect counter(tab) == "Step 0 of 30"
}

test "a damaged link says so, and leads to the bench" {
  tab = open_tab("/#pump.ccgccc.1x24-2x")
  expect tab.is_visible("This link's record can't be read")
  tab.click("Go to the bench")
  expect tab.is_visible("Work order")
}
