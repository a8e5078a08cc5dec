// A button that names a screen leads to that screen.
import random
import test_tabs { BrowserTab, css }
import ./instruction
import ./instruction_text
import ./page_helpers { entered, open_audit, open_bench, open_mixed_axle, test_and_debrief }

with test_tabs

fn press_each(tab: BrowserTab, labels: [Str]) {
  for label in labels { tab.click(label) }
}

fn is_at_the_bench(tab: BrowserTab) -> Bool { tab.count(css(".bench")) == 1 }

type Route = reloaded_from_an_audit | help_in_an_audit | help_in_a_debrief | second_link

test "after trying the coach and going Back, a debrief's button leads to the bench" {
  tab = open_bench("gearbox.ccgcccrc.")
  match each(Route.reloaded_from_an_audit, :help_in_an_audit, :help_in_a_debrief, :second_link) {
    :reloaded_from_an_audit => {
      press_each(tab, ["Audit an instruction", "Debrief the worst delivery"])
      tab.reload()
    }
    :help_in_an_audit => {
      press_each(tab, ["Audit an instruction", "How it works", "Watch a typical cover fail"])
    }
    :help_in_a_debrief => {
      tab.click("Pull bolt 1")
      test_and_debrief(tab)
      press_each(tab, ["How it works", "Watch a typical cover fail"])
    }
    :second_link => {
      tab.visit("/#pump.cccccc.1x24")
      tab.visit("/#pump.cccccc.2x24")
    }
  }

  tab.click("Try it with the coach")
  tab.back()
  tab.click("Back to the bench")
  expect is_at_the_bench(tab)
}

test "a debrief's button leads to the bench after a link to that same debrief" {
  tab = open_bench("gearbox.ccgcccrc.")
  for _ in 0..2 {
    press_each(tab, ["How it works", "Watch a typical cover fail"])
  }

  tab.click("Back to the bench")
  expect is_at_the_bench(tab)
}

test "a debrief that was just opened is closed by going Back, so Forward opens it again" {
  tab = open_bench("pump.gccccc.")
  press_each(
    tab,
    each(
      ["How it works", "Watch a typical cover fail", "Back to the bench"],
      ["Audit an instruction", "Debrief the clean part", "Back to the audit"],
    ),
  )
  tab.forward()
  expect tab.count(css(".debrief")) == 1
}

test "the audit is still offered after Back or Forward, and has the debrief's own instruction" {
  tab = open_bench("pump.gccccc.")
  press_each(tab, ["Audit an instruction", "Debrief the clean part"])
  if each(true, false) {
    tab.back()
    tab.forward()
  } else {
    tab.visit("/#{instruction_text.write(instruction.by_the_book(:pump))}")
    tab.back()
  }

  tab.click("Back to the audit")
  expect entered(tab) == "pump: 24 circle"
}

test "the audit's button leads to the audit from an earlier showing of the same debrief" {
  tab = open_bench("pump.gccccc.1x24-2x24-3x24-4x24-5x24-6x24")
  test_and_debrief(tab)
  tab.visit("/#{instruction_text.write(instruction.once_round(:pump))}")
  tab.click("Debrief the worst delivery")
  for _ in 0..2 { tab.back() }
  tab.click("Back to the audit")
  expect entered(tab) == "pump: 24 circle"
}

test "the worst delivery opens its ordinary debrief, and going back shows the same audit" {
  set_time_limit(2m)
  tab = open_mixed_axle()
  (address, screen) = (tab.address(), tab.screen())
  tab.click("Debrief the worst delivery")
  expect tab.is_visible("After 48 clicks, the rear axle cover leaks")
  expect tab.has_text(css(".debrief"), "Its weakest spot had 5.4 kN, under bolt 3.")
  if each(true, false) { tab.click("Back to the audit") } else { tab.back() }
  expect tab.address() == address and tab.screen() == screen
  expect entered(tab) == "axle: 8 crisscross, 16 crisscross, 24 crisscross, 24 circle"
  tab.click("Debrief the clean part")
  expect tab.is_visible("After 48 clicks, the rear axle cover is sealed")
  expect tab.has_text(css(".debrief"), "Its weakest spot had 12.2 kN, between bolts 9 and 10.")
  tab.reload()
  tab.back()
  expect tab.address() == address and tab.screen() == screen
}

test "a debrief that the audit didn't open still leads back to the bench" {
  tab = open_bench("pump.gccccc.1x24-2x24-3x24-4x24-5x24-6x24")
  tab.click("Audit an instruction")
  tab.click("Debrief the worst delivery")
  worst = tab.address()
  tab.visit("/#pump.cccccc.1x24")
  tab.click("Back to the bench")
  test_and_debrief(tab)
  expect tab.address() == worst and tab.is_visible("Back to the bench")
}

test "after a reload, or a visit to the bench, a debrief's button still goes where it says" {
  tab = open_audit(:pump, "Circle", [24])
  tab.click("Debrief the clean part")
  if each(true, false) {
    tab.reload()
  } else {
    tab.click("Try it with the coach")
    tab.back()
  }

  tab.click("Back to the bench")
  expect tab.is_visible("Run the leak test")
}

test "going back to work that couldn't be saved keeps it, and doesn't ask to leave" {
  tab = open_bench("gearbox.ccgcccrc.")
  tab.set_storage_full(true)
  press_each(tab, [
    "Pull bolt 1",
    "How it works",
    "Watch a typical cover fail",
    "Back to the bench",
  ])
  expect tab.texts(css(".steps li")) == ["1 at 24"] and tab.browser_messages().is_empty()
}

type Move =
  | back
  | forward
  | reload
  | paste_debrief
  | paste_audit
  | typical
  | onward
  | edit_or_return

// `behind` and `ahead` are how many entries the history is sure to have on each side. `opener` is
// the audit that last opened a debrief, with any edits that it's had since.
data Walk { behind: Int = 0, ahead: Int = 0, opener: Text = "" }

fn is_at_an_audit(tab: BrowserTab) -> Bool { tab.count(css(".audit")) == 1 }

fn Walk.make(edit self, tab: BrowserTab, move: Move) {
  from = tab.address()
  match move {
    :back | :forward => return @travel(tab, if move == :back { -1 } else { 1 })
    :reload => return tab.reload()
    :edit_or_return => return @edit_or_return(tab)
    :paste_debrief => tab.visit("/#pump.cccccc.1x24")
    :paste_audit => tab.visit("/#{instruction_text.write(instruction.by_the_book(:pump))}")
    :typical => press_each(tab, ["How it works", "Watch a typical cover fail"])
    :onward => if is_at_the_bench(tab) {
      tab.click("Audit an instruction")
      expect is_at_an_audit(tab)
    } else if is_at_an_audit(tab) {
      @opener = entered(tab)
      tab.click("Debrief the clean part")
      expect tab.is_visible("Back to the audit")
    } else {
      tab.click("Try it with the coach")
      expect is_at_the_bench(tab)
    }
  }

  @behind += Int(tab.address() != from)
  @ahead = 0
}

fn Walk.travel(edit self, tab: BrowserTab, step: Int) {
  if @behind + step < 0 or @ahead - step < 0 { return }
  if step < 0 { tab.back() } else { tab.forward() }
  @behind += step
  @ahead -= step
}

fn Walk.edit_or_return(edit self, tab: BrowserTab) {
  if is_at_the_bench(tab) { return }
  if is_at_an_audit(tab) {
    was_the_opener = entered(tab) == @opener
    tab.click("Brush dirty threads first")
    if was_the_opener { @opener = entered(tab) }
    return
  }

  if tab.is_visible("Back to the audit") {
    tab.click("Back to the audit")
    expect is_at_an_audit(tab) and entered(tab) == @opener
  } else {
    tab.click("Back to the bench")
    expect is_at_the_bench(tab)
  }

  @behind = max(0, @behind - 1)
  @ahead = 0
}

test "after any walk through the screens and the history, each button goes where it says" {
  set_time_limit(3m)
  var rng = random.new(each(0..12))
  tab = open_bench("pump.gccccc.")
  moves = Move.all[..] + [Move.back, :back, :onward, :onward, :edit_or_return]
  var walk = Walk {}
  for _ in 0..40 { walk.make(tab, moves[rng.below(moves.size)]) }
}
