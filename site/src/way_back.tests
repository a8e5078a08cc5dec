// A button that names a screen leads to that screen.
import test_tabs { BrowserTab, css, wait }
import ./page_helpers { entered, open_bench }

with test_tabs

fn press_each(tab: BrowserTab, labels: [Str]) {
  for label in labels { tab.click(label) }
}

fn is_at_the_bench(tab: BrowserTab) -> Bool { tab.count(css(".bench")) == 1 }

type Route = reloaded_from_an_audit | help_in_an_audit | help_in_a_debrief | second_link

test "after trying the coach and going Back, a debrief's button leads to the bench" {
  tab = open_bench("gearbox.ccgcccrc.")
  match each(Route.reloaded_from_an_audit, :help_in_an_audit, :help_in_a_debrief, :second_link) {
    :reloaded_from_an_audit => {
      press_each(tab, ["Audit an instruction", "Debrief the worst delivery"])
      tab.reload()
    }
    :help_in_an_audit => {
      press_each(tab, ["Audit an instruction", "How it works", "Watch a typical cover fail"])
    }
    :help_in_a_debrief => {
      press_each(tab, ["Pull bolt 1", "Run the leak test"])
      wait(3s)
      press_each(tab, ["See why", "How it works", "Watch a typical cover fail"])
    }
    :second_link => {
      tab.visit("/#pump.cccccc.1x24")
      tab.visit("/#pump.cccccc.2x24")
    }
  }

  tab.click("Try it with the coach")
  tab.back()
  tab.click("Back to the bench")
  expect is_at_the_bench(tab)
}
