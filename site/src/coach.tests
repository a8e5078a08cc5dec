import test_tabs { BrowserTab, css, wait }
import ./helpers { any_job, assembled, clean_part, inspect, pull }
import ./joint { Step }
import ./page_helpers { open_bench }
import ./parts { Cover, Thread }
import ./seal

// Does as the coach says, and returns the advice that ended the job.
fn obey(edit job: Assembly) -> Advice {
  var setting: Torque = 24
  loop {
    advice = advise(job, setting)
    match advice {
      :inspect(bolt) => job.perform(Step { bolt, act: :inspect })
      :brush(bolt) => job.perform(Step { bolt, act: :brush })
      :set_wrench(next) => setting = next.torque
      :pull(next) => job.perform(Step { bolt: next.bolt, act: :pull(setting) })
      :scrap | :test => return advice
    }
  }
}

test "obeying the coach seals any fresh part" (cover: Cover, threads: List<Thread>) {
  var job = any_job(cover, threads, [])
  expect obey(edit job) == :test and seal.is_sealed(job.joint)
}

test "after any start, the coach ends with a sealed cover or says to scrap it" (
  cover: Cover,
  threads: List<Thread>,
  steps: List<Step>,
) {
  var job = any_job(cover, threads, steps)
  expect obey(edit job) == :scrap or seal.is_sealed(job.joint)
}

fn words_after(steps: [Step]) -> Text {
  advise(assembled(clean_part(:pump), [1, 2, 3, 4, 5, 6].map(inspect) + steps), 8).words()
}

test "a pull out of turn doesn't count, and backing a bolt out starts the passes over" {
  expect words_after([pull(1, 8), pull(5, 8)]) == "Pass 1 of 5, to seat the gasket. Pull bolt 4."
  expect words_after([pull(1, 8), pull(4, 8), inspect(4)]).ends_with("Pull bolt 1.")
  expect words_after([pull(1, 24)]).ends_with("Take a fresh part.")
}

fn advice_on(tab: BrowserTab) -> Text { tab.texts(css(".advice")).join("") }

test "the coach points at a bolt only once the wrench is set for it" with test_tabs {
  tab = open_bench("pump.cccccg.i1-i2-i3-i4-i5")
  tab.click("Coach")
  expect advice_on(tab) == "Inspect every thread first. You haven't seen bolt 6."
  tab.click("Inspect the threads")
  expect advice_on(tab) == "Bolt 6 is dirty. Inspect it again, and brush it."
  tab.click("Done")
  tab.click("Inspect the threads")
  tab.click("Brush it")
  tab.click("Done")
  expect advice_on(tab) == "Pass 1 of 5, to seat the gasket. Set the wrench to 8 N·m."
  expect tab.count(css(".bolt.next")) == 0
  for setting in [8, 16, 24, 24, 24] {
    tab.click("{setting} N·m")
    for _ in 0..6 { tab.click(css(".bolt.next")) }
  }

  expect advice_on(tab) == "That's every pass. Run the leak test."
  tab.click("Run the leak test")
  wait(3s)
  expect tab.is_visible("It's sealed")
}

test "a debrief leads to a coached try, but asks before it scraps other work" with test_tabs {
  tab = open_bench("pump.cccccc.1x24")
  tab.click("Gearbox 8 bolts")
  tab.visit("/#pump.cccccc.2x24")
  tab.click("Try it with the coach")
  tab.click("Cancel")
  expect tab.is_visible("Why it leaks")
  tab.click("Try it with the coach")
  tab.click("Scrap it")
  expect tab.count(css(".bolt")) == 6 and tab.count(css(".click-tag")) == 0
  expect advice_on(tab) == "Inspect every thread first. You haven't seen bolt 1."
}
