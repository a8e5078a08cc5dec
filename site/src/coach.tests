import test_tabs { css }
import ./by_hand { crisscross_order, gradually, pump_order }
import ./gasket { Damage }
import ./helpers { any_job, assembled, brush, clean_part, gradual_pulls, inspect, passes, pull }
import ./page_helpers { advice_on, make_coached_passes, open_bench, run_leak_test, written_passes }
import ./parts { Cover, Thread }
import ./seal

const harmed_but_holds = "This gasket is harmed, but it holds. Run the leak test."

// Does as the coach says, and returns the advice that ended the job.
fn obey(edit job: Assembly) -> Advice {
  var setting: Torque = 24
  for _ in 0..200 {
    advice = advise(job, setting)
    match advice {
      :inspect(bolt) | :back_out(bolt) => job.perform(Step { bolt, act: :inspect })
      :brush(bolt) => job.perform(Step { bolt, act: :brush })
      :set_wrench(next) => setting = next.torque
      :pull(next) => job.perform(Step { bolt: next.bolt, act: :pull(setting) })
      :scrap | :test | :test_harmed => return advice
    }
  }

  panic("the coach never finishes")
}

test "obeying the coach seals any fresh part" (cover: Cover, threads: List<Thread>) {
  var job = any_job(cover, threads, [])
  expect obey(edit job) == :test and seal.is_sealed(job.joint)
}

fn is_harmed(job: Assembly) -> Bool { job.joint.damage.any(damage => damage != Damage {}) }

// Every bolt is backed out and brushed, and then gets all five passes.
fn fresh_crisscross(cover: Cover) -> List<Step> {
  crisscross_order(cover).map(brush) + gradual_pulls(cover)
}

// Whether a cover passes now, or would after a fresh crisscross, is worked out by hand.
fn expect_rescue(start: Assembly) {
  var job = copy start
  ending = obey(edit job)
  passes_now = by_hand.work_out(start.part, start.steps).seals()
  redone = by_hand.work_out(start.part, start.steps + fresh_crisscross(start.part.cover))
  expect (ending == :scrap) == not (passes_now or redone.seals())
  expect job.joint.damage == start.joint.damage
  if ending == :scrap or (passes_now and is_harmed(start)) { expect job == start }
  if ending == :scrap { return }
  expect by_hand.work_out(job.part, job.steps).seals()
  expect ending.words()
    == if is_harmed(start) { harmed_but_holds } else { "That's every pass. Run the leak test." }
}

fn inspected(cover: Cover, steps: [Step]) -> Assembly {
  assembled(clean_part(cover), List.filled_by(cover.bolt_count, i => inspect(i + 1)) + steps)
}

test "after any start, the coach scraps just a cover that's past saving, and seals any other" (
  cover: Cover,
  threads: List<Thread>,
  steps: List<Step>,
) {
  expect_rescue(any_job(cover, threads, steps))
}

test "the coach rescues a cover from any one stray pull, wherever in the crisscross it comes" {
  set_time_limit(3m)
  cover = each(Cover.pump, Cover.gearbox, Cover.axle)
  book = gradual_pulls(cover)
  for done in 0..=book.size {
    for number in 1..=cover.bolt_count {
      for torque in [8, 16, 28] {
        expect_rescue(inspected(cover, book[..done] + [pull(number, torque)]))
      }
    }
  }
}

type Nudge = Int where 4 <= it <= 11

// Most generated steps harm the gasket at once, so these only ever add a little to a bolt.
test "the coach rescues a cover from any run of pulls that has done no harm yet" (
  cover: Cover,
  nudges: List<(Position, Nudge)>,
) {
  var job = inspected(cover, [])
  for (position, nudge) in nudges {
    bolt = position % cover.bolt_count
    var tried = copy job
    tried.perform(pull(bolt + 1, min(40, job.joint.bolts[bolt].clicked_at + nudge)))
    if not is_harmed(tried) { job = tried }
  }

  expect_rescue(job)
}

// A generated gasket is seldom only slightly harmed, so this skips any step that would ruin it.
test "the coach saves a slightly harmed cover if it can, wherever the job has got to" (
  cover: Cover,
  threads: List<Thread>,
  steps: List<Step>,
) {
  wild = any_job(cover, threads, steps)
  book = gradual_pulls(cover)
  var job = assembled(wild.part, book[..each(0..=5) * cover.bolt_count])
  for step in wild.steps {
    if job.joint.after(step).damage.all(damage => damage.loss() < 3500) { job.perform(step) }
  }

  expect_rescue(job)
}

test "the coach has a stray bolt backed out, if pulling the one beside it would pinch the gasket" {
  job = inspected(:gearbox, [pull(2, 8)])
  expect not is_harmed(job) and is_harmed(inspected(:gearbox, [pull(2, 8), pull(1, 8)]))
  expect advise(job, 8).words()
    == "The crisscross isn't safe from here. Inspect bolt 2 again, and back it out."
  expect_rescue(job)
}

test "the latest pull is the first to be undone" {
  job = inspected(:axle, [pull(1, 8), pull(7, 8), pull(5, 8)])
  expect advise(job, 8) == :back_out(4)
}

test "a cover whose pinch is slight enough is coached on to a pass, with no more harm" {
  var job = assembled(clean_part(:pump), [pull(1, 18)])
  damage = copy job.joint.damage
  expect damage[0].pinched == 2625
  expect obey(edit job).words() == harmed_but_holds
  expect seal.is_sealed(job.joint) and job.joint.damage == damage
}

fn redone_after_a_pinch(torques: [Int]) -> Assembly {
  assembled(clean_part(:pump), [pull(1, 19), inspect(1)] + passes(pump_order, torques))
}

test "a cover that a fresh crisscross wouldn't seal is scrapped" {
  job = assembled(clean_part(:pump), [pull(1, 19)])
  expect job.joint.damage[0].pinched == 3042 and advise(job, 24) == :scrap
  expect seal.weakest_force(redone_after_a_pinch(gradually).joint) == 11_746
}

test "a cover that passes as it stands is tested, even if a fresh crisscross wouldn't seal it" {
  job = redone_after_a_pinch([8, 16, 24, 27, 27, 27])
  expect seal.weakest_force(job.joint) == 13_720
  expect advise(job, 27).words() == harmed_but_holds
}

fn words_after(steps: [Step]) -> Text {
  advise(assembled(clean_part(:pump), [1, 2, 3, 4, 5, 6].map(inspect) + steps), 8).words()
}

test "a pull out of turn doesn't count, and backing a bolt out starts the passes over" {
  expect words_after([pull(1, 8), pull(5, 8)]) == "Pass 1 of 5, to seat the gasket. Pull bolt 4."
  expect words_after([pull(1, 8), pull(4, 8), inspect(4)]).ends_with("Pull bolt 1.")
  expect words_after([pull(1, 24)]).ends_with("Fit a new gasket.")
}

test "the coach says of a scrapped cover only that the crisscross won't seal it" {
  expect words_after([pull(1, 24)])
    == "This gasket is damaged, and the crisscross won't seal it. Fit a new gasket."
}

test "on a new gasket, the coach asks for just the thread work that's left, and then every pull" (
  cover: Cover,
  threads: List<Thread>,
  steps: List<Step>,
) {
  spoiled = any_job(cover, threads, steps)
  var job = spoiled.with_new_gasket()
  var wanted = copy job.steps
  for i, thread in spoiled.part.threads {
    if spoiled.steps.has(brush(i + 1)) { continue }
    if not spoiled.steps.has(inspect(i + 1)) { wanted.push(inspect(i + 1)) }
    if thread != :clean { wanted.push(brush(i + 1)) }
  }

  wanted.extend(gradual_pulls(cover))
  expect obey(edit job) == :test and job.steps == wanted
  expect by_hand.work_out(job.part, job.steps).seals()
}

test "the coach points at a bolt only once the wrench is set for it" with test_tabs {
  tab = open_bench("pump.cccccg.i1-i2-i3-i4-i5")
  tab.click("Coach")
  expect advice_on(tab) == "Inspect every thread first. You haven't seen bolt 6."
  tab.click("Inspect the threads")
  expect advice_on(tab) == "Bolt 6 is dirty. Inspect it again, and brush it."
  tab.click("Done")
  tab.click("Inspect the threads")
  tab.click("Brush it")
  tab.click("Done")
  expect advice_on(tab) == "Pass 1 of 5, to seat the gasket. Set the wrench to 8 N·m."
  expect tab.count(css(".bolt.next")) == 0
  make_coached_passes(tab)
  expect advice_on(tab) == "That's every pass. Run the leak test."
  run_leak_test(tab)
  expect tab.is_visible("It's sealed")
}

test "the coach sends a pump that was tightened in circles to the test, which it passes"
    with test_tabs {
  tab = open_bench("pump.cccccc.{written_passes([1, 2, 3, 4, 5, 6], gradually)}")
  tab.click("Coach")
  expect advice_on(tab) == harmed_but_holds
  run_leak_test(tab)
  expect tab.is_visible("It's sealed")
}

test "the bench's own controls are enough to follow the coach from a pinch to a pass"
    with test_tabs {
  tab = open_bench("pump.cccccc.1x18")
  tab.click("Coach")
  expect advice_on(tab) == "Inspect every thread first. You haven't seen bolt 1."
  tab.click("Inspect the threads")
  tab.click("Back it out")
  for _ in 0..5 { tab.click("Next bolt") }
  tab.click("Done")
  for setting in gradually {
    tab.click("{setting} N·m")
    for _ in 0..6 {
      if advice_on(tab) != harmed_but_holds { tab.click(css(".bolt.next")) }
    }
  }

  expect advice_on(tab) == harmed_but_holds
  run_leak_test(tab)
  expect tab.is_visible("It's sealed")
}

test "the magnifier opens on the bolt that the coach wants backed out" with test_tabs {
  tab = open_bench("gearbox.cccccccc.i1-i2-i3-i4-i5-i6-i7-i8-2x8")
  tab.click("Coach")
  tab.click("8 N·m")
  expect advice_on(tab).ends_with("Inspect bolt 2 again, and back it out.")
  expect tab.count(css(".bolt.next")) == 0
  tab.click("Inspect the threads")
  expect tab.is_visible("Bolt 2 under the magnifier")
  tab.click("Back it out")
  tab.click("Done")
  expect advice_on(tab) == "Pass 1 of 5, to seat the gasket. Pull bolt 1."
}

test "a debrief leads to a coached try, but asks before it scraps other work" with test_tabs {
  tab = open_bench("pump.cccccc.1x24")
  tab.click("Gearbox 8 bolts")
  tab.visit("/#pump.cccccc.2x24")
  tab.click("Try it with the coach")
  tab.click("Cancel")
  expect tab.is_visible("Why it leaks")
  tab.click("Try it with the coach")
  tab.click("Scrap it")
  expect tab.count(css(".bolt")) == 6 and tab.count(css(".click-tag")) == 0
  expect advice_on(tab) == "Inspect every thread first. You haven't seen bolt 1."
}
