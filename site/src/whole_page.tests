// No claim covers the handlers or the views, so these follow a job through the whole page.
import random
import test_tabs { BrowserTab, css, open_tab, wait }
import ./by_hand { crisscross_order, rounded_kn }
import ./helpers { any_job, model_job }
import ./joint { Step }
import ./page_helpers { look_away, open_bench, run_leak_test, start_leak_test }
import ./parts { Cover, Part, Position, Torque }
import ./record_text

with test_tabs

// Each way of changing a force, and the interruptions that mustn't change one.
type Deed =
  | click(Position, Torque)
  | press(Position, Torque)
  | back_out(Position)
  | reload
  | look_away

type Way = from_loose | spoiled | made_good

// Returns the steps that the deed should add to the record.
fn act_out(tab: BrowserTab, part: Part, done: [Step], deed: Deed) -> List<Step> {
  cover = part.cover
  match deed {
    :click(position, setting) | :press(position, setting) => {
      bolt = position % cover.bolt_count
      tab.type("Torque", "{setting}")
      if deed is :click(_, _) {
        tab.click("Pull bolt {bolt + 1}")
      } else {
        tab.press("1234567890qw"[bolt..=bolt])
      }

      return [Step { bolt, act: :pull(setting) }]
    }
    :back_out(position) => {
      bolt = position % cover.bolt_count
      latest = done.last_where(step => step.bolt == bolt)
      if latest?.act is not some(:pull(_)) { return [] }
      tab.click("Inspect the threads")
      tab.click(css(".inspector .tab", text: "{bolt + 1}"))
      tab.click("Back it out")
      tab.click("Done")
      return [Step { bolt, act: :inspect }]
    }
    :reload => {
      tab.reload()
      tab.click("X-ray")
    }
    :look_away => look_away(tab, cover)
  }

  []
}

// A session has every kind of deed twice, in an order and on bolts that the seed chooses.
fn session(seed: Int, highest: Torque) -> List<Deed> {
  var rng = random.new(seed)
  var deeds = List<Deed>()
  for _ in 0..2 {
    (first, second) = (rng.below(12), rng.below(12))
    deeds.push(:click(first, 4 + rng.below(highest - 3)))
    deeds.push(:press(second, 4 + rng.below(highest - 3)))
    deeds.extend([:back_out(first), :reload, :look_away])
  }

  rng.shuffle(edit deeds)
  deeds
}

test "the bench, the leak test and a shared debrief all agree with README.md's rules" {
  set_time_limit(3m)
  cover = each(Cover.pump, Cover.gearbox, Cover.axle)
  way = each(Way.from_loose, Way.spoiled, Way.made_good)
  seed = 3 * Int(cover) + Int(way)
  part = parts.delivered(cover, seed)
  threads = part.threads

  // Every thread has been seen, so that the magnifier adds no steps of its own.
  var steps = List.filled_by(cover.bolt_count, bolt => Step { bolt, act: :inspect })
  if way != :from_loose { steps.extend(model_job(part).steps) }
  var deeds = session(seed, if way == :made_good { 24 } else { 40 })
  if way == :made_good {
    for _ in 0..3 {
      deeds.extend(crisscross_order(cover).map(number => Deed.click(number - 1, 24)))
    }
  }

  tab = open_bench(record_text.write(any_job(cover, threads, steps)))
  tab.click("X-ray")
  for deed in deeds {
    steps.extend(act_out(tab, part, steps, deed))
    expect tab.texts(css(".force")) == by_hand.work_out(part, steps).forces.map(rounded_kn)
    expect tab.count(css(".steps li")) == steps.size
  }

  sheet = by_hand.work_out(part, steps)
  leaks = sheet.spots().count(force => force < 12_000)
  expect (leaks == 0) == (way == :made_good)
  expect tab.count(css(".spot:not(.holds)")) == leaks
  run_leak_test(tab)
  expect tab.is_visible(if leaks == 0 { "It's sealed" } else { "It leaks" })
  expect tab.count(css(".leak")) == leaks
  tab.click("See why")
  (_, some(record)) = tab.address().cut('#') else panic("the address has no record")
  expect record_text.read(record)?.steps == steps

  other = open_tab(tab.address(), browser: "phone")
  other.type("Step", other.attribute("Step", "max") else "")
  expect other.texts(css(".yours .figure")) == sheet.forces.map(rounded_kn)
  expect other.texts(css(".badge")) == [if leaks == 0 { "Sealed" } else { "Leaks" }, "Sealed"]
  weakest = rounded_kn(sheet.spots().sorted()[0])
  expect other.has_text(
    css(".debrief"),
    "Its weakest spot had {weakest} kN, {sheet.weakest_place()}.",
  )
}

test "a job of a thousand pulls is kept whole, through a reload and in its link" {
  set_time_limit(3m)
  steps = List.filled_by(1000, i => Step { bolt: i * 5 % 12, act: :pull(4 + i / 48) })
  job = any_job(:axle, [:clean, :gritty], steps)
  tab = open_bench(record_text.write(job))
  tab.click("Pull bolt 1")
  tab.reload()
  expect tab.is_visible("1,001 clicks")
  other = open_tab("/#{tab.stored(:tab, "axle") else ""}", browser: "phone")
  other.type("Step", "1001")
  sheet = by_hand.work_out(job.part, steps + [Step { bolt: 0, act: :pull(24) }])
  expect other.texts(css(".yours .figure")) == sheet.forces.map(rounded_kn)
}

test "two tabs that work and test at the same time keep their own records, and both are logged" {
  (first, second) = (open_bench("pump.cccccc.1x8"), open_bench("pump.cccccc.2x8"))
  first.click("Pull bolt 4")
  second.click("Pull bolt 5")
  second.click("Pull bolt 6")
  for tab in [first, second] { start_leak_test(tab) }
  wait(3s)
  for tab in [first, second] { tab.reload() }
  expect first.texts(css(".steps li")) == ["1 at 8", "4 at 24"]
  expect second.texts(css(".steps li")) == ["2 at 8", "5 at 24", "6 at 24"]
  for tab in [first, second] {
    expect tab.texts(css(".logbook tbody td:nth-child(3)")).sorted() == ["2", "3"]
  }
}
