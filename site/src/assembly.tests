import ./by_hand
import ./helpers { any_job, assembled, brush, clean_part, inspect, part_with, pull }
import ./parts { Cover, Thread }

test "a replay passes through every state that the cover was in" {
  job = assembled(clean_part(:pump), [pull(1, 24), pull(2, 24), inspect(2)])
  expect job.replay().map(joint => (joint.bolts[0].force, joint.bolts[1].force))
    == [(0, 0), (15_000, 0), (12_000, 15_000), (12_000, 0)]
}

test "a pull that turns nothing is recorded, and counts as a click" {
  job = assembled(clean_part(:pump), [inspect(1), pull(1, 24), pull(1, 24)])
  expect job.steps.size == 3 and job.click_count() == 2
}

test "a new gasket's record has the work on the threads, in order and without repeats" {
  job = assembled(part_with(:pump, 3, :gritty), [
    inspect(4), pull(4, 40), inspect(4), pull(3, 8), inspect(3), brush(3), pull(1, 24),
  ])
  expect job.with_new_gasket() == assembled(job.part, [inspect(4), inspect(3), brush(3)])
}

test "try after try on new gaskets agrees with README.md's rules" (
  cover: Cover,
  threads: List<Thread>,
  tries: List<List<Step>>,
) {
  var job = any_job(cover, threads, [])
  var sheet = by_hand.work_out(job.part, [])
  for steps in tries {
    for step in any_job(cover, threads, steps).steps {
      job.perform(step)
      sheet.perform(step)
    }

    expect_as_on_sheet(job.joint, sheet)
    job = job.with_new_gasket()
    sheet.fit_new_gasket()
    expect_as_on_sheet(job.joint, sheet)
  }
}

fn expect_as_on_sheet(joint: Joint, sheet: by_hand.Sheet) {
  expect joint.forces() == sheet.forces
  expect joint.damage.map(damage => damage.loss()) == sheet.losses
  expect joint.bolts.map(bolt => bolt.thread) == sheet.threads
}
