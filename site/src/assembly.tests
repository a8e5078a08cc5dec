import ./helpers { assembled, clean_part, inspect, pull }

test "a replay passes through every state that the cover was in" {
  job = assembled(clean_part(:pump), [pull(1, 24), pull(2, 24), inspect(2)])
  expect job.replay().map(joint => (joint.bolts[0].force, joint.bolts[1].force))
    == [(0, 0), (15_000, 0), (12_000, 15_000), (12_000, 0)]
}

test "a pull that turns nothing is recorded, and counts as a click" {
  job = assembled(clean_part(:pump), [inspect(1), pull(1, 24), pull(1, 24)])
  expect job.steps.size == 3 and job.click_count() == 2
}
