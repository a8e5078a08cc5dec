import ./helpers { any_job, assembled, brush, clean_part, inspect, pull }
import ./parts { Cover, Thread }

test "each frame says what its step did" {
  steps = [inspect(1), pull(1, 24), brush(4), pull(2, 24), pull(2, 8), pull(3, 24), inspect(2)]
  shown = frames(assembled(clean_part(:pump), steps))
  expect shown.map(frame => frame.caption()) == [
    "Every bolt is finger tight.",
    "Click 1: bolt 1 at 24 N·m gains 15.0 kN.",
    "Click 2: bolt 2 at 24 N·m gains 15.0 kN, and takes 3.0 kN from its neighbors.",
    "Click 3: bolt 2 at 8 N·m doesn't turn.",
    "Click 4: bolt 3 at 24 N·m gains 15.0 kN, and takes 3.6 kN from its neighbors.",
    "Bolt 2 is backed out, and loses all its force.",
  ]
  expect recent_pulls(shown, 4) == [1, 1, 2]
}

test "the frames skip no change of force, and end where the job did" (
  cover: Cover,
  threads: List<Thread>,
  steps: List<Step>,
) {
  job = any_job(cover, threads, steps)
  shown = frames(job)
  for i in 1..shown.size {
    expect shown[i].before.forces() == shown[i - 1].joint.forces()
  }

  last = shown[shown.size - 1]
  expect last.joint.forces() == job.joint.forces() and last.joint.damage == job.joint.damage
  expect last.clicks == job.click_count()
}
