import ./by_hand { gearbox_order, gradually }
import ./helpers { any_job, clean_part, inspect, joint_after, model_job, part_with, passes, pull }
import ./joint { Step }
import ./parts { Cover, Thread, Torque }

const circle: List<Int> = [1, 2, 3, 4, 5, 6, 7, 8]

fn gearbox(steps: [Step]) -> Joint { joint_after(clean_part(:gearbox), steps) }

test "the gasket is pressed under a bolt and on both sides of it" {
  expect spot_forces(gearbox([pull(1, 8)]))
    == [3333, 2375, 833, 0, 0, 0, 0, 0, 0, 0, 0, 0, 0, 0, 833, 2375]
}

test "full torque on the first bolt tips the cover and pinches that edge" {
  // The lean is 15,000 at bolt 1 and 10,605 beside it. The cover can take 6,500 + 1,250.
  expect gearbox([pull(1, 24)]).damage.map(it => it.pinched) == [5437, 2141, 0, 0, 0, 0, 0, 2141]
  expect spot_forces(gearbox([pull(1, 24)]))[..3] == [10_000 - 5437, 7125 - 3789, 2500 - 2141]
}

test "README.md's example comes out as it says" {
  joint = gearbox([pull(2, 8), pull(1, 8)])
  expect joint.forces()[..2] == [5000, 3900]
  expect joint.damage.map(it => it.pinched) == [387, 145, 0, 0, 0, 0, 0, 0]
  expect spot_forces(joint)[..2] == [3596, 3961]
}

test "README.md's rules, worked by hand, give the same forces and verdict after every step" (
  cover: Cover,
  threads: List<Thread>,
  steps: List<Step>,
) {
  // Generated steps alone hardly ever seal, so they're also tried on a finished cover.
  finished = model_job(any_job(cover, threads, []).part).steps
  start = if each(false, true) { finished } else { List<Step>() }
  job = any_job(cover, threads, start + steps)
  joints = job.replay()
  for done in start.size..joints.size {
    sheet = by_hand.work_out(job.part, job.steps[..done])
    expect joints[done].forces() == sheet.forces and spot_forces(joints[done]) == sheet.spots()
    expect is_sealed(joints[done]) == sheet.seals()
  }
}

test "a gradual crisscross seals and leaves the gasket unharmed" {
  joint = gearbox(passes(gearbox_order, gradually))
  expect is_sealed(joint) and weakest_force(joint) == 13_866
  expect joint.damage.all(damage => damage.loss() == 0)
}

test "without a pass to check them, the bolts that were pulled first leak" {
  expect not is_sealed(gearbox(passes(gearbox_order, [8, 16, 24])))
  expect is_sealed(gearbox(passes(gearbox_order, [8, 16, 24, 24])))
}

test "no number of clicks mends a pinched gasket" {
  order = each(circle, gearbox_order)
  joint = gearbox(passes(order, List.filled(20, 24)))
  expect joint.forces().all(force => force > 14_900)
  expect not is_sealed(joint)
}

test "no number of clicks makes up for a dirty thread" {
  joint = joint_after(
    part_with(:gearbox, 3, :gritty),
    passes(gearbox_order, gradually + List.filled(20, 24)),
  )
  expect not is_sealed(joint)
}

test "too much torque crushes the gasket" {
  joint = gearbox(passes(gearbox_order, gradually + [32, 32]))
  expect joint.damage[7].crushed == (20_000 - 18_000) * 4
  expect not is_sealed(joint)
}

test "a bolt can come out of a finished cover and go back without harm" {
  joint = gearbox(
    passes(gearbox_order, gradually) + [inspect(3), pull(3, 24)] + passes(gearbox_order, [24])
  )
  expect is_sealed(joint) and joint.damage.all(damage => damage.loss() == 0)
}

test "a spot that's one newton short doesn't hold the test pressure" {
  expect [0, 6000, 11_999, 12_000, 25_000].map(pressure_held) == [0, 15, 29, 30, 30]
}

test "a click that turns nothing changes nothing on the gasket" (
  cover: Cover,
  threads: List<Thread>,
  steps: List<Step>,
  torque: Torque,
) {
  pulled = any_job(cover, threads, steps + [pull(1, torque)]).joint
  expect spot_forces(pulled.after(pull(1, torque))) == spot_forces(pulled)
}

test "a sequence that's turned or mirrored round the ring gives the same seal" (
  cover: Cover,
  steps: List<Step>,
) {
  job = any_job(cover, [], steps)
  turned = job.steps.map(step => Step { ..step, bolt: (step.bolt + 1) % cover.bolt_count })
  mirrored = job.steps.map(step => Step { ..step, bolt: cover.bolt_count - 1 - step.bolt })
  moved = joint_after(job.part, each(turned, mirrored))
  expect spot_forces(moved).sorted() == spot_forces(job.joint).sorted()
}

test "the six-bolt cover forgives circles in steps of 8 N·m, and the twelve-bolt one doesn't" {
  expect is_sealed(joint_after(clean_part(:pump), passes(circle[..6], gradually)))
  twelve = passes(circle + [9, 10, 11, 12], gradually + List.filled(10, 24))
  expect not is_sealed(joint_after(clean_part(:axle), twelve))
}

test "the twelve-bolt cover does seal with circles in steps of 4 N·m" {
  twelve = passes(circle + [9, 10, 11, 12], [4, 8, 12, 16, 20, 24, 24])
  expect is_sealed(joint_after(clean_part(:axle), twelve))
}

test "the more bolts a cover has, the smaller the steps that a circle has to rise by" {
  (cover, largest_rise) = each((Cover.pump, 10), (Cover.gearbox, 8), (Cover.axle, 5))
  rise = each(4..=24)
  torques = List.filled_by(24.ceil_div(rise), i => min(24, (i + 1) * rise)) + [24, 24, 24]
  steps = passes(List.filled_by(cover.bolt_count, i => i + 1), torques)
  expect is_sealed(joint_after(clean_part(cover), steps)) == (rise <= largest_rise)
}
