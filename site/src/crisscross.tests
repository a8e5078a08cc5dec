import ./helpers { any_job, model_job }
import ./parts { Thread }
import ./seal

test "the order has every bolt once, in pairs that face each other" {
  cover = each(Cover.pump, Cover.gearbox, Cover.axle)
  expect order(cover).sorted() == List.filled_by(cover.bolt_count, i => i)
  expect order(cover).chunks(2).all(pair => pair[1] - pair[0] == cover.bolt_count / 2)
}

test "the crisscross seals any part, evenly and without harm" (
  cover: Cover,
  threads: List<Thread>,
) {
  joint = model_job(any_job(cover, threads, []).part).joint
  expect seal.is_sealed(joint)
  expect joint.forces().all(force => 13_500 <= force <= 15_000)
  expect joint.damage.all(damage => damage.loss() == 0)
}

test "redoing any job gives the forces of a job by the book, and leaves the gasket as it was" (
  cover: Cover,
  threads: List<Thread>,
  steps: List<Step>,
) {
  job = any_job(cover, threads, steps)
  expect redone(job.joint).forces() == model_job(job.part).joint.forces()
  expect redone(job.joint).damage == job.joint.damage
}
