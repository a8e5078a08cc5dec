// A cover together with the record of everything that's been done to it.
import ./joint { Bolt, Joint, Step }
import ./parts { Part, Thread }

pub type Assembly {
  pub readonly part: Part,
  pub readonly steps: List<Step>,
  pub readonly joint: Joint,
}
  // The record is complete. Nothing can change the joint without being written in it.
  claim @joint == outcome(@part, @steps)
  claim @joint.cover == @part.cover
  claim every step in @steps { step.bolt < @part.cover.bolt_count }
  // A thread's state depends only on whether it's ever been inspected or brushed.
  claim every i, bolt in @joint.bolts {
    is_brushed = @steps.has(Step { bolt: i, act: :brush })
    bolt.thread == (if is_brushed { Thread.clean } else { @part.threads[i] })
      and bolt.is_inspected == (is_brushed or @steps.has(Step { bolt: i, act: :inspect }))
  }

// What comes of doing these steps, in order, to a fresh part.
spec fn outcome(part: Part, steps: [Step]) -> Joint {
  last = steps.last() else return Joint(part)
  outcome(part, steps[..steps.size - 1]).after(last)
}

pub fn Assembly.new(part: Part) -> Assembly {
  claim result.part == part and result.steps.is_empty()

  Assembly { part, steps: [], joint: Joint(part) }
}

pub fn Assembly.perform(edit self, step: Step) {
  require step.bolt < @part.cover.bolt_count
  claim @part == old @part and @steps == old @steps + [step]

  @joint = @joint.after(step)
  @steps.push(step)
}

// Builds a cover from a record, unless the record names a bolt that the cover doesn't have.
pub fn from_record(part: Part, steps: [Step]) -> Assembly? {
  claim (result is not none) == every step in steps { step.bolt < part.cover.bolt_count }
  claim if result is some(built) { built.part == part and built.steps == steps }

  var assembly = Assembly(part)
  for step in steps {
    if step.bolt >= part.cover.bolt_count { return none }
    assembly.perform(step)
  }

  assembly
}

// A new try on the same part. Its record starts with the work that's been done on the threads, so
// it replays from a fresh part as any other does.
pub fn Assembly.with_new_gasket(self) -> Assembly {
  claim result.part == @part and result.click_count() == 0

  // Whatever was done before, the gasket is unharmed and every bolt is finger tight.
  claim every damage in result.joint.damage { damage.pinched == 0 and damage.crushed == 0 }
  claim every bolt in result.joint.bolts {
    bolt.force == 0 and bolt.clicked_at == 0 and bolt.wound == 0
  }

  // No thread is cleaned or dirtied, and no inspection is gained or lost.
  claim every i, bolt in @joint.bolts { has_same_thread(result.joint.bolts[i], bolt) }

  var renewed = Assembly(@part)
  for done, step in @steps {
    invariant every kept: Step {
      renewed.steps.has(kept) == (kept.act is not :pull(_) and @steps[..done].has(kept))
    }

    if step.act is not :pull(_) and not renewed.steps.has(step) { renewed.perform(step) }
  }

  renewed
}

spec fn has_same_thread(a: Bolt, b: Bolt) -> Bool {
  a.thread == b.thread and a.is_inspected == b.is_inspected
}

// Replays the record on a fresh part. The result has the joint before any step, and then after
// each.
pub fn Assembly.replay(self) -> List<Joint> {
  claim result.size == @steps.size + 1 and result[@steps.size] == @joint
  claim every done, joint in result { joint == outcome(@part, @steps[..done]) }
  claim result[0] == Joint(@part)
  claim every i, step in @steps { result[i + 1] == result[i].after(step) }

  var joints: List<Joint> = [Joint(@part)]
  for i, step in @steps {
    invariant joints.size == i + 1
    invariant every done, joint in joints { joint == outcome(@part, @steps[..done]) }

    joints.push(joints[i].after(step))
  }

  joints
}

pub proof fn the_same_record_gives_the_same_forces(a: Assembly, b: Assembly) {
  require a.part == b.part and a.steps == b.steps
  claim a.joint == b.joint
}

// The wrench clicks at the end of every pull, whether or not the bolt turned.
pub fn Assembly.click_count(self) -> Int { @steps.count(step => step.act is :pull(_)) }
