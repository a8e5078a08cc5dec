// A job's replay, cut into the frames that the debrief shows.
import ./assembly { Assembly }
import ./joint { Joint, Step }
import ./units { kilonewtons }

// The first frame has no step, and shows the loose cover.
pub data Frame { step: Step?, before: Joint, joint: Joint, clicks: Int }

// A loose bolt that's inspected or brushed changes no force, so it gets no frame.
pub fn frames(job: Assembly) -> List<Frame> {
  // The frames start from a fresh part, skip no change of force, and end where the job did.
  claim result.size >= 1 and result[0].joint == Joint(job.part)
  claim every i in 1..result.size {
    result[i].step is some(step)
      and result[i].joint == result[i].before.after(step)
      and look_alike(result[i].before, result[i - 1].joint)
  }

  // Nothing at all is lost between two frames, or after the last.
  claim every i in 1..result.size { result[i].before == result[i - 1].joint }
  claim result[result.size - 1].joint == job.joint
  claim result[result.size - 1].clicks == job.click_count()

  // They show every pull of the record, in its order.
  claim result.flat_map(frame => pull_in(frame.step)) == job.steps.flat_map(step => pull_in(step))

  joints = job.replay()
  var shown: List<Frame> = [Frame { step: none, before: joints[0], joint: joints[0], clicks: 0 }]
  var clicks = 0
  for i, step in job.steps {
    invariant every k in 1..shown.size {
      shown[k].step is some(taken)
        and shown[k].joint == shown[k].before.after(taken)
        and look_alike(shown[k].before, shown[k - 1].joint)
    }

    invariant shown.flat_map(frame => pull_in(frame.step))
      == job.steps[..i].flat_map(it => pull_in(it))
    invariant look_alike(shown[shown.size - 1].joint, joints[i])
    invariant clicks
      == shown[shown.size - 1].clicks
      == job.steps[..i].count(it => it.act is :pull(_))

    if step.act is :pull(_) {
      clicks += 1
    } else if not joints[i].bolts[step.bolt].is_tightened() {
      continue
    }

    shown.push(Frame { step, before: joints[i], joint: joints[i + 1], clicks })
  }

  shown
}

spec fn pull_in(step: Step?) -> [Step] {
  if step is some(taken) and taken.act is :pull(_) { [taken] } else { [] }
}

spec fn look_alike(a: Joint, b: Joint) -> Bool {
  a.cover == b.cover
    and a.damage == b.damage
    and every i, bolt in a.bolts { bolt.force == b.bolts[i].force }
}

pub fn Frame.caption(self) -> Text {
  step = @step else return "Every bolt is finger tight."
  number = step.bolt + 1
  :pull(torque) = step.act else return "Bolt {number} is backed out, and loses all its force."
  opening = "Click {@clicks}: bolt {number} at {torque} N·m"
  gain = @change(step.bolt)
  if gain == 0 { return "{opening} doesn't turn." }
  loss = List.filled_by(@joint.bolts.size, i => max(0, -@change(i))).sum()
  if loss == 0 { return "{opening} gains {amount(gain)}." }
  "{opening} gains {amount(gain)}, and takes {amount(loss)} from its neighbors."
}

fn Frame.change(self, position: Int) -> Int {
  @joint.bolts[position].force - @before.bolts[position].force
}

fn amount(force: Int) -> Text {
  if force < 100 { "{force} N" } else { "{kilonewtons(force)} kN" }
}

// The bolts that were pulled in the last few frames, oldest first.
pub fn recent_pulls(shown: [Frame], count: Int) -> List<Int> {
  steps = shown[max(0, shown.size - count)..].filter_map(frame => frame.step)
  steps.filter(step => step.act is :pull(_)).map(step => step.bolt)
}
