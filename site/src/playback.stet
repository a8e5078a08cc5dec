// A job's replay, cut into the frames that the debrief shows.
import ./assembly { Assembly }
import ./joint { Bolt, Joint, Step }
import ./units { kilonewtons }

// The first frame has no step, and shows the loose cover.
pub data Frame { step: Step?, before: Joint, joint: Joint, clicks: Int }

// A loose bolt that's inspected or brushed changes no force, so it gets no frame of its own, and
// shows in the one before.
pub fn frames(job: Assembly) -> List<Frame> {
  // The frames start from a fresh part, and each shows what its step did.
  claim result.size >= 1 and differ_only_in_loose_threads(result[0].joint, Joint(job.part))
  claim every i in 1..result.size { shows_its_step(result[i]) }

  // Nothing at all is lost between two frames, or after the last.
  claim every i in 1..result.size { result[i].before == result[i - 1].joint }
  claim result[result.size - 1].joint == job.joint
  claim result[result.size - 1].clicks == job.click_count()

  // They show every pull of the record, in its order.
  claim result.flat_map(frame => pull_in(frame.step)) == job.steps.flat_map(step => pull_in(step))

  joints = job.replay()
  var shown = List<Frame>()
  var latest = Frame { step: none, before: joints[0], joint: joints[0], clicks: 0 }
  for i, step in job.steps {
    spec so_far = shown + [latest]

    invariant latest.joint == joints[i]
    invariant latest.clicks == job.steps[..i].count(it => it.act is :pull(_))
    invariant differ_only_in_loose_threads(so_far[0].joint, joints[0])
    invariant every k in 1..shown.size { shows_its_step(shown[k]) }
    invariant shown.is_empty() or shows_its_step(latest)
    invariant every k in 1..so_far.size { so_far[k].before == so_far[k - 1].joint }
    invariant shown.flat_map(frame => pull_in(frame.step)) + pull_in(latest.step)
      == job.steps[..i].flat_map(it => pull_in(it))

    is_pull = step.act is :pull(_)
    if is_pull or joints[i].bolts[step.bolt].is_tightened() {
      clicks = if is_pull { latest.clicks + 1 } else { latest.clicks }
      shown.push(latest)
      latest = Frame { step, before: joints[i], joint: joints[i + 1], clicks }
    } else {
      prove differ_only_in_loose_threads(joints[i + 1], joints[i])
      latest.joint = joints[i + 1]
    }
  }

  shown.push(latest)
  shown
}

spec fn pull_in(step: Step?) -> [Step] {
  if step is some(taken) and taken.act is :pull(_) { [taken] } else { [] }
}

spec fn shows_its_step(frame: Frame) -> Bool {
  frame.step is some(step) and differ_only_in_loose_threads(frame.joint, frame.before.after(step))
}

spec fn differ_only_in_loose_threads(a: Joint, b: Joint) -> Bool {
  a.cover == b.cover and a.damage == b.damage and a.bolts.map(if_tight) == b.bolts.map(if_tight)
}

spec fn if_tight(bolt: Bolt) -> Bolt? {
  if bolt.force == 0 and bolt.clicked_at == 0 { none } else { bolt }
}

pub fn Frame.caption(self) -> Text {
  step = @step else return "Every bolt is finger tight."
  number = step.bolt + 1
  :pull(torque) = step.act else return "Bolt {number} is backed out, and loses all its force."
  opening = "Click {@clicks}: bolt {number} at {torque} N·m"
  gain = @change(step.bolt)
  if gain == 0 { return "{opening} doesn't turn." }
  loss = List.filled_by(@joint.bolts.size, i => max(0, -@change(i))).sum()
  if loss == 0 { return "{opening} gains {amount(gain)}." }
  "{opening} gains {amount(gain)}, and takes {amount(loss)} from its neighbors."
}

fn Frame.change(self, position: Int) -> Int {
  @joint.bolts[position].force - @before.bolts[position].force
}

fn amount(force: Int) -> Text {
  if force < 100 { "{force} N" } else { "{kilonewtons(force)} kN" }
}

// The bolts that were pulled in the last few frames, oldest first.
pub fn recent_pulls(shown: [Frame], count: Int) -> List<Int> {
  steps = shown[max(0, shown.size - count)..].filter_map(frame => frame.step)
  steps.filter(step => step.act is :pull(_)).map(step => step.bolt)
}
