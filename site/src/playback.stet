// A job's replay, cut into the frames that the debrief shows.
import ./assembly { Assembly }
import ./joint { Joint, Step }
import ./units { kilonewtons }

// The first frame has no step, and shows the loose cover.
pub data Frame { step: Step?, before: Joint, joint: Joint, clicks: Int }

// A loose bolt that's inspected or brushed changes no force, so it gets no frame.
pub fn frames(job: Assembly) -> List<Frame> {
  joints = job.replay()
  var shown: List<Frame> = [Frame { step: none, before: joints[0], joint: joints[0], clicks: 0 }]
  var clicks = 0
  for i, step in job.steps {
    if step.act is :pull(_) {
      clicks += 1
    } else if not joints[i].bolts[step.bolt].is_tightened() {
      continue
    }

    shown.push(Frame { step, before: joints[i], joint: joints[i + 1], clicks })
  }

  shown
}

pub fn Frame.caption(self) -> Text {
  step = @step else return "Every bolt is finger tight."
  number = step.bolt + 1
  :pull(torque) = step.act else return "Bolt {number} is backed out, and loses all its force."
  opening = "Click {@clicks}: bolt {number} at {torque} N·m"
  gain = @change(step.bolt)
  if gain == 0 { return "{opening} doesn't turn." }
  loss = List.filled_by(@joint.bolts.size, i => max(0, -@change(i))).sum()
  if loss == 0 { return "{opening} gains {amount(gain)}." }
  "{opening} gains {amount(gain)}, and takes {amount(loss)} from its neighbors."
}

fn Frame.change(self, position: Int) -> Int {
  @joint.bolts[position].force - @before.bolts[position].force
}

fn amount(force: Int) -> Text {
  if force < 100 { "{force} N" } else { "{kilonewtons(force)} kN" }
}

// The bolts that were pulled in the last few frames, oldest first.
pub fn recent_pulls(shown: [Frame], count: Int) -> List<Int> {
  steps = shown[max(0, shown.size - count)..].filter_map(frame => frame.step)
  steps.filter(step => step.act is :pull(_)).map(step => step.bolt)
}
