// The record of a job, step by step.
import ./joint { Step }

pub view PullList(steps: List<Step>) {
  <div class="scroller" role="group" aria-label="Every step, in order" tabindex="0">
    <ol class="steps">
      for i, step in steps key i {
        match step.act {
          :pull(torque) => <li class="pull"><b>"{step.bolt + 1}"</b>" at {torque}"</li>
          :inspect => <li>"saw {step.bolt + 1}"</li>
          :brush => <li>"brushed {step.bolt + 1}"</li>
        }
      }
    </ol>
  </div>
}
