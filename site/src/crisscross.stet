// The gradual crisscross, which the debrief holds up beside the learner's own sequence.
import ./assembly { Assembly }
import ./joint { Joint, Step }
import ./parts { Cover, Part, Position, Torque }

pub data Pass { torque: Torque, purpose: Text }
pub data Pull { pass: Int, bolt: Position, torque: Torque }

// The last two passes put back what each bolt has lost to its neighbors.
pub const passes: List<Pass> = [
  Pass { torque: 8, purpose: "seat the gasket" },
  Pass { torque: 16, purpose: "bring it down level" },
  Pass { torque: 24, purpose: "reach full torque" },
  Pass { torque: 24, purpose: "put back what was lost" },
  Pass { torque: 24, purpose: "even it out" },
]

// Each bolt is followed by the one across from it, and each pair is far from the last.
pub fn order(cover: Cover) -> List<Position> {
  match cover {
    :pump => [0, 3, 1, 4, 2, 5]
    :gearbox => [0, 4, 2, 6, 1, 5, 3, 7]
    :axle => [0, 6, 3, 9, 1, 7, 4, 10, 2, 8, 5, 11]
  }
}

pub fn pulls(cover: Cover) -> List<Pull> {
  var all = List<Pull>()
  for i, pass in passes {
    for bolt in order(cover) { all.push(Pull { pass: i, bolt, torque: pass.torque }) }
  }

  all
}

pub fn Pull.step(self) -> Step { Step { bolt: @bolt, act: :pull(@torque) } }

// The same part, with its dirty threads brushed first.
pub fn assemble(part: Part) -> Assembly {
  var job = Assembly(part)
  for bolt, thread in part.threads {
    if thread != :clean { job.perform(Step { bolt, act: :brush }) }
  }

  for pull in pulls(part.cover) { job.perform(pull.step()) }
  job
}

// What would come of backing out and brushing every bolt, and then making every pass.
pub fn redone(joint: Joint) -> Joint {
  var trial = copy joint
  for bolt in 0..joint.bolts.size { trial = trial.after(Step { bolt, act: :brush }) }
  for pull in pulls(joint.cover) { trial = trial.after(pull.step()) }
  trial
}
