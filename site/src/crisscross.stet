// The gradual crisscross's passes and order, which the coach teaches. To carry it out on a part,
// use `instruction.by_the_book`.
import ./joint { Joint, Step }
import ./parts { Cover, Position, Torque }

pub data GradualPass { torque: Torque, purpose: Text }
pub data Pull { pass: Int, bolt: Position, torque: Torque }

// The last two passes put back what each bolt has lost to its neighbors.
pub const passes: List<GradualPass> = [
  GradualPass { torque: 8, purpose: "seat the gasket" },
  GradualPass { torque: 16, purpose: "bring it down level" },
  GradualPass { torque: 24, purpose: "reach full torque" },
  GradualPass { torque: 24, purpose: "put back what was lost" },
  GradualPass { torque: 24, purpose: "even it out" },
]

// Each bolt is followed by the one across from it, and each pair is far from the last.
pub fn order(cover: Cover) -> List<Position> {
  match cover {
    :pump => [0, 3, 1, 4, 2, 5]
    :gearbox => [0, 4, 2, 6, 1, 5, 3, 7]
    :axle => [0, 6, 3, 9, 1, 7, 4, 10, 2, 8, 5, 11]
  }
}

pub fn pulls(cover: Cover) -> List<Pull> {
  var all = List<Pull>()
  for i, pass in passes {
    for bolt in order(cover) { all.push(Pull { pass: i, bolt, torque: pass.torque }) }
  }

  all
}

pub fn Pull.step(self) -> Step { Step { bolt: @bolt, act: :pull(@torque) } }

// What would come of backing out and brushing every bolt, and then making every pass.
pub fn redone(joint: Joint) -> Joint {
  var trial = copy joint
  for bolt in 0..joint.bolts.size { trial = trial.after(Step { bolt, act: :brush }) }
  for pull in pulls(joint.cover) { trial = trial.after(pull.step()) }
  trial
}
