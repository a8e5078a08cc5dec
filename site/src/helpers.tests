// Short ways to set up a job. Bolts are numbered from 1 here, as they are on the page.
import ./assembly { Assembly }
import ./joint { Joint, Step }
import ./parts { Cover, Part, Thread, Torque }

pub fn clean_part(cover: Cover) -> Part {
  Part { cover, threads: List.filled(cover.bolt_count, Thread.clean) }
}

pub fn part_with(cover: Cover, number: Int, thread: Thread) -> Part {
  Part {
    cover,
    threads: List.filled_by(cover.bolt_count, i => if i + 1 == number { thread } else { :clean }),
  }
}

pub fn pull(number: Int, torque: Torque) -> Step { Step { bolt: number - 1, act: :pull(torque) } }
pub fn inspect(number: Int) -> Step { Step { bolt: number - 1, act: :inspect } }
pub fn brush(number: Int) -> Step { Step { bolt: number - 1, act: :brush } }

// One pass through the bolts at each of the torques.
pub fn passes(numbers: [Int], torques: [Int]) -> List<Step> {
  torques.flat_map(torque => numbers.map(number => pull(number, torque)))
}

pub fn joint_after(part: Part, steps: [Step]) -> Joint {
  var joint = Joint(part)
  for step in steps { joint = joint.after(step) }
  joint
}

pub fn assembled(part: Part, steps: [Step]) -> Assembly {
  assembly.from_record(part, steps) else panic("a step names a bolt that the cover lacks")
}

// Makes a job out of generated values, by wrapping each step round to a bolt that's there.
pub fn any_job(cover: Cover, threads: [Thread], steps: [Step]) -> Assembly {
  part = Part { cover, threads: List.filled_by(cover.bolt_count, i => threads.get(i) else :clean) }
  assembled(part, steps.map(step => Step { ..step, bolt: step.bolt % cover.bolt_count }))
}
