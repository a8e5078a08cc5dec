// Talks a learner through the gradual crisscross, from wherever their job has got to.
import ./assembly { Assembly }
import ./crisscross { Pull }
import ./parts { Position, Torque }

pub type Advice = scrap | inspect(Position) | brush(Position) | set_wrench(Pull) | pull(Pull) | test

pub fn advise(job: Assembly, setting: Torque) -> Advice {
  if job.joint.damage.any(damage => damage.loss() > 0) { return :scrap }
  for position, bolt in job.joint.bolts {
    if not bolt.is_inspected { return :inspect(position) }
    if bolt.thread != :clean { return :brush(position) }
  }

  next = next_pull(job) else return :test
  if next.torque == setting { :pull(next) } else { :set_wrench(next) }
}

// A pull that's out of turn doesn't count, and the sequence starts over if a bolt is taken out.
fn next_pull(job: Assembly) -> Pull? {
  wanted = crisscross.pulls(job.part.cover)
  var done = 0
  for step in job.steps {
    if step.act is not :pull(_) {
      done = 0
    } else if done < wanted.size and step == wanted[done].step() {
      done += 1
    }
  }

  wanted.get(done)
}

pub fn Advice.words(self) -> Text {
  match self {
    :scrap => "This gasket is damaged, and no sequence will mend it. Take a fresh part."
    :inspect(position) => "Inspect every thread first. You haven't seen bolt {position + 1}."
    :brush(position) => "Bolt {position + 1} is dirty. Inspect it again, and brush it."
    :set_wrench(next) => "{name_pass(next)} Set the wrench to {next.torque} N·m."
    :pull(next) => "{name_pass(next)} Pull bolt {next.bolt + 1}."
    :test => "That's every pass. Run the leak test."
  }
}

fn name_pass(next: Pull) -> Text {
  "Pass {next.pass + 1} of {crisscross.passes.size}, to {crisscross.passes[next.pass].purpose}."
}
