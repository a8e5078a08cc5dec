// Talks a learner through the gradual crisscross, from wherever their job has got to.
import ./assembly { Assembly }
import ./crisscross { Pull }
import ./gasket { Damage }
import ./joint { Joint, Step }
import ./parts { Position, Torque }
import ./seal

pub type Advice =
  | scrap
  | inspect(Position)
  | brush(Position)
  | back_out(Position)
  | set_wrench(Pull)
  | pull(Pull)
  | test
  | test_harmed

pub fn advise(job: Assembly, setting: Torque) -> Advice {
  spec is_harmed = any damage in job.joint.damage { damage != Damage {} }

  // It gives up on just the harmed covers that neither pass now nor would after a fresh crisscross.
  claim (result == :scrap)
    == (is_harmed
      and not seal.is_sealed(job.joint)
      and not seal.is_sealed(crisscross.redone(job.joint)))

  // No pull that it asks for adds to the gasket's damage.
  claim if result is :pull(next) { next.torque == setting and is_harmless(job.joint, next) }

  // It never sends a cover to a leak test that it would fail.
  claim if result is :test | :test_harmed { seal.is_sealed(job.joint) }

  // A harmed cover that passes goes straight to the test, and no other is said to be harmed.
  claim (result == :test_harmed) == (is_harmed and seal.is_sealed(job.joint))

  // It has a bolt backed out only if that bolt is tight.
  claim if result is :back_out(bolt) { job.joint.bolts[bolt].is_tightened() }

  if job.joint.is_damaged() {
    if seal.is_sealed(job.joint) { return :test_harmed }
    if not seal.is_sealed(crisscross.redone(job.joint)) { return :scrap }
  }

  for position, bolt in job.joint.bolts {
    if not bolt.is_inspected { return :inspect(position) }
    if bolt.thread != :clean { return :brush(position) }
  }

  // A stray pull can do no harm by itself, and still leave the cover so that the next one does.
  // Backing bolts out is always safe, and the crisscross suits this cover once they're all loose.
  rest = pulls_left(job)
  if not ends_well(job.joint, rest) { return :back_out(latest_tight_bolt(job)) }
  next = rest.first() else return :test
  if next.torque == setting { :pull(next) } else { :set_wrench(next) }
}

spec fn is_harmless(joint: Joint, pull: Pull) -> Bool {
  if joint.after(Step { bolt: pull.bolt, act: :pull(pull.torque) }) returns pulled {
    pulled.damage == joint.damage
  }
}

// A pull that's out of turn doesn't count, and the sequence starts over if a bolt is taken out.
fn pulls_left(job: Assembly) -> List<Pull> {
  wanted = crisscross.pulls(job.part.cover)
  var done = 0
  for step in job.steps {
    if step.act is not :pull(_) {
      done = 0
    } else if done < wanted.size and step == wanted[done].step() {
      done += 1
    }
  }

  wanted[done..]
}

// Tries the pulls on a copy of the joint.
fn ends_well(joint: Joint, pulls: [Pull]) -> Bool {
  claim if result and pulls.first() is some(next) { is_harmless(joint, next) }
  claim if result and pulls.is_empty() { seal.is_sealed(joint) }

  var trial = copy joint
  for done, pull in pulls {
    invariant if done == 0 { trial == joint } else { is_harmless(joint, pulls[0]) }

    trial = trial.after(pull.step())
    if trial.damage != joint.damage { return false }
  }

  seal.is_sealed(trial)
}

fn latest_tight_bolt(job: Assembly) -> Position {
  latest = job.steps.last_where(step => job.joint.bolts[step.bolt].is_tightened())
  latest?.bolt else panic("the crisscross seals this cover once its bolts are all clean and loose")
}

pub fn Advice.words(self) -> Text {
  match self {
    :scrap => "This gasket is damaged, and the crisscross won't seal it. Fit a new gasket."
    :inspect(position) => "Inspect every thread first. You haven't seen bolt {position + 1}."
    :brush(position) => "Bolt {position + 1} is dirty. Inspect it again, and brush it."
    :back_out(position) =>
      "The crisscross isn't safe from here. Inspect bolt {position + 1} again, and back it out."
    :set_wrench(next) => "{name_pass(next)} Set the wrench to {next.torque} N·m."
    :pull(next) => "{name_pass(next)} Pull bolt {next.bolt + 1}."
    :test => "That's every pass. Run the leak test."
    :test_harmed => "This gasket is harmed, but it holds. Run the leak test."
  }
}

fn name_pass(next: Pull) -> Text {
  "Pass {next.pass + 1} of {crisscross.passes.size}, to {crisscross.passes[next.pass].purpose}."
}
