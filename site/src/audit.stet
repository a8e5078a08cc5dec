// What an instruction makes of a clean part, and of every part that the bench can deal.
import ./assembly { Assembly }
import ./deliveries { has_its_share }
import ./instruction { Instruction }
import ./joint { Joint }
import ./parts { Cover, Part, Thread }
import ./seal

pub type Audit {
  pub readonly instruction: Instruction,
  pub readonly clean: Assembly,
  pub readonly delivered: List<Assembly>,
}
  // Each is a job such as the bench has, and its record is just the instruction's steps.
  claim follows(@clean, @instruction) and is_clean(@clean.part)
  claim every job in @delivered { follows(job, @instruction) and has_its_share(job.part) }
  // There's one for each delivery, in their order.
  claim @delivered.map(job => job.part) == deliveries.all(@instruction.cover)
  claim every part: Part {
    if part.cover == @instruction.cover and has_its_share(part) {
      any job in @delivered { job.part == part }
    }
  }

pub fn Audit.new(instruction: Instruction) -> Audit {
  claim result.instruction == instruction

  Audit {
    instruction,
    clean: instruction.carry_out(clean_part(instruction.cover)),
    delivered: deliveries.all(instruction.cover).map(part => instruction.carry_out(part)),
  }
}

fn clean_part(cover: Cover) -> Part {
  Part { cover, threads: List.filled(cover.bolt_count, Thread.clean) }
}

pub fn Audit.is_approved(self) -> Bool {
  claim result == seals_every_part(@instruction)

  seal.is_sealed(@clean.joint) and @delivered.all(job => seal.is_sealed(job.joint))
}

// The same verdict, for less work, since it stops at the first part that leaks.
pub fn would_approve(instruction: Instruction) -> Bool {
  claim result == seals_every_part(instruction)

  every_part = deliveries.all(instruction.cover) + [clean_part(instruction.cover)]
  for i, part in every_part {
    invariant every job: Assembly {
      if follows(job, instruction) and every_part[..i].has(job.part) { seal.is_sealed(job.joint) }
    }

    if not seal.is_sealed(instruction.carry_out(part).joint) { return false }
  }

  true
}

pub fn Audit.leak_count(self) -> Int {
  claim result == @delivered.count(job => seal.weakest_force(job.joint) < 12_000)

  @delivered.count(job => not seal.is_sealed(job.joint))
}

// How many deliveries leak at each of the spots in seal.spot_forces.
pub fn Audit.leaks_by_spot(self) -> List<Int> {
  claim result.size == 2 * @instruction.cover.bolt_count
  claim every spot, count in result {
    count == @delivered.count(job => seal.spot_forces(job.joint)[spot] < 12_000)
  }

  spots = @delivered.map(job => seal.spot_forces(job.joint))
  List.filled_by(2 * @instruction.cover.bolt_count, spot => {
    spots.count(forces => forces[spot] < seal.sealing_force)
  })
}

// The order of the deliveries settles a tie.
pub fn Audit.worst(self) -> Assembly {
  claim @delivered.has(result)
  claim every job in @delivered {
    seal.weakest_force(result.joint) <= seal.weakest_force(job.joint)
  }

  claim any i, first in @delivered {
    first == result and every job in @delivered[..i] {
      seal.weakest_force(job.joint) > seal.weakest_force(result.joint)
    }
  }

  @delivered.min_by(job => seal.weakest_force(job.joint)) else panic("every cover has deliveries")
}

// The most that the gasket loses under any bolt, on the clean part or on any delivery.
pub fn Audit.greatest_loss(self) -> Int {
  // It's more than 0 exactly when following the instruction on the bench can do damage.
  claim (result > 0) == any job: Assembly {
    is_tried(job, @instruction)
      and any damage in job.joint.damage { damage.pinched > 0 or damage.crushed > 0 }
  }

  // No part loses more, and some part loses that much.
  claim every job: Assembly {
    if is_tried(job, @instruction) {
      every damage in job.joint.damage { damage.pinched <= result and damage.crushed <= result }
    }
  }

  claim any job: Assembly {
    is_tried(job, @instruction)
      and any damage in job.joint.damage { damage.pinched == result or damage.crushed == result }
  }

  prove every job: Assembly {
    if is_tried(job, @instruction) {
      job.joint == @clean.joint or any other in @delivered { other.joint == job.joint }
    }
  }

  losses = @delivered.map(job => loss_on(job.joint))
  max(loss_on(@clean.joint), losses.max() else panic("every cover has deliveries"))
}

fn loss_on(joint: Joint) -> Int {
  joint.damage.map(damage => damage.loss()).max() else panic("every cover has bolts")
}

// Whoever follows the instruction on the bench gets a sealed cover, on a clean part or a dealt one.
// It says nothing of damage to the gasket.
pub spec fn seals_every_part(instruction: Instruction) -> Bool {
  every job: Assembly {
    if is_tried(job, instruction) { seal.is_sealed(job.joint) }
  }
}

spec fn is_tried(job: Assembly, instruction: Instruction) -> Bool {
  follows(job, instruction) and (is_clean(job.part) or has_its_share(job.part))
}

spec fn follows(job: Assembly, instruction: Instruction) -> Bool {
  job.part.cover == instruction.cover and job.steps == instruction.steps_for(job.part)
}

spec fn is_clean(part: Part) -> Bool {
  every thread in part.threads { thread == :clean }
}

// The harm that matters most is a leaking cover that was built to an approved instruction.
pub proof fn no_part_leaks_under_an_approved_instruction(audit: Audit, seed: Int, job: Assembly) {
  require job.steps == audit.instruction.steps_for(job.part)

  claim if parts.delivered(audit.instruction.cover, seed) returns part {
    if audit.is_approved() and job.part == part { seal.is_sealed(job.joint) }
  }
}
