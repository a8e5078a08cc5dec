// A supplier's written work instruction, and the steps that it comes to on one part.
import ./assembly { Assembly }
import ./crisscross
import ./joint { Step }
import ./parts { Cover, Part, Position, Torque }

pub const most_passes = 10

pub type Order = circle | crisscross | typed(List<Position>)
pub data Pass { torque: Torque, order: Order }

pub data Instruction { cover: Cover, is_brushed: Bool, passes: List<Pass> }
  where can_be_carried_out(cover, passes)

pub fn can_be_carried_out(cover: Cover, passes: [Pass]) -> Bool {
  1 <= passes.size <= most_passes and passes.all(pass => pass.order.suits(cover))
}

pub fn Order.bolts(self, cover: Cover) -> List<Position> {
  match self {
    :circle => List.filled_by(cover.bolt_count, position => position)
    :crisscross => crisscross.order(cover)
    :typed(bolts) => bolts
  }
}

pub fn Order.suits(self, cover: Cover) -> Bool {
  :typed(bolts) = self else return true
  bolts.all(bolt => bolt < cover.bolt_count)
    and every position in 0..cover.bolt_count { bolts.count(bolt => bolt == position) == 1 }
}

// Every pass pulls each of the cover's bolts exactly once, and no other.
pub proof fn a_pass_misses_no_bolt(instruction: Instruction, pass: Pass, position: Position) {
  require instruction.passes.has(pass)

  claim pass.order.bolts(instruction.cover).count(bolt => bolt == position)
    == Int(position < instruction.cover.bolt_count)
}

// The work order taken at its word, which is where an audit starts.
pub fn once_round(cover: Cover) -> Instruction {
  pass = Pass { torque: parts.specified_torque, order: :circle }
  Instruction { cover, is_brushed: false, passes: [pass] }
}

// The gradual crisscross with brushing, which is the debrief's model and the audit's last resort.
pub fn by_the_book(cover: Cover) -> Instruction {
  passes = crisscross.passes.map(pass => Pass { torque: pass.torque, order: :crisscross })
  Instruction { cover, is_brushed: true, passes }
}

// It goes through the same Assembly as work on the bench does.
pub fn Instruction.carry_out(self, part: Part) -> Assembly {
  require part.cover == @cover
  claim result.part == part and result.steps == @steps_for(part)

  var job = Assembly(part)
  for bolt, thread in part.threads {
    invariant job.part == part and job.steps == @brushing(part, bolt)

    if @is_brushed and thread != :clean { job.perform(Step { bolt, act: :brush }) }
  }

  spec brushed = job.steps
  for i, pass in @passes {
    invariant job.part == part
    invariant job.steps == brushed + @passes[..i].flat_map(done => pulls_of(done, @cover))

    spec before = job.steps
    for k, bolt in pass.order.bolts(@cover) {
      invariant job.part == part and job.steps == before + pulls_of(pass, @cover)[..k]

      job.perform(Step { bolt, act: :pull(pass.torque) })
    }
  }

  job
}

// What someone would do on the bench, in README.md's words.
pub spec fn Instruction.steps_for(self, part: Part) -> [Step] {
  @brushing(part, part.threads.size) + @passes.flat_map(pass => pulls_of(pass, @cover))
}

spec fn Instruction.brushing(self, part: Part, up_to: Int) -> [Step] {
  dirty = range_list(0, up_to).filter(bolt => part.threads[bolt] != :clean)
  if @is_brushed { dirty.map(bolt => Step { bolt, act: :brush }) } else { [] }
}

spec fn pulls_of(pass: Pass, cover: Cover) -> [Step] {
  pass.order.bolts(cover).map(bolt => Step { bolt, act: :pull(pass.torque) })
}
