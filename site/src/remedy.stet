// The least change that gets an instruction approved.
import ./audit { Audit, seals_every_part }
import ./instruction { Instruction, Pass, most_passes }
import ./units

pub type Repeats = Int where 0 <= it < most_passes
pub data Mix { adds_brushing: Bool, uses_crisscross: Bool, repeats: Repeats }

// It has no mix if none works, and is then the gradual crisscross.
pub data Remedy { mix: Mix?, instruction: Instruction }

pub fn for_audit(found: Audit) -> Remedy? {
  spec given = found.instruction
  claim (result is none) == seals_every_part(given)

  // Whatever is offered will be approved, and is for the same cover.
  claim if result is some(offer) {
    seals_every_part(offer.instruction) and offer.instruction.cover == given.cover
  }

  // It's just what its mix makes of the instruction, and no better mix works.
  claim if result is some(offer) {
    if offer.mix is some(mix) {
      mix.fits(given) and offer.instruction == mix.applied_to(given)
    } else {
      offer.instruction == instruction.by_the_book(given.cover)
    }
  }

  claim every other: Mix {
    if result is some(offer) and works(other, given) {
      offer.mix is some(mix) and not is_better(other, mix)
    }
  }

  if found.is_approved() { return none }
  mixes = mixes_from_the_best()
  for i, mix in mixes {
    invariant every tried in mixes[..i] { not works(tried, given) }

    if not mix.fits(found.instruction) { continue }
    changed = mix.applied_to(found.instruction)
    if audit.would_approve(changed) { return Remedy { mix, instruction: changed } }
  }

  gradual = instruction.by_the_book(found.instruction.cover)
  if not audit.would_approve(gradual) { panic("the gradual crisscross seals every part") }
  Remedy { mix: none, instruction: gradual }
}

spec fn works(mix: Mix, given: Instruction) -> Bool {
  mix.fits(given) and seals_every_part(mix.applied_to(given))
}

fn mixes_from_the_best() -> List<Mix> {
  claim every mix: Mix { result.has(mix) }
  claim every later in 0..result.size {
    every earlier in 0..later { not is_better(result[later], result[earlier]) }
  }

  all = List.filled_by(4 * most_passes, i => Mix {
    adds_brushing: i % 2 == 1,
    uses_crisscross: i % 4 >= 2,
    repeats: i / 4,
  })

  prove every mix: Mix {
    all[4 * mix.repeats + 2 * Int(mix.uses_crisscross) + Int(mix.adds_brushing)] == mix
  }

  all.sorted_by(mix => (mix.kind_count(), mix.repeats, mix.adds_brushing))
}

fn Mix.kind_count(self) -> Int {
  [@adds_brushing, @uses_crisscross, @repeats > 0].count(it => it)
}

// This is README.md's rule. Only a repeat adds pulls.
spec fn is_better(a: Mix, b: Mix) -> Bool {
  if kinds(a) != kinds(b) { return kinds(a) < kinds(b) }
  if a.repeats != b.repeats { return a.repeats < b.repeats }
  b.adds_brushing and not a.adds_brushing
}

spec fn kinds(mix: Mix) -> Int {
  Int(mix.adds_brushing) + Int(mix.uses_crisscross) + Int(mix.repeats > 0)
}

fn Mix.fits(self, given: Instruction) -> Bool {
  claim result == (given.passes.size + @repeats <= 10)

  given.passes.size + @repeats <= most_passes
}

fn Mix.applied_to(self, given: Instruction) -> Instruction {
  require @fits(given)
  claim result.cover == given.cover and result.is_brushed == (given.is_brushed or @adds_brushing)
  claim result.passes.size == given.passes.size + @repeats
  claim every i, pass in result.passes {
    spec source = given.passes[min(i, given.passes.size - 1)]
    pass.torque == source.torque
      and pass.order == if @uses_crisscross { :crisscross } else { source.order }
  }

  var passes = copy given.passes
  passes.grow_by(@repeats, given.passes[given.passes.size - 1])
  if @uses_crisscross {
    passes = passes.map(pass => Pass { ..pass, order: :crisscross })
  }

  Instruction { cover: given.cover, is_brushed: given.is_brushed or @adds_brushing, passes }
}

pub fn Remedy.words(self) -> Text {
  if @mix is some(mix) { return "To get it approved, {units.listed(mix.changes())}." }
  torques = units.listed(@instruction.passes.map(pass => "{pass.torque}"))
  "No mix of brushing, the crisscross order and repeats gets it approved. "
    + "Use the gradual crisscross instead: brush the dirty threads first, "
    + "and then make crisscross passes at {torques} N·m."
}

fn Mix.changes(self) -> List<Text> {
  var all = List<Text>()
  if @adds_brushing { all.push("brush the dirty threads first") }
  if @uses_crisscross { all.push("use the crisscross order in every pass") }
  if @repeats > 0 { all.push("repeat the last pass {times(@repeats)}") }
  all
}

fn times(count: Int) -> Text {
  match count {
    1 => "once"
    2 => "twice"
    else => "{count} times"
  }
}
