import ./by_hand { gradually }
import ./audit_by_hand
import ./helpers { any_instruction, written }
import ./parts { Cover }

fn offer_for(given: Instruction) -> Remedy {
  for_audit(Audit(given)) else panic("the test's instruction is approved as it is")
}

const no_mix_works = "No mix of brushing, the crisscross order and repeats gets it approved. "
  + "Use the gradual crisscross instead: brush the dirty threads first, "
  + "and then make crisscross passes at 8, 16, 24, 24 and 24 N·m."

test "nothing mends one circle at full torque, so the gradual crisscross is offered" {
  cover = each(Cover.pump, Cover.gearbox, Cover.axle)
  offer = offer_for(instruction.once_round(cover))
  expect offer.words() == no_mix_works
  expect offer.instruction == written(cover, :crisscross, gradually, is_brushed: true)
  expect Audit(offer.instruction).is_approved() and for_audit(Audit(offer.instruction)) is none
}

test "brushing alone is offered where only the threads are at fault" {
  var given = written(:axle, :crisscross, [8, 16, 24])
  given.passes.push(Pass { torque: 24, order: :circle })
  expect offer_for(given).words() == "To get it approved, brush the dirty threads first."
  expect offer_for(given).instruction == Instruction { ..given, is_brushed: true }
}

test "of two changes that add no pull, the one that isn't brushing is offered" {
  given = written(:pump, :circle, [11, 14, 27, 27, 27])
  expect Audit(Instruction { ..given, is_brushed: true }).is_approved()
  expect offer_for(given).words() == "To get it approved, use the crisscross order in every pass."
  expect offer_for(given).instruction == written(:pump, :crisscross, [11, 14, 27, 27, 27])
}

test "fewer kinds of change come before fewer pulls" {
  expect Audit(written(:pump, :crisscross, [9, 14, 27, 27], is_brushed: true)).is_approved()
  offer = offer_for(written(:pump, :crisscross, [9, 14, 27]))
  expect offer.words() == "To get it approved, repeat the last pass twice."
  expect offer.instruction == written(:pump, :crisscross, [9, 14, 27, 27, 27])
}

test "all three kinds can be offered together, and the repeats are crisscrosses too" {
  offer = offer_for(written(:axle, :circle, [12, 24]))
  expect offer.words()
    == "To get it approved, brush the dirty threads first, use the crisscross order in every pass "
      + "and repeat the last pass twice."
  expect offer.instruction == written(:axle, :crisscross, [12, 24, 24, 24], is_brushed: true)
}

test "a repeat can be the tenth pass, but not the eleventh" {
  torques: List<Int> = [8, 8, 8, 8, 8, 8, 8, 16, 24]
  offer = offer_for(written(:gearbox, :crisscross, torques, is_brushed: true))
  expect offer.words() == "To get it approved, repeat the last pass once."
  expect offer.instruction == written(:gearbox, :crisscross, torques + [24], is_brushed: true)
  full = written(:gearbox, :crisscross, List.filled(1, 8) + torques, is_brushed: true)
  expect offer_for(full).words() == no_mix_works
}

expect times(3) == "3 times"

test "any remedy is the one that's found by auditing every mix by hand" (is_pump: Bool, seed: Int) {
  set_time_limit(2m)
  given = any_instruction(if is_pump { :pump } else { :gearbox }, seed)
  best = audit_by_hand.best_mix(given)
  offer = for_audit(Audit(given))
  expect (offer is none) == (best == given)
  if offer is some(remedy) {
    expect (remedy.mix is none) == (best is none)
    expect remedy.instruction == (best else instruction.by_the_book(given.cover))
  }
}
