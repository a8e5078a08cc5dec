import ./helpers { any_instruction, any_job }
import ./joint { Step }
import ./parts { Thread }
import ./record_text

test "an address names the cover, the brushing and each pass" {
  passes: List<Pass> = [
    Pass { torque: 8, order: :circle },
    Pass { torque: 16, order: :crisscross },
    Pass { torque: 24, order: :typed([0, 2, 4, 1, 3, 5]) },
  ]
  expect write(Instruction { cover: :pump, is_brushed: true, passes })
    == envelope.wrap("audit.pump.brushed.8_circle-16_crisscross-24_1_3_5_2_4_6")
  expect write(instruction.once_round(:axle)) == envelope.wrap("audit.axle.unbrushed.24_circle")
}

test "an instruction reads back, and is never taken for a record" (cover: Cover, seed: Int) {
  given = any_instruction(cover, seed)
  expect read(write(given)) == given and record_text.read(write(given)) is none
}

test "a record is never taken for an instruction" (
  cover: Cover,
  threads: List<Thread>,
  steps: List<Step>,
) {
  expect read(record_text.write(any_job(cover, threads, steps))) is none
}

fn is_refused(text: Str) -> Bool { read(text) is none and record_text.read(text) is none }

test "an address that has lost either end, or lost, gained or changed a character, shows nothing" (
  cover: Cover,
  seed: Int,
) {
  whole = write(any_instruction(cover, seed))
  for at in 0..whole.size {
    (before, after) = (whole[..at], whole[at + 1..])
    other = if whole[at] == '1' { "2" } else { "1" }
    expect is_refused(before) and is_refused(after) and is_refused("{before}{after}")
    expect is_refused("{before}{other}{after}") and is_refused("{before}{other}{whole[at..]}")
  }
}

test "an instruction that can't be carried out is refused, even with a good checksum" {
  bare = each(
    "audit.pump.brushed.3_circle",
    "audit.pump.brushed.41_circle",
    "audit.pump.brushed.",
    "audit.pump.brushed.24",
    "audit.pump.brushed.24_",
    "audit.pump.brushed.24_star",
    "audit.pump.brushed.24_1_2_3_4_5",
    "audit.pump.brushed.24_1_2_3_4_5_5",
    "audit.pump.brushed.24_1_2_3_4_5_6_7",
    "audit.pump.brushed.24_0_1_2_3_4_5",
    "audit.pump.brushed.{List.filled(11, "24_circle").join("-")}",
    "audit.pump.oiled.24_circle",
    "audit.sump.brushed.24_circle",
    "review.pump.brushed.24_circle",
  )
  expect is_refused(envelope.wrap(bare))
}
