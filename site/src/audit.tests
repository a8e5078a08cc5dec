import ./by_hand { gradually }
import ./audit_by_hand { Report }
import ./helpers { any_instruction, brush, written }
import ./instruction { Pass }

// The spots go round from 0, under bolt 1, and 1, between bolts 1 and 2.
fn weakest(job: Assembly) -> (Int, Int) {
  (seal.weakest_force(job.joint), seal.weakest_spot(job.joint))
}

fn dirt(job: Assembly) -> Text {
  var found = List<Text>()
  for bolt, thread in job.part.threads {
    if thread != :clean { found.push("{bolt + 1} {thread.name}") }
  }

  found.join(", ")
}

test "one circle at full torque leaks on every gearbox, and the gradual crisscross on none" {
  found = Audit(instruction.once_round(:gearbox))
  expect not found.is_approved() and weakest(found.clean) == (0, 0) and found.leak_count() == 56
  expect dirt(found.worst()) == "1 rusty, 2 gritty" and weakest(found.worst()) == (0, 1)
  mended = Audit(instruction.by_the_book(:gearbox))
  expect mended.is_approved() and mended.leak_count() == 0 and weakest(mended.clean) == (13_866, 1)
}

test "an instruction that seals a clean axle can leak on every delivery" {
  var given = written(:axle, :crisscross, [8, 16, 24])
  given.passes.push(Pass { torque: 24, order: :circle })
  found = Audit(given)
  expect not found.is_approved() and weakest(found.clean) == (12_257, 17)
  expect found.leak_count() == 660
  expect [0, 5, 20].map(spot => found.leaks_by_spot()[spot]) == [273, 425, 165]
  expect dirt(found.worst()) == "8 gritty, 9 gritty, 10 rusty"
  expect weakest(found.worst()) == (5450, 4)
}

test "a pump in circles leaks on only some deliveries, and in a crisscross on none" {
  found = Audit(written(:pump, :circle, [11, 14, 27, 27, 27]))
  expect not found.is_approved() and weakest(found.clean) == (13_626, 2) and found.leak_count() == 4
  expect found.leaks_by_spot() == [0, 1, 2, 1, 0, 0, 0, 0, 0, 0, 0, 0]
  expect dirt(found.worst()) == "5 gritty" and weakest(found.worst()) == (11_151, 2)
  mended = Audit(written(:pump, :crisscross, [11, 14, 27, 27, 27]))
  expect mended.is_approved()
  expect dirt(mended.worst()) == "1 gritty" and weakest(mended.worst()) == (12_540, 0)
}

test "two more passes seal a pump that leaked even when clean" {
  expect weakest(Audit(written(:pump, :crisscross, [9, 14, 27])).clean) == (11_525, 1)
  mended = Audit(written(:pump, :crisscross, [9, 14, 27, 27, 27]))
  expect mended.is_approved()
  expect dirt(mended.worst()) == "1 gritty" and weakest(mended.worst()) == (12_532, 0)
}

test "brushed deliveries all tie, and the worst is the first" {
  found = Audit(written(:axle, :crisscross, [12, 24, 24, 24], is_brushed: true))
  expect found.is_approved() and weakest(found.clean) == (13_024, 1)
  expect found.delivered.all(job => weakest(job) == (13_024, 1))
  expect dirt(found.worst()) == "1 rusty, 2 gritty, 3 gritty"
  expect found.worst().steps[..3] == [brush(1), brush(2), brush(3)]
}

test "every pass counts, up to the tenth" {
  torques: List<Int> = [8, 8, 8, 8, 8, 8, 8, 16, 24, 24]
  for (count, force) in [(9, 10_993), (10, 13_128)] {
    found = Audit(written(:gearbox, :crisscross, torques[..count], is_brushed: true))
    expect (found.delivered + [found.clean]).all(job => weakest(job).0 == force)
  }
}

test "a typed order is followed" {
  found = Audit(written(:pump, :typed([0, 2, 4, 1, 3, 5]), [8, 16, 24, 24], is_brushed: true))
  expect found.is_approved() and weakest(found.clean) == (13_598, 1)
}

test "the greatest loss is from any part, and not just the clean one or the worst" {
  expect Audit(written(:gearbox, :circle, [16, 24])).greatest_loss() == 8532
  expect Audit(written(:gearbox, :crisscross, gradually)).greatest_loss() == 1920
  expect Audit(written(:pump, :crisscross, [8, 16, 26, 26, 26])).greatest_loss() == 28
  found = Audit(written(:pump, :crisscross, [8, 16, 28, 28, 28]))
  expect found.is_approved() and found.greatest_loss() == 762
  expect not found.clean.joint.is_damaged() and not found.worst().joint.is_damaged()
  expect Cover.all.all(cover => Audit(instruction.by_the_book(cover)).greatest_loss() == 0)
}

fn agrees_by_hand(given: Instruction) {
  found = Audit(given)
  expect found.greatest_loss() == audit_by_hand.greatest_loss(given)
  expect audit_by_hand.report(given) == Report {
    is_approved: found.is_approved(),
    clean_spots: seal.spot_forces(found.clean.joint),
    leak_count: found.leak_count(),
    leaks_by_spot: found.leaks_by_spot(),
    worst_threads: found.worst().part.threads,
    worst_spots: seal.spot_forces(found.worst().joint),
  }
}

test "any audit of a pump or a gearbox agrees with one worked by hand" (is_pump: Bool, seed: Int) {
  agrees_by_hand(any_instruction(if is_pump { :pump } else { :gearbox }, seed))
}

test "audits of an axle agree with ones worked by hand" {
  set_time_limit(2m)
  agrees_by_hand(any_instruction(:axle, each(0..4)))
}
