import ./by_hand { pump_order }
import ./helpers { any_job, brush, gradual_pulls, passes }
import ./parts { Thread }

test "brushing takes just the dirty bolts, in rising order, and each pass has its own order" {
  part = Part { cover: :pump, threads: [:clean, :rusty, :clean, :clean, :gritty, :clean] }
  written: List<Pass> = [
    Pass { torque: 4, order: :crisscross },
    Pass { torque: 40, order: :typed([5, 0, 4, 1, 3, 2]) },
    Pass { torque: 9, order: :circle },
  ]
  pulls =
    passes(pump_order, [4]) + passes([6, 1, 5, 2, 4, 3], [40]) + passes([1, 2, 3, 4, 5, 6], [9])
  unbrushed = Instruction { cover: :pump, is_brushed: false, passes: written }
  expect unbrushed.carry_out(part).steps == pulls
  expect Instruction { ..unbrushed, is_brushed: true }.carry_out(part).steps
    == [brush(2), brush(5)] + pulls
}

test "a typed order has to name every bolt once" {
  expect Order.typed([5, 4, 3, 2, 1, 0]).suits(:pump)
  expect not Order.typed([5, 4, 3, 2, 1, 0]).suits(:gearbox)
  expect not Order.typed([5, 4, 3, 2, 1, 1]).suits(:pump)
  expect not Order.typed([5, 4, 3, 2, 1, 0, 0]).suits(:pump)
  expect not Order.typed([5, 4, 3, 2, 1, 0, 6]).suits(:pump)
}

test "an instruction has from one to ten passes" {
  pass = Pass { torque: 24, order: :circle }
  expect [0, 1, 10, 11].map(count => can_be_carried_out(:pump, List.filled(count, pass)))
    == [false, true, true, false]
}

test "the instruction by the book brushes the dirty threads, and then makes the coach's pulls" (
  cover: Cover,
  threads: List<Thread>,
) {
  part = any_job(cover, threads, []).part
  numbers = List.filled_by(cover.bolt_count, i => i + 1)
  brushing = numbers.filter(number => part.threads[number - 1] != :clean).map(brush)
  expect by_the_book(cover).carry_out(part).steps == brushing + gradual_pulls(cover)
  expect crisscross.pulls(cover).map(pull => pull.step()) == gradual_pulls(cover)
}
