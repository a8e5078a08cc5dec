import ./helpers { brush, clean_part, inspect, joint_after, part_with, passes, pull }

fn gearbox_forces(steps: [Step]) -> List<Int> { joint_after(clean_part(:gearbox), steps).forces() }

test "a pull clamps its own bolt, and loose bolts stay at zero" {
  expect gearbox_forces([pull(1, 24)]) == [15_000, 0, 0, 0, 0, 0, 0, 0]
}

test "a pull loosens the two bolts on each side of it, across the top of the ring too" {
  expect gearbox_forces([pull(2, 24), pull(1, 24)]) == [15_000, 11_700, 0, 0, 0, 0, 0, 0]
  expect gearbox_forces([pull(8, 24), pull(1, 24)]) == [15_000, 0, 0, 0, 0, 0, 0, 11_700]
  expect gearbox_forces([pull(7, 24), pull(1, 24)]) == [15_000, 0, 0, 0, 0, 0, 14_100, 0]
  expect gearbox_forces([pull(4, 24), pull(1, 24)]) == [15_000, 0, 0, 15_000, 0, 0, 0, 0]
}

test "a lightly held bolt goes slack, and no further" {
  expect gearbox_forces([pull(2, 4), pull(1, 40)]) == [25_000, 0, 0, 0, 0, 0, 0, 0]
}

test "a second click at the same or a lower setting changes nothing" {
  steps = [pull(2, 24), pull(1, 24)]
  expect gearbox_forces(steps + [pull(1, 24), pull(1, 8), pull(2, 16)]) == gearbox_forces(steps)
}

test "a bolt that has relaxed turns again, and its neighbor loses a share of only the gain" {
  expect gearbox_forces([pull(2, 24), pull(1, 24), pull(2, 24)])[..2] == [14_274, 15_000]
}

test "one pass round the circle leaves the first bolt with under half of its force" {
  expect gearbox_forces(passes([1, 2, 3, 4, 5, 6, 7, 8], [24]))
    == [6600, 9900, 10_800, 10_800, 10_800, 10_800, 11_700, 15_000]
}

test "a dirty thread clicks with less force, until it's brushed" {
  expect joint_after(part_with(:pump, 1, :gritty), [pull(1, 24)]).forces()[0] == 9600
  rusty = part_with(:pump, 1, :rusty)
  expect joint_after(rusty, [inspect(1), pull(1, 24)]).forces()[0] == 7800
  expect joint_after(rusty, [brush(1), pull(1, 24)]).forces()[0] == 15_000
}

test "taking a bolt out releases it and no other" {
  expect gearbox_forces([pull(2, 24), pull(1, 24), inspect(1)])[..2] == [0, 11_700]
  expect gearbox_forces([pull(2, 24), pull(1, 24), brush(2)])[..2] == [15_000, 0]
}

test "the ledger splits a shortfall between the thread and the neighbors" {
  joint = joint_after(part_with(:pump, 1, :rusty), [pull(1, 24), pull(2, 24)])
  expect joint.bolts[0].ledger()
    == Ledger { promised: 15_000, absorbed: 7200, relaxed: 3000, actual: 4800 }
}
