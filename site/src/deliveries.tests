expect Cover.all.map(cover => all(cover).size) == [6, 56, 660]

table rank(thread: Thread) -> Int {
  :rusty  => 0
  :gritty => 1
  :clean  => 2
}

test "each delivery is listed once, with rusty before gritty before clean from bolt 1 upward" {
  rows = all(each(Cover.pump, Cover.gearbox, Cover.axle)).map(part => part.threads.map(rank))
  for i in 1..rows.size { expect rows[i - 1] < rows[i] }
}

test "the bench deals every one of the deliveries, and nothing else" {
  cover = each(Cover.pump, Cover.gearbox, Cover.axle)
  dealt = Set.of(List.filled_by(10_000, seed => parts.delivered(cover, seed).threads))
  expect dealt == Set.of(all(cover).map(part => part.threads))
}
