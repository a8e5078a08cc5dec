import ./helpers { any_job, assembled, brush, clean_part, inspect, part_with, pull }

test "a record is written as its cover, threads and steps" {
  job = assembled(part_with(:pump, 3, :gritty), [inspect(3), brush(3), pull(1, 24)])
  expect write(job) == "pump.ccgccc.i3-b3-1x24"
  expect write(assembled(clean_part(:axle), [])) == "axle.cccccccccccc."
}

test "a record reads back with identical forces" (
  cover: Cover,
  threads: List<Thread>,
  steps: List<Step>,
) {
  job = any_job(cover, threads, steps)
  expect read(write(job)) == job
}

test "a damaged record is refused whole" {
  expect read(
    each(
      "",
      "pump",
      "pump.cccccc",
      "lid.cccccc.",
      "pump.ccccc.",
      "pump.cccccx.",
      "pump.cccccc.1x24.",
      "pump.cccccc.7x24",
      "pump.cccccc.0x24",
      "pump.cccccc.1x41",
      "pump.cccccc.1x3",
      "pump.cccccc.1x",
      "pump.cccccc.1x24-",
      "pump.cccccc.i",
      "pump.cccccc.b99999999999999999999",
    )
  ) is none
}

test "no text makes the reader panic" (text: Text) {
  _ = read(text)
  _ = read("pump.cccccc.{text}")
}
