import ./by_hand { pump_order }
import ./helpers { any_job, assembled, brush, clean_part, inspect, part_with, passes, pull }

test "a record is written as its size, checksum, cover, threads and steps" {
  job = assembled(part_with(:pump, 3, :gritty), [inspect(3), brush(3), pull(1, 24)])
  expect write(job) == "22-1130451599.pump.ccgccc.i3-b3-1x24"
  expect write(assembled(clean_part(:axle), [])) == "18-993188699.axle.cccccccccccc."
}

test "a record reads back with identical forces" (
  cover: Cover,
  threads: List<Thread>,
  steps: List<Step>,
) {
  job = any_job(cover, threads, steps)
  expect read(write(job)) == job
}

test "a damaged record is refused whole" {
  damaged = each(
    "",
    "pump",
    "pump.cccccc",
    "lid.cccccc.",
    "pump.ccccc.",
    "pump.cccccx.",
    "pump.cccccc.1x24.",
    "pump.cccccc.7x24",
    "pump.cccccc.0x24",
    "pump.cccccc.1x41",
    "pump.cccccc.1x3",
    "pump.cccccc.1x",
    "pump.cccccc.1x24-",
    "pump.cccccc.i",
    "pump.cccccc.b99999999999999999999",
  )
  expect read(damaged) is none and read(envelope.wrap(damaged)) is none
}

// A cut can fall between two steps, or turn "12x40" into "12x4" or "i12" into "i1".
test "a record that's cut short anywhere is refused" {
  text = write(
    each(
      assembled(clean_part(:pump), passes(pump_order, [8, 16, 24, 24])),
      assembled(clean_part(:axle), [inspect(12), pull(12, 40)]),
    )
  )
  for size in 0..text.size { expect read(text[..size]) is none }
}

test "a record is refused if a character is changed, lost or added, or two steps are swapped" {
  text = write(assembled(part_with(:axle, 3, :gritty), [inspect(3), pull(12, 24), pull(1, 8)]))
  for at in 0..text.size {
    expect read("{text[..at]}{text[at + 1..]}") is none
    for other in "0123456789.-abcgiprx".chars {
      changed = "{text[..at]}{other}{text[at + 1..]}"
      expect changed == text or read(changed) is none
      expect read("{text[..at]}{other}{text[at..]}") is none
    }
  }

  expect read("{text}-2x8") is none and read(text.replace("12x24-1x8", "1x8-12x24")) is none
}

test "a record from before there were envelopes is read, but isn't known to be whole" {
  job = assembled(part_with(:pump, 3, :gritty), [inspect(3), brush(3), pull(1, 24)])
  expect read("pump.ccgccc.i3-b3-1x24") == job
  expect not is_known_whole("pump.ccgccc.i3-b3-1x24") and is_known_whole(write(job))
}

test "no text makes the reader panic" (text: Text) {
  _ = read(text)
  _ = read("pump.cccccc.{text}")
}
