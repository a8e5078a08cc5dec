import ./by_hand { gradually, pump_order }
import ./helpers { any_job, clean_part, inspect, joint_after, model_job, part_with, passes, pull }
import ./joint { Step }
import ./parts { Cover, Part, Thread }

fn all_findings(joint: Joint) -> List<Finding> {
  findings(joint, :why_it_leaks) + findings(joint, :the_rest)
}

fn details(joint: Joint) -> List<Text> { all_findings(joint).map(finding => finding.detail) }

test "there's nothing to say against the crisscross" {
  part = part_with(each(Cover.pump, Cover.gearbox, Cover.axle), 2, :rusty)
  expect all_findings(model_job(part).joint).is_empty()
}

test "a dirty thread is blamed, and nothing else" {
  joint = joint_after(part_with(:pump, 3, :gritty), passes(pump_order, gradually))
  expect details(joint) == [
    "The wrench clicked as usual at bolt 3, but friction absorbed 5.4 kN of the clamping force.",
  ]
}

test "bolts that were missed are told from those that were left low" {
  expect details(joint_after(clean_part(:pump), [pull(1, 8), pull(4, 8)])) == [
    "Nothing was clamping at bolts 2, 3, 5 and 6.",
    "The wrench stopped short of 24 N·m in the last tightening of bolts 1 and 4.",
  ]
}

test "one hard pass is blamed for pinching and for relaxing" {
  // Bolt 1 leans with 15,000 where 6,500 + 1,666 is safe, and loses 20% twice and 4% twice.
  // Bolt 3 loses nothing, since the only pull after it is straight across.
  expect details(joint_after(clean_part(:pump), passes(pump_order, [24]))) == [
    "The cover tipped and squeezed the gasket thin at bolts 1 and 2. "
      + "That took up to 5.1 kN from the seal for good.",
    "After the click, bolts 1, 2, 4 and 5 lost up to 7.2 kN as the bolts nearby were pulled.",
  ]
}

test "a crushed gasket is blamed on the bolt that crushed it" {
  joint = joint_after(clean_part(:pump), passes(pump_order, gradually) + [pull(6, 32)])
  expect details(joint) == [
    "Over 18.0 kN flattened the gasket at bolt 6. That took 8.0 kN from the seal for good.",
    "The wrench was set above 24 N·m at bolt 6.",
  ]
}

test "a cover that seals above the specified torque still gets a finding" {
  joint = joint_after(clean_part(:pump), passes(pump_order, [8, 16, 24, 25, 25]))
  expect seal.is_sealed(joint)
  expect findings(joint, :the_rest).map(finding => finding.cause) == [Cause.high]
}

test "a leak always gets a finding" (cover: Cover, threads: List<Thread>, steps: List<Step>) {
  finished = model_job(any_job(cover, threads, []).part)
  joint = any_job(cover, threads, finished.steps + steps).joint
  expect seal.is_sealed(joint) or not findings(joint, :why_it_leaks).is_empty()
}

test "a bolt that had full torque before it was backed out isn't said never to have had it" {
  steps = passes(pump_order, gradually) + [inspect(1), pull(1, 16)]
  expect details(joint_after(clean_part(:pump), steps))[0]
    == "The wrench stopped short of 24 N·m in the last tightening of bolt 1."
}

// The settings at which a bolt was pulled after it was last out, going by the record alone.
fn last_tightening(steps: [Step], bolt: Int) -> List<Int> {
  var settings = List<Int>()
  for step in steps.filter(it => it.bolt == bolt) {
    if step.act is :pull(torque) { settings.push(torque) } else { settings.clear() }
  }

  settings
}

test "what the debrief says of the wrench is borne out by the record" (
  cover: Cover,
  steps: List<Step>,
) {
  job = any_job(cover, [], steps)
  bolts = List.filled_by(cover.bolt_count, bolt => bolt)
  highest = bolts.map(bolt => last_tightening(job.steps, bolt).max() else 0)
  (cause, opening, lowest, most) = each(
    (Cause.missed, "Nothing was clamping at", 0, 0),
    (Cause.low, "The wrench stopped short of 24 N·m in the last tightening of", 4, 23),
    (Cause.high, "The wrench was set above 24 N·m at", 25, 40),
  )
  blamed = bolts.filter(bolt => lowest <= highest[bolt] <= most)
  said = all_findings(job.joint).filter(finding => finding.cause == cause)
  expect said.flat_map(finding => finding.positions).sorted() == blamed
  for finding in said {
    expect finding.detail == "{opening} {name_bolts(finding.positions)}."
  }
}

test "a fault that's under both headings has its own figure under each" {
  part = Part { cover: :pump, threads: [:rusty, :clean, :clean, :gritty, :clean, :clean] }
  steps = passes(pump_order, gradually) + [pull(4, 33)] + passes(pump_order, [24])
  joint = joint_after(part, steps)
  expect findings(joint, :why_it_leaks).map(finding => finding.detail) == [
    "The wrench clicked as usual at bolt 1, but friction absorbed 7.2 kN of the clamping force.",
  ]
  expect findings(joint, :the_rest).map(finding => finding.detail) == [
    "The wrench clicked as usual at bolt 4, but friction absorbed 7.4 kN of the clamping force.",
    "The wrench was set above 24 N·m at bolt 4.",
  ]
}
