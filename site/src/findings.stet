// What went wrong with a joint, and where each bolt's force went.
import ./gasket
import ./joint { Bolt, Joint }
import ./parts { Thread, specified_torque }
import ./seal
import ./units { kilonewtons }

// A bolt can lose this much to its neighbors and still do its job.
const tolerable_relaxation = 2000

// What a click stands for on a clean thread, and how much of that isn't there.
pub data Ledger { promised: Int, absorbed: Int, relaxed: Int, actual: Int }

pub fn ledger(bolt: Bolt) -> Ledger {
  claim result.actual == bolt.force and result.absorbed >= 0 and result.relaxed >= 0
  claim result.promised == result.absorbed + result.relaxed + result.actual
  claim result.promised == 625 * bolt.clicked_at

  // A thread is blamed exactly when it's dirty and its bolt has been pulled.
  claim (result.absorbed > 0) == (bolt.thread != :clean and bolt.clicked_at > 0)

  promised = Thread.clean.force_at(bolt.clicked_at)
  reached = bolt.thread.force_at(bolt.clicked_at)
  Ledger {
    promised,
    absorbed: promised - reached,
    relaxed: reached - bolt.force,
    actual: bolt.force,
  }
}

pub table Cause | title: Str              | remedy: Str {
  missed        | "Left loose"            | "Go by a numbered order, so that no bolt is missed."
  pinched       | "Pinched gasket"        | "Cross from side to side, and raise the torque in steps."
  crushed       | "Crushed gasket"        | "More torque isn't more seal. Keep to the work order."
  dirty         | "Dirty threads"         | "Inspect every thread, and brush it before it goes in."
  low           | "Too little torque"     | "Finish every bolt at the torque on the work order."
  high          | "Too much torque"       | "More force leaves less margin before the gasket is crushed."
  relaxed       | "Loosened by neighbors" | "Go round again at full torque, until the bolts barely turn."
}

pub fn Cause.affects(self, joint: Joint, position: Int) -> Bool {
  bolt = joint.bolts[position]
  match self {
    :missed => not bolt.is_tightened()
    :pinched => joint.damage[position].pinched > 0
    :crushed => joint.damage[position].crushed > 0
    :dirty => ledger(bolt).absorbed > 0
    :low => 0 < bolt.clicked_at < specified_torque
    :high => bolt.clicked_at > specified_torque
    :relaxed => ledger(bolt).relaxed > tolerable_relaxation
  }
}

// The debrief is never left with nothing to say about a leak.
pub proof fn every_leak_has_a_cause(joint: Joint) {
  require every cause: Cause {
    every i in 0..joint.bolts.size { not cause.affects(joint, i) }
  }

  claim seal.is_sealed(joint)

  seal.a_sound_joint_always_passes(joint)
}

// These are README.md's rules for what a leak is blamed on. They share nothing with the code.
spec fn is_to_blame(cause: Cause, joint: Joint, i: Int) -> Bool {
  before = (i - 1).floor_mod(joint.bolts.size)
  after = (i + 1).floor_mod(joint.bolts.size)
  is_at_a_leak = leaks_beyond(joint, before) or leaks_under(joint, i) or leaks_beyond(joint, i)
  match cause {
    :pinched | :crushed => is_at_a_leak
    :high => is_at_a_leak and joint.damage[i].crushed > 0
    else => is_at_a_leak or leaks_under(joint, before) or leaks_under(joint, after)
  }
}

spec fn leaks_under(joint: Joint, i: Int) -> Bool { seal.spot_forces(joint)[2 * i] < 12_000 }

spec fn leaks_beyond(joint: Joint, i: Int) -> Bool { seal.spot_forces(joint)[2 * i + 1] < 12_000 }

pub data Finding { key cause: Cause, positions: List<Int>, detail: Text }

spec fn lists(found: [Finding], cause: Cause, position: Int) -> Bool {
  any finding in found { finding.cause == cause and finding.positions.has(position) }
}

pub fn findings(joint: Joint) -> List<Finding> {
  // It lists every cause that affects a bolt, and no other.
  claim every cause: Cause {
    result.any(finding => finding.cause == cause) == cause.is_present(joint)
  }

  // A leak is put down to just the faults that bear on a leaking spot.
  claim seal.is_sealed(joint) or every cause: Cause {
    every i in 0..joint.bolts.size {
      lists(result, cause, i) == (cause.affects(joint, i) and is_to_blame(cause, joint, i))
    }
  }

  claim seal.is_sealed(joint) or not result.is_empty()

  var found = List<Finding>()
  for at, cause in Cause.all {
    invariant every other: Cause {
      found.any(finding => finding.cause == other) == (Int(other) < at and other.is_present(joint))
    }

    positions = affected(cause, joint)
    if positions.is_empty() { continue }
    found.push(Finding { cause, positions, detail: explain(cause, joint, positions) })
  }

  prove if found.is_empty() { seal.is_sealed(joint) } by { every_leak_has_a_cause(joint) }
  found
}

spec fn Cause.is_present(self, joint: Joint) -> Bool {
  any i in 0..joint.bolts.size { @affects(joint, i) }
}

fn affected(cause: Cause, joint: Joint) -> List<Int> {
  claim result.is_empty() != cause.is_present(joint)
  claim every i in 0..joint.bolts.size { result.has(i) == cause.affects(joint, i) }

  var positions = List<Int>()
  for i in 0..joint.bolts.size {
    if cause.affects(joint, i) { positions.push(i) }
  }

  positions
}

fn explain(cause: Cause, joint: Joint, positions: [Int]) -> Text {
  bolts = name_bolts(positions)
  match cause {
    :missed => "Nothing was clamping at {bolts}."
    :pinched => "The cover tipped and squeezed the gasket thin at {bolts}. "
      + "That took {worst(positions.map(i => joint.damage[i].pinched))} from the seal for good."
    :crushed => "Over {kilonewtons(gasket.crushing_force)} kN flattened the gasket at {bolts}. "
      + "That took {worst(positions.map(i => joint.damage[i].crushed))} from the seal for good."
    :dirty => "The wrench clicked as usual at {bolts}, but friction absorbed "
      + "{worst(positions.map(i => ledger(joint.bolts[i]).absorbed))} of the clamping force."
    :low => "The wrench stopped short of {specified_torque} N·m in the last tightening of {bolts}."
    :high => "The wrench was set above {specified_torque} N·m at {bolts}."
    :relaxed => "After the click, {bolts} lost "
      + "{worst(positions.map(i => ledger(joint.bolts[i]).relaxed))} as the bolts nearby were pulled."
  }
}

// A loss is never shown as nothing.
fn worst(losses: [Int]) -> Text {
  largest = kilonewtons(max(100, losses.max() else 0))
  if losses.size == 1 { "{largest} kN" } else { "up to {largest} kN" }
}

fn name_bolts(positions: [Int]) -> Text {
  var numbers = positions.map(position => "{position + 1}")
  last = numbers.pop() else panic("a finding is about at least one bolt")
  if numbers.is_empty() { "bolt {last}" } else { "bolts {numbers.join(", ")} and {last}" }
}
