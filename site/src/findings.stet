// What went wrong with a joint, and where each bolt's force went.
import ./gasket
import ./joint { Joint }
import ./parts { specified_torque }
import ./seal
import ./units { kilonewtons, listed, lost_kilonewtons }

// A bolt can lose this much to its neighbors and still do its job.
const tolerable_relaxation = 2000

pub table Cause | title: Str              | tip: Str {
  missed        | "Left loose"            | "Go by a numbered order, so that no bolt is missed."
  pinched       | "Pinched gasket"        | "Cross from side to side, and raise the torque in steps."
  crushed       | "Crushed gasket"        | "More torque isn't more seal. Keep to the work order."
  dirty         | "Dirty threads"         | "Inspect every thread, and brush it before it goes in."
  low           | "Too little torque"     | "Finish every bolt at the torque on the work order."
  high          | "Too much torque"       | "More force leaves less margin before the gasket is crushed."
  relaxed       | "Loosened by neighbors" | "Go round again at full torque, until the bolts barely turn."
}

pub fn Cause.affects(self, joint: Joint, position: Int) -> Bool {
  bolt = joint.bolts[position]
  match self {
    :missed => not bolt.is_tightened()
    :pinched => joint.damage[position].pinched > 0
    :crushed => joint.damage[position].crushed > 0
    :dirty => bolt.ledger().absorbed > 0
    :low => 0 < bolt.clicked_at < specified_torque
    :high => bolt.clicked_at > specified_torque
    :relaxed => bolt.ledger().relaxed > tolerable_relaxation
  }
}

// All the faults of a sealed cover are among the rest.
pub type Heading = why_it_leaks | the_rest

// A bolt's damage takes force from the three spots nearest to it, and its own force reaches five.
fn Cause.heading(self, joint: Joint, position: Int) -> Heading {
  require 0 <= position < joint.bolts.size
  claim (result == :why_it_leaks) == is_to_blame(self, joint, position)

  is_blamed = match self {
    :pinched | :crushed => leaks_within(joint, position, 1)
    :high => Cause.crushed.affects(joint, position) and leaks_within(joint, position, 1)
    :missed | :dirty | :low | :relaxed => leaks_within(joint, position, 2)
  }

  if is_blamed { :why_it_leaks } else { :the_rest }
}

// Whether the gasket leaks under a bolt, or up to `reach` spots to either side of there.
fn leaks_within(joint: Joint, position: Int, reach: Int) -> Bool {
  forces = seal.spot_forces(joint)
  for spot in 2 * position - reach..=2 * position + reach {
    if forces[spot.floor_mod(forces.size)] < seal.sealing_force { return true }
  }

  false
}

// These are README.md's rules for what a leak is blamed on. They share only the spots' forces with
// the code, and seal.stet has the claims about those.
spec fn is_to_blame(cause: Cause, joint: Joint, i: Int) -> Bool {
  before = (i - 1).floor_mod(joint.bolts.size)
  after = (i + 1).floor_mod(joint.bolts.size)
  is_at_a_leak = leaks_beyond(joint, before) or leaks_under(joint, i) or leaks_beyond(joint, i)
  match cause {
    :pinched | :crushed => is_at_a_leak
    :high => is_at_a_leak and joint.damage[i].crushed > 0
    else => is_at_a_leak or leaks_under(joint, before) or leaks_under(joint, after)
  }
}

spec fn leaks_under(joint: Joint, i: Int) -> Bool { seal.spot_forces(joint)[2 * i] < 12_000 }

spec fn leaks_beyond(joint: Joint, i: Int) -> Bool { seal.spot_forces(joint)[2 * i + 1] < 12_000 }

pub data Finding { key cause: Cause, positions: List<Int>, detail: Text }

spec fn lists(found: [Finding], cause: Cause, position: Int) -> Bool {
  any finding in found { finding.cause == cause and finding.positions.has(position) }
}

pub fn findings(joint: Joint, heading: Heading) -> List<Finding> {
  // A leak is put down to just the faults that bear on a leaking spot, and the rest are kept apart.
  claim every cause: Cause {
    every i in 0..joint.bolts.size { lists(result, cause, i) == belongs(cause, joint, i, heading) }
  }

  // Nothing is listed but for a fault at some bolt.
  claim every finding in result {
    any i in 0..joint.bolts.size { finding.positions.has(i) }
  }

  var found = List<Finding>()
  for at, cause in Cause.all {
    invariant every other: Cause {
      every i in 0..joint.bolts.size {
        lists(found, other, i) == (Int(other) < at and belongs(other, joint, i, heading))
      }
    }

    positions = affected(cause, joint, heading)
    if positions.is_empty() { continue }
    found.push(Finding { cause, positions, detail: explain(cause, joint, positions) })
  }

  found
}

spec fn belongs(cause: Cause, joint: Joint, i: Int, heading: Heading) -> Bool {
  cause.affects(joint, i) and is_to_blame(cause, joint, i) == (heading == :why_it_leaks)
}

fn affected(cause: Cause, joint: Joint, heading: Heading) -> List<Int> {
  claim every i in result { 0 <= i < joint.bolts.size }
  claim every i in 0..joint.bolts.size { result.has(i) == belongs(cause, joint, i, heading) }

  var positions = List<Int>()
  for i in 0..joint.bolts.size {
    if cause.affects(joint, i) and cause.heading(joint, i) == heading { positions.push(i) }
  }

  positions
}

// The debrief is never left with nothing to say about a leak, and explains none that isn't there.
pub proof fn every_leak_has_a_cause(joint: Joint) {
  spec reasons = findings(joint, :why_it_leaks)
  claim reasons.is_empty() == seal.is_sealed(joint)

  prove every spot, force in seal.spot_forces(joint) {
    force >= 12_000 or not reasons.is_empty()
  } by {
    every_leaking_spot_has_a_cause(joint, spot / 2)
  }
}

// Nor does one leak's cause hide another's. Each has a fault listed at one of its own bolts.
pub proof fn every_leaking_spot_has_a_cause(joint: Joint, i: Int) {
  require 0 <= i < joint.bolts.size

  spec reasons = findings(joint, :why_it_leaks)
  spec before = (i - 1).floor_mod(joint.bolts.size)
  spec after = (i + 1).floor_mod(joint.bolts.size)
  claim if leaks_under(joint, i) {
    names(reasons, before) or names(reasons, i) or names(reasons, after)
  }

  claim if leaks_beyond(joint, i) { names(reasons, i) or names(reasons, after) }

  seal.each_spot_follows_the_rule(joint, i)
  an_unblamed_bolt_is_sound(joint, before)
  an_unblamed_bolt_is_sound(joint, i)
  an_unblamed_bolt_is_sound(joint, after)
}

spec fn names(found: [Finding], position: Int) -> Bool {
  any cause: Cause { lists(found, cause, position) }
}

// A bolt that's near enough to a leak to be blamed, and isn't, is tight and its gasket is whole.
proof fn an_unblamed_bolt_is_sound(joint: Joint, i: Int) {
  require 0 <= i < joint.bolts.size

  spec reasons = findings(joint, :why_it_leaks)
  claim names(reasons, i) or not is_to_blame(:low, joint, i) or joint.bolts[i].force >= 13_000
  claim names(reasons, i) or not is_to_blame(:pinched, joint, i) or joint.damage[i].loss() == 0
}

// No fault is dropped, and none is said twice.
pub proof fn each_fault_is_under_one_heading(joint: Joint, cause: Cause, i: Int) {
  require 0 <= i < joint.bolts.size

  spec is_blamed = lists(findings(joint, :why_it_leaks), cause, i)
  spec is_noted = lists(findings(joint, :the_rest), cause, i)
  claim (is_blamed or is_noted) == cause.affects(joint, i) and not (is_blamed and is_noted)
}

fn explain(cause: Cause, joint: Joint, positions: [Int]) -> Text {
  bolts = name_bolts(positions)
  match cause {
    :missed => "Nothing was clamping at {bolts}."
    :pinched => "The cover tipped and squeezed the gasket thin at {bolts}. "
      + "That took {worst(positions.map(i => joint.damage[i].pinched))} from the seal for good."
    :crushed => "Over {kilonewtons(gasket.crushing_force)} kN flattened the gasket at {bolts}. "
      + "That took {worst(positions.map(i => joint.damage[i].crushed))} from the seal for good."
    :dirty => "The wrench clicked as usual at {bolts}, but friction absorbed "
      + "{worst(positions.map(i => joint.bolts[i].ledger().absorbed))} of the clamping force."
    :low => "The wrench stopped short of {specified_torque} N·m in the last tightening of {bolts}."
    :high => "The wrench was set above {specified_torque} N·m at {bolts}."
    :relaxed => "After the click, {bolts} lost "
      + "{worst(positions.map(i => joint.bolts[i].ledger().relaxed))} as the bolts nearby were pulled."
  }
}

fn worst(losses: [Int]) -> Text {
  largest = lost_kilonewtons(losses.max() else 0)
  if losses.size == 1 { "{largest} kN" } else { "up to {largest} kN" }
}

fn name_bolts(positions: [Int]) -> Text {
  numbers = listed(positions.map(position => "{position + 1}"))
  if positions.size == 1 { "bolt {numbers}" } else { "bolts {numbers}" }
}
