// The leak test. It's judged from the force on the gasket, and never looks at the wrench.
import ./gasket { Damage }
import ./joint { Joint }
import ./parts { Cover }
import ./units { kilonewtons }

// The gasket holds the test pressure wherever it's pressed with at least this force.
pub const sealing_force = 12_000

// The test pressure is 3 bar. Pressures are in tenths of a bar.
pub const test_pressure = 30

// The gasket is judged at two spots for each bolt, clockwise from the top. An even spot is under a
// bolt, and an odd one is halfway to the next.
pub fn spot_forces(joint: Joint) -> List<Int> {
  claim result.size == 2 * joint.bolts.size
  claim every force in result { force >= 0 }

  List.filled_by(2 * joint.bolts.size, spot => force_at(joint, spot))
}

fn force_at(joint: Joint, spot: Int) -> Int {
  clamping = if spot % 2 == 0 { under(joint, spot / 2) } else { beyond(joint, spot / 2) }
  max(0, clamping - loss_at(joint, spot))
}

// The force that damage to the gasket takes from a spot.
pub fn loss_at(joint: Joint, spot: Int) -> Int {
  here = joint.damage[spot / 2].loss()
  if spot % 2 == 0 { return here }
  (here + joint.damage[joint.cover.next(spot / 2)].loss()) / 2
}

// The cover spreads a little of each bolt's force to its neighbors.
fn under(joint: Joint, position: Int) -> Int {
  previous = joint.bolts[joint.cover.previous(position)]
  next = joint.bolts[joint.cover.next(position)]
  (previous.force + 4 * joint.bolts[position].force + next.force) / 6
}

// The cover bows between two bolts, so it presses there with only 95% of their average.
fn beyond(joint: Joint, position: Int) -> Int {
  (joint.bolts[position].force + joint.bolts[joint.cover.next(position)].force) * 95 / 200
}

pub fn is_sealed(joint: Joint) -> Bool {
  claim result == every force in spot_forces(joint) { force >= 12_000 }

  pressure_held(weakest_force(joint)) == test_pressure
}

pub fn weakest_force(joint: Joint) -> Int {
  claim spot_forces(joint).has(result)
  claim every force in spot_forces(joint) { result <= force }

  spot_forces(joint).min() else panic("every cover has bolts")
}

// On a tie it's the first, going round from the spot under bolt 1.
pub fn weakest_spot(joint: Joint) -> Int {
  claim 0 <= result < 2 * joint.bolts.size and spot_forces(joint)[result] == weakest_force(joint)
  claim every spot in 0..result { spot_forces(joint)[spot] > weakest_force(joint) }

  spot_forces(joint).find(weakest_force(joint)) else panic("the weakest force is some spot's")
}

pub fn name_spot(cover: Cover, spot: Int) -> Text {
  position = spot / 2
  if spot % 2 == 0 { return "under bolt {position + 1}" }
  "between bolts {position + 1} and {cover.next(position) + 1}"
}

// Its force and its place, as in "13.8 kN, between bolts 1 and 2".
pub fn describe_weakest_spot(joint: Joint) -> Text {
  "{kilonewtons(weakest_force(joint))} kN, {name_spot(joint.cover, weakest_spot(joint))}"
}

// The pressure that a spot holds before it starts to bubble, up to that of the test.
pub fn pressure_held(force: Int) -> Int {
  // The tank shows bubbles at just the spots that fail the test.
  claim (result < test_pressure) == (force < 12_000)

  min(test_pressure, force * test_pressure / sealing_force)
}

// These are README.md's rules for the force at each spot. They share nothing with the code above.
spec fn bolt_at(joint: Joint, position: Int) -> Int {
  joint.bolts[position.floor_mod(joint.bolts.size)].force
}

spec fn harm_at(joint: Joint, position: Int) -> Int {
  damage = joint.damage[position.floor_mod(joint.damage.size)]
  max(damage.pinched, damage.crushed)
}

pub proof fn each_spot_follows_the_rule(joint: Joint, i: Int) {
  require 0 <= i < joint.bolts.size

  spec shared = (bolt_at(joint, i - 1) + 4 * bolt_at(joint, i) + bolt_at(joint, i + 1)) / 6
  claim spot_forces(joint)[2 * i] == max(0, shared - harm_at(joint, i))

  spec bowed = (bolt_at(joint, i) + bolt_at(joint, i + 1)) * 95 / 200
  spec harm_between = (harm_at(joint, i) + harm_at(joint, i + 1)) / 2
  claim spot_forces(joint)[2 * i + 1] == max(0, bowed - harm_between)
}

// Whatever that rule is, force can't come from nowhere.
pub proof fn a_spot_gets_no_more_than_its_bolts_give(joint: Joint, i: Int) {
  require 0 <= i < joint.bolts.size

  spec strongest = max(bolt_at(joint, i - 1), max(bolt_at(joint, i), bolt_at(joint, i + 1)))
  claim spot_forces(joint)[2 * i] <= strongest
  claim 2 * spot_forces(joint)[2 * i + 1] <= bolt_at(joint, i) + bolt_at(joint, i + 1)
}

// Damage only ever lowers the force at a spot, and so does a looser bolt.
pub proof fn a_worse_joint_never_seals_better(worse: Joint, better: Joint) {
  require worse.cover == better.cover
  require every i, bolt in worse.bolts { bolt.force <= better.bolts[i].force }
  require every i, damage in worse.damage {
    damage.pinched >= better.damage[i].pinched and damage.crushed >= better.damage[i].crushed
  }

  claim every spot, force in spot_forces(worse) { force <= spot_forces(better)[spot] }
  claim if is_sealed(worse) { is_sealed(better) }
}

// Two joints with the same forces and the same gasket get the same verdict, whatever their
// wrenches did.
pub proof fn clicks_do_not_count(a: Joint, b: Joint) {
  require a.forces() == b.forces() and a.damage == b.damage
  claim is_sealed(a) == is_sealed(b)
}

// The harm that matters most is a bad cover that's shipped. However tight the rest are, one bolt
// with under a third of its proper force fails the test.
pub proof fn a_loose_bolt_never_passes(joint: Joint, position: Int) {
  require 0 <= position < joint.bolts.size and joint.bolts[position].force < 5000
  claim not is_sealed(joint)

  prove if spot_forces(joint) returns forces { forces[2 * position] < sealing_force }
}

// Nor is a good cover scrapped.
pub proof fn a_sound_joint_always_passes(joint: Joint) {
  require every bolt in joint.bolts { bolt.force >= 13_000 }
  require every damage in joint.damage { damage == Damage {} }
  claim is_sealed(joint)
}
