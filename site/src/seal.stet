// The leak test. It's judged from the force on the gasket, and never looks at the wrench.
import ./joint { Joint }

// The gasket holds the test pressure wherever it's pressed with at least this force.
pub const sealing_force = 12_000

// The test pressure is 3 bar. Pressures are in tenths of a bar.
pub const test_pressure = 30

// The gasket is judged at two spots for each bolt, clockwise from the top. An even spot is under a
// bolt, and an odd one is halfway to the next.
pub fn spot_forces(joint: Joint) -> List<Int> {
  claim result.size == 2 * joint.bolts.size
  claim every force in result { force >= 0 }

  List.filled_by(2 * joint.bolts.size, spot => force_at(joint, spot))
}

fn force_at(joint: Joint, spot: Int) -> Int {
  clamping = if spot % 2 == 0 { under(joint, spot / 2) } else { beyond(joint, spot / 2) }
  max(0, clamping - loss_at(joint, spot))
}

// The force that damage to the gasket takes from a spot.
pub fn loss_at(joint: Joint, spot: Int) -> Int {
  here = joint.damage[spot / 2].loss()
  if spot % 2 == 0 { return here }
  (here + joint.damage[joint.cover.next(spot / 2)].loss()) / 2
}

// The cover spreads a little of each bolt's force to its neighbors.
fn under(joint: Joint, position: Int) -> Int {
  previous = joint.bolts[joint.cover.previous(position)]
  next = joint.bolts[joint.cover.next(position)]
  (previous.force + 4 * joint.bolts[position].force + next.force) / 6
}

// The cover bows between two bolts, so it presses there with only 95% of their average.
fn beyond(joint: Joint, position: Int) -> Int {
  (joint.bolts[position].force + joint.bolts[joint.cover.next(position)].force) * 95 / 200
}

pub fn is_sealed(joint: Joint) -> Bool {
  claim result == every force in spot_forces(joint) { force >= sealing_force }

  pressure_held(weakest_force(joint)) == test_pressure
}

pub fn weakest_force(joint: Joint) -> Int {
  claim spot_forces(joint).has(result)
  claim every force in spot_forces(joint) { result <= force }

  spot_forces(joint).min() else panic("every cover has bolts")
}

// The pressure that a spot holds before it starts to bubble, up to that of the test.
pub fn pressure_held(force: Int) -> Int {
  min(test_pressure, force * test_pressure / sealing_force)
}

// Two joints with the same forces and the same gasket get the same verdict, whatever their
// wrenches did.
pub proof fn clicks_do_not_count(a: Joint, b: Joint) {
  require a.forces() == b.forces() and a.damage == b.damage
  claim is_sealed(a) == is_sealed(b)
}

// The harm that matters most is a bad cover that's shipped. However tight the rest are, one bolt
// with under a third of its proper force fails the test.
pub proof fn a_loose_bolt_never_passes(joint: Joint, position: Int) {
  require 0 <= position < joint.bolts.size and joint.bolts[position].force < 5000
  claim not is_sealed(joint)

  prove if spot_forces(joint) returns forces { forces[2 * position] < sealing_force }
}

// Nor is a good cover scrapped.
pub proof fn a_sound_joint_always_passes(joint: Joint) {
  require every bolt in joint.bolts { bolt.force >= 13_000 }
  require every damage in joint.damage { damage.loss() == 0 }
  claim is_sealed(joint)
}
