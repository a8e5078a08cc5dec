// The lasting harm that rough tightening does to a gasket.
import ./parts { Cover }

// How hard the cover can lean on one edge of an unclamped gasket without harming it.
const safe_lean = 6500

// A bolt that holds more than this crushes the gasket under it.
pub const crushing_force = 18_000

// The cosines of 0°, 15° and so on up to 180°, in thousandths.
const cosines: List<Int> = [1000, 966, 866, 707, 500, 259, 0, -259, -500, -707, -866, -966, -1000]

// A gasket can't lose more force than a bolt can give it.
const total_loss = 25_000
pub type Loss = Int where 0 <= it <= total_loss

// The damage under one bolt. A gasket that's been squeezed thin no longer fills the gap, so each
// kind of damage is measured by the force that it takes from the seal there.
pub data Damage { pinched: Loss = 0, crushed: Loss = 0 }

pub fn Damage.loss(self) -> Int { max(@pinched, @crushed) }

// How hard the cover leans toward a bolt, which is the force on that side of the ring less the
// force on the other, with each bolt weighted by its leverage.
pub fn lean_toward(cover: Cover, forces: [Int], position: Int) -> Int {
  require forces.size == cover.bolt_count and 0 <= position < forces.size
  claim result == lean_by_rule(forces, position)

  var lean = 0
  for i, force in forces {
    invariant lean == range_list(0, i).sum(other => moment(forces, other, position))

    lean += force * cosines[cover.distance(i, position) * 24 / cover.bolt_count]
  }

  lean / 1000
}

// The damage under a bolt once a pull has changed the ring's forces from `before` to `after`.
pub fn Damage.after_pull(self, cover: Cover, position: Int, before: [Int], after: [Int]) -> Damage {
  require before.size == after.size == cover.bolt_count and 0 <= position < after.size
  claim result.pinched >= @pinched and result.crushed >= @crushed
  claim result.pinched == min(25_000, max(@pinched, pinch_by_rule(before, after, position)))
  claim result.crushed == min(25_000, max(@crushed, crush_by_rule(after[position])))

  Damage {
    pinched: pinch(cover, position, before, after).clamp(@pinched, total_loss),
    crushed: ((after[position] - crushing_force) * 4).clamp(@crushed, total_loss),
  }
}

// A cover that's held down all round is harder to rock, so it can take more lean.
fn pinch(cover: Cover, position: Int, before: [Int], after: [Int]) -> Int {
  lean = lean_toward(cover, after, position)
  if lean <= lean_toward(cover, before, position) { return 0 }
  steadying = after.sum() * 2 / (3 * cover.bolt_count)
  (lean - steadying - safe_lean) * 3 / 4
}

// These are README.md's rules for a pinch and a crush. They share nothing with the code above.
pub spec fn pinch_by_rule(before: [Int], after: [Int], position: Int) -> Int {
  lean = lean_by_rule(after, position)
  limit = 6500 + 2 * after.sum() / (3 * after.size)
  if lean > lean_by_rule(before, position) and lean > limit { 3 * (lean - limit) / 4 } else { 0 }
}

pub spec fn crush_by_rule(force: Int) -> Int {
  if force > 18_000 { 4 * (force - 18_000) } else { 0 }
}

pub spec fn lean_by_rule(forces: [Int], position: Int) -> Int {
  range_list(0, forces.size).sum(other => moment(forces, other, position)) / 1000
}

spec fn moment(forces: [Int], other: Int, position: Int) -> Int {
  forces[other] * leverage((other - position).abs() * 360 / forces.size)
}

spec fn leverage(degrees: Int) -> Int {
  match degrees {
    0 => 1000
    30 | 330 => 866
    45 | 315 => 707
    60 | 300 => 500
    120 | 240 => -500
    135 | 225 => -707
    150 | 210 => -866
    180 => -1000
    else => 0
  }
}

// A cover that's level, with each bolt as tight as the one across from it, pinches nothing.
pub proof fn a_level_cover_is_never_pinched(
  cover: Cover,
  before: [Int],
  after: [Int],
  position: Int,
) {
  require before.size == after.size == cover.bolt_count and 0 <= position < after.size
  require every i in 0..after.size / 2 { after[i] == after[i + after.size / 2] }
  require every force in after { force >= 0 }
  claim pinch_by_rule(before, after, position) == 0

  facing_pairs_cancel(cover, after, position, after.size / 2)
}

proof fn facing_pairs_cancel(cover: Cover, forces: [Int], position: Int, pairs: Int) {
  spec half = cover.bolt_count / 2

  require forces.size == cover.bolt_count and 0 <= position < forces.size and 0 <= pairs <= half
  require every i in 0..half { forces[i] == forces[i + half] }

  claim range_list(0, pairs).sum(other => moment(forces, other, position))
    == -range_list(half, half + pairs).sum(other => moment(forces, other, position))

  if pairs > 0 {
    facing_pairs_cancel(cover, forces, position, pairs - 1)
    prove moment(forces, pairs - 1, position) == -moment(forces, half + pairs - 1, position)
  }
}
