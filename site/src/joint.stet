// What each thing that an assembler can do does to the bolts and the gasket.
import ./gasket { Damage }
import ./parts { Cover, Part, Position, Thread, Torque }

// A thread is hidden in the housing, so inspecting or brushing it means taking the bolt out. It
// goes back in finger tight.
pub type Act = pull(Torque) | inspect | brush
pub data Step { bolt: Position, act: Act }

pub type Bolt {
  pub readonly thread: Thread,
  pub readonly force: Int = 0,
  // The highest setting at which the wrench has clicked since the bolt was last out, or else 0.
  pub readonly clicked_at: Int = 0,
  // All the force that the wrench has put in since then, which sets how far the head has turned.
  pub readonly wound: Int = 0,
  pub readonly is_inspected: Bool = false,
}
  // A bolt can clamp or hang loose, but it can't push the cover away.
  claim @force >= 0
  // It never holds more than its best click gave it.
  claim 0 <= @clicked_at <= parts.highest_torque and @force <= @thread.force_at(@clicked_at)

pub fn Bolt.is_tightened(self) -> Bool { @clicked_at > 0 }

// The head turns one degree for each 100 N.
pub fn Bolt.degrees_turned(self) -> Int { @wound / 100 }

// What a click stands for on a clean thread, and how much of that isn't there.
pub data Ledger { promised: Int, absorbed: Int, relaxed: Int, actual: Int }

pub fn Bolt.ledger(self) -> Ledger {
  claim result.actual == @force and result.absorbed >= 0 and result.relaxed >= 0
  claim result.promised == result.absorbed + result.relaxed + result.actual
  claim result.promised == 625 * @clicked_at

  // A thread is blamed exactly when it's dirty and its bolt has been pulled.
  claim (result.absorbed > 0) == (@thread != :clean and @clicked_at > 0)

  promised = Thread.clean.force_at(@clicked_at)
  reached = @thread.force_at(@clicked_at)
  Ledger { promised, absorbed: promised - reached, relaxed: reached - @force, actual: @force }
}

pub type Joint {
  pub readonly cover: Cover,
  pub readonly bolts: List<Bolt>,
  pub readonly damage: List<Damage>,
}
  claim @bolts.size == @cover.bolt_count and @damage.size == @cover.bolt_count
  // No bolt gets past 18 kN without leaving its mark on the gasket.
  claim every i, bolt in @bolts {
    @damage[i].crushed >= min(25_000, gasket.crush_by_rule(bolt.force))
  }

pub fn Joint.new(part: Part) -> Joint {
  claim result.cover == part.cover
  claim every i, bolt in result.bolts { bolt == Bolt { thread: part.threads[i] } }
  claim every damage in result.damage { damage == Damage {} }

  Joint {
    cover: part.cover,
    bolts: part.threads.map(thread => Bolt { thread }),
    damage: List.filled(part.cover.bolt_count, Damage {}),
  }
}

pub fn Joint.forces(self) -> List<Int> {
  claim every force in result { force >= 0 }
  claim result.size == @bolts.size and every i, bolt in @bolts { result[i] == bolt.force }

  @bolts.map(bolt => bolt.force)
}

pub fn Joint.is_damaged(self) -> Bool { @damage.any(damage => damage.loss() > 0) }

// A step for a bolt that this cover doesn't have changes nothing.
pub fn Joint.after(self, step: Step) -> Joint {
  claim result.cover == @cover

  // Nothing mends a gasket.
  claim every i, damage in @damage { result.damage[i].loss() >= damage.loss() }

  // Only a pull can harm one.
  claim if step.act is not :pull(_) { result.damage == @damage }

  if step.bolt >= @bolts.size { return self }
  match step.act {
    :pull(torque) => @pulled(step.bolt, torque)
    :inspect => @refitted(step.bolt, @bolts[step.bolt].thread)
    :brush => @refitted(step.bolt, :clean)
  }
}

// The wrench turns the bolt until it clicks. That squeezes the gasket, so the bolts nearby relax.
fn Joint.pulled(self, position: Position, torque: Torque) -> Joint {
  require position < @bolts.size

  bolt = @bolts[position]
  gain = max(0, bolt.thread.force_at(torque) - bolt.force)
  bolts = List.filled_by(@bolts.size, i => {
    if i == position {
      bolt.tightened_by(gain, torque)
    } else {
      @bolts[i].relaxed_by(@cover.relaxation(@cover.distance(i, position), gain))
    }
  })

  Joint { ..self, bolts, damage: @damage_after(bolts.map(pulled => pulled.force)) }
}

fn Joint.damage_after(self, forces: [Int]) -> List<Damage> {
  before = @forces()
  List.filled_by(@damage.size, i => @damage[i].after_pull(@cover, i, before, forces))
}

fn Bolt.tightened_by(self, gain: Int, torque: Torque) -> Bolt {
  require gain == max(0, @thread.force_at(torque) - @force)

  Bolt { ..self, force: @force + gain, clicked_at: max(@clicked_at, torque), wound: @wound + gain }
}

fn Bolt.relaxed_by(self, loss: Int) -> Bolt {
  require loss >= 0

  Bolt { ..self, force: max(0, @force - loss) }
}

// The gasket has bedded in and doesn't spring back, so the other bolts stay as they are.
fn Joint.refitted(self, position: Position, thread: Thread) -> Joint {
  require position < @bolts.size

  var bolts = copy @bolts
  bolts[position] = Bolt { thread, is_inspected: true }
  Joint { ..copy self, bolts }
}

// A pull brings its own bolt up to the force that the setting gives on that thread. No other bolt
// gains anything, and the one on each side loses its share of the gain, or else all that it had.
pub proof fn a_pull_loosens_its_neighbors(joint: Joint, position: Position, torque: Torque) {
  require position < joint.bolts.size

  spec before = joint.bolts
  spec after = joint.after(Step { bolt: position, act: :pull(torque) }).bolts
  spec gain = after[position].force - before[position].force
  claim after[position].force
    == max(before[position].force, before[position].thread.force_at(torque))
  claim every i, bolt in before { i == position or after[i].force <= bolt.force }
  claim every i, bolt in before {
    if i == (position + 1) % before.size or position == (i + 1) % before.size {
      after[i].force == max(0, bolt.force - gain * joint.cover.next_percent / 100)
    }
  }
}

// The rest of that rule, with README.md's figures written out.
pub proof fn a_pull_follows_the_rule(joint: Joint, position: Position, torque: Torque, other: Int) {
  require position < joint.bolts.size and 0 <= other < joint.bolts.size and other != position

  spec before = joint.bolts
  spec after = joint.after(Step { bolt: position, act: :pull(torque) }).bolts
  spec rate = match before[position].thread {
    :clean => 625
    :gritty => 400
    :rusty => 325
  }

  claim after[position].force == max(before[position].force, torque * rate)

  spec gain = after[position].force - before[position].force
  spec percent = percent_lost(before.size, (other - position).abs())
  claim after[other].force == max(0, before[other].force - gain * percent / 100)
  claim every i, bolt in before { after[i].thread == bolt.thread }
}

spec fn percent_lost(bolt_count: Int, places_on: Int) -> Int {
  match (bolt_count, places_on) {
    (6, 1 | 5) => 20
    (6, 2 | 4) => 4
    (8, 1 | 7) => 22
    (8, 2 | 6) => 6
    (12, 1 | 11) => 24
    (12, 2 | 10) => 7
    else => 0
  }
}

// Under each bolt, the gasket keeps the worst pinch and the worst crush that it has had. Both come
// from the forces alone.
pub proof fn a_pull_harms_the_gasket_by_the_rule(
  joint: Joint,
  position: Position,
  torque: Torque,
  i: Int,
) {
  require position < joint.bolts.size and 0 <= i < joint.bolts.size

  spec pulled = joint.after(Step { bolt: position, act: :pull(torque) })
  spec before = joint.bolts.map(bolt => bolt.force)
  spec after = pulled.bolts.map(bolt => bolt.force)
  claim pulled.damage[i].pinched
    == min(25_000, max(joint.damage[i].pinched, gasket.pinch_by_rule(before, after, i)))
  claim pulled.damage[i].crushed
    == min(25_000, max(joint.damage[i].crushed, gasket.crush_by_rule(after[i])))
}

// Taking a bolt out releases it and no other, and only a brush cleans its thread.
pub proof fn taking_a_bolt_out_releases_it(joint: Joint, step: Step) {
  require step.bolt < joint.bolts.size and step.act is not :pull(_)

  spec after = joint.after(step).bolts
  spec thread = if step.act == :brush { Thread.clean } else { joint.bolts[step.bolt].thread }
  claim after[step.bolt].force == 0 and after[step.bolt].thread == thread
  claim every i, bolt in joint.bolts { i == step.bolt or after[i] == bolt }
}

// The bench's tags and the debrief's causes go by the highest setting at which a bolt has clicked.
pub proof fn a_bolt_remembers_its_highest_click(joint: Joint, step: Step) {
  require step.bolt < joint.bolts.size

  spec after = joint.after(step).bolts
  claim after[step.bolt].clicked_at == match step.act {
    :pull(torque) => max(joint.bolts[step.bolt].clicked_at, torque)
    :inspect | :brush => 0
  }

  claim every i, bolt in joint.bolts { i == step.bolt or after[i].clicked_at == bolt.clicked_at }
}

// Clicking a bolt again and again can neither make a seal nor spoil one.
pub proof fn a_click_that_turns_nothing_changes_nothing(
  joint: Joint,
  position: Position,
  torque: Torque,
) {
  require position < joint.bolts.size
  require joint.bolts[position].force >= joint.bolts[position].thread.force_at(torque)

  spec pulled = joint.after(Step { bolt: position, act: :pull(torque) })
  claim pulled.forces() == joint.forces() and pulled.damage == joint.damage
}

// Someone who keeps to the work order's 24 N·m, or even to 28, is never blamed for a crush.
pub proof fn a_proper_setting_never_crushes(joint: Joint, position: Position, torque: Torque) {
  require torque <= 28

  spec pulled = joint.after(Step { bolt: position, act: :pull(torque) })
  claim every i, damage in joint.damage { pulled.damage[i].crushed == damage.crushed }
}

// Whatever the setting, dirt costs force, though the wrench clicks just the same.
pub proof fn dirt_absorbs_effort(thread: Thread, torque: Torque) {
  claim if thread != :clean { thread.force_at(torque) < Thread.clean.force_at(torque) }
}
