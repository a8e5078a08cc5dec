// What the learner can do at the bench. The jobs and settings that this changes are in work.stet.
import widgets/dialog
import ./coach
import ./joint { Joint, Step }
import ./logbook
import ./parts { Cover, Position, Torque }
import ./sound
import ./work

// The latest pull, for as long as it's the last thing that was done.
pub data Swing {
  number: Int,
  bolt: Position,
  torque: Torque,
  gain: Int,
  degrees: Int,
  before: Joint,
}

pub var swing: Swing? = none
pub var shows_forces = false
pub var is_coached = false

pub live advice: coach.Advice? = if @is_coached {
  coach.advise(work.job, work.torque)
} else {
  none
}

// Once another visit has worked on, this one's pull isn't the last thing that was done.
task forget_an_overtaken_swing {
  restart on work.catch_up_count

  @swing = none
}

pub fn choose_cover(chosen: Cover) {
  work.set_cover(chosen)
  @swing = none
}

// Work that isn't in the logbook would be lost, so this asks first. It returns false if the answer
// is no.
pub fn take_fresh_part(wanted: Cover) -> Bool {
  current = copy work.jobs[Int(wanted)]
  if not current.steps.is_empty() and not logbook.has_stored(current) {
    detail = "Your work on the {wanted.title.lower_ascii()} cover isn't in a saved leak test."
    if not await confirm_loss("Take a fresh part?", detail, "Scrap it") { return false }
  }

  work.deal_fresh_part(wanted)
  @swing = none
  true
}

// The old gasket's pulls go with it, so this too asks first if they aren't in the logbook.
pub fn fit_new_gasket() {
  current = copy work.job
  if not logbook.has_stored(current) {
    detail = "This try isn't in a saved leak test, so its pulls will be lost."
    if not await confirm_loss("Fit a new gasket?", detail, "Fit it") { return }
  }

  work.replace_job(current.with_new_gasket())
  @swing = none
}

// A yes to losing some work isn't a yes to losing what another visit has done since.
fn confirm_loss(question: Str, detail: Str, accept: Str) -> Bool {
  asked_at = work.catch_up_count
  await race(
    () => await dialog.confirm(question, detail: detail, accept: accept),
    () => {
      await until work.catch_up_count != asked_at
      false
    },
  )
}

// The wrench's scale stops at both ends.
pub fn set_torque(wanted: Int) {
  work.set_torque(wanted.clamp(parts.lowest_torque, parts.highest_torque))
}

pub fn show_forces(is_on: Bool) { @shows_forces = is_on }

pub fn use_coach(is_on: Bool) { @is_coached = is_on }

pub fn inspect(bolt: Position) {
  work.perform(Step { bolt, act: :inspect })
  @swing = none
}

pub fn brush(bolt: Position) {
  work.perform(Step { bolt, act: :brush })
  @swing = none
}

pub fn pull(bolt: Position) {
  before = copy work.job.joint
  work.perform(Step { bolt, act: :pull(work.torque) })
  gain = work.job.joint.bolts[bolt].force - before.bolts[bolt].force
  degrees = work.job.joint.bolts[bolt].degrees_turned() - before.bolts[bolt].degrees_turned()
  @swing = Swing {
    number: work.job.click_count(),
    bolt,
    torque: work.torque,
    gain,
    degrees,
    before,
  }

  sound.click()
}
