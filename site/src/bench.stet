// What's on the bench. Each cover has a job of its own, which this tab keeps through a reload.
import router
import widgets/dialog
import ./assembly { Assembly }
import ./coach
import ./joint { Joint, Step }
import ./logbook
import ./parts { Cover, Position, Torque }
import ./record_text
import ./sound

// The latest pull, for as long as it's the last thing that was done.
pub data Swing {
  number: Int,
  bolt: Position,
  torque: Torque,
  gain: Int,
  degrees: Int,
  before: Joint,
}

var jobs: List<Assembly> = Cover.all.map(restored_job)
pub var cover = Cover.from_name(Storage.get(:tab, "cover") else "") else Cover.gearbox
pub var torque: Torque = Torque.of(saved_number("torque")) else parts.specified_torque
pub var swing: Swing? = none
pub var shows_forces = false
pub var is_coached = false
pub var is_saved = true

pub live job = @jobs[Int(@cover)]
pub live advice: coach.Advice? = if @is_coached { coach.advise(@job, @torque) } else { none }

fn saved_number(key: Str) -> Int { (Storage.get(:tab, key) else "").to_int() else 0 }

fn restored_job(wanted: Cover) -> Assembly {
  saved = record_text.read(Storage.get(:tab, wanted.name) else "")
  if saved is some(found) and found.part.cover == wanted { found } else { fresh_job(wanted) }
}

fn fresh_job(wanted: Cover) -> Assembly {
  Assembly(parts.delivered(wanted, Random.below(1_000_000)))
}

// A setting is soon put back, so it doesn't matter if the browser refuses it.
fn remember_setting(key: Str, value: Str) { _ = Storage.set(:tab, key, value) }

// Every job is saved, since the browser may have refused another cover's earlier.
fn job_changed() {
  @swing = none
  @is_saved = true
  for job in @jobs {
    if not Storage.set(:tab, job.part.cover.name, record_text.write(job)) { @is_saved = false }
  }
}

task guard_unsaved_work {
  run while not @is_saved

  await router.ask_before_leaving("Leave, and lose the work that couldn't be saved?")
}

fn perform(step: Step) {
  @jobs[Int(@cover)].perform(step)
  job_changed()
}

pub fn choose_cover(chosen: Cover) {
  @cover = chosen
  remember_setting("cover", chosen.name)
  job_changed()
}

// Work that isn't in the logbook would be lost, so this asks first. It returns false if the answer
// is no.
pub fn take_fresh_part(wanted: Cover) -> Bool {
  current = copy @jobs[Int(wanted)]
  if not current.steps.is_empty() and not logbook.has_stored(current) {
    detail = "Your work on the {wanted.title.lower_ascii()} cover isn't in a saved leak test."
    if not await dialog.confirm("Take a fresh part?", detail: detail, accept: "Scrap it") {
      return false
    }
  }

  @jobs[Int(wanted)] = fresh_job(wanted)
  choose_cover(wanted)
  true
}

// The old gasket's pulls go with it, so this too asks first if they aren't in the logbook.
pub fn fit_new_gasket() {
  current = copy @job
  if not logbook.has_stored(current) {
    detail = "This try isn't in a saved leak test, so its pulls will be lost."
    if not await dialog.confirm("Fit a new gasket?", detail: detail, accept: "Fit it") { return }
  }

  @jobs[Int(current.part.cover)] = current.with_new_gasket()
  job_changed()
}

// The wrench's scale stops at both ends.
pub fn set_torque(wanted: Int) {
  @torque = wanted.clamp(parts.lowest_torque, parts.highest_torque)
  remember_setting("torque", "{@torque}")
}

pub fn show_forces(is_on: Bool) { @shows_forces = is_on }

pub fn use_coach(is_on: Bool) { @is_coached = is_on }

pub fn inspect(bolt: Position) { perform(Step { bolt, act: :inspect }) }

pub fn brush(bolt: Position) { perform(Step { bolt, act: :brush }) }

pub fn pull(bolt: Position) {
  before = copy @job.joint
  perform(Step { bolt, act: :pull(@torque) })
  gain = @job.joint.bolts[bolt].force - before.bolts[bolt].force
  degrees = @job.joint.bolts[bolt].degrees_turned() - before.bolts[bolt].degrees_turned()
  @swing = Swing { number: @job.click_count(), bolt, torque: @torque, gain, degrees, before }
  sound.click()
}
