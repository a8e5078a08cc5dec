// What's on the bench. Each cover has a job of its own, which all of this tab's visits share.
import router
import widgets/dialog
import ./assembly { Assembly }
import ./coach
import ./joint { Joint, Step }
import ./logbook
import ./parts { Cover, Position, Torque }
import ./record_text
import ./sound
import ./tab_storage

// The latest pull, for as long as it's the last thing that was done.
pub data Swing {
  number: Int,
  bolt: Position,
  torque: Torque,
  gain: Int,
  degrees: Int,
  before: Joint,
}

var jobs: List<Assembly> = Cover.all.map(restored_job)
pub var cover = restored_cover()
pub var torque: Torque = restored_torque()
pub var swing: Swing? = none
pub var shows_forces = false
pub var is_coached = false
pub var is_saved = true

// How many times the bench has taken up what another visit saved. A dialog that was open is about
// the work as it was before, so it closes when this changes.
pub var catch_up_count = 0

pub live job = @jobs[Int(@cover)]
pub live advice: coach.Advice? = if @is_coached { coach.advise(@job, @torque) } else { none }

fn restored_cover() -> Cover {
  Cover.from_name(tab_storage.get("cover") else "") else :gearbox
}

fn restored_torque() -> Torque {
  Torque.of((tab_storage.get("torque") else "").to_int() else 0) else parts.specified_torque
}

fn restored_job(wanted: Cover) -> Assembly {
  saved = record_text.read(tab_storage.get(wanted.name) else "")
  if saved is some(found) and found.part.cover == wanted { found } else { fresh_job(wanted) }
}

fn fresh_job(wanted: Cover) -> Assembly {
  Assembly(parts.delivered(wanted, Random.below(1_000_000)))
}

// A setting is soon put back, so it doesn't matter if the browser refuses it.
fn remember_setting(key: Str, value: Str) { _ = tab_storage.set(key, value) }

// Every job is saved, since the browser may have refused another cover's earlier.
fn job_changed() {
  @swing = none
  @is_saved = true
  for job in @jobs {
    if not tab_storage.set(job.part.cover.name, record_text.write(job)) { @is_saved = false }
  }
}

// Back and Forward can bring the page back just as it was left, after another visit has worked on.
task follow_the_other_visits {
  tab_storage.start()
  loop {
    catch_up(tab_storage.arrive())
    await Window.wait_for(["pagehide"])
    tab_storage.leave()
    await Window.wait_for(["pageshow"])
  }
}

// It takes only what has changed, since this visit may have work that the browser wouldn't save.
fn catch_up(changed: [Text]) {
  if changed.is_empty() { return }
  if changed.has("cover") { @cover = restored_cover() }
  if changed.has("torque") { @torque = restored_torque() }
  for each in Cover.all {
    if changed.has(each.name) { @jobs[Int(each)] = restored_job(each) }
  }

  @swing = none
  @catch_up_count += 1
  if not @is_saved { job_changed() }
}

// A yes to losing some work isn't a yes to losing what another visit has done since.
fn confirm_loss(question: Str, detail: Str, accept: Str) -> Bool {
  asked_at = @catch_up_count
  await race(
    () => await dialog.confirm(question, detail: detail, accept: accept),
    () => {
      await until @catch_up_count != asked_at
      false
    },
  )
}

task guard_unsaved_work {
  run while not @is_saved

  await router.ask_before_leaving("Leave, and lose the work that couldn't be saved?")
}

fn perform(step: Step) {
  @jobs[Int(@cover)].perform(step)
  job_changed()
}

pub fn choose_cover(chosen: Cover) {
  @cover = chosen
  remember_setting("cover", chosen.name)
  job_changed()
}

// Work that isn't in the logbook would be lost, so this asks first. It returns false if the answer
// is no.
pub fn take_fresh_part(wanted: Cover) -> Bool {
  current = copy @jobs[Int(wanted)]
  if not current.steps.is_empty() and not logbook.has_stored(current) {
    detail = "Your work on the {wanted.title.lower_ascii()} cover isn't in a saved leak test."
    if not await confirm_loss("Take a fresh part?", detail, "Scrap it") { return false }
  }

  @jobs[Int(wanted)] = fresh_job(wanted)
  choose_cover(wanted)
  true
}

// The old gasket's pulls go with it, so this too asks first if they aren't in the logbook.
pub fn fit_new_gasket() {
  current = copy @job
  if not logbook.has_stored(current) {
    detail = "This try isn't in a saved leak test, so its pulls will be lost."
    if not await confirm_loss("Fit a new gasket?", detail, "Fit it") { return }
  }

  @jobs[Int(current.part.cover)] = current.with_new_gasket()
  job_changed()
}

// The wrench's scale stops at both ends.
pub fn set_torque(wanted: Int) {
  @torque = wanted.clamp(parts.lowest_torque, parts.highest_torque)
  remember_setting("torque", "{@torque}")
}

pub fn show_forces(is_on: Bool) { @shows_forces = is_on }

pub fn use_coach(is_on: Bool) { @is_coached = is_on }

pub fn inspect(bolt: Position) { perform(Step { bolt, act: :inspect }) }

pub fn brush(bolt: Position) { perform(Step { bolt, act: :brush }) }

pub fn pull(bolt: Position) {
  before = copy @job.joint
  perform(Step { bolt, act: :pull(@torque) })
  gain = @job.joint.bolts[bolt].force - before.bolts[bolt].force
  degrees = @job.joint.bolts[bolt].degrees_turned() - before.bolts[bolt].degrees_turned()
  @swing = Swing { number: @job.click_count(), bolt, torque: @torque, gain, degrees, before }
  sound.click()
}
