// The tab's work: a job on each cover, and the cover and wrench setting that were last chosen. It's
// saved whenever it changes, and all of the tab's visits share it.
import router
import ./assembly { Assembly }
import ./joint { Step }
import ./parts { Cover, Torque }
import ./record_text
import ./tab_storage

// A job's key is its cover's name.
const cover_key = "cover"
const torque_key = "torque"
const all_keys: List<Text> = Cover.all.map(cover => "{cover.name}") + [cover_key, torque_key]

pub var jobs: List<Assembly> = Cover.all.map(restored_job)
pub var cover = restored_cover()
pub var torque: Torque = restored_torque()
pub var is_saved = true

// How many times this visit has taken up what another one saved. Whatever was about the work as it
// was before, such as an open dialog, is out of date when this changes.
pub var catch_up_count = 0

pub live job = @jobs[Int(@cover)]

live stored = tab_storage.shared_keys(all_keys, on.outside_change: catch_up(value))

task guard_unsaved_work {
  run while not @is_saved

  await router.ask_before_leaving("Leave, and lose the work that couldn't be saved?")
}

pub fn perform(step: Step) {
  @jobs[Int(@cover)].perform(step)
  save_jobs()
}

// It takes the place of the job on its own cover.
pub fn replace_job(new_job: Assembly) {
  @jobs[Int(new_job.part.cover)] = new_job
  save_jobs()
}

// The new part goes straight onto the bench.
pub fn deal_fresh_part(wanted: Cover) {
  @jobs[Int(wanted)] = fresh_job(wanted)
  set_cover(wanted)
}

// The chosen cover's part may only just have been dealt, so the jobs are saved too. Otherwise a
// reload would deal another in its place.
pub fn set_cover(chosen: Cover) {
  @cover = chosen
  save_setting(cover_key, chosen.name)
  save_jobs()
}

pub fn set_torque(setting: Torque) {
  @torque = setting
  save_setting(torque_key, "{setting}")
}

fn fresh_job(wanted: Cover) -> Assembly {
  Assembly(parts.delivered(wanted, Random.below(1_000_000)))
}

// A setting is soon put back, so it doesn't matter if the browser refuses it.
fn save_setting(key: Str, value: Str) { _ = @stored.set(key, value) }

// Every job is saved, since the browser may have refused another cover's earlier.
fn save_jobs() {
  @is_saved = true
  for job in @jobs {
    if not @stored.set(job.part.cover.name, record_text.write(job)) { @is_saved = false }
  }
}

fn restored_cover() -> Cover {
  Cover.from_name(tab_storage.get(cover_key) else "") else :gearbox
}

fn restored_torque() -> Torque {
  Torque.of((tab_storage.get(torque_key) else "").to_int() else 0) else parts.specified_torque
}

fn restored_job(wanted: Cover) -> Assembly {
  saved = record_text.read(tab_storage.get(wanted.name) else "")
  if saved is some(found) and found.part.cover == wanted { found } else { fresh_job(wanted) }
}

// It takes only what has changed, since this visit may have work that the browser wouldn't save.
fn catch_up(changed: [Text]) {
  if changed.has(cover_key) { @cover = restored_cover() }
  if changed.has(torque_key) { @torque = restored_torque() }
  for each in Cover.all {
    if changed.has(each.name) { @jobs[Int(each)] = restored_job(each) }
  }

  @catch_up_count += 1
  if not @is_saved { save_jobs() }
}
