// A record as one short word that's safe in an address, such as "pump.ccgccc.i3-b3-1x24". That's
// the cover, a letter for each thread, and the steps: inspect bolt 3, brush it, and pull bolt 1 to
// 24 N·m. No force is ever written down, so whoever reads a record gets the forces by replaying it.
//
// Half of such a word is often a good record of a different job, so it's written in an envelope.
import ./assembly { Assembly }
import ./envelope
import ./joint { Act, Step }
import ./parts { Cover, Part, Position, Thread, Torque }

pub fn write(job: Assembly) -> Text { envelope.wrap(write_bare(job)) }

// The first version of the page wrote no envelope, and its links and logbooks are still read.
pub fn read(text: Str) -> Assembly? { read_bare(envelope.unwrap(text) else text) }

// Without an envelope, there's no telling whether a record has all of its steps.
pub fn is_known_whole(text: Str) -> Bool { envelope.unwrap(text) is not none }

fn write_bare(job: Assembly) -> Text {
  claim result == spelled(job)

  "{job.part.cover.name}.{write_threads(job.part.threads)}.{write_steps(job.steps)}"
}

fn read_bare(text: Str) -> Assembly? {
  // It starts with a cover's name, so it can't be mistaken for an envelope.
  claim if result is not none { text.size >= 2 and text[0] >= 'a' and text[1] >= 'a' }
  claim every part: Part {
    every steps: List<Step> {
      if text.parts('.') == fields(part, steps)
          and every step in steps { step.bolt < part.cover.bolt_count } {
        result is some(job) and job.part == part and job.steps == steps
      }
    }
  }

  [name, letters, words] = text.split('.').list() else return none
  assembly.from_record(try read_part(name, letters), try read_steps(words))
}

table letter(thread: Thread) -> Ascii {
  :clean  => 'c'
  :gritty => 'g'
  :rusty  => 'r'
}

fn write_threads(threads: [Thread]) -> Text {
  claim result == threads.map(spelled_thread)

  var letters = ""
  for thread in threads { letters.push(letter(thread)) }
  letters
}

fn read_part(name: Str, letters: Str) -> Part? {
  claim every part: Part {
    if name == part.cover.name and letters == part.threads.map(spelled_thread) {
      result == some(part)
    }
  }

  cover = try Cover.from_name(name)
  var threads = List<Thread>()
  for wanted in letters.bytes {
    threads.push(try Thread.all.first_where(thread => letter(thread) == wanted))
  }

  if threads.size != cover.bolt_count { return none }
  Part { cover, threads }
}

fn write_steps(steps: [Step]) -> Text {
  claim result == spelled_steps(steps)

  var words = ""
  for i, step in steps {
    if i > 0 { words.push('-') }
    words.add(write_step(step))
  }

  words
}

fn read_steps(words: Str) -> List<Step>? {
  claim if words.is_empty() { result is some(steps) and steps.is_empty() }
  claim every steps: List<Step> {
    if not words.is_empty() and words.parts('-') == steps.map(spelled_step) {
      result == some(steps)
    }
  }

  var found = List<Step>()
  if words.is_empty() { return found }
  for word in words.split('-').list() { found.push(try read_step(word)) }
  found
}

fn write_step(step: Step) -> Text {
  claim result == spelled_step(step)

  match step.act {
    :pull(torque) => "{step.bolt + 1}x{torque}"
    :inspect => "i{step.bolt + 1}"
    :brush => "b{step.bolt + 1}"
  }
}

fn read_step(word: Str) -> Step? {
  claim every step: Step {
    if word == spelled_step(step) { result == some(step) }
  }

  if word.strip_prefix("i") is some(number) { return step_on(number, :inspect) }
  if word.strip_prefix("b") is some(number) { return step_on(number, :brush) }
  (number, some(torque)) = word.cut('x') else return none
  step_on(number, :pull(try Torque.of(try torque.parse_digits(10))))
}

fn step_on(number: Str, act: Act) -> Step? {
  Step { bolt: try Position.of((try number.parse_digits(10)) - 1), act }
}

// The written form, for the claims. It shares nothing with the code above.
spec fn spelled(job: Assembly) -> [u8] { fields(job.part, job.steps).join(".") }

spec fn fields(part: Part, steps: [Step]) -> [[u8]] {
  [part.cover.name.bytes, part.threads.map(spelled_thread), spelled_steps(steps)]
}

spec fn spelled_thread(thread: Thread) -> u8 {
  match thread {
    :clean => 'c'
    :gritty => 'g'
    :rusty => 'r'
  }
}

spec fn spelled_steps(steps: [Step]) -> [u8] {
  claim not result.has('.') and result.is_empty() == steps.is_empty()
  claim steps.is_empty() or result.parts('-') == steps.map(spelled_step)

  last = steps.last() else return []
  if steps.size == 1 { return spelled_step(last) }
  spelled_steps(steps[..steps.size - 1]) + "-" + spelled_step(last)
}

spec fn spelled_step(step: Step) -> [u8] {
  claim not result.is_empty() and not result.has('.') and not result.has('-')

  number = decimal(step.bolt + 1)
  match step.act {
    :pull(torque) => number + "x" + decimal(torque)
    :inspect => "i" + number
    :brush => "b" + number
  }
}

pub proof fn a_record_reads_back(job: Assembly) {
  claim read(write(job)) == some(job)
  claim is_known_whole(write(job))

  prove spelled(job).parts('.') == fields(job.part, job.steps)
}

// Neither of these is taken for a record, even for an older one that has no envelope.
pub proof fn a_record_that_is_cut_short_is_refused(job: Assembly, cut: Str) {
  spec whole = write(job).bytes
  claim if cut.bytes.is_prefix_of(whole) and cut.size < whole.size { read(cut) is none }

  if write_bare(job) returns bare and envelope.unwrap(cut) returns some(contents) {
    if cut.bytes.is_prefix_of(envelope.wrapped(bare)) {
      envelope.no_envelope_starts_another(contents, bare)
    }
  }
}

pub proof fn a_record_with_a_changed_character_is_refused(
  job: Assembly,
  changed: Str,
  at: Int,
  byte: u8,
) {
  spec whole = write(job).bytes
  claim if 0 <= at < whole.size and byte != whole[at] and changed == whole.with_item_at(at, byte) {
    read(changed) is none
  }

  if write_bare(job) returns bare and envelope.unwrap(changed) returns some(contents) {
    spec wrapped = envelope.wrapped(bare)
    if 0 <= at < wrapped.size and changed == wrapped.with_item_at(at, byte) {
      envelope.no_envelopes_differ_by_one_byte(bare, contents, at, byte)
    }
  }
}
