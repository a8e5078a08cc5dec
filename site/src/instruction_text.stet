// An instruction as one word that's safe in an address, such as
// "audit.pump.brushed.8_circle-16_crisscross-24_1_3_5_2_4_6". Each pass is its torque and its
// order.
//
// Half of such a word is often another instruction, so it's read only from an envelope.
import ./envelope
import ./instruction { Instruction, Order, Pass, can_be_carried_out }
import ./parts { Cover, Position, Torque }

pub fn write(given: Instruction) -> Text { envelope.wrap(write_bare(given)) }

pub fn read(text: Str) -> Instruction? { read_bare(try envelope.unwrap(text)) }

fn write_bare(given: Instruction) -> Text {
  claim result == fields(given).join(".")

  brushing = if given.is_brushed { "brushed" } else { "unbrushed" }
  "audit.{given.cover.name}.{brushing}.{given.passes.map(write_pass).join("-")}"
}

fn read_bare(text: Str) -> Instruction? {
  claim every given: Instruction {
    if text.parts('.') == fields(given) { result == some(given) }
  }

  ["audit", name, brushing, words] = text.split('.').list() else return none
  cover = try Cover.from_name(name)
  prove every given: Instruction {
    every pass in given.passes { pass.order != :typed([]) }
  }

  passes = try read_passes(words)
  if brushing is not "brushed" | "unbrushed" or not can_be_carried_out(cover, passes) {
    return none
  }

  Instruction { cover, is_brushed: brushing == "brushed", passes }
}

fn read_passes(words: Str) -> List<Pass>? {
  claim every passes: List<Pass> {
    if words.parts('-') == passes.map(spelled_pass)
        and every pass in passes { pass.order != :typed([]) } {
      result == some(passes)
    }
  }

  var found = List<Pass>()
  for word in words.split('-').list() { found.push(try read_pass(word)) }
  found
}

fn write_pass(pass: Pass) -> Text {
  claim result == spelled_pass(pass)

  match pass.order {
    :circle => "{pass.torque}_circle"
    :crisscross => "{pass.torque}_crisscross"
    :typed(bolts) => "{pass.torque}_{bolts.map(bolt => "{bolt + 1}").join("_")}"
  }
}

fn read_pass(word: Str) -> Pass? {
  claim every pass: Pass {
    if word == spelled_pass(pass) and pass.order != :typed([]) { result == some(pass) }
  }

  (number, some(rest)) = word.cut('_') else return none
  torque = try Torque.of(try number.parse_digits(10))
  match rest {
    "circle" => Pass { torque, order: :circle }
    "crisscross" => Pass { torque, order: :crisscross }
    else => Pass { torque, order: :typed(try read_bolts(rest)) }
  }
}

fn read_bolts(numbers: Str) -> List<Position>? {
  claim every bolts: List<Position> {
    if numbers.parts('_') == bolts.map(spelled_bolt) { result == some(bolts) }
  }

  var found = List<Position>()
  for number in numbers.split('_').list() {
    found.push(try Position.of((try number.parse_digits(10)) - 1))
  }

  found
}

// The written form, for the claims. It shares nothing with the code above.
spec fn fields(given: Instruction) -> [[u8]] {
  brushing = if given.is_brushed { "brushed" } else { "unbrushed" }
  ["audit".bytes, given.cover.name.bytes, brushing.bytes, given.passes.map(spelled_pass).join("-")]
}

spec fn spelled_pass(pass: Pass) -> [u8] {
  claim not result.has('.') and not result.has('-')

  decimal(pass.torque) + "_" + match pass.order {
    :circle => "circle".bytes
    :crisscross => "crisscross".bytes
    :typed(bolts) => bolts.map(spelled_bolt).join("_")
  }
}

spec fn spelled_bolt(bolt: Position) -> [u8] { decimal(bolt + 1) }

pub proof fn an_instruction_reads_back(given: Instruction) {
  claim read(write(given)) == some(given)

  prove fields(given).join(".").parts('.') == fields(given)
}

pub proof fn an_address_that_is_cut_short_is_refused(given: Instruction, cut: Str) {
  spec whole = write(given).bytes
  claim if cut.bytes.is_prefix_of(whole) and cut.size < whole.size { read(cut) is none }

  if write_bare(given) returns bare and envelope.unwrap(cut) returns some(contents) {
    if cut.bytes.is_prefix_of(envelope.wrapped(bare)) {
      envelope.no_envelope_starts_another(contents, bare)
    }
  }
}

pub proof fn an_address_with_a_changed_character_is_refused(
  given: Instruction,
  changed: Str,
  at: Int,
  byte: u8,
) {
  spec whole = write(given).bytes
  claim if 0 <= at < whole.size and byte != whole[at] and changed == whole.with_item_at(at, byte) {
    read(changed) is none
  }

  if write_bare(given) returns bare and envelope.unwrap(changed) returns some(contents) {
    spec wrapped = envelope.wrapped(bare)
    if 0 <= at < wrapped.size and changed == wrapped.with_item_at(at, byte) {
      envelope.no_envelopes_differ_by_one_byte(bare, contents, at, byte)
    }
  }
}

pub proof fn an_address_without_its_checksum_is_refused(given: Instruction) {
  claim read(write_bare(given)) is none
}
