// Puts a text's size and checksum in front of it, so that a reader can tell if it's been cut short
// or changed by accident. They come first because it's the end of a link that gets lost.
import crc

pub fn wrap(contents: Str) -> Text {
  claim result == wrapped(contents)

  "{label(contents)}.{contents}"
}

pub fn unwrap(text: Str) -> Str? {
  claim if result is some(contents) { text == wrapped(contents) }

  (found, some(contents)) = text.cut('.') else return none
  if found == label(contents) { contents } else { none }
}

fn label(contents: Str) -> Text { "{contents.size}-{crc.crc32(0, contents)}" }

pub spec fn wrapped(contents: [u8]) -> [u8] {
  claim result.size >= 2 and '0' <= result[0] <= '9' and result[1] <= '9'

  decimal(contents.size) + "-" + decimal(crc.crc32_of(0, contents)) + "." + contents
}

pub proof fn what_is_wrapped_unwraps(contents: Str) {
  claim unwrap(wrap(contents)) == some(contents)
}

pub proof fn no_envelope_starts_another(short: [u8], long: [u8]) {
  require wrapped(short).is_prefix_of(wrapped(long))
  claim short == long
}

pub proof fn no_envelopes_differ_by_one_byte(a: [u8], b: [u8], at: Int, byte: u8) {
  require 0 <= at < wrapped(a).size and wrapped(b) == wrapped(a).with_item_at(at, byte)
  claim a == b

  spec sum_a = decimal(crc.crc32_of(0, a))
  spec sum_b = decimal(crc.crc32_of(0, b))
  spec start = wrapped(a).size - a.size
  sizes_agree(decimal(a.size), sum_a, a, decimal(b.size), sum_b, b, at, byte)

  // A change in the label leaves the contents alone, and a change in the contents shows in the sum.
  if at >= start {
    prove b == a.with_item_at(at - start, byte)
    crc.crc32_shows_change(0, a, at - start, byte)
  }
}

// One changed byte can't both alter the stated size and move the end of the label.
proof fn sizes_agree(
  size_a: [u8],
  sum_a: [u8],
  a: [u8],
  size_b: [u8],
  sum_b: [u8],
  b: [u8],
  at: Int,
  byte: u8,
) {
  spec first = size_a + "-" + sum_a + "." + a
  spec second = size_b + "-" + sum_b + "." + b

  require are_digits(size_a) and are_digits(sum_a) and are_digits(size_b) and are_digits(sum_b)
  require 0 <= at < first.size and second == first.with_item_at(at, byte)

  claim size_a == size_b or a.size == b.size

  if at > size_a.size { prove second[size_a.size] == '-' }
}

spec fn are_digits(text: [u8]) -> Bool {
  every c in text { '0' <= c <= '9' }
}

// This is the standard check value for CRC-32, 0xcbf43926.
expect wrap("123456789") == "9-3421780262.123456789"
