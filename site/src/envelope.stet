// Puts a text's size and checksum in front of it, so that a reader can tell if it's been cut short
// or changed by accident. They come first because it's the end of a link that gets lost.
import crc

pub fn wrap(contents: Str) -> Text { "{label(contents)}.{contents}" }

pub fn unwrap(text: Str) -> Str? {
  (found, some(contents)) = text.cut('.') else return none
  if found == label(contents) { contents } else { none }
}

fn label(contents: Str) -> Text { "{contents.size}-{crc.crc32(0, contents)}" }

// This is the standard check value for CRC-32, 0xcbf43926.
expect wrap("123456789") == "9-3421780262.123456789"
