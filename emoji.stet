// Knows the emoji that are typed as several characters, some of which would pass for letters,
// digits, accents or Markdown's marks.

import unicode
import ./words

// This asks for the character before it to be shown as an emoji.
const selector = "\u{fe0f}"

// This draws a key around a digit, "#" or "*". Some keyboards put it before the selector.
const keycap = "\u{20e3}"

// Any such part is read as this emoji of one character is.
internal const stand_in: Char = '🎨'

// Says whether the character at `at` is such a part. A symbol such as ⚠ is read rightly as it is.
internal fn has_part_at(text: [u8], at: Size) -> Bool {
  (c, size) = text.decode_char(at) else return false
  if not may_be_part(c) { return false }

  (before, after) = (text[..at], text[at + size..])
  match c {
    '\u{fe0f}' => not ends_with_letter(before)
    '\u{20e3}' => before.ends_with(selector) or after.starts_with(selector)
    '\u{e007f}' => true  // This ends the flag of a region, such as Scotland.
    else => (after.strip_prefix(keycap) else after).starts_with(selector)
  }
}

internal fn may_be_part(c: Char) -> Bool { is_base(c) or is_mark(c) or c == '\u{e007f}' }

fn is_base(c: Char) -> Bool { c is '0'..='9' | '#' | '*' | 'ℹ' }

internal fn is_mark(c: Char) -> Bool { c is '\u{fe0f}' | '\u{20e3}' }

// A selector makes no emoji of an ordinary letter, and stays in its word like an accent.
fn ends_with_letter(text: [u8]) -> Bool {
  (c, _) = text.decode_char(text.size - 1)
    else text.decode_char(text.size - 2)
    else text.decode_char(text.size - 3)
    else text.decode_char(text.size - 4)
    else return false
  words.is_word_char(c) and not is_base(c) and not is_mark(c)
}

// Returns none if the text has no such part.
internal fn with_stand_ins(text: Str) -> Text? {
  if text.is_ascii() { return none }

  var read = ""
  for (at, c) in unicode.char_indices(text) {
    read.push_char(if has_part_at(text, at) { stand_in } else { c })
  }

  if read == text { none } else { read }
}
