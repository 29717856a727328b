// Reads the characters that are written with a backslash, or as a reference such as "&amp;".

import html

const punctuation = ascii_set_where(c => c is '!'..='/' | ':'..='@' | '['..='`' | '{'..='~')
const entity_name = ascii_set_where(c => c is 'a'..='z' | 'A'..='Z' | '0'..='9' | '#')

internal fn is_escape(bytes: [u8], at: Size) -> Bool {
  bytes[at] == '\\' and bytes.get(at + 1) is some(next) and punctuation.has(next)
}

// Gives what the entity at `start` stands for, and its end.
internal fn entity(bytes: [u8], start: Size) -> (Text, Size)? {
  last = bytes.skip(start + 1, entity_name)
  if bytes.get(last) != ';' { return none }
  (text, size) = try html.parse_reference(bytes[start + 1..last + 1], in_attribute: false)
  if start + size == last { (text, last + 1) } else { none }
}
