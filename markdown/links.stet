// Knows the parts of links and their definitions by their shape. Each function is given the page up
// to the end of a block, and the offset where its part would start.

import unicode
import ../protection { Span }
import ./escapes
import ./lines { blanks }
import ./tags { spaces }

const scheme = ascii_set_where(c => c is 'a'..='z' | 'A'..='Z' | '0'..='9' | '+' | '.' | '-')
const host = ascii_set_where(c => scheme.has(c) and c != '+')
const mailbox = ascii_set_where(c => scheme.has(c) or "!#$%&'*/=?^_`\{|}~".has(c))

// A piece of markup that holds a target, and where it ends.
internal data Pointer { target: Span, end: Size }

internal data Definition { label: Text, target: Span, end: Size }

// Reads as many as follow one another.
internal fn definitions(bytes: [u8], start: Size) -> List<Definition> {
  var found = List<Definition>()
  while definition(bytes, found.last()?.end else start) is some(next) { found.push(next) }
  found
}

// There's a label and a colon, but what follows them makes no definition.
internal fn is_near_definition(bytes: [u8], start: Size) -> Bool {
  label_end(bytes, start) is some(colon)
    and bytes.get(colon) == ':'
    and definition(bytes, start) is none
}

// As in `[label]: target "title"`. It ends where the next line's text starts.
fn definition(bytes: [u8], start: Size) -> Definition? {
  colon = try label_end(bytes, start)
  if bytes.get(colon) != ':' { return none }

  var targets = Targets {}
  first = bytes.skip(colon + 1, spaces)
  Pointer { target, end } = try targets.read(bytes, first)
  if end == first { return none }

  after_title = if title_end(bytes, end) is some(at) { next_line(bytes, at) } else { none }
  Definition {
    label: key(bytes, start, colon),
    target,
    end: try (after_title else next_line(bytes, end)),
  }
}

// Returns none if there's more on this line.
fn next_line(bytes: [u8], at: Size) -> Size? {
  end = bytes.skip(at, blanks)
  if bytes.get(end) is none | some('\r' | '\n') { bytes.skip(end, spaces) } else { none }
}

// A label with its brackets, and where the link that it would make ends.
internal data Reference { label: Span, end: Size }

// Reads "[text][label]", "[label][]" or "[label]", given the first pair of brackets.
internal fn reference(bytes: [u8], start: Size, end: Size) -> Reference? {
  if label_end(bytes, end) is some(last) {
    return Reference { label: Span { start: end, end: last }, end: last }
  }

  if label_end(bytes, start) != end { return none }
  Reference {
    label: Span { start, end },
    end: if bytes[end..].starts_with("[]") { end + 2 } else { end },
  }
}

fn label_end(bytes: [u8], start: Size) -> Size? {
  if bytes.get(start) != '[' { return none }
  last = try find_unescaped(bytes, start + 1, ascii_set("[]"))
  if bytes[last] == ']' and bytes.skip(start + 1, spaces) < last { last + 1 } else { none }
}

// Two labels match if their keys are equal. The bytes take in the label's brackets.
internal fn key(bytes: [u8], start: Size, end: Size) -> Text {
  unicode.fold_full(bytes[start + 1..end - 1].utf8_lossy()).words().list().join(" ")
}

fn find_unescaped(bytes: [u8], start: Size, set: AsciiSet) -> Size? {
  var at = start
  while not set.has(try bytes.get(at)) {
    at += if escapes.is_escape(bytes, at) { 2 } else { 1 }
  }

  at
}

// A title has a space before it.
fn title_end(bytes: [u8], target_end: Size) -> Size? {
  start = bytes.skip(target_end, spaces)
  if start == target_end { return none }

  marks = match try bytes.get(start) {
    '"' => ascii_set("\"")
    '\'' => ascii_set("'")
    '(' => ascii_set("()")
    else => return none
  }

  last = try find_unescaped(bytes, start + 1, marks)
  if bytes[last] == '(' { none } else { last + 1 }
}

// Remembers where a target has been seen to have unbalanced brackets, so that "[a]([a]([a](" isn't
// read again from each of them.
internal data Targets { unbalanced: List<Size> = [] }

// As in `(target "title")`.
internal fn Targets.read_in_brackets(edit self, bytes: [u8], start: Size) -> Pointer? {
  if bytes.get(start) != '(' { return none }
  Pointer { target, end } = try @read(bytes, bytes.skip(start + 1, spaces))
  last = bytes.skip(title_end(bytes, end) else end, spaces)
  if bytes.get(last) == ')' { Pointer { target, end: last + 1 } } else { none }
}

fn Targets.read(edit self, bytes: [u8], start: Size) -> Pointer? {
  if bytes.get(start) == '<' {
    last = try find_unescaped(bytes, start + 1, ascii_set("<>\n"))
    if bytes[last] != '>' { return none }
    return Pointer { target: Span { start: start + 1, end: last }, end: last + 1 }
  }

  if @unbalanced.get(@unbalanced.partition_point(at => at < start)) == start { return none }

  var open = List<Size>(), end = start
  while bytes.get(end) is some(byte) and not spaces.has(byte) {
    if byte == '(' { open.push(end + 1) }
    if byte == ')' and open.pop() is none { break }
    end += if escapes.is_escape(bytes, end) { 2 } else { 1 }
  }

  // What follows the last open bracket is balanced, so that one isn't remembered.
  if open.pop() is none { return Pointer { target: Span { start, end }, end } }
  @unbalanced = open
  none
}

// As in "<https://example.com>" and "<ann@example.com>".
internal fn autolink_end(bytes: [u8], start: Size) -> Size? {
  last = try (web_address_end(bytes, start + 1) else mail_address_end(bytes, start + 1))
  if bytes.get(last) == '>' { last + 1 } else { none }
}

fn web_address_end(bytes: [u8], start: Size) -> Size? {
  colon = bytes.skip(start, scheme)
  if colon - start < 2 or not bytes[start].is_letter() or bytes.get(colon) != ':' { return none }
  colon + try bytes[colon..].find_where(byte => byte <= ' ' or byte is '<' | '>')
}

fn mail_address_end(bytes: [u8], start: Size) -> Size? {
  sign = bytes.skip(start, mailbox)
  if sign > start and bytes.get(sign) == '@' { bytes.skip(sign + 1, host) } else { none }
}
