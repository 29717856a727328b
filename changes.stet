// Applies changes to a text, and leaves the rest of it alone.

import ./protection { Span }

// A listed word as the original text has it. The offsets count bytes, and lines are counted from 1.
pub data Occurrence { word: Text, start: Size, end: Size, line: Int }

pub data Change { at: Occurrence, replacement: Text }

internal fn apply(text: Str, changes: [Change]) -> Text {
  require are_in_order(changes, text.size)
  require changes.all(it => text.is_boundary(it.at.start) and text.is_boundary(it.at.end))
  claim result.bytes == changed(text.bytes, changes)

  var output = "", copied = 0
  for done, change in changes {
    invariant copied == last_end(changes[..done])

    // The output is final as far as the last replacement that's been made.
    invariant output.bytes == through_last(text.bytes, changes[..done])

    output.add(text[copied..change.at.start])
    output.add(change.replacement)
    copied = change.at.end
  }

  output.add(text[copied..])
  output
}

// The changes must be in order.
internal fn within(span: Span, changes: [Change]) -> [Change] {
  later = changes[changes.partition_point(it => it.at.start < span.start)..]
  later[..later.partition_point(it => it.at.end <= span.end)]
}

// Each change lies inside the text, and after the one before it.
internal fn are_in_order(changes: [Change], size: Size) -> Bool {
  (changes.all(change => change.at.start < change.at.end <= size))
    and every i in 1..changes.size { changes[i - 1].at.end <= changes[i].at.start }
}

// The change touches none of the bytes from `start` up to `end`.
internal spec fn misses(change: Change, start: Int, end: Int) -> Bool {
  max(change.at.start, start) >= min(change.at.end, end)
}

// The text with each change's replacement in the place of its word.
internal spec fn changed(text: [u8], changes: [Change]) -> [u8] {
  through_last(text, changes) + between(text, last_end(changes), text.size)
}

// The same, but only as far as the end of the last replacement.
spec fn through_last(text: [u8], changes: [Change]) -> [u8] {
  last = changes.last() else return []
  earlier = changes[..changes.size - 1]
  through_last(text, earlier)
    + between(text, last_end(earlier), last.at.start)
    + last.replacement.bytes
}

spec fn last_end(changes: [Change]) -> Int {
  if changes.last() is some(last) { last.at.end } else { 0 }
}

spec fn between(text: [u8], start: Int, end: Int) -> [u8] {
  if 0 <= start <= end <= text.size { text[start..end] } else { [] }
}

// The bytes of `text` from `start` up to `end` are in `output`, where the changes moved them to.
internal spec fn survives(
  text: [u8],
  output: [u8],
  changes: [Change],
  start: Int,
  end: Int,
) -> Bool {
  0 <= start <= end <= text.size and appears_at(output, text[start..end], moved(start, changes))
}

// Where the byte at `at` is once the changes are made, if they leave it alone.
spec fn moved(at: Int, changes: [Change]) -> Int {
  at + changes.sum(it => if it.at.end <= at {
    it.replacement.size - (it.at.end - it.at.start)
  } else {
    0
  })
}

// A passage that every change misses is in the new text, byte for byte.
internal proof fn passage_survives(text: [u8], changes: [Change], start: Size, end: Size) {
  require are_in_order(changes, text.size), start < end <= text.size
  require every change in changes { misses(change, start, end) }
  claim survives(text, changed(text, changes), changes, start, end)

  passage_so_far(text, changes, start, end)
}

// The passage is either still to be copied, or in what's been written.
proof fn passage_so_far(text: [u8], changes: [Change], start: Size, end: Size) {
  require are_in_order(changes, text.size), start < end <= text.size
  require every change in changes { misses(change, start, end) }
  claim if last_end(changes) <= start {
    moved(start, changes) == through_last(text, changes).size + start - last_end(changes)
  } else {
    appears_at(through_last(text, changes), text[start..end], moved(start, changes))
  }

  if not changes.is_empty() {
    passage_so_far(text, changes[..changes.size - 1], start, end)
  }
}
