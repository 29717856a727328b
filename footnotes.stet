// Finds the footnotes that come between words, such as "[1]" and "[^label]".

import ./labels
import ./protection { Span }
import ./words { Word }

const brackets = ascii_set("[]")

// Gives the end of the footnote that starts at a "[", if one does.
internal fn end_of(bytes: [u8], start: Size) -> Size? {
  last = start + 1 + try bytes[start + 1..].find_in(brackets)
  if bytes[last] != ']' { return none }

  mark = bytes[start + 1..last].utf8() else panic("it lies between brackets")
  is_label = mark.bytes is ['^', _, ..] and not has_space(mark)
  if is_label or labels.is_number(mark) { last + 1 } else { none }
}

fn in_brackets(text: Str) -> List<Span> {
  var found = List<Span>(), at = 0
  while text.bytes[at..].find('[') is some(offset) {
    start = at + offset
    if end_of(text, start) is some(end) { found.push(Span { start, end }) }
    at = start + 1
  }

  found
}

// What lies between two words that have footnotes between them. The words are given by position.
internal data NotedGap { word_before: Size, word_after: Size, without_footnotes: Text }

// Gives each such gap, in order. `marked` has the footnotes that only a page's markup shows.
internal fn gaps(text: Str, found: [Word], marked: [Span]) -> List<NotedGap> {
  var notes = in_brackets(text) + marked
  notes.sort_by_int(note => note.start)

  var noted = List<NotedGap>(), word_after = 0
  for at, note in notes {
    if word_after == found.size { break }
    if note.start <= found[word_after].start { continue }

    word_before = found.partition_point(word => word.start < note.start) - 1
    gap = NotedGap.new(text, found, word_before, notes[at..])
    word_after = gap.word_after
    noted.push(gap)
  }

  noted
}

// Reads on from a word, past the footnotes that are attached to it or to its punctuation.
fn NotedGap.new(text: Str, found: [Word], word_before: Size, notes: [Span]) -> NotedGap {
  var word_after = word_before + 1, done = found[word_before].end, gap = "", is_attached = true
  for note in notes {
    if found.get(word_after) is some(word) and word.start < note.start { break }

    // One footnote may hold another, as in "[<sup>1</sup>]".
    lead = text[done..max(done, note.start)]
    gap.add(lead)
    is_attached = (is_attached and not has_space(lead)) or may_follow_space(words.last_char(lead))
    done = max(done, if is_attached { note.end } else { note.start })
    while found.get(word_after) is some(word) and word.start < done { word_after += 1 }
  }

  gap.add(text[done..(found.get(word_after)?.start else text.size)])
  NotedGap { word_before, word_after, without_footnotes: gap }
}

// Some styles, such as French, put a space before this closing punctuation.
fn may_follow_space(c: Char) -> Bool { c is '.' | '…' | '?' | '!' | '»' | '›' }

fn has_space(text: Str) -> Bool { text.chars.any(c => c.is_space()) }
