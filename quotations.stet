// Pairs quotation marks into passages. Where the marks can be read two ways, it takes the longer
// reading, since a word that's wrongly spared is reported, and a misquotation isn't.

import ./protection { Passage, Span }
import ./quote_marks { Kind, Mark }

internal fn find(text: Str) -> List<Passage> {
  marks = quote_marks.find(text)
  Kind.all.flat_map(kind => pair_up(marks.filter(mark => mark.kind == kind)))
}

fn pair_up(marks: [Mark]) -> List<Passage> {
  closable = count_closable(marks)
  var passages = List<Passage>(), at = 0, last_closer: Mark? = none
  while at < marks.size {
    opener = marks[at]
    can_be_closed = closable[at] > 0
    at += 1
    if opener.role is :closes and last_closer?.paragraph_end == opener.paragraph_end {
      // A closing mark is left over, so the one before it closed too soon, as in 'my dar' color'.
      passages[passages.size - 1].span.end = opener.end
    }

    if opener.role is :closes | :may_close { continue }
    if opener.role is :may_open and not can_be_closed { continue }

    (closer, used) = find_closer(opener, marks[at..], closable[at..])
    at += used
    last_closer = closer
    if closer is some(mark) {
      passages.push(Passage {
        span: Span { start: opener.start, end: mark.end },
        reason: :quotation,
      })
    } else {
      // This is usual in a long speech, where only the last paragraph has a closing mark.
      span = Span { start: opener.start, end: opener.paragraph_end }
      passages.push(Passage { span, reason: :unclosed_quotation })
    }
  }

  passages
}

// For each mark, counts the open quotations that the rest of its paragraph could still close.
fn count_closable(marks: [Mark]) -> List<Int> {
  var counts = List.filled(marks.size, 0), count = 0
  for at, mark in reverse marks {
    if marks.get(at + 1)?.paragraph_end != mark.paragraph_end {
      // A speech that goes on in the next paragraph needs no closing mark in this one.
      count = if mark.is_reopened { 1 } else { 0 }
    }

    counts[at] = count
    count = if mark.role is :toggles and count > 0 {
      count - 1
    } else {
      max(count - steps(mark).0, 0)
    }
  }

  counts
}

// The least and the most that a mark can add to the depth, inside a quotation.
fn steps(mark: Mark) -> (Int, Int) {
  match mark.role {
    // At the start of a line, the mark may only show that the same speech goes on.
    :opens => (if mark.starts_line { 0 } else { 1 }, 1)
    :closes | :toggles => (-1, -1)
    :either => (-1, 1)
    :may_open => (0, 1)
    :may_close => (-1, 0)
  }
}

// Returns the mark that closes the quotation, if one does, and how many of `marks` were used up.
fn find_closer(opener: Mark, marks: [Mark], closable: [Int]) -> (Mark?, Size) {
  var depth = 1
  for at, mark in marks {
    starts_anew = mark.role is :opens | :toggles or (mark.role is :may_open and opener.is_reopened)
    if starts_anew and mark.start >= opener.paragraph_end { return (none, at) }

    // A mark is read so as to leave as many quotations open as the later marks can close.
    (least, most) = steps(mark)
    depth = closable[at].clamp(depth + least, depth + most)
    if depth == 0 { return (mark, at + 1) }
  }

  (none, marks.size)
}
