// Pairs quotation marks into passages. Where the marks can be read two ways, it takes the longer
// reading, since a word that's wrongly spared is reported, and a misquotation isn't.

import ./protection { Passage, Span }
import ./quote_marks { Kind, Mark }

internal fn find(text: Str) -> List<Passage> {
  marks = quote_marks.find(text)
  Kind.all.flat_map(kind => pair_up(marks.filter(mark => mark.kind == kind)))
}

fn pair_up(marks: [Mark]) -> List<Passage> {
  var passages = List<Passage>(), at = 0, last_closer: Mark? = none
  while at < marks.size {
    opener = marks[at]
    at += 1
    if opener.role is :closes and last_closer?.paragraph_end == opener.paragraph_end {
      // A closing mark is left over, so the one before it closed too soon, as in 'my ol' color'.
      passages[passages.size - 1].span.end = opener.end
    }

    if opener.role is :closes | :may_close { continue }

    (closer, used) = find_closer(opener, marks[at..])
    at += used
    last_closer = closer
    if closer is some(mark) {
      passages.push(Passage {
        span: Span { start: opener.start, end: mark.end },
        reason: :quotation,
      })
    } else if opener.role is not :may_open {
      // This is usual in a long speech, where only the last paragraph has a closing mark.
      span = Span { start: opener.start, end: opener.paragraph_end }
      passages.push(Passage { span, reason: :unclosed_quotation })
    }
  }

  passages
}

// Returns the mark that closes the quotation, if one does, and how many of `marks` were used up.
fn find_closer(opener: Mark, marks: [Mark]) -> (Mark?, Size) {
  // A mark that may be an apostrophe only closes the quotation if no better one follows it.
  var fallback: Mark? = none, depth = 1
  for at, mark in marks {
    is_in_later_paragraph = mark.start >= opener.paragraph_end
    is_over = if fallback is some(last) {
      mark.start >= last.paragraph_end or mark.role is :opens | :toggles
    } else if opener.role is :may_open {
      is_in_later_paragraph or mark.role is :opens
    } else {
      is_in_later_paragraph and mark.role is :opens | :toggles
    }

    if is_over { return (fallback, at) }

    match mark.role {
      // At the start of a line, the mark only shows that the same speech goes on.
      :opens => if not mark.starts_line { depth += 1 }
      :closes | :toggles => if depth > 1 { depth -= 1 } else { return (mark, at + 1) }
      :may_close => if depth > 1 { depth -= 1 } else { fallback = mark }
      :may_open => {}
    }
  }

  (fallback, marks.size)
}
