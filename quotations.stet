// Pairs quotation marks into passages. Where the marks can be read two ways, it takes the longer
// reading, since a word that's wrongly spared is reported, and a misquotation isn't.
//
// An opening mark that starts a later line, or the next paragraph, may only resume a quotation
// that's still open. So the marks are counted both with such resumptions and without them.

import ./protection { Passage, Span }
import ./quote_marks { Kind, Mark }

internal fn find(text: Str) -> List<Passage> {
  marks = quote_marks.find(text)
  Kind.all.flat_map(kind => pair_up(marks.filter(mark => mark.kind == kind)))
}

fn pair_up(marks: [Mark]) -> List<Passage> {
  closable = count_closable(marks)
  var passages = List<Passage>(), at = 0, last_closer: Mark? = none
  while at < marks.size {
    opener = marks[at]
    follows_quotation = last_closer?.paragraph_end == opener.paragraph_end
    does_open = opens_quotation(opener, closable[at], follows_quotation)
    at += 1
    if opener.role is :closes and follows_quotation {
      // A closing mark is left over, so the one before it closed too soon, as in 'my dar' color'.
      passages[passages.size - 1].span.end = opener.end
    }

    if not does_open { continue }

    (closer, used) = find_closer(opener, marks[at..], closable[at..])
    at += used
    last_closer = closer
    if closer is some(mark) {
      passages.push(Passage {
        span: Span { start: opener.start, end: mark.end },
        reason: :quotation,
      })
    } else {
      // This is usual in a long speech, where only the last paragraph has a closing mark.
      span = Span { start: opener.start, end: opener.paragraph_end }
      passages.push(Passage { span, reason: :unclosed_quotation })
    }
  }

  passages
}

// Says whether a mark that's outside any quotation opens one.
fn opens_quotation(mark: Mark, closable: Closable, follows_quotation: Bool) -> Bool {
  match mark.role {
    :opens | :toggles | :either => true
    :may_open => can_close(mark, closable, follows_quotation)
    // It has nothing to close, so it may only be spaced oddly, as in: so," no". But a single mark
    // that ends a word is likelier to be an apostrophe.
    :closes => closable.alone > 0 and not (mark.kind is :single and mark.ends_word)
    :may_close => false
  }
}

// A resumption can stand in for the closing mark of a speech, or of a quotation that nothing closes
// before it. It can't let the mark of "the '90s" take in the words after a closed phrase.
fn can_close(opener: Mark, closable: Closable, follows_quotation: Bool) -> Bool {
  trusts_resumption = not opener.follows_word or (closable.resumes_next and not follows_quotation)
  (if trusts_resumption { closable.if_resumed } else { closable.alone }) > 0
}

// How many open quotations the rest of a mark's paragraph could still close.
data Closable {
  // This is the same however the paragraph is wrapped, and whatever comes after it.
  alone: Int,
  // Here a resumption can stand in for a closing mark.
  if_resumed: Int,
  // The next mark could be a resumption, leaving out those that may be elisions.
  resumes_next: Bool,
}

fn count_closable(marks: [Mark]) -> List<Closable> {
  var counts = List.filled(marks.size, Closable { alone: 0, if_resumed: 0, resumes_next: false })
  var alone = 0, if_resumed = 0, resumes_next = false
  for at, mark in reverse marks {
    if marks.get(at + 1)?.paragraph_end != mark.paragraph_end {
      // A speech that goes on in the next paragraph needs no closing mark in this one.
      (alone, if_resumed) = (0, if mark.is_reopened { 1 } else { 0 })
      resumes_next = mark.is_reopened
    }

    // A mark that toggles may use up the resumption, but can still close what it would alone.
    counts[at] = Closable { alone, if_resumed: max(if_resumed, alone), resumes_next }
    alone = closable_before(mark, alone, may_resume: false)
    if_resumed = closable_before(mark, if_resumed, may_resume: mark.starts_line)
    if mark.role is not :may_open { resumes_next = starts_speech_line(mark) }
  }

  counts
}

fn closable_before(mark: Mark, closable: Int, may_resume: Bool) -> Int {
  if mark.role is :toggles and closable > 0 { return closable - 1 }
  max(closable - steps(mark, may_resume).0, 0)
}

// The least and the most that a mark can add to the depth, inside a quotation.
fn steps(mark: Mark, may_resume: Bool) -> (Int, Int) {
  match mark.role {
    // A mark that resumes a quotation only shows that it goes on.
    :opens => (if may_resume { 0 } else { 1 }, 1)
    :closes | :toggles => (-1, -1)
    :either => (-1, 1)
    :may_open => (0, 1)
    :may_close => (-1, 0)
  }
}

// Returns the mark that closes the quotation, if one does, and how many of `marks` were used up.
fn find_closer(opener: Mark, marks: [Mark], closable: [Closable]) -> (Mark?, Size) {
  is_speech = not opener.follows_word
  var depth_alone = 1, depth_if_resumed = 1
  for at, mark in marks {
    starts_anew = mark.role is :opens | :toggles or (mark.role is :may_open and opener.is_reopened)
    if starts_anew and mark.start >= opener.paragraph_end { return (none, at) }

    depth_if_resumed =
      depth_after(mark, depth_if_resumed, closable[at].if_resumed, mark.starts_line)
    depth_alone = depth_after(mark, depth_alone, closable[at].alone, starts_speech_line(mark))

    // A resumption only carries a speech past a mark that could close it, and only where a space
    // follows the mark, as one usually follows an apostrophe.
    if depth_alone == 0 and is_speech and mark.precedes_space { depth_alone = 1 }
    if depth_alone == 0 or depth_if_resumed == 0 { return (mark, at + 1) }
  }

  (none, marks.size)
}

// A mark is read so as to leave as many quotations open as the later marks can close.
fn depth_after(mark: Mark, depth: Int, closable: Int, may_resume: Bool) -> Int {
  (least, most) = steps(mark, may_resume)
  closable.clamp(depth + least, depth + most)
}

// Straight after a word, a mark at the start of a line is likelier to open a phrase that wrapped.
fn starts_speech_line(mark: Mark) -> Bool { mark.starts_line and not mark.follows_word }
