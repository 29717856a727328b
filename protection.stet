// Records which parts of a text must come through as they were written.

pub type SpareReason =
  | marked  // It's in one of the caller's spans.
  | listed_name
  | likely_name  // Its capital suggests a name.
  | address      // It's in a web or mail address, or a file's name.
  | quotation
  | unclosed_quotation  // It follows a quotation mark that nothing closes, in the same paragraph.
  | markup              // It's in a Markdown page's code, tags or other markup.
  | linked_heading      // Respelling its heading would break a link on the page.

// A range of bytes, from `start` up to but not including `end`.
pub data Span { start: Size, end: Size }

// Finds the first of the spans that overlaps this one. They must be in order, and apart.
internal fn Span.find_in(self, spans: [Span]) -> Size? {
  at = spans.partition_point(span => span.end <= @start)
  if (try spans.get(at)).start < @end { at } else { none }
}

internal fn Span.overlaps_any(self, spans: [Span]) -> Bool { @find_in(spans) is not none }

internal data Passage { span: Span, reason: SpareReason }

// Holds a reason for each protected byte of a text, so passages may overlap and come in any order.
internal type Protection { reasons: List<SpareReason?> }

// Where passages overlap, the later one gives the reason.
internal fn Protection.new(size: Size, passages: [Passage]) -> Protection {
  claim result.is_of(passages)
  claim result.reasons.size == size

  var reasons = List<SpareReason?>.filled(size, none)
  for passage in passages {
    for at in passage.span.start..passage.span.end { reasons[at] = passage.reason }
  }

  Protection { reasons }
}

// Says why the bytes are protected, if any one of them is.
internal fn Protection.reason(self, start: Size, end: Size) -> SpareReason? {
  claim (result is none) == @is_clear(start, end)
  claim every passages: List<Passage> {
    if @is_of(passages) { is_reason(result, passages, start, end) }
  }

  for at in start..end {
    if @reasons[at] is some(reason) { return reason }
  }

  none
}

internal spec fn Protection.covers(self, span: Span) -> Bool {
  every at in span.start..span.end { @has(at) }
}

internal spec fn Protection.is_clear(self, start: Int, end: Int) -> Bool {
  every at in start..end { not @has(at) }
}

internal spec fn Protection.has(self, at: Int) -> Bool {
  0 <= at < @reasons.size and @reasons[at] is not none
}

// The protected bytes are just those of the passages, each for a reason that one of them gives.
internal spec fn Protection.is_of(self, passages: [Passage]) -> Bool {
  (every passage in passages { @covers(passage.span) }) and every at, reason in @reasons {
    reason is none or any passage in passages {
      passage.span.start <= at < passage.span.end and passage.reason == reason
    }
  }
}

// The reason is that of a passage which overlaps the bytes, or is none if no passage does.
internal spec fn is_reason(
  reason: SpareReason?,
  passages: [Passage],
  start: Int,
  end: Int,
) -> Bool {
  if reason is none {
    every passage in passages { not overlaps(passage.span, start, end) }
  } else {
    any passage in passages {
      overlaps(passage.span, start, end) and passage.reason == reason
    }
  }
}

spec fn overlaps(span: Span, start: Int, end: Int) -> Bool {
  max(start, span.start) < min(end, span.end)
}
