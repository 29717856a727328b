// Holds a text both as it's written and as its reader sees it. Listed words are found and changed
// in the first. Sentences, clues, names and quotations are found in the second.

import ./markdown/pages { Page }
import ./markdown/title_case
import ./names
import ./protection { Passage, Span }
import ./quotations
import ./sentences { Prose }

// Plain text has no rendering, since it's seen just as it's written.
internal type Document { internal readonly written: Prose, rendering: Rendering? }

// `sources` has the bytes of the page that each word of `seen` shows.
type Rendering { page: read Page, seen: Prose, sources: List<Span> }
  where sources.size == seen.words.size

internal fn Document.new(text: Str, markdown: Page?) -> Document {
  claim result.written.text == text
  claim if markdown is none { result.is_seen_as_written() }

  page = markdown else return Document { written: Prose.new(text), rendering: none }
  seen = Prose.new(page.view.text, hints: page.view.hints)
  sources = seen.words.map(word => page.view.source(Span { start: word.start, end: word.end }))
  Document {
    written: Prose.new(text, page.block_edges),
    rendering: Rendering { page, seen, sources },
  }
}

internal fn Document.seen(self) -> read Prose {
  if @rendering is some(rendering) { rendering.seen } else { @written }
}

// Finds a written word among the words that are seen.
internal fn Document.position(self, written: Size) -> Size? {
  require written < @written.words.size
  claim if result is some(at) { at < @seen().words.size }

  rendering = @rendering else return written
  word = @written.words[written]
  at = rendering.sources.partition_point(source => source.end <= word.start)
  if (try rendering.sources.get(at)).start < word.end { at } else { none }
}

// Gives the bytes that a seen word is written in.
internal fn Document.source(self, seen: Size) -> Span {
  require seen < @seen().words.size

  if @rendering is some(rendering) { return rendering.sources[seen] }
  Span { start: @written.words[seen].start, end: @written.words[seen].end }
}

internal fn Document.likely_names(self, converts_title_case: Bool) -> List<Passage> {
  rendering = @rendering else return names.likely(@written)
  view = rendering.page.view
  styled = if converts_title_case { title_case.headings(view, rendering.seen) } else { [] }
  @as_written(names.likely(rendering.seen, view.headings_by_row, styled))
}

internal fn Document.listed_names(self, listed: [Text]) -> List<Passage> {
  @as_written(names.listed(@seen(), listed))
}

internal fn Document.addresses(self) -> List<Passage> {
  rendering = @rendering else return names.addresses(@written.text)
  @as_written(names.addresses(rendering.page.view.unspaced()))
}

internal fn Document.quotations(self) -> List<Passage> {
  in_marks = @as_written(quotations.find(@seen().text))
  if @rendering is some(rendering) { in_marks + rendering.page.quotations } else { in_marks }
}

// Moves passages of the text that's seen to where they're written.
fn Document.as_written(self, take passages: List<Passage>) -> List<Passage> {
  rendering = @rendering else return passages
  passages.map(it => Passage { ..it, span: rendering.page.view.source(it.span) })
}

internal fn Document.page(self) -> read Page? { (try @rendering).page }

// The passages that a change would break the page in. Markup comes last, as the surer reason.
internal fn Document.structure(self) -> List<Passage> {
  rendering = @rendering else return []
  linked = rendering.page.headings.linked.map(span => Passage { span, reason: :linked_heading })
  linked + rendering.page.markup + rendering.words_with_markup()
}

// As it's written, "text\_color" seems to be two words, but to change one would change part of a
// word.
fn Rendering.words_with_markup(self) -> List<Passage> {
  var passages = List<Passage>()
  for at, span in @sources {
    if span.end - span.start != @seen.word(at).size {
      passages.push(Passage { span, reason: :markup })
    }
  }

  passages
}

// Each word is seen in its own place, and nothing is protected as markup or as a heading.
spec fn Document.is_seen_as_written(self) -> Bool {
  identical(@seen(), @written)
    and @structure().is_empty()
    and @page() is none
    and every at, word in @written.words {
      @position(at) == at and @source(at) == Span { start: word.start, end: word.end }
    }
}
