// Writes out a Markdown page as the plain text that its reader sees, so that the rules for plain
// text can be applied to it.

import ../labels
import ../protection { Span }
import ../sentences { Hints }
import ../words
import ./blocks { Block }
import ./roles { Roles }

// This is seen in the place of code. It isn't an initial, a title, a numeral or part of any name.
const stand_in = "qqq"

// This space, which prose has no use for, goes between words that only markup separates.
const seam = "\u{b}"

pub type View {
  pub readonly text: Text = "",
  // The parts of the text that are headings. A table's header row is one heading when names are
  // guessed, but each of its cells is judged for Title Case by itself.
  pub readonly headings_by_row: List<Span> = [],
  pub readonly headings_by_cell: List<Span> = [],
  pub readonly hints: Hints = Hints {},
  open_footnote: OpenFootnote? = none,
  stand_ins: List<Span> = [],
  pieces: List<Piece> = [],
  // The offset in the page where each paragraph of the text ends.
  paragraph_ends: List<Size> = [],
  is_line_blank: Bool = true,
  follows_markup: Bool = false,
  follows_stand_in: Bool = false,
}

// A part of the view's text, which ends at `seen_end`, and the bytes of the page that it shows.
type Piece { seen_end: Size, source: Span }

// Where it starts in the view's text. If it's not in brackets, it's a `sup` element.
data OpenFootnote { start: Size, is_in_brackets: Bool }

internal fn View.new(roles: Roles, blocks: [Block]) -> View {
  var view = View {}
  for at, block in blocks {
    if at > 0 {
      gap = break_between(blocks[at - 1], block, roles.bytes)
      if gap == "\n\n" { view.end_paragraph(blocks[at - 1].span.end) } else { view.insert(gap) }
    }

    if block.kind is :paragraph and block.marker is some(marker) {
      view.insert(if marker is :label { "1) " } else { "- " })
    }

    start = view.text.size
    view.add_block(roles, block.span)
    if block.kind is not :heading | :header_cell { continue }

    continues_row = block.kind is :header_cell
      and at > 0
      and lines_between(blocks[at - 1], block, roles.bytes) == 0
    view.add_heading(Span { start, end: view.text.size }, continues_row)
  }

  view.paragraph_ends.push(roles.bytes.size)
  view
}

fn View.add_heading(edit self, heading: Span, continues_row: Bool) {
  @headings_by_cell.push(heading)
  if continues_row {
    @headings_by_row[@headings_by_row.size - 1].end = heading.end
  } else {
    @headings_by_row.push(heading)
  }
}

// As in plain text, a list's item starts a sentence, but it takes a blank line to start a
// paragraph.
fn break_between(last: Block, next: Block, page: [u8]) -> Str {
  is_same_paragraph = last.kind is :paragraph
    and next.kind is :paragraph
    and next.marker is not none
    and last.is_quoted == next.is_quoted
    and lines_between(last, next, page) == 1

  // The colon makes the label count, as the reader sees that it does.
  if not is_same_paragraph { "\n\n" } else if next.marker == :label { " :\n" } else { "\n" }
}

fn lines_between(last: Block, next: Block, page: [u8]) -> Int {
  page[last.span.end..next.span.start].count(byte => byte == '\n')
}

fn View.add_block(edit self, roles: Roles, span: Span) {
  var start = span.start
  while start < span.end {
    end = roles.run_end(start, span.end)
    source = Span { start, end }
    if roles.is_code[start] { @add_code(source) } else { @add_run(roles, source) }
    start = end
  }
}

fn View.add_run(edit self, roles: Roles, source: Span) {
  match roles.of[source.start] {
    :prose | :label | :entity => @add_text(roles.text(source.start, source.end), source)
    :unseen | :image_start => @follows_markup = true
    :sup_start => @start_footnote(is_in_brackets: false)
    :footnote_start => @start_footnote(is_in_brackets: true)
    // To CommonMark, the "!" of "No![^1]" is an image's mark. To the reader, it ends the sentence.
    :exclaimed_footnote_start => {
      @add_text("!", source)
      @start_footnote(is_in_brackets: true)
    }
    :footnote_end | :exclaimed_footnote_end => @end_footnote()
    // A `sup` that holds an image, as in "<sup>![1](one.png)</sup>", is judged at the image's end.
    :image_end => @end_footnote()
    :escape => {}
    :space => @insert(" ")
    :sentence_break => {
      @hints.breaks.push(@text.size)
      @insert(" ")
    }
    :paragraph_break => @end_paragraph(source.start)
    :word => {
      @follows_markup = true
      @add_text(stand_in, source)
      @stand_ins.push(Span { start: @text.size - stand_in.size, end: @text.size })
      (@follows_markup, @follows_stand_in) = (true, true)
    }
  }
}

fn View.start_footnote(edit self, is_in_brackets: Bool) {
  @follows_markup = true
  @open_footnote = OpenFootnote { start: @text.size, is_in_brackets }
}

fn View.end_footnote(edit self) {
  @follows_markup = true
  OpenFootnote { start, is_in_brackets } = @open_footnote.take() else return
  if is_in_brackets or labels.is_number(@text[start..].replace(seam, "")) {
    @hints.footnotes.push(Span { start, end: @text.size })
  }
}

// The words in code are where its stand-in is, and have the clues that are near that.
fn View.add_code(edit self, source: Span) {
  if @follows_stand_in { @pieces[@pieces.size - 1].source.end = source.end }
}

fn View.add_text(edit self, text: Str, source: Span) {
  if @follows_markup and could_join(words.last_char(@text)) and could_join(words.first_char(text)) {
    // A seam mustn't pass for the space after a footnote.
    if edit @hints.footnotes.last() is some(last) and last.end == @text.size {
      last.end += seam.size
    }

    @insert(seam)
  }

  @add(text, source)
}

fn could_join(c: Char) -> Bool { words.is_word_char(c) or words.is_joiner(c) }

fn View.add(edit self, text: Str, source: Span) {
  // A line that has only markup mustn't pass for a blank one.
  ends_blank_line = @is_line_blank and words.is_all_spaces(text.cut('\n').0)
  if ends_blank_line { @text.add(text.replace_first("\n", " ")) } else { @text.add(text) }
  @is_line_blank = if text.cut_last('\n').1 is some(line) {
    words.is_all_spaces(line)
  } else {
    ends_blank_line
  }

  @pieces.push(Piece { seen_end: @text.size, source })
  (@follows_markup, @follows_stand_in) = (false, false)
}

// Adds text that the page doesn't have.
fn View.insert(edit self, text: Str) {
  end = @pieces.last()?.source.end else 0
  @add(text, Span { start: end, end })
}

fn View.end_paragraph(edit self, source_end: Size) {
  @paragraph_ends.push(source_end)
  @insert("\n\n")
}

// Gives the end of the paragraph that a byte of the page is in.
internal fn View.paragraph_end(self, at: Size) -> Size {
  @paragraph_ends[@paragraph_ends.partition_point(end => end <= at)]
}

// The text with a space only where the reader sees one, so that markup doesn't split an address.
pub fn View.unspaced(self) -> Text { @text.replace(seam, "-") }

pub fn View.has_code(self, seen: Span) -> Bool { seen.overlaps_any(@stand_ins) }

// Gives the bytes of the page that a part of the text shows, with any markup among them.
pub fn View.source(self, seen: Span) -> Span {
  require seen.start < seen.end <= @text.size

  Span { start: @source_of_byte(seen.start).start, end: @source_of_byte(seen.end - 1).end }
}

fn View.source_of_byte(self, seen: Size) -> Span {
  at = @pieces.partition_point(piece => piece.seen_end <= seen)
  seen_start = if at == 0 { 0 } else { @pieces[at - 1].seen_end }
  Piece { seen_end, source } = @pieces[at]
  if seen_end - seen_start != source.end - source.start { return source }

  start = source.start + seen - seen_start
  Span { start, end: start + 1 }
}
