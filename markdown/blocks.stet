// Splits a Markdown page into the blocks that hold text. All that lies between them is markup.

import ../protection { Span }
import ./containers { Containers }
import ./lines { Fence, Line, Marker, blanks }
import ./links { Definition }
import ./tables
import ./tags { BlockEnd }

const byte_order_mark = "\u{feff}"
const line_ends = ascii_set("\r\n")

internal type Kind = paragraph | heading | header_cell | cell | html

internal data Block {
  kind: Kind,
  span: Span,
  is_quoted: Bool,
  // The marker of the list item that starts with this block.
  marker: Marker?,
}

internal data Outline {
  // The page, with an LF at the end of each line, and spaces for the marks that carry on a block
  // quotation. So each block's text is all in one piece, at the page's own offsets.
  bytes: List<u8>,
  blocks: List<Block> = [],
  definitions: List<Definition> = [],
}

// What the next line may go on with.
type Open = nothing | paragraph(Block) | fence(Fence) | rows | html(Block, BlockEnd)

type Reader { outline: Outline, containers: Containers = Containers.new(), open: Open = :nothing }

internal fn outline(page: [u8]) -> Outline {
  var reader = Reader { outline: Outline { bytes: copy page } }
  var start = body_start(page)
  while start < page.size {
    (end, next) = line_at(page, start)
    reader.read(Line.new(page, start, end))
    if end < next { reader.outline.bytes[next - 1] = '\n' }
    start = next
  }

  reader.close()
  take reader.outline
}

// Gives the end of a line, and the start of the next one.
fn line_at(page: [u8], start: Size) -> (Size, Size) {
  end = start + page[start..].find_in_or_end(line_ends)
  (
    end,
    if end == page.size {
      end
    } else if page[end..].starts_with("\r\n") {
      end + 2
    } else {
      end + 1
    },
  )
}

// The body comes after any front matter.
fn body_start(page: [u8]) -> Size {
  first = if page.starts_with(byte_order_mark) { byte_order_mark.size } else { 0 }
  var start = first
  while start < page.size {
    (end, next) = line_at(page, start)
    is_dashes = page[start..end].trim_end_chars(blanks) == "---".bytes
    if start == first and not is_dashes { break }
    if start > first and is_dashes { return next }
    start = next
  }

  first
}

fn Reader.read(edit self, take line: Line) {
  start = line.start
  var depth = @containers.enter(edit line)
  if @open is :fence(fence) and depth == @containers.depth() {
    if line.closes(fence) { @close() }
    return
  }

  @outline.bytes[start..line.at].fill(' ')
  if @open is :html(_, _) and depth == @containers.depth() {
    @read_html(line)
    return
  }

  while containers.start(edit line, @is_in_paragraph(depth)) is some(container) {
    @close()
    @containers.truncate(depth)
    @containers.push(container)
    depth += 1
  }

  if @is_in_paragraph(depth) and @read_underline(line) { return }
  @read_leaf(line, depth)
}

fn Reader.read_html(edit self, line: Line) {
  if edit @open is :html(block, end) {
    block.span.end = line.end()
    if end.is_in(line.rest()) { @close() }
  }
}

// A paragraph is open, and the line has the marks and indents of all that it's inside.
fn Reader.is_in_paragraph(self, depth: Size) -> Bool {
  @open is :paragraph(_) and depth == @containers.depth()
}

// Says whether the line makes the open paragraph a heading, or its last line a table's header.
fn Reader.read_underline(edit self, line: Line) -> Bool {
  :paragraph(paragraph) = @open else return false
  if line.is_indented() { return false }
  if not line.is_underline() { return @start_table(paragraph, line) }

  if @text_start(paragraph) == paragraph.span.end { return false }
  @add_paragraph(Block { ..paragraph, kind: :heading })
  @open = :nothing
  true
}

fn Reader.start_table(edit self, paragraph: Block, line: Line) -> Bool {
  columns = tables.count_columns(line.rest()) else return false
  Span { start, end } = paragraph.span
  header = Span { start: start + (@outline.bytes[start..end].find_last('\n') else -1) + 1, end }
  if tables.cells(@outline.bytes, header).size != columns { return false }
  if @text_start(paragraph) == end { return false }

  size = @outline.bytes[start..header.start].trim_end().size
  if size > 0 {
    @add_paragraph(Block { ..paragraph, span: Span { start, end: start + size } })
  }

  @add_row(header, :header_cell)
  @open = :rows
  true
}

fn Reader.add_row(edit self, row: Span, kind: Kind) {
  for span in tables.cells(@outline.bytes, row) {
    @outline.blocks.push(Block { kind, span, is_quoted: @containers.is_quoted(), marker: none })
  }
}

// Reads the rest of a line that's inside `depth` containers.
fn Reader.read_leaf(edit self, line: Line, depth: Size) {
  rest = Span { start: line.at, end: line.end() }
  leaf = leaf_of(line, follows_paragraph: @open is :paragraph(_))

  // A paragraph goes on even where the line leaves out its containers' marks.
  if leaf is :text and edit @open is :paragraph(paragraph) {
    paragraph.span.end = line.end()
    return
  }

  if leaf is :text and @open is :rows and depth == @containers.depth() {
    @add_row(rest, :cell)
    return
  }

  @close()
  @containers.truncate(depth)
  block = Block {
    kind: :paragraph,
    span: rest,
    is_quoted: @containers.is_quoted(),
    marker: if leaf is :blank { none } else { @containers.fill() },
  }

  match leaf {
    :blank | :markup => {}
    :heading(span) => @outline.blocks.push(Block { ..block, kind: :heading, span })
    :fence(fence) => @open = :fence(fence)
    :html(end) => {
      @open = :html(Block { ..block, kind: :html }, end)
      @read_html(line)
    }
    :text => @open = :paragraph(block)
  }
}

// What a line holds, or starts.
type Leaf = blank | markup | heading(Span) | fence(Fence) | html(BlockEnd) | text

fn leaf_of(line: Line, follows_paragraph: Bool) -> Leaf {
  if line.is_blank() { return :blank }
  if line.is_indented() {
    return if follows_paragraph { :text } else { :markup }
  }

  if line.heading() is some(text) { return :heading(text) }
  if line.fence() is some(fence) { return :fence(fence) }
  if tags.block_start(line.rest(), follows_paragraph) is some(end) { return :html(end) }
  if line.is_rule() { :markup } else { :text }
}

fn Reader.close(edit self) {
  match replace(edit @open, :nothing) {
    :nothing | :fence(_) | :rows => {}
    :paragraph(paragraph) => @add_paragraph(paragraph)
    :html(block, _) => @outline.blocks.push(block)
  }
}

fn Reader.add_paragraph(edit self, take paragraph: Block) {
  for definition in take @definitions(paragraph) {
    paragraph.span.start = definition.end
    @outline.definitions.push(definition)
  }

  // A task's box is part of its bullet.
  text = @outline.bytes[paragraph.span.start..paragraph.span.end]
  if paragraph.kind is :paragraph
      and paragraph.marker is not none
      and text is ['[', ' ' | 'x' | 'X', ']', ' ' | '\t' | '\r' | '\n', ..] {
    paragraph.span.start = paragraph.span.end - text[3..].trim_start().size
  }

  @outline.blocks.push(paragraph)
}

// Any definitions come at the start of a paragraph, and aren't part of its text.
fn Reader.definitions(self, paragraph: Block) -> List<Definition> {
  links.definitions(@outline.bytes[..paragraph.span.end], paragraph.span.start)
}

fn Reader.text_start(self, paragraph: Block) -> Size {
  @definitions(paragraph).last()?.end else paragraph.span.start
}
