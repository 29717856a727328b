// Splits a Markdown page into the blocks that hold text. All that lies between them is markup.

import ../protection { Span }
import ./lines { Fence, Line, blanks }

const byte_order_mark = "\u{feff}"
const line_ends = ascii_set("\r\n")

internal type Kind = paragraph

internal data Block { kind: Kind, span: Span }

internal data Outline {
  // The page, with an LF at the end of each line. Offsets in it are the page's own.
  bytes: List<u8>,
  blocks: List<Block> = [],
}

// What the next line may go on with.
type Open = nothing | paragraph(Block) | fence(Fence)

type Reader { outline: Outline, open: Open = :nothing }

internal fn outline(page: [u8]) -> Outline {
  var reader = Reader { outline: Outline { bytes: copy page } }
  var start = body_start(page)
  while start < page.size {
    (end, next) = line_at(page, start)
    reader.read(Line.new(page, start, end))
    if end < next { reader.outline.bytes[next - 1] = '\n' }
    start = next
  }

  reader.close()
  take reader.outline
}

// Gives the end of a line, and the start of the next one.
fn line_at(page: [u8], start: Size) -> (Size, Size) {
  end = start + page[start..].find_in_or_end(line_ends)
  (
    end,
    if end == page.size {
      end
    } else if page[end..].starts_with("\r\n") {
      end + 2
    } else {
      end + 1
    },
  )
}

// The body comes after any front matter.
fn body_start(page: [u8]) -> Size {
  first = if page.starts_with(byte_order_mark) { byte_order_mark.size } else { 0 }
  var start = first
  while start < page.size {
    (end, next) = line_at(page, start)
    is_dashes = page[start..end].trim_end_chars(blanks) == "---".bytes
    if start == first and not is_dashes { break }
    if start > first and is_dashes { return next }
    start = next
  }

  first
}

fn Reader.read(edit self, line: Line) {
  if @open is :fence(fence) {
    if line.closes(fence) { @close() }
    return
  }

  @read_leaf(line)
}

fn Reader.read_leaf(edit self, line: Line) {
  leaf = leaf_of(line, follows_paragraph: @open is :paragraph(_))
  if leaf is :text and edit @open is :paragraph(paragraph) {
    paragraph.span.end = line.end()
    return
  }

  @close()
  block = Block { kind: :paragraph, span: Span { start: line.at, end: line.end() } }
  match leaf {
    :blank | :markup => {}
    :fence(fence) => @open = :fence(fence)
    :text => @open = :paragraph(block)
  }
}

// What a line holds, or starts.
type Leaf = blank | markup | fence(Fence) | text

fn leaf_of(line: Line, follows_paragraph: Bool) -> Leaf {
  if line.is_blank() { return :blank }
  if line.is_indented() {
    return if follows_paragraph { :text } else { :markup }
  }

  if line.fence() is some(fence) { return :fence(fence) }
  :text
}

fn Reader.close(edit self) {
  match replace(edit @open, :nothing) {
    :nothing | :fence(_) => {}
    :paragraph(paragraph) => @outline.blocks.push(paragraph)
  }
}
