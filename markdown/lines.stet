// Knows the lines that start and end Markdown's blocks, by their shape.

internal const blanks = ascii_set(" \t")

// An indent of this many columns makes a line code.
const code_indent = 4
const tab_size = 4

// A line, as far as it's been read.
internal type Line {
  // The page, up to the end of the line.
  bytes: [u8],
  // The offset and the column of the next byte that isn't blank.
  internal readonly at: Size,
  column: Int = 0,
  // The column that the indent is measured from.
  margin: Int = 0,
}

internal fn Line.new(page: [u8], start: Size, end: Size) -> Line {
  var line = Line { bytes: page[..end], at: start }
  line.skip_blanks()
  line
}

fn Line.skip_blanks(edit self) {
  while @bytes.get(@at) is some(byte) and blanks.has(byte) {
    @column += if byte == '\t' { tab_size - @column % tab_size } else { 1 }
    @at += 1
  }
}

internal fn Line.rest(self) -> [u8] { @bytes[@at..] }
internal fn Line.end(self) -> Size { @bytes.size }
internal fn Line.is_blank(self) -> Bool { @at == @bytes.size }
internal fn Line.is_indented(self) -> Bool { @column - @margin >= code_indent }

// Counts the bytes at the start that are `mark`.
internal fn run_size(bytes: [u8], mark: u8) -> Size {
  bytes.find_where(byte => byte != mark) else bytes.size
}

internal data Fence { mark: u8, size: Size }

internal fn Line.fence(self) -> Fence? {
  mark = try @rest().first()
  if mark is not '`' | '~' { return none }

  size = run_size(@rest(), mark)
  if size < 3 or (mark == '`' and @rest()[size..].has('`')) { none } else { Fence { mark, size } }
}

internal fn Line.closes(self, fence: Fence) -> Bool {
  size = run_size(@rest(), fence.mark)
  not @is_indented() and size >= fence.size and size == @rest().trim_end_chars(blanks).size
}
