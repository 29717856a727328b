// Knows the lines that start and end Markdown's blocks, by their shape.

import ../protection { Span }

internal const blanks = ascii_set(" \t")
const digits = ascii_set("0123456789")

// An indent of this many columns makes a line code.
const code_indent = 4
const tab_size = 4
const max_item_digits = 9

// A line, as far as it's been read.
internal type Line {
  // The page, up to the end of the line.
  bytes: [u8],
  internal readonly start: Size,
  // The offset and the column of the next byte that isn't blank.
  internal readonly at: Size,
  column: Int = 0,
  // The column that the indent is measured from.
  margin: Int = 0,
  // From here on the line has only blanks and one kind of mark. It's found once, and not for each
  // of a line's bullets.
  rule_start: Size,
}

internal fn Line.new(page: [u8], start: Size, end: Size) -> Line {
  text = page[start..end].trim_end_chars(blanks)
  other = text.find_last_where(byte => byte != text.last() and not blanks.has(byte))
  var line = Line { bytes: page[..end], start, at: start, rule_start: start + (other else -1) + 1 }
  line.skip_blanks()
  line
}

fn Line.skip_blanks(edit self) {
  while @bytes.get(@at) is some(byte) and blanks.has(byte) {
    @column += if byte == '\t' { tab_size - @column % tab_size } else { 1 }
    @at += 1
  }
}

fn Line.skip_mark(edit self, size: Size) {
  @at += size
  @column += size
  @margin = @column
  @skip_blanks()
}

internal fn Line.rest(self) -> [u8] { @bytes[@at..] }
internal fn Line.end(self) -> Size { @bytes.size }
internal fn Line.is_blank(self) -> Bool { @at == @bytes.size }
internal fn Line.is_indented(self) -> Bool { @column - @margin >= code_indent }

// Counts the bytes at the start that are `mark`.
internal fn run_size(bytes: [u8], mark: u8) -> Size {
  bytes.find_where(byte => byte != mark) else bytes.size
}

internal fn Line.skip_indent(edit self, columns: Int) -> Bool {
  if @column - @margin < columns { return false }
  @margin += columns
  true
}

internal fn Line.skip_quote_mark(edit self) -> Bool {
  if @is_indented() or not @rest().starts_with(">") { return false }
  @skip_mark(1)
  _ = @skip_indent(1)
  true
}

// A label is a number with a bracket. One with a period reads like a bullet.
internal type Marker = bullet | label

// Moves past the marker of a list's item, and gives the item's indent too.
internal fn Line.skip_marker(edit self, interrupts_paragraph: Bool) -> (Int, Marker)? {
  if @is_indented() or @is_rule() { return none }

  number_size = @rest().skip(0, digits)
  mark = try @rest().get(number_size)
  after = @rest()[number_size + 1..]
  is_mark = if number_size == 0 { mark is '-' | '+' | '*' } else { mark is '.' | ')' }
  if not is_mark or number_size > max_item_digits or not blanks.has(after.first() else ' ') {
    return none
  }

  if interrupts_paragraph {
    is_first = number_size == 0 or @rest()[..number_size].to_int() == 1
    if not is_first or after.skip(0, blanks) == after.size { return none }
  }

  outer_margin = @margin
  @skip_mark(number_size + 1)

  // One space belongs to the marker. So do any more, unless there are enough of them to start code.
  @margin += 1
  if not (@is_blank() or @is_indented()) { @margin = @column }
  (@margin - outer_margin, if mark == ')' { :label } else { :bullet })
}

// As in "---" and "* * *".
internal fn Line.is_rule(self) -> Bool {
  mark = @rest().first() else return false
  @at >= @rule_start and mark is '-' | '*' | '_' and @rest().count(byte => byte == mark) >= 3
}

// Under a paragraph, this makes it a heading.
internal fn Line.is_underline(self) -> Bool {
  marks = @rest().trim_end_chars(blanks)
  marks is ['=' | '-', ..] and run_size(marks, marks[0]) == marks.size
}

// Gives the text of a heading such as "## Title ##".
internal fn Line.heading(self) -> Span? {
  level = run_size(@rest(), '#')
  text = @rest()[level..].trim_end_chars(blanks)
  if not 1 <= level <= 6 or not blanks.has(text.first() else ' ') { return none }

  unclosed = text.trim_end_chars("#")
  size = if blanks.has(unclosed.last() else ' ') { unclosed.size } else { text.size }
  trimmed(@bytes, @at + level, @at + level + size)
}

internal fn trimmed(page: [u8], start: Size, end: Size) -> Span {
  first = page[..end].skip(start, blanks)
  Span { start: first, end: first + page[first..end].trim_end_chars(blanks).size }
}

internal data Fence { mark: u8, size: Size }

internal fn Line.fence(self) -> Fence? {
  mark = try @rest().first()
  if mark is not '`' | '~' { return none }

  size = run_size(@rest(), mark)
  if size < 3 or (mark == '`' and @rest()[size..].has('`')) { none } else { Fence { mark, size } }
}

internal fn Line.closes(self, fence: Fence) -> Bool {
  size = run_size(@rest(), fence.mark)
  not @is_indented() and size >= fence.size and size == @rest().trim_end_chars(blanks).size
}
