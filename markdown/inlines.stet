// Finds the markup inside a page's blocks. Each block is read once, from the left.

import ../protection { Span }
import ./backticks { Backticks }
import ./blocks { Outline }
import ./escapes
import ./lines
import ./roles { Roles }

const marks = ascii_set("\\&`")

type Scanner { roles: Roles, block: BlockState }

// What's known of the text that's being read.
type BlockState {
  // The page, up to the end of that text.
  bytes: [u8],
  backticks: Backticks = Backticks {},
}

internal fn scan(outline: Outline) -> Roles {
  var scanner = Scanner {
    roles: Roles.new(outline.bytes),
    block: BlockState { bytes: outline.bytes },
  }

  for block in outline.blocks {
    scanner.roles.set(block.span.start, block.span.end, :prose)
    scanner.read_text(block.span)
  }

  take scanner.roles
}

fn Scanner.read_text(edit self, span: Span) {
  bytes = @roles.bytes[..span.end]
  @block = BlockState { bytes }
  var at = span.start
  while bytes[at..].find_in(marks) is some(offset) {
    // Each of these returns where to go on from.
    start = at + offset
    at = match bytes[start] {
      '\\' => @read_backslash(start)
      '&' => @read_entity(start)
      else => @read_code(start)
    }
  }
}

// At the end of a line, a backslash is a line break.
fn Scanner.read_backslash(edit self, start: Size) -> Size {
  ends_line = @block.bytes.get(start + 1) is some('\r' | '\n')
  if not (ends_line or escapes.is_escape(@block.bytes, start)) { return start + 1 }
  @roles.of[start] = :escape
  start + 2
}

fn Scanner.read_entity(edit self, start: Size) -> Size {
  (_, end) = escapes.entity(@block.bytes, start) else return start + 1
  @roles.set(start, end, :escape)
  @roles.of[start] = :entity
  end
}

fn Scanner.read_code(edit self, start: Size) -> Size {
  size = lines.run_size(@block.bytes[start..], '`')
  closer = @block.backticks.find(@block.bytes, start + size, size) else return start + size
  @roles.hide(start, start + size, :word)
  @roles.set_code(start + size, closer)
  @roles.hide(closer, closer + size)
  closer + size
}
