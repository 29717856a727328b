// Pairs the stars and underscores that mark emphasis. Those that are left over are prose.

import unicode
import ../emoji
import ./lines
import ./roles { Roles }

// A run of one mark. `start..end` is the part that hasn't been paired, and `size` is the whole.
internal data Run { mark: u8, start: Size, end: Size, size: Size, can_open: Bool, can_close: Bool }

// The text lies from `text_start` to the end of the bytes. A star that starts an emoji is in no
// run.
internal fn run_at(bytes: [u8], text_start: Size, start: Size) -> Run? {
  mark = bytes[start]
  var end = start + lines.run_size(bytes[start..], mark)
  if emoji.has_part_at(bytes, end - 1) { end -= 1 }
  if end == start { return none }

  before = bytes[text_start..start]
  left = tightness(before, before.find_last_where(byte => byte is not 0x80..=0xbf) else 0)
  right = tightness(bytes, end)
  is_in_word = mark == '_' and left == 2 and right == 2
  Run {
    mark,
    start,
    end,
    size: end - start,
    can_open: right > 0 and right >= left and not is_in_word,
    can_close: left > 0 and left >= right and not is_in_word,
  }
}

// A mark faces the neighbor that it sits tighter against.
fn tightness(bytes: [u8], at: Size) -> Int {
  if at == bytes.size { return 0 }
  if emoji.has_part_at(bytes, at) { return 1 }
  (c, _) = bytes.decode_char(at) else panic("a character starts here")
  if c.is_space() { 0 } else if unicode.is_punctuation_or_symbol(c) { 1 } else { 2 }
}

internal fn hide_pairs(take runs: List<Run>, edit roles: Roles) {
  // For each kind of closer, the offset before which it's known to have no opener.
  var openers = List<Run>(), floors = [0; 12]
  for edit run in runs {
    while run.can_close and run.start < run.end {
      at = find_opener(openers, run, floors[run.kind()]) else {
        floors[run.kind()] = run.start
        break
      }

      opener = openers[at]
      size = min(opener.end - opener.start, run.end - run.start)
      roles.hide(opener.end - size, opener.end)
      roles.hide(run.start, run.start + size)
      run.start += size
      openers.truncate(at)
      if opener.start < opener.end - size { openers.push(Run { ..opener, end: opener.end - size }) }
    }

    if run.can_open and run.start < run.end { openers.push(run) }
  }
}

// Closers of one kind pair with the same openers.
fn Run.kind(self) -> Size {
  @size % 3 + (if @can_open { 3 } else { 0 }) + (if @mark == '_' { 6 } else { 0 })
}

fn find_opener(openers: [Run], closer: Run, floor: Int) -> Size? {
  for at, opener in reverse openers {
    if opener.start < floor { break }
    if can_pair(opener, closer) { return at }
  }

  none
}

// CommonMark's rule of three keeps the first two runs of "*a**b**c*" apart.
fn can_pair(opener: Run, closer: Run) -> Bool {
  is_ambiguous = opener.can_close or closer.can_open
  opener.mark == closer.mark
    and not (is_ambiguous and (opener.size + closer.size) % 3 == 0 and closer.size % 3 != 0)
}
