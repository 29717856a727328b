// Records what each byte of a Markdown page is to its reader. A byte is markup until it's shown to
// be prose.

import unicode
import ../protection { Span }
import ../quote_marks
import ../words
import ./escapes

internal type Role =
  | prose
  | label   // It's seen like prose, but a link depends on its spelling.
  | unseen  // It takes up no room, but separates words.
  | escape  // It's part of how one character is written, so it doesn't even do that.
  | entity  // It starts a reference to a character.
  | word    // It starts something that counts as one word, such as code.
  | space
  | sentence_break
  | paragraph_break
  | image_start  // These two are unseen, and lie around an image's description.
  | image_end
  | footnote_start  // So are these three, which lie around a footnote or a `sup` element.
  | sup_start
  | footnote_end
  | exclaimed_footnote_start  // These lie around the "![^1]" of "No![^1]", where that's an image.
  | exclaimed_footnote_end

internal data Roles { bytes: [u8], of: List<Role>, is_code: List<Bool> }

internal fn Roles.new(bytes: [u8]) -> Roles {
  Roles { bytes, of: List.filled(bytes.size, Role.unseen), is_code: List.filled(bytes.size, false) }
}

internal fn Roles.set(edit self, start: Size, end: Size, role: Role) { @of[start..end].fill(role) }

// Marks a piece of markup. Its first byte's role says what's seen in its place.
internal fn Roles.hide(edit self, start: Size, end: Size, seen_as: Role = :unseen) {
  @set(start, end, :unseen)
  @of[start] = seen_as
}

// As in all markup, a quotation mark in a label opens and closes nothing.
internal fn Roles.set_label(edit self, start: Size, end: Size) {
  label = @bytes[start..end].utf8() else panic("a label lies between brackets")
  for (at, c) in unicode.char_indices(label) {
    if @of[start + at] is not :prose { continue }
    next = at + c.utf8_size()
    is_in_word = words.is_word_char(words.last_char(label[..at]))
      and words.is_word_char(words.first_char(label[next..]))
    @set(
      start + at,
      start + next,
      if quote_marks.is_mark(c) and not is_in_word { :unseen } else { :label },
    )
  }
}

internal fn Roles.set_code(edit self, start: Size, end: Size) { @is_code[start..end].fill(true) }

// Marks code that counts as one word, and the marks on either side of it.
internal fn Roles.set_word(edit self, start: Size, end: Size, mark_size: Size) {
  @hide(start, start + mark_size, :word)
  @set_code(start + mark_size, end - mark_size)
  @hide(end - mark_size, end)
}

internal fn Roles.is_prose(self, at: Size) -> Bool { @of[at] is :prose and not @is_code[at] }

// Gives the end of the bytes that are read together with the one at `start`.
internal fn Roles.run_end(self, start: Size, limit: Size) -> Size {
  var end = start + 1
  while end < limit and @of[end] == @of[start] and @is_code[end] == @is_code[start] { end += 1 }
  end
}

// Gives the characters that such a run shows.
internal fn Roles.text(self, start: Size, end: Size) -> Text {
  match @of[start] {
    :prose | :label => @bytes[start..end].utf8() else panic("markup ends between characters")
    :entity => (escapes.entity(@bytes, start) else panic("it was read as one")).0.replace("\n", " ")
    :unseen | :escape | :word | :space | :sentence_break | :paragraph_break => ""
    :image_start | :image_end | :footnote_start | :sup_start | :footnote_end => ""
    :exclaimed_footnote_start | :exclaimed_footnote_end => ""
  }
}

// Gives each run of bytes that aren't prose.
internal fn Roles.markup(self) -> List<Span> {
  var spans = List<Span>(), start = 0
  for at in 0..=@of.size {
    if at < @of.size and not @is_prose(at) { continue }
    if start < at { spans.push(Span { start, end: at }) }
    start = at + 1
  }

  spans
}
