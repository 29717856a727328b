// Matches a link to a heading. Sites make their anchors in different ways, so each of the two has
// several keys, and they match if they share one.

import unicode
import ../emoji
import ../words

// An anchor as some site might write it. A loose key has no underscores and none of an emoji's
// marks, and is only ever equal to another loose key.
internal data AnchorKey { text: Text, is_loose: Bool = false }

type Side = link | heading

// A fragment is what follows a target's "#". An id has the keys of a link to it.
internal fn keys_of_fragment(fragment: [u8]) -> List<AnchorKey> {
  var keys = List<AnchorKey>()
  add_keys(edit keys, fragment.utf8_lossy(), :link)
  keys
}

// Takes the heading's text without and with its images' descriptions. Sites differ on those, on the
// space that an image or a tag leaves at either end, and on a no-break space.
internal fn keys_of_heading(visible: Str, described: Str) -> List<AnchorKey> {
  var texts: List<Str> = [visible], keys = List<AnchorKey>()
  texts.push_unique(visible.trim())
  texts.push_unique(described.trim())
  for text in texts { add_keys(edit keys, text, :heading) }
  if visible.contains("\u{a0}") { add_keys(edit keys, visible.replace("\u{a0}", ""), :heading) }
  keys
}

// No key has an emoji of one character, such as 🎨. But parts of a longer one, such as 1️⃣, pass
// for digits, letters or accents, and sites differ on which they keep. So a text has up to three
// keys, which are made in the same way on both sides.
fn add_keys(edit keys: List<AnchorKey>, text: Str, side: Side) {
  anchor = side.anchor_of(text)
  simpler = emoji.with_stand_ins(text)
  has_long_emoji = simpler is not none

  // Without any of those parts.
  if simpler is some(it) { keys.push(AnchorKey { text: side.anchor_of(it) }) }

  // Without their marks, or the underscores that may be emphasis beside them. Every link has this
  // key, since it may show no sign of its heading's emoji.
  if has_long_emoji or side is :link { keys.push(loose_key(anchor)) }

  // With all of them.
  keys.push(AnchorKey { text: anchor })
}

fn loose_key(anchor: Str) -> AnchorKey {
  if anchor.is_ascii() and not anchor.has('_') { return AnchorKey { text: anchor, is_loose: true } }

  var text = ""
  for c in anchor.chars {
    if c != '_' and not emoji.is_mark(c) { text.push_char(c) }
  }

  AnchorKey { text, is_loose: true }
}

fn Side.anchor_of(self, text: Str) -> Text {
  match self {
    :link => anchor_of_fragment(text)
    :heading => anchor_of_heading(text)
  }
}

// It's an anchor already, apart from the capitals and the symbols that only some sites keep.
fn anchor_of_fragment(fragment: Str) -> Text {
  if fragment.is_ascii() { return fragment.lower_ascii() }

  var anchor = ""
  for c in small_letters(fragment).chars {
    if Int(c) < 128 or words.is_word_char(c) { anchor.push_char(c) }
  }

  anchor
}

fn anchor_of_heading(text: Str) -> Text {
  line: Text = if text.has('\n') { text.lines().map(it => it.trim()).join(" ") } else { text }
  var anchor = ""
  for c in small_letters(line).chars {
    if c.is_space() { anchor.push('-') }
    if c is '-' | '_' or words.is_word_char(c) { anchor.push_char(c) }
  }

  anchor
}

fn small_letters(text: Str) -> Text {
  if text.is_ascii() { text.lower_ascii() } else { unicode.nfc(unicode.lower(text)) }
}

// Drops the number that tells a repeated heading from the first, as in "color-1", if there is one.
internal fn AnchorKey.without_repeat(self) -> AnchorKey? {
  (anchor, rest) = @text.cut_last('-')
  number = try rest
  is_repeat = not number.is_empty() and number.bytes.all(it => it.is_digit())
  if is_repeat { AnchorKey { text: anchor, is_loose: @is_loose } } else { none }
}
