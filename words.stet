// Splits prose into words, and says when two of them are the same word.

import unicode
import ./emoji

const soft_hyphen = "\u{ad}"

// A word, by its byte offsets in the text. Lines are counted from 1.
internal data Word { start: Size, end: Size, line: Int } where start < end

internal fn Word.text(self, text: Str) -> Str {
  from text
  require text.is_boundary(@start), text.is_boundary(@end)

  text[@start..@end]
}

// A possessive 's belongs to no word, so that "neighbor's" is found under "neighbor". The edges
// are the offsets, in order, where a paragraph starts or ends though there may be no blank line.
internal fn split(text: Str, edges: [Size] = []) -> List<Word> {
  claim are_words_of(text, edges, result)
  claim every word in result { text.is_boundary(word.start) and text.is_boundary(word.end) }

  // The harm to avoid is taking part of a word, such as the "color" of "discolor", for a word.
  claim every word in result { stands_alone(text, word.start, word.end) } by {
    word_stands_alone(text, edges, word.start, word.end)
  }

  var words = List<Word>(), done = 0, line = 1
  loop {
    invariant done <= text.size and not is_in_run(text, edges, done)
    invariant every word in words {
      is_word(text, edges, word.start, word.end) and word.end <= done
    }

    invariant every at in 0..done {
      if is_letter_at(text, at) {
        any word in words { has_letter(text, word, at) }
      }
    }

    start = next_letter(text, done)
    if start == text.size { return words }

    line += text[(words.last()?.start else 0)..start].count("\n")
    done = run_end(text, edges, start)
    words.push(Word { start, end: without_possessive(text, start, done), line })
  }
}

// Returns the text's size if there's none.
fn next_letter(text: Str, start: Size) -> Size {
  proved require start <= text.size
  claim start <= result <= text.size and (result == text.size or is_letter_at(text, result))
  claim every at in start..result { not is_letter_at(text, at) }

  var at = start
  while at < text.size {
    (c, size) = char_at(text, at)
    if is_letter(c, text, at) { break }
    at += size
  }

  at
}

// Returns the end of the letters that are tied to the one at `start`.
fn run_end(text: Str, edges: [Size], start: Size) -> Size {
  proved require is_letter_at(text, start)
  claim start < result <= text.size
    and text.is_boundary(result)
    and not is_in_run(text, edges, result)
  claim every at in start + 1..result { is_in_run(text, edges, at) }

  var last = start
  loop {
    end = last + char_at(text, last).1
    next = tied_letter(text, edges, last, end) else return end
    last = next
  }
}

// Finds the letter that goes on from the one in `last..end`, if one does.
fn tied_letter(text: Str, edges: [Size], last: Size, end: Size) -> Size? {
  proved require is_letter_at(text, last), end == after(text, last)
  claim if result is some(next) { last < next and are_tied(text, edges, last, next) }
  claim if result is none {
    every next in end..text.size { not are_tied(text, edges, last, next) }
  }

  if text.bytes[end..].starts_with(soft_hyphen) {
    next = next_letter(text, end)
    if next < text.size
        and is_hyphenation(text.bytes[end..next])
        and not has_edge(edges, end, next) {
      return next
    }
  }

  var at = end
  while at < text.size {
    invariant end <= at <= text.size
    invariant every i in end..at { not is_letter_at(text, i) and is_joiner_at(text, i) }

    (c, size) = char_at(text, at)
    if is_letter(c, text, at) { return at }
    if c is '\'' | '’' {
      // Anywhere but between two letters, it could be a quotation mark.
      is_inner = at == end
        and at + size < text.size
        and is_letter(char_at(text, at + size).0, text, at + size)
      return if is_inner { at + size } else { none }
    }

    if not is_joiner(c) { break }
    at += size
  }

  none
}

// Returns the character and its size in bytes.
fn char_at(text: Str, at: Size) -> (Char, Size) {
  claim text.is_boundary(at + result.1) by {
    utf8_chars_cut(text, at)
    utf8_rest(text[at..])
  }

  text.decode_char(at) else panic("words are scanned a whole character at a time")
}

// Says whether `c`, which is at `at` in the text, belongs to a word there.
inline fn is_letter(c: Char, text: Str, at: Size) -> Bool {
  is_word_char(c) and not (emoji.may_be_part(c) and emoji.has_part_at(text, at))
}

internal inline fn is_word_char(c: Char) -> Bool {
  if Int(c) < 128 { return c is 'a'..='z' | 'A'..='Z' | '0'..='9' }
  unicode.is_letter(c)
    or unicode.is_digit(c)
    or unicode.category(c) is :nonspacing_mark | :spacing_mark | :enclosing_mark
}

// These are part of a word only when they're inside it, as in "text_color". The last five are
// invisible: the soft hyphen, Unicode's joiners and an emoji's selector.
internal fn is_joiner(c: Char) -> Bool {
  c is '_' | '\u{ad}' | '\u{200c}' | '\u{200d}' | '\u{2060}' | '\u{fe0f}'
}

// Unicode's hyphens count, but its dashes and the soft hyphen don't.
internal fn is_hyphen(c: Char) -> Bool { c is '-' | '\u{2010}' | '\u{2011}' }

// The gap is a soft hyphen and the end of its line, so the word goes on in the next.
fn is_hyphenation(gap: [u8]) -> Bool {
  gap.starts_with(soft_hyphen)
    and gap[soft_hyphen.size..].utf8() is some(rest)
    and rest.count("\n") == 1
    and is_all_spaces(rest)
}

// One of the edges lies in `start..=end`.
internal fn has_edge(edges: [Size], start: Int, end: Int) -> Bool {
  edges.get(edges.partition_point(edge => edge < start)) is some(next) and next <= end
}

// Either end of the text counts as a space, and part of an emoji as a whole one.
internal fn first_char(text: Str) -> Char {
  var rest = text
  c = rest.next_char() else return ' '
  if emoji.has_part_at(text, 0) { emoji.stand_in } else { c }
}

internal fn last_char(text: Str) -> Char {
  var rest = text
  c = rest.next_back() else return ' '
  if emoji.has_part_at(text, rest.size) { emoji.stand_in } else { c }
}

internal fn first_letters(text: Str) -> Str {
  from text

  for (at, c) in unicode.char_indices(text) {
    if not is_letter(c, text, at) { return text[..at] }
  }

  text
}

internal fn last_letters(text: Str) -> Str {
  from text

  var rest = text
  while rest.next_back() is some(c) {
    if not is_letter(c, text, rest.size) { return text[rest.size + c.utf8_size()..] }
  }

  text
}

// Unlike `trim_start`, this knows all of Unicode's spaces.
internal fn after_spaces(text: Str) -> Str {
  from text

  unicode.split_prefix_where(text, c => c.is_space()).1
}

// This is the test for a blank line, which any of Unicode's spaces may fill.
internal fn is_all_spaces(text: Str) -> Bool { after_spaces(text).is_empty() }

// The letter may have accents.
internal fn is_one_letter(word: Str) -> Bool {
  unicode.is_letter(first_char(word)) and unicode.first_graphemes(word, 1).size == word.size
}

// Returns where the run's possessive starts, or else its end.
fn without_possessive(text: Str, start: Size, end: Size) -> Size {
  proved require start < end <= text.size
  claim start < result <= end
  claim if result == end {
    every at in start + 1..end { not is_possessive(text, at, end) }
  } else {
    is_possessive(text, result, end)
  }

  if text[end - 1] is not 's' | 'S' { return end }
  stem = text.bytes[start + 1..max(end - 1, start + 1)]
  if stem.ends_with("'") { end - 2 } else if stem.ends_with("’") { end - 4 } else { end }
}

// Removes the differences that come from how a word was typed, apart from its capitals.
internal fn normalize(word: Str) -> Text {
  if word.is_ascii() { return word }
  unicode.nfc(without_soft_hyphens(word).replace("’", "'"))
}

// Where a word was broken at one, the line break goes too.
fn without_soft_hyphens(word: Str) -> Text {
  var whole = ""
  for piece in word.split_text(soft_hyphen) {
    (spaces, rest) = unicode.split_prefix_where(piece, c => c.is_space())
    whole.add(if spaces.has('\n') and is_word_char(first_char(rest)) { rest } else { piece })
  }

  whole
}

// Two words are the same word if their keys are equal.
internal fn key(word: Str) -> Text {
  if word.is_ascii() { return word.lower_ascii() }

  // İ has no one letter to fold to, and a lexicon keeps it in lower case, as an i with a dot.
  unicode.fold_simple(normalize(word).replace("İ", "i\u{307}"))
}

// The list has each of the text's words, in order, and nothing else.
internal spec fn are_words_of(text: Str, edges: [Size], words: [Word]) -> Bool {
  (every word in words { is_word(text, edges, word.start, word.end) })
    and (every i in 0..words.size {
      every j in i + 1..words.size { words[i].end <= words[j].start }
    })
    and every at in 0..text.size {
      if is_letter_at(text, at) {
        any word in words { has_letter(text, word, at) }
      }
    }
}

// The letter at `at` is in the word, or in its possessive.
spec fn has_letter(text: Str, word: Word, at: Int) -> Bool {
  word.start <= at
    and (at < word.end or any end in at + 1..=word.end + 4 { is_possessive(text, word.end, end) })
}

// The bytes are a whole run of letters, less any possessive.
internal spec fn is_word(text: Str, edges: [Size], start: Int, end: Int) -> Bool {
  (is_run(text, edges, start, end)
      and every at in start + 1..end { not is_possessive(text, at, end) })
    or (start < end and any run_end in end..=end + 4 {
      is_run(text, edges, start, run_end) and is_possessive(text, end, run_end)
    })
}

spec fn is_possessive(text: Str, start: Int, end: Int) -> Bool {
  0 <= start < end <= text.size
    and text[end - 1] is 's' | 'S'
    and (text.bytes[start..end - 1] == "'".bytes or text.bytes[start..end - 1] == "’".bytes)
}

spec fn is_run(text: Str, edges: [Size], start: Int, end: Int) -> Bool {
  is_letter_at(text, start)
    and start < end <= text.size
    and not is_in_run(text, edges, start)
    and not is_in_run(text, edges, end)
    and every at in start + 1..end { is_in_run(text, edges, at) }
}

// A cut here would split a letter, or part two letters that are tied.
spec fn is_in_run(text: Str, edges: [Size], at: Int) -> Bool {
  any a in 0..at {
    any b in a..text.size { are_tied(text, edges, a, b) and at < after(text, b) }
  }
}

// The letters are the same one, or neighbors with only joiners, one apostrophe or a hyphenation
// between them. A hyphenation doesn't reach across an edge.
spec fn are_tied(text: Str, edges: [Size], a: Int, b: Int) -> Bool {
  gap = after(text, a)
  is_letter_at(text, a)
    and is_letter_at(text, b)
    and (every at in gap..b { not is_letter_at(text, at) })
    and ((every at in gap..b { is_joiner_at(text, at) })
      or (char_of(text, gap) is some('\'' | '’') and b == after(text, gap))
      or (gap <= b and is_hyphenation(text.bytes[gap..b]) and not has_edge(edges, gap, b)))
}

// Digits and accents count as letters, unless they're part of an emoji.
spec fn is_letter_at(text: Str, at: Int) -> Bool {
  char_of(text, at) is some(c) and is_word_char(c) and not emoji.has_part_at(text, at)
}

// This is also true of a byte in the middle of a character.
spec fn is_joiner_at(text: Str, at: Int) -> Bool {
  if char_of(text, at) is some(c) { is_joiner(c) }
}

spec fn char_of(text: Str, at: Int) -> Char? {
  if 0 <= at < text.size { text.decode_char(at)?.0 } else { none }
}

spec fn after(text: Str, at: Int) -> Int {
  if 0 <= at < text.size { at + utf8_width(text[at]) } else { at }
}

// No ASCII letter or digit touches the bytes on either side, other than a digit that starts an
// emoji.
internal spec fn stands_alone(text: Str, start: Int, end: Int) -> Bool {
  every at in [start - 1, end] {
    if 0 <= at < text.size {
      text[at] is not 'a'..='z' | 'A'..='Z'
        and if text[at] is '0'..='9' {
          text.bytes[at + 1..].starts_with("\u{fe0f}")
            or text.bytes[at + 1..].starts_with("\u{20e3}\u{fe0f}")
        }
    }
  }
}

internal proof fn word_stands_alone(text: Str, edges: [Size], start: Size, end: Size) {
  require is_word(text, edges, start, end)
  claim stands_alone(text, start, end)
}
