// Splits prose into words, and says when two of them are the same word.

import unicode

const soft_hyphen = "\u{ad}"

// A word, by its byte offsets in the text. Lines are counted from 1.
internal data Word { start: Size, end: Size, line: Int } where start < end

internal fn Word.text(self, text: Str) -> Str {
  from text
  require text.is_boundary(@start), text.is_boundary(@end)

  text[@start..@end]
}

// A possessive 's belongs to no word, so that "neighbor's" is found under "neighbor".
internal fn split(text: Str) -> List<Word> {
  var words = List<Word>(), rest = text, line = 1
  while not rest.is_empty() {
    (gap, from_word) = unicode.split_prefix_where(rest, c => not is_word_char(c))
    line += gap.count("\n")
    size = word_size(from_word)
    if size == 0 { break }

    start = text.size - from_word.size
    words.push(Word { start, end: start + without_possessive(from_word[..size]).size, line })
    rest = from_word[size..]
  }

  words
}

// Returns the size in bytes of the word that the text starts with.
fn word_size(text: Str) -> Size {
  var end = 0
  for (at, c) in unicode.char_indices(text) {
    after = at + c.utf8_size()
    if is_word_char(c) {
      end = after
    } else if c is '\'' | '’' {
      // Anywhere but between two letters, it could be a quotation mark.
      if at > end or not is_word_char(first_char(text[after..])) { break }
    } else if not is_joiner(c) {
      break
    }
  }

  end
}

internal fn is_word_char(c: Char) -> Bool {
  if Int(c) < 128 { return c is 'a'..='z' | 'A'..='Z' | '0'..='9' }
  unicode.is_letter(c)
    or unicode.is_digit(c)
    or unicode.category(c) is :nonspacing_mark | :spacing_mark | :enclosing_mark
}

// These are part of a word only when they're inside it, as in "text_color". The last four are
// invisible: the soft hyphen and Unicode's joiners.
fn is_joiner(c: Char) -> Bool { c is '_' | '\u{ad}' | '\u{200c}' | '\u{200d}' | '\u{2060}' }

// Either end of the text counts as a space.
internal fn first_char(text: Str) -> Char {
  var rest = text
  rest.next_char() else ' '
}

internal fn last_char(text: Str) -> Char {
  var rest = text
  rest.next_back() else ' '
}

fn without_possessive(word: Str) -> Str {
  before_s = word.strip_suffix("s") else word.strip_suffix("S") else return word
  before_s.strip_suffix("'") else before_s.strip_suffix("’") else word
}

// Removes the differences that come from how a word was typed, apart from its capitals.
internal fn normalize(word: Str) -> Text {
  if word.is_ascii() { return word }
  unicode.nfc(word.replace(soft_hyphen, "").replace("’", "'"))
}

// Two words are the same word if their keys are equal.
internal fn key(word: Str) -> Text {
  if word.is_ascii() { word.lower_ascii() } else { unicode.fold_simple(normalize(word)) }
}
