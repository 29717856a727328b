// Carries a word's pattern of capitals over to another spelling of it.

import unicode
import ./words

fn is_capital(c: Char) -> Bool { unicode.lower_char(c) != c }

// This leaves out ß, which has no single capital and so appears in words such as "STRAßE".
fn is_small(c: Char) -> Bool { unicode.upper_char(c) != c }

fn is_all_capitals(word: Str) -> Bool {
  letters = word.char_list()
  letters.count(is_capital) > 1 and not letters.any(is_small)
}

// The word starts with a capital, and has a small letter after it.
internal fn is_capitalized(word: Str) -> Bool {
  var rest = word
  rest.next_char() is some(first) and is_capital(first) and rest.char_list().any(is_small)
}

// Writes `spelling`, which is in lower case, with the capitals of `original`.
internal fn recase(spelling: Str, original: Str) -> Text {
  if is_all_capitals(original) { return unicode.upper(spelling) }

  model = words.normalize(original).char_list()
  letters = spelling.char_list()

  // The ending that the two share is lined up from the right, and the rest from the left, so the
  // B of "ColorBlind" stays on its letter. A first letter always follows the first letter.
  shared = shared_ending_size(model, letters)
  model_ending = model.size - shared
  ending = letters.size - shared
  is_between_capitals =
    shared > 0 and is_capital(model[model_ending - 1]) and is_capital(model[model_ending])

  var recased = ""
  for at, letter in letters {
    needs_capital = if at >= ending {
      is_capital(model[model_ending + at - ending])
    } else if at < model_ending {
      is_capital(model[at])
    } else {
      is_between_capitals
    }

    recased.push_char(if needs_capital { unicode.title_char(letter) } else { letter })
  }

  recased
}

// Counts the letters that two words end with, whatever their case, short of either's first letter.
fn shared_ending_size(a: [Char], b: [Char]) -> Size {
  var size = 0
  while size + 1 < min(a.size, b.size) {
    if unicode.fold_char(a[a.size - 1 - size]) != unicode.fold_char(b[b.size - 1 - size]) { break }
    size += 1
  }

  size
}
