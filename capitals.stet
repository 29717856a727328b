// Carries a word's pattern of capitals over to another spelling of it.

import unicode
import ./words

fn is_capital(c: Char) -> Bool { unicode.lower_char(c) != c }

// This leaves out ß, which has no single capital and so appears in words such as "STRAßE".
fn is_small(c: Char) -> Bool { unicode.upper_char(c) != c }

fn is_all_capitals(letters: [Char]) -> Bool {
  letters.count(is_capital) > 1 and not letters.any(is_small)
}

// There are several words, and each has a capital at its start and nowhere else, as in "Per Cent".
fn is_title_case(letters: [Char]) -> Bool {
  (any at in 1..letters.size { starts_word(letters, at) })
    and every at, letter in letters { is_capital(letter) == starts_word(letters, at) }
}

fn starts_word(letters: [Char], at: Size) -> Bool {
  at == 0 or (is_separator(letters[at - 1]) and not is_separator(letters[at]))
}

fn is_separator(c: Char) -> Bool { c.is_space() or c is '-' | '\u{2010}' | '\u{2011}' }

// The word starts with a capital, and has a small letter after it.
internal fn is_capitalized(word: Str) -> Bool {
  var rest = word
  rest.next_char() is some(first) and is_capital(first) and rest.char_list().any(is_small)
}

// Writes `spelling`, which is in lower case, with the capitals of `original`.
internal fn recase(spelling: Str, original: Str) -> Text {
  model = words.normalize(original).char_list()
  if is_all_capitals(model) { return unicode.upper(spelling) }

  letters = spelling.char_list()
  is_title = is_title_case(model)
  shared = Shared.new(model, letters)
  var recased = ""
  for at, letter in letters {
    needs_capital = if is_title {
      starts_word(letters, at)
    } else {
      follows_capital(model, letters, shared, at)
    }

    recased.push_char(if needs_capital { unicode.title_char(letter) } else { letter })
  }

  recased
}

// How many letters two words have in common at each end, whatever their case. The first letters
// always count as common, and no letter counts for both ends.
data Shared { beginning: Size, ending: Size }

fn Shared.new(a: [Char], b: [Char]) -> Shared {
  size = min(a.size, b.size)
  var beginning = 1, ending = 0
  while 1 + ending < size and is_same_letter(a[a.size - 1 - ending], b[b.size - 1 - ending]) {
    ending += 1
  }

  while beginning + ending < size and is_same_letter(a[beginning], b[beginning]) { beginning += 1 }
  Shared { beginning, ending }
}

fn is_same_letter(a: Char, b: Char) -> Bool { unicode.fold_char(a) == unicode.fold_char(b) }

// Says whether `letters[at]` stands for a capital of the model. So the B of "ColorBlind" stays on
// its letter.
fn follows_capital(model: [Char], letters: [Char], shared: Shared, at: Size) -> Bool {
  if at < shared.beginning { return is_capital(model[at]) }
  if at >= letters.size - shared.ending { return is_capital(model[model.size - letters.size + at]) }

  (before, after) = (model[..shared.beginning], model[model.size - shared.ending..])
  replaced = model[shared.beginning..model.size - shared.ending]
  if replaced.is_empty() { return is_in_capitals(before, after) }
  is_capital(replaced[nearest(replaced, letters[at], at - shared.beginning)])
}

// A letter that's added here would continue a run of capitals. A first capital alone isn't a run.
fn is_in_capitals(before: [Char], after: [Char]) -> Bool {
  is_capital(before[before.size - 1])
    and ((before.size > 1 and is_capital(before[before.size - 2]))
      or (after.size > 0 and is_capital(after[0])))
}

// Finds the nearest place to `at` that has this letter, or else the nearest place of all.
fn nearest(letters: [Char], letter: Char, at: Int) -> Size {
  var best: Size? = none
  for place, other in letters {
    is_nearer = if best is some(so_far) { (place - at).abs() < (so_far - at).abs() } else { true }
    if is_nearer and is_same_letter(other, letter) { best = place }
  }

  best else min(at, letters.size - 1)
}
