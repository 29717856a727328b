// Carries a word's pattern of capitals over to another spelling of it.

import unicode
import ./words

internal fn is_capital(c: Char) -> Bool {
  claim if Int(c) < 128 { result == (c is 'A'..='Z') }

  unicode.lower_char(c) != c
}

// This leaves out ß, which has no single capital and so appears in words such as "STRAßE".
fn is_small(c: Char) -> Bool {
  claim if Int(c) < 128 { result == (c is 'a'..='z') }

  unicode.upper_char(c) != c
}

fn is_all_capitals(letters: [Char]) -> Bool {
  letters.count(is_capital) > 1 and not letters.any(is_small)
}

// There are several words, and each has a capital at its start and nowhere else, as in "Per Cent".
fn is_title_case(letters: [Char]) -> Bool {
  (any at in 1..letters.size { starts_word(letters, at) })
    and every at, letter in letters { is_capital(letter) == starts_word(letters, at) }
}

fn starts_word(letters: [Char], at: Size) -> Bool {
  at == 0 or (is_separator(letters[at - 1]) and not is_separator(letters[at]))
}

fn is_separator(c: Char) -> Bool { c.is_space() or words.is_hyphen(c) }

// The word starts with a capital, and has a small letter after it.
internal fn is_capitalized(word: Str) -> Bool {
  var rest = word
  rest.next_char() is some(first) and is_capital(first) and rest.char_list().any(is_small)
}

// Writes `spelling`, which is in lower case, with the capitals of `original`.
internal fn recase(spelling: Str, original: Str) -> Text {
  claim has_capitals_of(result, spelling, original)

  model = words.normalize(original).char_list()
  if not model.any(is_capital) { return spelling }
  if is_all_capitals(model) { return unicode.upper(spelling) }

  letters = spelling.char_list()
  pattern = pattern_for(letters, model)
  var recased = ""
  for at, letter in letters {
    invariant recased.chars.remaining() == range_list(0, at).map(i => cased(letters[i], pattern[i]))

    recased.push_char(if pattern[at] { unicode.title_char(letter) } else { letter })
  }

  recased
}

// Says which of the letters need a capital.
fn pattern_for(letters: [Char], model: [Char]) -> List<Bool> {
  claim result.size == letters.size
  claim every at in 0..letters.size { is_allowed(result[at], model, letters, at) }

  if is_title_case(model) {
    return List.filled_by(letters.size, at => starts_word(letters, at))
  }

  shared = Shared.new(model, letters)
  List.filled_by(letters.size, at => follows_capital(model, letters, shared, at))
}

// How many letters two words have in common at each end, whatever their case. The first letters
// always count as common, and no letter counts for both ends.
data Shared { beginning: Size, ending: Size }

fn Shared.new(a: [Char], b: [Char]) -> Shared {
  claim is_shared(result, a, b)

  size = min(a.size, b.size)
  var beginning = 1, ending = 0
  while 1 + ending < size and is_same_letter(a[a.size - 1 - ending], b[b.size - 1 - ending]) {
    invariant ending == 0 or ends_alike(a, b, ending)

    ending += 1
  }

  while beginning + ending < size and is_same_letter(a[beginning], b[beginning]) { beginning += 1 }
  Shared { beginning, ending }
}

fn is_same_letter(a: Char, b: Char) -> Bool { unicode.fold_char(a) == unicode.fold_char(b) }

// Says whether `letters[at]` stands for a capital of the model. So the B of "ColorBlind" stays on
// its letter.
fn follows_capital(model: [Char], letters: [Char], shared: Shared, at: Size) -> Bool {
  proved require is_shared(shared, model, letters), at < letters.size
  claim if not is_title_case(model) { is_allowed(result, model, letters, at) }

  if at < shared.beginning { return is_capital(model[at]) }
  if at >= letters.size - shared.ending { return is_capital(model[model.size - letters.size + at]) }

  replaced = model[shared.beginning..model.size - shared.ending]
  if nearest(replaced, letters[at], at - shared.beginning) is some(same) {
    return is_capital(replaced[same])
  }

  // It's a new letter, which either takes the place of one that's gone, or is added.
  place = shared.beginning + min(at - shared.beginning, max(replaced.size - 1, 0))
  is_added = replaced.is_empty()
    or letters[shared.beginning..letters.size - shared.ending].any(
      letter => is_same_letter(letter, model[place])
    )
  if is_added { is_in_capitals(model[..place], model[place..]) } else { is_capital(model[place]) }
}

// A letter that's added here would continue a run of capitals. A first capital alone isn't a run.
fn is_in_capitals(before: [Char], after: [Char]) -> Bool {
  is_capital(before[before.size - 1])
    and ((before.size > 1 and is_capital(before[before.size - 2]))
      or (after.size > 0 and is_capital(after[0])))
}

// Finds the nearest place to `at` that has this letter.
fn nearest(letters: [Char], letter: Char, at: Int) -> Size? {
  var best: Size? = none
  for place, other in letters {
    is_nearer = if best is some(so_far) { (place - at).abs() < (so_far - at).abs() } else { true }
    if is_nearer and is_same_letter(other, letter) { best = place }
  }

  best
}

// `recased` is `spelling` with the pattern of capitals that `original` has.
internal spec fn has_capitals_of(recased: Str, spelling: Str, original: Str) -> Bool {
  model = words.normalize(original).chars.remaining()
  (letters, written) = (spelling.chars.remaining(), recased.chars.remaining())
  if model.count(is_capital) > 1 and not model.any(is_small) {
    return recased == unicode.upper(spelling)
  }

  written.size == letters.size and every at, letter in letters {
    (written[at] == cased(letter, true) and is_allowed(true, model, letters, at))
      or (written[at] == letter and is_allowed(false, model, letters, at))
  }
}

// Says whether `letters[at]` may be written as a capital, or as it's listed. That's left open only
// where the two words are spelled differently and the model has an unusual capital.
spec fn is_allowed(as_capital: Bool, model: [Char], letters: [Char], at: Int) -> Bool {
  require 0 <= at < letters.size

  if at == 0 {
    return as_capital == (model.size > 0 and is_capital(model[0]))
  }

  if every i in 1..model.size { not is_capital(model[i]) } { return not as_capital }
  if every i in 0..model.size { is_capital(model[i]) == is_initial(model, i) } {
    return as_capital == is_initial(letters, at)
  }

  if ends_alike(model, letters, letters.size - at) {
    return as_capital == is_capital(model[model.size - letters.size + at])
  }

  if begins_alike(model, letters, at + 1) and not ends_alike(model, letters, model.size - at) {
    return as_capital == is_capital(model[at])
  }

  true
}

// The first letters needn't be alike, since one always stands for the other.
spec fn begins_alike(a: [Char], b: [Char], size: Int) -> Bool {
  size <= min(a.size, b.size) and every i in 1..size { is_alike(a[i], b[i]) }
}

spec fn ends_alike(a: [Char], b: [Char], size: Int) -> Bool {
  0 <= size < min(a.size, b.size)
    and every i in a.size - size..a.size { is_alike(a[i], b[b.size - a.size + i]) }
}

spec fn cased(letter: Char, as_capital: Bool) -> Char {
  if as_capital { unicode.title_char(letter) } else { letter }
}

spec fn is_initial(letters: [Char], at: Int) -> Bool {
  require 0 <= at < letters.size

  at == 0 or (is_separator(letters[at - 1]) and not is_separator(letters[at]))
}

spec fn is_alike(a: Char, b: Char) -> Bool { unicode.fold_char(a) == unicode.fold_char(b) }

// Each end is as long as it can be, and the ending has the first pick.
spec fn is_shared(shared: Shared, a: [Char], b: [Char]) -> Bool {
  (beginning, ending) = (shared.beginning, shared.ending)
  size = min(a.size, b.size)
  (size == 0 and beginning == 1 and ending == 0)
    or (beginning >= 1
      and beginning + ending <= size
      and ends_alike(a, b, ending)
      and (ending + 1 == size or not is_alike(a[a.size - 1 - ending], b[b.size - 1 - ending]))
      and (beginning + ending == size or not is_alike(a[beginning], b[beginning])))
}
