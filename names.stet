// Finds the names in prose.

import unicode
import ./capitals
import ./phrases { Phrases }
import ./protection { Passage, Span }
import ./quote_marks
import ./sentences { Prose }
import ./words

// What may come before the first slash of a path: brackets, markup, and the start of ~/ or ../.
const before_path = ascii_set("([\{<`*_~.")

// A name is found as it's listed, or in all capitals. So "Gray" doesn't protect the color gray.
internal fn listed(prose: Prose, names: [Text]) -> List<Passage> {
  var known = Phrases.new(:names), passages = List<Passage>()
  for name in names {
    known.add(name)
    known.add(unicode.upper(name))
  }

  for first, word in prose.words {
    found = known.longest(prose, first) else continue
    span = Span { start: word.start, end: prose.words[found.last].end }
    passages.push(Passage { span, reason: :listed_name })
  }

  passages
}

// Guesses at names from their capitals. A word in all capitals gives nothing to go on. A capital in
// one of the headings, which are in order, says nothing about the word outside that heading. In the
// parts of them that are `styled`, it takes the text outside the headings to show a name.
internal fn likely(prose: Prose, headings: [Span] = [], styled: [Span] = []) -> List<Passage> {
  var known = Set<Text>(), known_in_heading = Set<(Size, Text)>()
  for at in 0..prose.words.size {
    if not is_plainly_name(prose, at) { continue }
    key = words.key(prose.word(at))
    if prose.span(at).find_in(headings) is some(heading) {
      known_in_heading.add((heading, key))
    } else {
      known.add(key)
    }
  }

  openers = if styled.is_empty() { Set<Text>() } else { names_that_open(prose, headings) }
  var passages = List<Passage>()
  for at in 0..prose.words.size {
    if not capitals.is_capitalized(prose.word(at)) { continue }

    span = prose.span(at)
    is_name = if span.overlaps_any(styled) {
      known.has(words.key(prose.word(at))) or (name_from(prose, at) is some(it) and openers.has(it))
    } else {
      // Any word has a capital when it opens a sentence, so there it takes another sign.
      not prose.surely_opens_sentence(at)
        or next_in_name(prose, at) is not none
        or known.has(words.key(prose.word(at)))
        or (span.find_in(headings) is some(heading)
          and known_in_heading.has((heading, words.key(prose.word(at)))))
    }

    if is_name { passages.push(Passage { span, reason: :likely_name }) }
  }

  passages
}

// Nothing else explains the word's capital, as a colon or an opening mark before it would.
fn is_plainly_name(prose: Prose, at: Size) -> Bool {
  not prose.surely_opens_sentence(at)
    and capitals.is_capitalized(prose.word(at))
    and not prose.gap_before(at).has(':')
    and not quote_marks.ends_with_opener(prose.gap_before(at))
}

// Gives the names that open a sentence outside the headings.
fn names_that_open(prose: Prose, headings: [Span]) -> Set<Text> {
  var found = Set<Text>()
  for at in 0..prose.words.size {
    if prose.surely_opens_sentence(at)
        and capitals.is_capitalized(prose.word(at))
        and not prose.span(at).overlaps_any(headings)
        and name_from(prose, at) is some(name) {
      found.add(name)
    }
  }

  found
}

// Gives a key for the name that a word leads into, such as "center arts".
fn name_from(prose: Prose, at: Size) -> Text? {
  next = try next_in_name(prose, at)
  "{words.key(prose.word(at))} {words.key(prose.word(next))}"
}

// Finds the capitalized word that this one leads into, as in "Labor Day", "Gray J. Smith",
// "Gray's Anatomy" and "Center for the Arts".
fn next_in_name(prose: Prose, at: Size) -> Size? {
  var next = at + 1
  if is_joined(prose, next) and prose.word(next) is "of" | "for" {
    next += 1
    if is_joined(prose, next) and prose.word(next) == "the" { next += 1 }
  }

  while is_joined(prose, next) and is_initial(prose.word(next)) { next += 1 }
  if is_joined(prose, next) and capitals.is_capitalized(prose.word(next)) { next } else { none }
}

// There's a word at this position, and it could be part of one name with the word before it.
fn is_joined(prose: Prose, at: Size) -> Bool {
  if not prose.surely_continues_sentence(at) { return false }

  gap = prose.gap_before(at)
  between = unicode.trim(gap)
  between is "" | "–" | "&" | "'s" | "’s"
    or (words.is_hyphen(words.first_char(between)) and between.char_count() == 1)
    or (between is "'" | "’" and gap.starts_with(between))
    or (between is "." | ".-" and is_initial(prose.word(at - 1)))
}

fn is_initial(word: Str) -> Bool {
  words.is_one_letter(word) and unicode.is_upper(words.first_char(word))
}

// Finds web and mail addresses and file names, which would stop working if they were respelled.
internal fn addresses(text: Str) -> List<Passage> {
  var passages = List<Passage>(), start = 0
  for (at, c) in unicode.char_indices(text + " ") {
    if not (c.is_space() or c == '—') { continue }
    if is_address(text[start..at]) {
      passages.push(Passage { span: Span { start, end: at }, reason: :address })
    }

    start = at + c.utf8_size()
  }

  passages
}

fn is_address(run: Str) -> Bool {
  run.contains("://")
    or run.has('@')
    or run.has('\\')
    or run.trim_start_chars(before_path).starts_with("/")
    or any at in 1..run.size - 1 { run[at] == '.' and is_inner_dot(run[..at], run[at + 1..]) }
}

// As in "color.png" and "color(1).png".
fn is_inner_dot(before: Str, after: Str) -> Bool {
  previous = words.last_char(before)
  (words.is_word_char(previous) or previous == ')') and unicode.is_letter(words.first_char(after))
}
