// Finds listed runs of whole words in prose, however its lines are wrapped.

import ./sentences { Prose }
import ./words

internal type Phrases {
  ignores_case: Bool,
  keys: Set<Text> = Set(),
  // The keys of each phrase's first word, its first two words and so on, short of the whole.
  prefixes: Set<Text> = Set(),
}

// A phrase that was found, and the position of its last word.
internal data Match { key: Text, last: Size }

internal fn Phrases.new(ignores_case: Bool) -> Phrases { Phrases { ignores_case } }

// Anything before the phrase's first word or after its last is left out.
internal fn Phrases.add(edit self, phrase: Str) {
  prose = Prose.new(phrase)
  var key = ""
  for at in 0..prose.words.size {
    if at > 0 {
      @prefixes.add(key)
      key.add(gap_key(prose.gap_before(at)))
    }

    key.add(@word_key(prose.word(at)))
  }

  @keys.add(key)
}

// Finds the longest phrase that starts with the word at `first`.
internal fn Phrases.longest(self, prose: Prose, first: Size) -> Match? {
  var found: Match? = none, key = @word_key(prose.word(first))
  for last in first..prose.words.size {
    if last > first {
      key.add(gap_key(prose.gap_before(last)) + @word_key(prose.word(last)))
    }

    if @keys.has(key) { found = Match { key, last } }
    if not @prefixes.has(key) { break }
  }

  found
}

fn Phrases.word_key(self, word: Str) -> Text {
  if @ignores_case { words.key(word) } else { words.normalize(word) }
}

// Any run of spaces is like one, unless it ends a paragraph. Unicode's hyphens are like ASCII's.
fn gap_key(gap: Str) -> Text {
  if gap.count("\n") > 1 { return "\n\n" }

  var key = ""
  for c in words.key(gap).chars {
    if c.is_space() {
      if not key.ends_with(" ") { key.push(' ') }
    } else {
      key.push_char(if c is '\u{2010}' | '\u{2011}' { '-' } else { c })
    }
  }

  key
}
