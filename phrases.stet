// Finds listed runs of whole words in prose, however its lines are wrapped.

import ./sentences { Prose }
import ./words

// Spellings match in any case. Names match whatever spaces are beside their punctuation.
internal type Kind = spellings | names

internal type Phrases {
  internal readonly kind: Kind,
  internal readonly keys: Set<Text> = Set(),
  // The keys of each phrase's first word, its first two words and so on, short of the whole.
  prefixes: Set<Text> = Set(),
}
  claim every key in @keys {
    every at in 0..key.size {
      if key[at] is ' ' | '-' { has_bytes(@prefixes, key.bytes[..at]) }
    }
  }

// A phrase that was found, and the position of its last word.
internal data Match { key: Text, last: Size }

internal fn Phrases.new(kind: Kind) -> Phrases { Phrases { kind } }

// Anything before the phrase's first word or after its last is left out.
internal fn Phrases.add(edit self, phrase: Str) {
  prose = Prose.new(phrase)
  var key = ""
  for at in 0..prose.words.size {
    if at > 0 {
      @prefixes.add(key)
      key.add(@gap_key(prose.phrase_gap_before(at)))
    }

    key.add(@word_key(prose.word(at)))
  }

  @add_key(key)
}

// Adds a phrase by its key, which is enough if only spaces and hyphens come between its words.
internal fn Phrases.add_key(edit self, key: Str) {
  claim @kind == old @kind
  claim every other: Text { @keys.has(other) == (other == key or (old @keys).has(other)) }

  for at, byte in key.bytes {
    invariant every i in 0..at {
      if key[i] is ' ' | '-' { has_bytes(@prefixes, key.bytes[..i]) }
    }

    if byte is ' ' | '-' { @prefixes.add(key[..at]) }
  }

  @keys.add(key)
}

// Finds the longest phrase that starts with the word at `first`.
internal fn Phrases.longest(self, prose: Prose, first: Size) -> Match? {
  claim if result is some(found) {
    first <= found.last < prose.words.size
      and found.key.bytes == @key_of(prose, first, found.last)
      and @keys.has(found.key)
  }

  claim every last in first..prose.words.size {
    if @has_phrase(prose, first, last) { result is some(found) and found.last >= last }
  }

  var found: Match? = none, key = @word_key(prose.word(first))
  for last in first..prose.words.size {
    invariant key.bytes == @key_of(prose, first, max(first, last - 1))
    invariant if found is some(it) {
      first <= it.last < last
        and it.key.bytes == @key_of(prose, first, it.last)
        and @keys.has(it.key)
    }

    invariant every earlier in first..last {
      if @has_phrase(prose, first, earlier) { found is some(it) and it.last >= earlier }
    }

    if last > first {
      key.add(@gap_key(prose.phrase_gap_before(last)) + @word_key(prose.word(last)))
    }

    if @keys.has(key) { found = Match { key, last } }
    if not @prefixes.has(key) {
      prove every later in last + 1..prose.words.size { not @has_phrase(prose, first, later) } by {
        if @has_phrase(prose, first, later) { start_is_prefix(self, prose, first, last, later) }
      }

      break
    }
  }

  found
}

fn Phrases.word_key(self, word: Str) -> Text {
  if @kind is :spellings { words.key(word) } else { words.normalize(word) }
}

// Any run of spaces is like one, unless it ends a paragraph. Unicode's hyphens are like ASCII's.
fn Phrases.gap_key(self, gap: Str) -> Text {
  if gap.count("\n") > 1 { return "\n\n" }

  var key = ""
  for c in words.key(gap).chars {
    if c.is_space() {
      if not key.ends_with(" ") { key.push(' ') }
    } else {
      key.push_char(if words.is_hyphen(c) { '-' } else { c })
    }
  }

  // A line may wrap after a name's hyphen or slash, where it has no space.
  if @kind is :names and key != " " { key.replace(" ", "") } else { key }
}

// The words `first..=last` are a listed phrase, with a space or a hyphen between each two.
internal spec fn Phrases.has_phrase(self, prose: Prose, first: Int, last: Int) -> Bool {
  require 0 <= first <= last < prose.words.size

  has_bytes(@keys, @key_of(prose, first, last))
    and every at in first + 1..=last { @gap_key(prose.phrase_gap_before(at)) is " " | "-" }
}

// The key of the words `first..=last`, with what lies between them.
internal spec fn Phrases.key_of(self, prose: Prose, first: Int, last: Int) -> [u8] {
  require 0 <= first <= last < prose.words.size
  decreases last

  key = @word_key(prose.word(last)).bytes
  if last == first { return key }
  @key_of(prose, first, last - 1) + @gap_key(prose.phrase_gap_before(last)).bytes + key
}

spec fn has_bytes(texts: Set<Text>, bytes: [u8]) -> Bool {
  any text in texts { text.bytes == bytes }
}

// So the search can stop at the first words that aren't among the prefixes.
proof fn start_is_prefix(phrases: Phrases, prose: Prose, first: Size, last: Size, later: Size) {
  require first <= last < later < prose.words.size, phrases.has_phrase(prose, first, later)
  claim has_bytes(phrases.prefixes, phrases.key_of(prose, first, last))

  key_goes_on(phrases, prose, first, last, later)
  (start, whole) = (phrases.key_of(prose, first, last), phrases.key_of(prose, first, later))
  prove start.size < whole.size and whole[start.size] is ' ' | '-'
}

// A longer phrase's key starts with a shorter one's, and then the gap that follows it.
proof fn key_goes_on(phrases: Phrases, prose: Prose, first: Size, last: Size, later: Size) {
  require first <= last < later < prose.words.size
  claim (
    phrases.key_of(prose, first, last) + phrases.gap_key(prose.phrase_gap_before(last + 1)).bytes
  ).is_prefix_of(phrases.key_of(prose, first, later))

  if later > last + 1 { key_goes_on(phrases, prose, first, last, later - 1) }
}
