// Finds the listed words in a text, and decides what becomes of each.

import ./capitals
import ./changes { Change, Occurrence }
import ./choice { Candidate }
import ./lexicon { Form, Lexicon }
import ./phrases { Match }
import ./protection { Protection, SpareReason }
import ./sentences { Prose }
import ./varieties { Usage }
import ./words

pub type DoubtReason = no_clue | conflicting_clues

// A word that was left as it was. Its choices are in the lexicon's order, and have its capitals.
pub data Doubt { at: Occurrence, choices: List<Text>, reason: DoubtReason }

// A word that would have been changed or flagged, had it not been protected.
pub data Spared { at: Occurrence, reason: SpareReason }

// A variety is given by its position in the lexicon.
internal data Request { target: Size, source: Size?, clue_distance: Size }

// A listed word in the text.
internal data Mention {
  at: Occurrence,
  protected_as: SpareReason?,
  candidates: List<Candidate>,
  // The varieties that spell it this way, or none if they all do.
  only_in: List<Text>?,
}

// One thing that a word could mean.
data Meaning { form: read Form, has_clue: Bool }

internal fn find(
  prose: Prose,
  protection: Protection,
  lexicon: Lexicon,
  request: Request,
) -> List<Mention> {
  claim every mention in result {
    (mention.protected_as is none) == protection.is_clear(mention.at.start, mention.at.end)
  }

  var found = List<Mention>(), next = 0
  for first, word in prose.words {
    if first < next { continue }
    Match { key, last } = lexicon.phrases.longest(prose, first) else continue
    next = last + 1

    end = prose.words[last].end
    written = prose.text[word.start..end]
    forms = possible_forms(key, lexicon, request.source)
    nearby = if forms.size > 1 {
      keys_near(prose, protection, first, last, request.clue_distance)
    } else {
      []
    }

    meanings = forms.map(at => {
      Meaning {
        form: lexicon.forms[at],
        has_clue: nearby.any(it => lexicon.forms[at].clues.has(it)),
      }
    })

    found.push(Mention {
      at: Occurrence { word: written, start: word.start, end, line: word.line },
      protected_as: protection.reason(word.start, end),
      candidates: meanings.map(meaning => meaning.candidate(written, key, request.target)),
      only_in: varieties_with(key, meanings, lexicon),
    })
  }

  found
}

// A word has only the meanings that its stated variety gives it, unless that has none for it.
fn possible_forms(key: Str, lexicon: Lexicon, source: Size?) -> List<Size> {
  forms = lexicon.find(key)
  variety = source else return forms
  native = forms.filter(at => lexicon.forms[at].keys[variety] == key)
  if native.is_empty() { forms } else { native }
}

fn Meaning.candidate(self, written: Str, key: Str, target: Size) -> Candidate {
  spelling: Text = if @form.keys[target] == key {
    written
  } else {
    capitals.recase(@form.spellings[target], written)
  }

  Candidate { spelling, has_clue: @has_clue }
}

// Clues count here too: "check" is spelled the same everywhere, but "cash a check" is American.
fn varieties_with(key: Str, meanings: [Meaning], lexicon: Lexicon) -> List<Text>? {
  has_any_clue = meanings.any(meaning => meaning.has_clue)
  var names = List<Text>()
  for variety, name in lexicon.varieties {
    if meanings.any(it => it.has_clue == has_any_clue and it.form.keys[variety] == key) {
      names.push(name)
    }
  }

  if names.size == lexicon.varieties.size { none } else { names }
}

// Returns the keys of the words that are near enough to `first..=last` to be its clues. A protected
// word is never a clue, since "Mr Cash" says nothing about money.
fn keys_near(
  prose: Prose,
  protection: Protection,
  first: Size,
  last: Size,
  distance: Size,
) -> List<Text> {
  var low = first, high = last
  while first - low < distance and not prose.opens_sentence[low] { low -= 1 }
  while high - last < distance and prose.opens_sentence.get(high + 1) == false { high += 1 }

  var keys = List<Text>()
  for at in low..=high {
    word = prose.words[at]
    if not first <= at <= last and protection.reason(word.start, word.end) is none {
      keys.push(words.key(prose.word(at)))
    }
  }

  keys
}

internal fn Mention.change(self) -> Change? {
  claim if result is some(change) {
    change.at == @at
      and @protected_as is none
      and choice.is_settled_as(@candidates, change.replacement)
  }

  claim if @protected_as is none {
    every it in @candidates {
      if choice.is_settled_as(@candidates, it.spelling) and it.spelling != @at.word {
        result?.replacement == it.spelling
      }
    }
  }

  if @protected_as is not none { return none }
  replacement = try choice.choose(@candidates)
  if replacement == @at.word { none } else { Change { at: @at, replacement } }
}

internal fn Mention.doubt(self) -> Doubt? {
  claim (result is not none)
    == (@protected_as is none
      and every it in @candidates { not choice.is_settled_as(@candidates, it.spelling) })
  claim if result is some(doubt) {
    doubt.at == @at and every it in @candidates { doubt.choices.has(it.spelling) }
  }

  if @protected_as is not none or choice.choose(@candidates) is not none { return none }

  Doubt {
    at: @at,
    choices: Set.of(@candidates.map(candidate => candidate.spelling)).keys(),
    reason: if choice.has_any_clue(@candidates) { :conflicting_clues } else { :no_clue },
  }
}

internal fn Mention.spared(self) -> Spared? {
  reason = try @protected_as
  if choice.choose(@candidates) == @at.word { none } else { Spared { at: @at, reason } }
}

// A name or a quotation says nothing about how the author spells.
internal fn Mention.usage(self) -> Usage? {
  if @protected_as is not none { none } else { Usage { at: @at, varieties: try @only_in } }
}
