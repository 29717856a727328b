// Finds the listed words in a text, and decides what becomes of each.

part mention_rules

import ./capitals
import ./changes { Change, Occurrence }
import ./choice { Candidate }
import ./documents { Document }
import ./lexicon { Lexicon }
import ./phrases { Match }
import ./protection as protections { Passage, Protection, SpareReason }
import ./sentences { Prose }
import ./varieties { Usage }
import ./words

pub type DoubtReason = no_clue | conflicting_clues

// A word that was left as it was. Its choices are in the lexicon's order, and have its capitals.
pub data Doubt { at: Occurrence, choices: List<Text>, reason: DoubtReason }

// A word that would have been changed or flagged, had it not been protected.
pub data Spared { at: Occurrence, reason: SpareReason }

// A variety is given by its position in the lexicon.
internal data Request { target: Size, source: Size?, clue_distance: Size }

// All that decides what becomes of a text's words.
internal data Search {
  document: read Document,
  passages: [Passage],
  lexicon: read Lexicon,
  request: Request,
}

// A listed word in the text.
internal data Mention {
  at: Occurrence,
  protected_as: SpareReason?,
  candidates: List<Candidate>,
  // The varieties that spell it this way, or none if they all do.
  only_in: List<Text>?,
}

// One thing that a word could mean, by its position among the lexicon's forms.
data Meaning { form: Size, has_clue: Bool }

internal fn find(search: Search) -> List<Mention> {
  proved require search.has_known_varieties()
  claim search.has_just(result)
  claim search.has_passages_in_text()

  prose = search.document.written
  protection = Protection.new(prose.text.size, search.passages)
  var found = List<Mention>(), recent = List<Lookup>(), next = 0
  for first in 0..prose.words.size {
    // What's been found is right and in order, and no listed word has been passed over.
    invariant every mention in found { search.has(mention) }
    invariant next <= prose.words.size

    // No two mentions overlap, since each starts after the last word that was used.
    invariant are_apart(found)
    invariant every mention in found { next > 0 and mention.at.end <= prose.words[next - 1].end }

    invariant every i in 0..next { search.is_accounted_for(i, found) }
    invariant every i in 0..first { search.is_accounted_for(i, found) }

    if first < next { continue }
    Match { key, last } = search.lexicon.phrases.longest(prose, first) else continue
    next = last + 1
    place = Place { first, last, key }
    found.push(search.mention(protection, place, search.look_up(protection, place, edit recent)))
  }

  found
}

// A run of words, and the key that they're listed under.
data Place { first: Size, last: Size, key: Text }

fn Search.mention(self, protection: Protection, place: Place, meanings: [Meaning]) -> Mention {
  proved require @has_known_varieties(), protection.is_of(@passages), @is_longest(place)
  proved require @are_meanings(meanings, place, none)
  claim @is_mention_at(result, place)

  (start, end) =
    (@document.written.words[place.first].start, @document.written.words[place.last].end)
  written: Text = @document.written.text[start..end]
  candidates = @candidates(@left_by_source(meanings, place), written, place)
  Mention {
    at: Occurrence { word: written, start, end, line: @document.written.words[place.first].line },
    protected_as: protection.reason(start, end),
    candidates,
    only_in: @fitting_varieties(meanings, place),
  }
}

data Lookup { place: Place, meanings: List<Meaning> }

// All the words in a piece of code are seen as one, so they have the same neighbors. `recent` saves
// reading those again each time that the code repeats a word.
fn Search.look_up(
  self,
  protection: Protection,
  place: Place,
  edit recent: List<Lookup>,
) -> List<Meaning> {
  proved require @has_known_varieties(), protection.is_of(@passages), @is_longest(place)
  proved require @are_right(recent)
  claim @are_meanings(result, place, none)
  claim @are_right(recent)

  if recent.last() is some(it) and not @is_seen_with(it.place, place) { recent.clear() }
  same = recent.find_where(it => it.place.key == place.key and @is_seen_with(it.place, place))
  if same is some(at) { return recent[at].meanings }

  meanings = @meanings(protection, place)
  word = @document.written.words[place.first]
  if meanings.size > 1 and protection.reason(word.start, word.end) is not none {
    recent.push(Lookup { place, meanings })
  }

  meanings
}

fn Search.is_seen_with(self, one: Place, other: Place) -> Bool {
  @document.position(one.first) == @document.position(other.first)
    and @document.position(one.last) == @document.position(other.last)
}

fn Search.meanings(self, protection: Protection, place: Place) -> List<Meaning> {
  proved require @has_known_varieties(), protection.is_of(@passages), @is_longest(place)
  claim @are_meanings(result, place, none)

  forms = @lexicon.find(place.key)
  nearby = if forms.size > 1
      and @document.position(place.first) is some(first)
      and @document.position(place.last) is some(last) {
    @keys_near(protection, first, last)
  } else {
    []
  }

  forms.map(form => Meaning {
    form,
    has_clue: nearby.any(it => @lexicon.forms[form].clues.has(it)),
  })
}

// A word is converted only by the meanings that its stated variety gives it, if there are any.
fn Search.left_by_source(self, meanings: [Meaning], place: Place) -> List<Meaning> {
  proved require @has_known_varieties(), @are_meanings(meanings, place, none)
  claim @are_meanings(result, place, @request.source)

  variety = @request.source else return meanings
  native = meanings.filter(it => @lexicon.forms[it.form].keys[variety] == place.key)
  if native.is_empty() { meanings } else { native }
}

fn Search.candidates(self, meanings: [Meaning], written: Text, place: Place) -> List<Candidate> {
  proved require @are_meanings(meanings, place, @request.source)
  claim @are_candidates(result, written, place)

  meanings.map(meaning => @candidate(meaning, written, place.key))
}

fn Search.candidate(self, meaning: Meaning, written: Text, key: Text) -> Candidate {
  claim @is_candidate(result, meaning, written, key)

  form = @lexicon.forms[meaning.form]
  spelling: Text = if form.keys[@request.target] == key {
    written
  } else {
    capitals.recase(form.spellings[@request.target], written)
  }

  Candidate { spelling, has_clue: meaning.has_clue }
}

fn Search.fitting_varieties(self, meanings: [Meaning], place: Place) -> List<Text>? {
  proved require @are_meanings(meanings, place, none)
  claim @are_fitting_varieties(result, place)

  @varieties_with(place.key, meanings)
}

// Clues count here too: "check" is spelled the same everywhere, but "cash a check" is American.
fn Search.varieties_with(self, key: Text, meanings: [Meaning]) -> List<Text>? {
  proved require every meaning in meanings { meaning.form < @lexicon.forms.size }
  claim @are_varieties_with(result, key, meanings)

  has_any_clue = meanings.any(meaning => meaning.has_clue)
  var names = List<Text>()
  for variety, name in @lexicon.varieties {
    invariant names.size <= variety
      and (names.size == variety) == every i in 0..variety { @fits(key, meanings, i) }

    fits = meanings.any(it => {
      it.has_clue == has_any_clue and @lexicon.forms[it.form].keys[variety] == key
    })

    if fits { names.push(name) }
  }

  if names.size == @lexicon.varieties.size { none } else { names }
}

// Returns the keys of the words that are near enough to be clues. A protected word is never a clue,
// since "Mr Cash" says nothing about money.
fn Search.keys_near(self, protection: Protection, first: Size, last: Size) -> List<Text> {
  proved require protection.is_of(@passages), last < @document.seen().words.size
  require first <= last
  claim every key in result {
    any at in 0..@document.seen().words.size {
      @could_be_clue(at, first, last) and key == words.key(@document.seen().word(at))
    }
  }

  claim every at in 0..@document.seen().words.size {
    if @could_be_clue(at, first, last) { result.has(words.key(@document.seen().word(at))) }
  }

  (seen, distance) = (@document.seen(), @request.clue_distance)
  var low = first, high = last
  while first - low < distance and seen.surely_continues_sentence(low) {
    invariant 0 <= low <= first and first - low <= distance and @is_one_sentence(low, first)

    low -= 1
  }

  while high - last < distance and seen.surely_continues_sentence(high + 1) {
    // As above, the words that have been reached are near, and in the same sentence.
    invariant last <= high < seen.words.size
      and high - last <= distance
      and @is_one_sentence(last, high)

    high += 1
  }

  // The two loops reached just the words that are near.
  prove every at in 0..seen.words.size {
    @is_near(at, first, last) == (low <= at < first or last < at <= high)
  }

  var keys = List<Text>()
  for at in low..high + 1 {
    invariant every i in low..at {
      if @could_be_clue(i, first, last) { keys.has(words.key(seen.word(i))) }
    }

    word = @document.source(at)
    if not first <= at <= last and protection.reason(word.start, word.end) is none {
      keys.push(words.key(seen.word(at)))
    }
  }

  keys
}

internal fn changes_in(mentions: [Mention]) -> List<Change> {
  claim are_changes_in(result, mentions)

  mentions.filter_map(mention => mention.change())
}

internal fn doubts_in(mentions: [Mention]) -> List<Doubt> {
  claim are_doubts_in(result, mentions)

  mentions.filter_map(mention => mention.doubt())
}

internal fn spared_in(mentions: [Mention]) -> List<Spared> {
  claim are_spared_in(result, mentions)

  mentions.filter_map(mention => mention.spared())
}

internal fn usages_in(mentions: [Mention]) -> List<Usage> {
  claim result == evidence_in(mentions)

  mentions.filter_map(mention => mention.usage())
}

fn Mention.change(self) -> Change? {
  claim (result is not none) == @needs_change()
  claim if result is some(change) { @is_changed_by(change) }

  if @protected_as is not none { return none }
  replacement = try choice.choose(@candidates)
  if replacement == @at.word { none } else { Change { at: @at, replacement } }
}

fn Mention.doubt(self) -> Doubt? {
  claim (result is not none) == @is_doubtful()
  claim if result is some(doubt) { @is_flagged_by(doubt) }

  if @protected_as is not none or choice.choose(@candidates) is not none { return none }

  Doubt {
    at: @at,
    choices: Set.of(@candidates.map(candidate => candidate.spelling)).keys(),
    reason: if choice.has_any_clue(@candidates) { :conflicting_clues } else { :no_clue },
  }
}

fn Mention.spared(self) -> Spared? {
  claim (result is not none) == @is_spared()
  claim if result is some(spared) { spared.at == @at and spared.reason == @protected_as }

  reason = try @protected_as
  if choice.choose(@candidates) == @at.word { none } else { Spared { at: @at, reason } }
}

// A name or a quotation says nothing about how the author spells.
fn Mention.usage(self) -> Usage? {
  claim result == @evidence()

  if @protected_as is not none { none } else { Usage { at: @at, varieties: try @only_in } }
}
