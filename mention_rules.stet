// Says which mentions a text has, and what must become of each. These are the terms that the claims
// use, and none of them runs.

part of mentions

// The list has each of the text's mentions, in order, and nothing else.
internal spec fn Search.has_just(self, mentions: [Mention]) -> Bool {
  (every mention in mentions { @has(mention) })
    and are_apart(mentions)
    and every at in 0..@document.written.words.size { @is_accounted_for(at, mentions) }
}

spec fn are_apart(mentions: [Mention]) -> Bool {
  every i in 0..mentions.size {
    every j in i + 1..mentions.size { mentions[i].at.end <= mentions[j].at.start }
  }
}

// If a listed spelling starts at this word, then the word is in a mention.
spec fn Search.is_accounted_for(self, at: Int, mentions: [Mention]) -> Bool {
  require 0 <= at < @document.written.words.size

  (every last in at..@document.written.words.size {
    not @lexicon.phrases.has_phrase(@document.written, at, last)
  })
    or any mention in mentions {
      mention.at.start <= @document.written.words[at].start < mention.at.end
    }
}

internal spec fn Search.has(self, mention: Mention) -> Bool {
  @has_known_varieties()
    and any place: Place { @is_longest(place) and @is_mention_at(mention, place) }
}

internal spec fn Search.has_known_varieties(self) -> Bool {
  @request.target < @lexicon.varieties.size
    and if @request.source is some(source) { source < @lexicon.varieties.size }
}

internal spec fn Search.has_passages_in_text(self) -> Bool {
  every it in @passages {
    if it.span.start < it.span.end { it.span.end <= @document.written.text.size }
  }
}

// The words are a listed spelling, and no longer one starts where they do.
spec fn Search.is_longest(self, place: Place) -> Bool {
  place.first <= place.last < @document.written.words.size
    and place.key.bytes == @lexicon.phrases.key_of(@document.written, place.first, place.last)
    and (any form in @lexicon.forms { form.keys.has(place.key) })
    and every later in place.last + 1..@document.written.words.size {
      not @lexicon.phrases.has_phrase(@document.written, place.first, later)
    }
}

spec fn Search.is_mention_at(self, mention: Mention, place: Place) -> Bool {
  require @has_known_varieties(), place.first <= place.last < @document.written.words.size

  at = mention.at
  at.start == @document.written.words[place.first].start
    and at.end == @document.written.words[place.last].end
    and at.start < at.end <= @document.written.text.size
    and at.word.bytes == @document.written.text.bytes[at.start..at.end]
    and protections.is_reason(mention.protected_as, @passages, at.start, at.end)
    and @are_candidates(mention.candidates, at.word, place)
    and @are_fitting_varieties(mention.only_in, place)
}

spec fn Search.are_candidates(self, candidates: [Candidate], written: Text, place: Place) -> Bool {
  opaque

  any meanings: List<Meaning> {
    @are_meanings(meanings, place, @request.source)
      and candidates.size == meanings.size
      and every i, meaning in meanings { @is_candidate(candidates[i], meaning, written, place.key) }
  }
}

// A stated source has no say in which varieties a word fits.
spec fn Search.are_fitting_varieties(self, names: List<Text>?, place: Place) -> Bool {
  opaque

  any meanings: List<Meaning> {
    @are_meanings(meanings, place, none) and @are_varieties_with(names, place.key, meanings)
  }
}

// These are all that the words could mean. Clues needn't be sought where there's only one.
spec fn Search.are_meanings(self, meanings: [Meaning], place: Place, source: Size?) -> Bool {
  (every meaning in meanings { @could_mean(place.key, meaning.form, source) })
    and (every form in 0..@lexicon.forms.size {
      if @could_mean(place.key, form, source) {
        any meaning in meanings { meaning.form == form }
      }
    })
    and (meanings.size == 1
      or every meaning in meanings { meaning.has_clue == @has_clue(meaning.form, place) })
}

spec fn Search.are_right(self, lookups: [Lookup]) -> Bool {
  every it in lookups {
    it.place.first <= it.place.last < @document.written.words.size
      and @are_meanings(it.meanings, it.place, none)
  }
}

// The form has this spelling: in the source if any form does, and otherwise in any variety.
spec fn Search.could_mean(self, key: Text, form: Int, source: Size?) -> Bool {
  0 <= form < @lexicon.forms.size
    and @lexicon.forms[form].keys.has(key)
    and if source is some(variety) {
      @lexicon.forms[form].keys.get(variety) == key
        or every other in @lexicon.forms { other.keys.get(variety) != key }
    }
}

// Clues are sought among the words that the reader sees, so a word that isn't seen has none.
spec fn Search.has_clue(self, form: Int, place: Place) -> Bool {
  if not place.first <= place.last < @document.written.words.size { return false }

  first = @document.position(place.first) else return false
  last = @document.position(place.last) else return false
  0 <= form < @lexicon.forms.size and any at in 0..@document.seen().words.size {
    @could_be_clue(at, first, last)
      and @lexicon.forms[form].clues.has(words.key(@document.seen().word(at)))
  }
}

spec fn Search.could_be_clue(self, at: Int, first: Int, last: Int) -> Bool {
  require 0 <= at < @document.seen().words.size

  word = @document.source(at)
  @is_near(at, first, last) and protections.is_reason(none, @passages, word.start, word.end)
}

spec fn Search.is_near(self, at: Int, first: Int, last: Int) -> Bool {
  (0 < first - at <= @request.clue_distance and @is_one_sentence(at, first))
    or (0 < at - last <= @request.clue_distance and @is_one_sentence(last, at))
}

spec fn Search.is_one_sentence(self, first: Int, last: Int) -> Bool {
  every at in first + 1..last + 1 { @document.seen().boundaries.get(at) == :absent }
}

// A word that the target already spells this way is left as it was typed.
spec fn Search.is_candidate(
  self,
  candidate: Candidate,
  meaning: Meaning,
  written: Text,
  key: Text,
) -> Bool {
  form = @lexicon.forms.get(meaning.form) else return false
  spelling = form.spellings.get(@request.target) else return false
  candidate.has_clue == meaning.has_clue
    and if form.keys.get(@request.target) == key {
      candidate.spelling == written
    } else {
      capitals.has_capitals_of(candidate.spelling, spelling, written)
    }
}

// `names` has the varieties that the word fits, or is none if it fits them all.
spec fn Search.are_varieties_with(
  self,
  names: List<Text>?,
  key: Text,
  meanings: [Meaning],
) -> Bool {
  all = @lexicon.varieties
  (names is none) == (every variety in 0..all.size { @fits(key, meanings, variety) })
    and if names is some(fitting) {
      (every name in fitting {
        any variety in 0..all.size { all[variety] == name and @fits(key, meanings, variety) }
      })
        and every variety, name in all {
          if @fits(key, meanings, variety) { fitting.has(name) }
        }
    }
}

// The variety has this spelling, for a meaning that clues favor if they favor any.
spec fn Search.fits(self, key: Text, meanings: [Meaning], variety: Int) -> Bool {
  any meaning in meanings {
    @lexicon.forms.get(meaning.form)?.keys.get(variety) == key
      and (meaning.has_clue or every other in meanings { not other.has_clue })
  }
}

// There's one change for each mention that needs one, in the same order, and no other.
internal spec fn are_changes_in(made: [Change], mentions: [Mention]) -> Bool {
  due = mentions.filter(mention => mention.needs_change())
  made.size == due.size and every i, mention in due { mention.is_changed_by(made[i]) }
}

spec fn Mention.needs_change(self) -> Bool {
  @protected_as is none and @is_settled() and not choice.is_settled_as(@candidates, @at.word)
}

spec fn Mention.is_settled(self) -> Bool {
  any it in @candidates { choice.is_settled_as(@candidates, it.spelling) }
}

spec fn Mention.is_changed_by(self, change: Change) -> Bool {
  change.at == @at and choice.is_settled_as(@candidates, change.replacement)
}

internal spec fn are_doubts_in(doubts: [Doubt], mentions: [Mention]) -> Bool {
  due = mentions.filter(mention => mention.is_doubtful())
  doubts.size == due.size and every i, mention in due { mention.is_flagged_by(doubts[i]) }
}

spec fn Mention.is_doubtful(self) -> Bool { @protected_as is none and not @is_settled() }

spec fn Mention.is_flagged_by(self, doubt: Doubt) -> Bool {
  doubt.at == @at
    and (every it in @candidates { doubt.choices.has(it.spelling) })
    and (every spelling in doubt.choices {
      any it in @candidates { it.spelling == spelling }
    })
    and (doubt.reason is :no_clue) == every it in @candidates { not it.has_clue }
}

internal spec fn are_spared_in(spared: [Spared], mentions: [Mention]) -> Bool {
  due = mentions.filter(mention => mention.is_spared())
  spared.size == due.size and every i, mention in due {
    spared[i].at == mention.at and spared[i].reason == mention.protected_as
  }
}

spec fn Mention.is_spared(self) -> Bool {
  @protected_as is not none and not choice.is_settled_as(@candidates, @at.word)
}

// The unprotected words that only some of the varieties have.
internal spec fn evidence_in(mentions: [Mention]) -> [Usage] {
  mentions.filter_map(mention => mention.evidence())
}

spec fn Mention.evidence(self) -> Usage? {
  if @protected_as is none and @only_in is some(varieties) {
    Usage { at: @at, varieties }
  } else {
    none
  }
}

// The change is to whole words that a form lists, and gives that form's spelling their capitals.
internal spec fn is_respelling(
  change: Change,
  prose: Prose,
  lexicon: Lexicon,
  target: Int,
) -> Bool {
  opaque

  at = change.at
  any place: Place {
    place.first <= place.last < prose.words.size
      and at.start == prose.words[place.first].start
      and at.end == prose.words[place.last].end
      and at.start < at.end <= prose.text.size
      and at.word.bytes == prose.text.bytes[at.start..at.end]
      and place.key.bytes == lexicon.phrases.key_of(prose, place.first, place.last)
      and any form in lexicon.forms {
        form.keys.has(place.key)
          and form.spellings.get(target) is some(spelling)
          and capitals.has_capitals_of(change.replacement, spelling, at.word)
      }
  }
}

internal spec fn is_harmless(change: Change, search: Search) -> Bool {
  words.stands_alone(search.document.written.text, change.at.start, change.at.end)
    and is_respelling(change, search.document.written, search.lexicon, search.request.target)
}

internal proof fn change_is_harmless(
  change: Change,
  made: [Change],
  found: [Mention],
  search: Search,
) {
  require search.has_just(found), are_changes_in(made, found), made.has(change)
  claim is_harmless(change, search)

  // The change is some mention's, and any mention's change is harmless.
  prove any mention in found { mention.needs_change() and mention.is_changed_by(change) }
  prove every mention in found {
    if mention.needs_change() and mention.is_changed_by(change) { is_harmless(change, search) }
  } by {
    respelling_is_harmless(change, mention, search)
  }
}

proof fn respelling_is_harmless(change: Change, mention: Mention, search: Search) {
  require search.has(mention), mention.needs_change(), mention.is_changed_by(change)
  claim is_harmless(change, search)

  // The replacement is a candidate other than the word itself, so it's a listed spelling.
  prove change.replacement != mention.at.word
  prove any candidate in mention.candidates { candidate.spelling == change.replacement }

  // A mention starts and ends where words do.
  prove every word in search.document.written.words {
    words.stands_alone(search.document.written.text, word.start, word.end)
  } by {
    words.word_stands_alone(
      search.document.written.text, search.document.written.edges, word.start, word.end,
    )
  }
}
