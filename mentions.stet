// Finds the listed words in a text, and decides what becomes of each.

import ./capitals
import ./changes { Change, Occurrence }
import ./choice { Candidate }
import ./lexicon { Lexicon }
import ./sentences { Prose }
import ./words

pub type DoubtReason = no_clue | conflicting_clues

// A word that was left as it was. Its choices are in the lexicon's order, and have its capitals.
pub data Doubt { at: Occurrence, choices: List<Text>, reason: DoubtReason }

// A variety is given by its position in the lexicon.
internal data Request { target: Size, clue_distance: Size }

// A listed word in the text.
internal data Mention { at: Occurrence, candidates: List<Candidate> }

internal fn find(prose: Prose, lexicon: Lexicon, request: Request) -> List<Mention> {
  var found = List<Mention>()
  for position, word in prose.words {
    written = prose.word(position)
    key = words.key(written)
    meanings = lexicon.find(key)
    if meanings.is_empty() { continue }

    nearby = if meanings.size > 1 { keys_near(prose, position, request.clue_distance) } else { [] }
    candidates = meanings.map(meaning => {
      form = lexicon.forms[meaning]
      spelling: Text = if form.keys[request.target] == key {
        written
      } else {
        capitals.recase(form.spellings[request.target], written)
      }

      Candidate { spelling, has_clue: nearby.any(other => form.clues.has(other)) }
    })

    at = Occurrence { word: written, start: word.start, end: word.end, line: word.line }
    found.push(Mention { at, candidates })
  }

  found
}

// Returns the keys of the words that are near enough to this one to be its clues.
fn keys_near(prose: Prose, position: Size, distance: Size) -> List<Text> {
  var keys = List<Text>()
  for before in reverse max(position - distance, 0)..position {
    if prose.opens_sentence[before + 1] { break }
    keys.push(words.key(prose.word(before)))
  }

  for after in position + 1..min(position + 1 + distance, prose.words.size) {
    if prose.opens_sentence[after] { break }
    keys.push(words.key(prose.word(after)))
  }

  keys
}

internal fn Mention.change(self) -> Change? {
  replacement = try choice.choose(@candidates)
  if replacement == @at.word { none } else { Change { at: @at, replacement } }
}

internal fn Mention.doubt(self) -> Doubt? {
  if choice.choose(@candidates) is not none { return none }

  Doubt {
    at: @at,
    choices: Set.of(@candidates.map(candidate => candidate.spelling)).keys(),
    reason: if choice.has_any_clue(@candidates) { :conflicting_clues } else { :no_clue },
  }
}
