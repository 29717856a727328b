// Chooses among the spellings that a word could take.

// What a word would become in one of its meanings, and whether a clue to that meaning is nearby.
internal data Candidate { spelling: Text, has_clue: Bool }

// Returns none if the word is in doubt.
internal fn choose(candidates: [Candidate]) -> Text? {
  claim if result is some(spelling) { is_settled_as(candidates, spelling) }
  claim if result is none {
    every candidate in candidates { not is_settled_as(candidates, candidate.spelling) }
  }

  // The harm to avoid is a choice that goes against a clue, or that's a guess between two.
  claim if result is some(spelling) {
    every rival in candidates {
      if rival.spelling != spelling { not rival.has_clue and has_any_clue(candidates) }
    }
  }

  leader = try (candidates.first_where(candidate => candidate.has_clue) else candidates.first())
  has_rival = candidates.any(other => {
    other.spelling != leader.spelling and other.has_clue == leader.has_clue
  })

  if has_rival { none } else { leader.spelling }
}

internal fn has_any_clue(candidates: [Candidate]) -> Bool {
  candidates.any(candidate => candidate.has_clue)
}

// A spelling is settled if it's the only possible target, or the only one that clues favor.
internal spec fn is_settled_as(candidates: [Candidate], spelling: Str) -> Bool {
  is_only_target = candidates.size > 0 and every it in candidates { it.spelling == spelling }
  is_favored = any it in candidates { it.has_clue and it.spelling == spelling }
  is_opposed = any it in candidates { it.has_clue and it.spelling != spelling }
  is_only_target or (is_favored and not is_opposed)
}
