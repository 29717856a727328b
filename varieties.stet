// Identifies a text's variety, and finds the words that depart from it.

import ./changes { Occurrence }

// A word that only some of the varieties spell this way, and which those are.
pub data Usage { at: Occurrence, varieties: List<Text> }

pub type Variety =
  | unknown  // No word tells the varieties apart.
  | identified(Text)
  | tied(List<Text>)  // The text is evenly mixed, or has only words that these varieties share.

internal fn identify(usages: [Usage], names: [Text]) -> Variety {
  claim (result is :unknown) == usages.is_empty()
  claim if result is :identified(winner) {
    names.has(winner) and every other in names {
      other == winner or score(usages, other) < score(usages, winner)
    }
  }

  claim if result is :tied(tied) {
    (every name in names { tied.has(name) == is_leader(usages, names, name) }) and tied.size != 1
  }

  if usages.is_empty() { return :unknown }
  best = leaders(usages, names)
  if best is [only] { :identified(only) } else { :tied(best) }
}

// Returns the words that a leading variety would spell differently. In an evenly mixed text there's
// no telling which side is the stray one, so both are returned.
internal fn inconsistencies(usages: [Usage], names: [Text]) -> List<Usage> {
  require not names.is_empty()
  claim result == usages.filter(usage => any name in names {
    is_leader(usages, names, name) and not usage.varieties.has(name)
  })

  // A mixed text is never passed as clean, and a clean one raises no alarm.
  claim result.is_empty() == any name in names {
    every usage in usages { usage.varieties.has(name) }
  }

  best = leaders(usages, names)
  usages.filter(usage => best.any(name => not usage.varieties.has(name)))
}

fn leaders(usages: [Usage], names: [Text]) -> List<Text> {
  claim every name in names { result.has(name) == is_leader(usages, names, name) }
  claim every name in result { names.has(name) }
  claim result.is_empty() == names.is_empty()

  top = names.map(name => count_fitting(usages, name)).max()
  names.filter(name => count_fitting(usages, name) == top)
}

fn count_fitting(usages: [Usage], name: Text) -> Int {
  claim result == score(usages, name)

  usages.count(usage => usage.varieties.has(name))
}

spec fn score(usages: [Usage], name: Text) -> Int {
  usages.count(usage => usage.varieties.has(name))
}

// No variety fits more of the words than this one does.
spec fn is_leader(usages: [Usage], names: [Text], name: Text) -> Bool {
  every other in names { score(usages, other) <= score(usages, name) }
}
