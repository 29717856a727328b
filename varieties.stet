// Identifies a text's variety, and finds the words that depart from it.

import ./changes { Occurrence }

// A word that only some of the varieties spell this way, and which those are.
pub data Usage { at: Occurrence, varieties: List<Text> }

pub type Variety =
  | unknown  // No word tells the varieties apart.
  | identified(Text)
  | tied(List<Text>)  // The text is evenly mixed, or has only words that these varieties share.

internal fn identify(usages: [Usage], names: [Text]) -> Variety {
  claim is_variety_of(result, usages, names)

  if usages.is_empty() { return :unknown }
  best = leaders(usages, names)
  if best is [only] { :identified(only) } else { :tied(best) }
}

// Returns the words that a leading variety would spell differently. In an evenly mixed text there's
// no telling which side is the stray one, so both are returned.
internal fn inconsistencies(usages: [Usage], names: [Text]) -> List<Usage> {
  require not names.is_empty()
  claim result == strays(usages, names)

  // A mixed text is never passed as clean, and a clean one raises no alarm.
  claim result.is_empty() == is_unmixed(usages, names)

  best = leaders(usages, names)

  // Without this step, the first claim takes a long search.
  prove every usage in usages {
    best.any(name => not usage.varieties.has(name)) == is_stray(usage, usages, names)
  }

  usages.filter(usage => best.any(name => not usage.varieties.has(name)))
}

fn leaders(usages: [Usage], names: [Text]) -> List<Text> {
  claim every name in names { result.has(name) == is_leader(usages, names, name) }
  claim every name in result { names.has(name) }
  claim result.is_empty() == names.is_empty()

  top = names.map(name => count_fitting(usages, name)).max()
  names.filter(name => count_fitting(usages, name) == top)
}

fn count_fitting(usages: [Usage], name: Text) -> Int {
  claim result == score(usages, name)

  usages.count(usage => usage.varieties.has(name))
}

internal spec fn is_variety_of(variety: Variety, usages: [Usage], names: [Text]) -> Bool {
  match variety {
    :unknown => usages.is_empty()
    :identified(winner) => not usages.is_empty() and names.has(winner) and every other in names {
      other == winner or score(usages, other) < score(usages, winner)
    }
    :tied(tied) => not usages.is_empty()
      and tied.size != 1
      and (every name in tied { names.has(name) })
      and every name in names { tied.has(name) == is_leader(usages, names, name) }
  }
}

internal spec fn strays(usages: [Usage], names: [Text]) -> [Usage] {
  usages.filter(usage => is_stray(usage, usages, names))
}

spec fn is_stray(usage: Usage, usages: [Usage], names: [Text]) -> Bool {
  any name in names {
    is_leader(usages, names, name) and not usage.varieties.has(name)
  }
}

internal spec fn is_unmixed(usages: [Usage], names: [Text]) -> Bool {
  any name in names {
    every usage in usages { usage.varieties.has(name) }
  }
}

spec fn score(usages: [Usage], name: Text) -> Int {
  usages.count(usage => usage.varieties.has(name))
}

// No variety fits more of the words than this one does.
spec fn is_leader(usages: [Usage], names: [Text], name: Text) -> Bool {
  every other in names { score(usages, other) <= score(usages, name) }
}
