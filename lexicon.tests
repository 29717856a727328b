fn lexicon_of(family: Family) -> Lexicon { Lexicon.new(["US", "GB"], [family]) }

fn Lexicon.spellings(self, key: Str) -> List<Text> {
  @find(key).map(at => @forms[at].spellings.join("/"))
}

test "each stem takes each ending, and is found from either variety" {
  lexicon = lexicon_of(Family { stems: ["Color", "colour"], endings: ["", "s"] })
  expect lexicon.spellings("color") == ["color/colour"]
  expect lexicon.spellings("colours") == ["colors/colours"]
  expect lexicon.spellings("colored").is_empty()
}

test "an ending may differ by variety, and a stem needn't be a word" {
  lexicon = lexicon_of(Family {
    stems: ["center", "centr"],
    endings: ["ed"],
    regional_endings: [["", "e"]],
  })

  expect lexicon.spellings("centered") == ["centered/centred"]
  expect lexicon.spellings("centre") == ["center/centre"]
  expect lexicon.spellings("centr").is_empty()
}

test "a spelling may belong to two families" {
  lexicon = Lexicon.new(
    ["US", "GB"],
    [Family { stems: ["check", "cheque"] }, Family { stems: ["check", "check"] }],
  )

  expect lexicon.spellings("check") == ["check/cheque", "check/check"]
  expect lexicon.spellings("cheque") == ["check/cheque"]
}

test "a possessive ending lists the word itself" {
  lexicon = lexicon_of(Family { stems: ["color", "colour"], endings: ["'s", "s’"] })
  expect lexicon.spellings("color") == ["color/colour"]
  expect lexicon.spellings("colors") == ["colors/colours"]
}

test "the varieties must exist and differ" {
  expect Lexicon.new([], []) fails :no_varieties
  expect Lexicon.new(["US", "GB", "US"], []) fails :repeated_variety("US")
}

test "a family must spell something in every variety" {
  stems: List<Text> = ["color", "colour"]
  expect lexicon_of(Family { stems: ["color"] }) fails :wrong_stem_count(0)
  expect lexicon_of(Family { stems, regional_endings: [["s"]] }) fails :wrong_ending_count(0)
  expect lexicon_of(Family { stems, endings: [] }) fails :no_endings(0)
}

test "a spelling that no text could match is refused" {
  stem = each("", " colour", "colour ", "colour.", "colour, color")
  expect lexicon_of(Family { stems: ["color", stem] }) fails :not_a_word(0, stem)
}

test "a clue that no word could match is refused" {
  family = Family { stems: ["check", "cheque"], clues: ["credit card"] }
  expect lexicon_of(family) fails :not_a_word(0, "credit card")
}

test "clues are refused for a word that would change whatever they said" {
  bank = Family { stems: ["check", "cheque"], endings: ["", "s"], clues: ["bank"] }
  verify = Family { stems: ["check", "check"] }
  expect lexicon_of(bank) fails :no_other_meaning(0, "check")
  expect Lexicon.new(["US", "GB"], [verify, bank]) fails :no_other_meaning(1, "checks")
}

test "a clue must be a word" {
  clue = each("", "bank.", "co-op")
  expect lexicon_of(Family { stems: ["a", "b"], clues: [clue] }) fails :not_a_word(0, clue)
}

test "an error's message names the family and the text at fault" {
  expect "{LexiconError.not_a_word(2, "a.")}"
    == "\"a.\" in family 2 isn't a word that a text could match"
  expect "{LexiconError.no_other_meaning(1, "check")}"
    == "family 1 has clues, but no other family gives \"check\" a second meaning"
}

expect lexicon_of(Family { stems: ["drugstore", "chemist's"] }) fails :different_possessives(
  0,
  "chemist's",
)

test "a family whose possessives differ is told so" {
  _ = lexicon_of(Family { stems: ["drugstore", "chemist's"] }) catch e {
    expect "{e}".contains("chemist's") and "{e}".contains("possessive")
    return
  }

  panic("the family was accepted")
}

test "a family with clues is refused twice as it is once, whatever clues its copy has" {
  bank = Family { stems: ["check", "cheque"], clues: ["bank"] }
  again = Family { ..bank, clues: each(["bank"], ["cash"], []) }
  expect Lexicon.new(["US", "GB"], [bank, again]) fails :no_other_meaning(0, "check")
  expect Lexicon.new(["US", "GB"], [Family { ..bank, clues: [] }, bank]) fails :no_other_meaning(
    1,
    "check",
  )
}

const word_lists: List<Family> = [
  Family { stems: ["check", "cheque"] },
  Family { stems: ["CHECK's", "Cheque's"] },
  Family { stems: ["check", "cheque"], endings: ["", "s"] },
  Family { stems: ["check", "check"] },
  Family { stems: ["che", "che"], endings: [], regional_endings: [["ck", "que"], ["ck", "ck"]] },
  Family { stems: ["color", "colour"] },
]

type Pick = Int where 0 <= it < word_lists.size

fn refusal(families: [Family]) -> LexiconError? {
  _ = Lexicon.new(["US", "GB"], families) catch e { return e }
  none
}

test "repeating families never changes whether a lexicon is accepted" (
  picks: List<(Pick, Bool)>,
  repeats: List<(u8, Bool)>,
) {
  families = picks.first_items(3).map(((pick, has_clues)) => Family {
    ..word_lists[pick],
    clues: if has_clues { ["bank"] } else { [] },
  })

  copies = repeats.filter_map(((at, keeps_clues)) => {
    family = try families.get(Int(at) % 3)
    Family { ..family, clues: if keeps_clues { family.clues.map(_ => "cash") } else { [] } }
  })

  expect refusal(families + copies) == refusal(families)
}

test "the same spellings are no second meaning, however they're listed" {
  bank = Family { ..word_lists[each(0, 1, 2, 4)], clues: ["bank"] }
  expect refusal([bank, word_lists[each(0..3)]]) == :no_other_meaning(0, "check")
}
