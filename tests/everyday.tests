// A small American and British lexicon, for the tests of sources and of lists.

import respell { Family, Lexicon }

pub fn lexicon() -> Lexicon {
  Lexicon.new(
    ["US", "GB"],
    [
      Family { stems: ["color", "colour"] },
      Family { stems: ["center", "centre"] },
      Family { stems: ["gray", "grey"] },
      Family { stems: ["organize", "organise"] },
      Family { stems: ["check", "cheque"], clues: ["bank", "cash"] },
      Family { stems: ["check", "check"], clues: ["oil"] },
      Family { stems: ["license", "licence"], clues: ["a"] },
      Family { stems: ["license", "license"], clues: ["to"] },
    ],
  )
}
