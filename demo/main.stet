// Converts a short American article for British readers, and prints what its editor should review.

import respell { Family, Lexicon, Options }

const article = """
  COLOR RETURNS TO PEARL HARBOR

  Gray skies hung over the harbor as Dr. Ann Center's neighbors organized
  the repainting. "We chose the color ourselves," she said. The bank sent a
  check, and the theatre in the town center lent ladders. Check harbor.org
  for their favourite colors.
  """

fn english() -> Lexicon {
  Lexicon.new(
    ["US", "GB"],
    [
      Family { stems: ["color", "colour"], endings: ["", "s", "ed", "ful"] },
      Family { stems: ["favorit", "favourit"], endings: ["e", "es", "ism"] },
      Family { stems: ["gray", "grey"], endings: ["", "s", "er", "ish"] },
      Family { stems: ["harbor", "harbour"], endings: ["", "s"] },
      Family { stems: ["neighbor", "neighbour"], endings: ["", "s", "hood"] },
      Family { stems: ["organiz", "organis"], endings: ["e", "es", "ed", "ing", "ation"] },
      Family { stems: ["theater", "theatre"], endings: ["", "s"] },
      Family {
        stems: ["center", "centr"],
        endings: ["ed", "ing"],
        regional_endings: [["", "e"], ["s", "es"]],
      },
      // One spelling with two meanings takes two families.
      Family { stems: ["check", "cheque"], endings: ["", "s"], clues: ["bank", "cash", "paid"] },
      Family { stems: ["check", "check"], endings: ["", "s"], clues: ["whether", "spelling"] },
    ],
  )
}

fn main() {
  conversion = respell.convert(article, english(), "GB", Options { names: ["Pearl Harbor"] })
  Console.print("{conversion.text}\n")

  Console.print(match conversion.variety {
    :identified(name) => "The original is {name}."
    :tied(names) => "The original could be {names.join(" or ")}."
    :unknown => "Nothing shows the original's variety."
  })

  for stray in conversion.inconsistencies {
    Console.print("line {stray.at.line}: {stray.at.word} is {stray.varieties.join(" or ")}")
  }

  for doubt in conversion.doubts {
    Console.print("line {doubt.at.line}: {doubt.at.word} could be {doubt.choices.join(" or ")}")
  }

  for spared in conversion.spared {
    Console.print("line {spared.at.line}: {spared.at.word} was spared ({spared.reason.name})")
  }
}
