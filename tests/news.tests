// Converts news and fiction, where a quotation often starts the next paragraph or a later line.

import respell { Conversion, Family, Lexicon }

fn converted(text: Str, target: Str = "US") -> Conversion {
  families = [
    ("color", "colour"),
    ("gray", "grey"),
    ("center", "centre"),
    ("harbor", "harbour"),
    ("neighbor", "neighbour"),
  ].map(((us, gb)) => Family { stems: [us, gb], endings: ["", "s"] })

  respell.convert(text, Lexicon.new(["US", "GB"], families), target)
}

// Gives the words that changed, and the words that were spared.
fn outcome(text: Str, target: Str = "US") -> (List<Text>, List<Text>) {
  conversion = converted(text, target)
  (conversion.changes.map(it => it.at.word), conversion.spared.map(it => it.at.word))
}

test "the words after a quoted phrase change, though the next paragraph opens with a mark" {
  (open, close) = each(("‘", "’"), ("'", "'"))
  text = "Residents called it {open}ridiculous{close} after the centre was painted grey.\n\n"
    + "{open}It is the wrong colour,{close} said a neighbour."
  expect outcome(text) == (["centre", "grey", "neighbour"], ["colour"])
  expect converted(text).spared[0].reason == :quotation
}

expect outcome("The film “Apollo 13” was shot in color.\n\n“It looked gray,” he said.", "GB")
  == (["color"], ["gray"])

expect outcome("The ‘experts’ chose a grey colour for the\n‘harbour’ wall.")
  == (["grey", "colour"], ["harbour"])

test "a speech ends at a mark that punctuation follows" {
  gap = each("\n\n", "\n")
  expect outcome("‘Come in’, said a neighbour.{gap}‘It is the wrong colour’, he said.")
    == (["neighbour"], ["colour"])
}

test "a later closing mark in the paragraph still gives the longer quotation" {
  text = "He praised ‘the boys’ grey colours’ in the centre.\n\n‘So is the harbour,’ he said."
  expect outcome(text) == (["centre"], ["grey", "colours", "harbour"])
}

test "the words after a quoted phrase count toward the variety" {
  text = "They called it ‘ridiculous’ and the color was grey in the centre.\n\n"
    + "‘Yes,’ he said of the harbour."
  expect outcome(text) == (["grey", "centre", "harbour"], [])
  expect converted(text).variety == :identified("GB")
  expect converted(text).inconsistencies.map(it => it.at.word) == ["color"]
}

test "a speech goes on past an apostrophe" {
  lead = each("He said: ", "")
  expect outcome("{lead}‘The boys’ colours are grey.\n\n‘So is the harbour.’ The centre agreed.")
    == (["centre"], ["colours", "grey", "harbour"])
}

test "a quotation with no mark that could close it is protected" {
  expect outcome("He said that ‘the colour is grey.\n\n‘So is the harbour.’ The centre agreed.")
    == (["centre"], ["colour", "grey", "harbour"])
}

// These three are the examples in README.md, and change with it.
test "a word can still be spared needlessly" {
  text = each(
    "He said ‘yes’ to the colour of the boys’ room.",
    "‘Come in’ said a neighbour.\n\n‘No.’",
    "‘Yes’ he said, calling it ‘odd’ in the centre.\n\n‘No.’",
    "He said ‘go.\n\nThe colour of the boys’ room.",
    "“Go.”1 It was grey.",
    "In the '90s it was grey.\n\n'No.'",
  )

  (changed, spared) = outcome(text)
  expect changed.is_empty() and spared.size == 1
}

test "a quotation that ends too soon has to be marked" {
  text = each(
    "He said that ‘the boys’ colours ran.\n\n‘All did.’",
    "‘They are the boys’, and grey.\n\n‘All are.’",
    "‘I like ‘the boys’ room’, in grey.\n\n‘I do.’",
    "It was 'odd' that '5 were grey.\n\n'All are.'",
    "‘The boys’ colours ran.\n\nAll did.’",
    "“It ran.\n\nThe grey “dye” did.”",
    "‘1984 was grey.\n\nIt was.’",
    "It was ’grey’.",
    "‘My dar’ grey cats’",
    "‘Yes’ so—‘ grey cats’",
    "»Yes« to « grey »",
    "so—\" grey \"—so",
    "\"I like \" grey \" best\"",
  )

  (changed, spared) = outcome(text)
  expect changed.size == 1 and spared.is_empty()
}

test "a name or an address that looks like prose has to be listed or marked" {
  text = each(
    "Gray Smith came. Gray left.",
    "Center on Budget",
    "Gray and Sons",
    "src/color",
    ".color",
    "color.7z",
    "10.0.0.1/color",
    "dis-\ncolor",
  )

  expect outcome(text, "GB").0.size == 1
}
