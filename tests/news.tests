// Converts news and fiction, where a quotation often starts the next paragraph or a later line.

import ./helpers { Outcome, convert_plain, outcome }

fn american_outcome(text: Str) -> Outcome { outcome(convert_plain(text, "US")) }

test "the words after a quoted phrase change, though the next paragraph opens with a mark" {
  (open, close) = each(("‘", "’"), ("'", "'"))
  text = "Residents called it {open}ridiculous{close} after the centre was painted grey.\n\n"
    + "{open}It is the wrong colour,{close} said a neighbour."
  expect american_outcome(text)
    == Outcome { changed: ["centre", "grey", "neighbour"], spared: ["colour"] }
  expect convert_plain(text, "US").spared[0].reason == :quotation
}

expect outcome(
  convert_plain("The film “Apollo 13” was shot in color.\n\n“It looked gray,” he said.")
) == Outcome { changed: ["color"], spared: ["gray"] }

expect american_outcome("The ‘experts’ chose a grey colour for the\n‘harbour’ wall.")
  == Outcome { changed: ["grey", "colour"], spared: ["harbour"] }

test "a speech ends at a mark that punctuation follows" {
  gap = each("\n\n", "\n")
  expect american_outcome("‘Come in’, said a neighbour.{gap}‘It is the wrong colour’, he said.")
    == Outcome { changed: ["neighbour"], spared: ["colour"] }
}

test "a later closing mark in the paragraph still gives the longer quotation" {
  text = "He praised ‘the boys’ grey colours’ in the centre.\n\n‘So is the harbour,’ he said."
  expect american_outcome(text)
    == Outcome { changed: ["centre"], spared: ["grey", "colours", "harbour"] }
}

test "the words after a quoted phrase count toward the variety" {
  text = "They called it ‘ridiculous’ and the color was grey in the centre.\n\n"
    + "‘Yes,’ he said of the harbour."
  expect american_outcome(text) == Outcome { changed: ["grey", "centre", "harbour"] }
  expect convert_plain(text, "US").variety == :identified("GB")
  expect convert_plain(text, "US").inconsistencies.map(it => it.at.word) == ["color"]
}

test "a speech goes on past an apostrophe" {
  lead = each("He said: ", "")
  expect american_outcome(
    "{lead}‘The boys’ colours are grey.\n\n‘So is the harbour.’ The centre agreed."
  ) == Outcome { changed: ["centre"], spared: ["colours", "grey", "harbour"] }
}

test "a quotation with no mark that could close it is protected" {
  expect american_outcome(
    "He said that ‘the colour is grey.\n\n‘So is the harbour.’ The centre agreed."
  ) == Outcome { changed: ["centre"], spared: ["colour", "grey", "harbour"] }
}

// These three are the examples in README.md, and change with it.
test "a word can still be spared needlessly" {
  text = each(
    "He said ‘yes’ to the colour of the boys’ room.",
    "‘Come in’ said a neighbour.\n\n‘No.’",
    "‘Yes’ he said, calling it ‘odd’ in the centre.\n\n‘No.’",
    "He said ‘go.\n\nThe colour of the boys’ room.",
    "“Go.”1 It was grey.",
    "In the '90s it was grey.\n\n'No.'",
  )

  Outcome { changed, spared, .. } = american_outcome(text)
  expect changed.is_empty() and spared.size == 1
}

test "a quotation that ends too soon has to be marked" {
  text = each(
    "He said that ‘the boys’ colours ran.\n\n‘All did.’",
    "‘They are the boys’, and grey.\n\n‘All are.’",
    "‘I like ‘the boys’ room’, in grey.\n\n‘I do.’",
    "It was 'odd' that '5 were grey.\n\n'All are.'",
    "‘The boys’ colours ran.\n\nAll did.’",
    "“It ran.\n\nThe grey “dye” did.”",
    "‘1984 was grey.\n\nIt was.’",
    "It was ’grey’.",
    "‘My dar’ grey cats’",
    "‘Yes’ so—‘ grey cats’",
    "»Yes« to « grey »",
    "so—\" grey \"—so",
    "\"I like \" grey \" best\"",
  )

  Outcome { changed, spared, .. } = american_outcome(text)
  expect changed.size == 1 and spared.is_empty()
}

test "a name or an address that looks like prose has to be listed or marked" {
  text = each(
    "Gray Smith came. Gray left.",
    "Center on Budget",
    "Gray and Sons",
    "src/color",
    ".color",
    "color.7z",
    "10.0.0.1/color",
    "dis-\ncolor",
  )

  expect outcome(convert_plain(text)).changed.size == 1
}
