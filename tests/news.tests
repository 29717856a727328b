// Converts news and fiction, where a quotation often starts the next paragraph or a later line.

import ./helpers { Outcome, convert_plain, outcome }

fn american_outcome(text: Str) -> Outcome { outcome(convert_plain(text, "US")) }

test "the words after a quoted phrase change, though the next paragraph opens with a mark" {
  (open, close) = each(("‘", "’"), ("'", "'"))
  text = "Residents called it {open}ridiculous{close} after the centre was painted grey.\n\n"
    + "{open}It is the wrong colour,{close} said a neighbour."
  expect american_outcome(text)
    == Outcome { changed: ["centre", "grey", "neighbour"], spared: ["colour"] }
  expect convert_plain(text, "US").spared[0].reason == :quotation
}

expect outcome(
  convert_plain("The film “Apollo 13” was shot in color.\n\n“It looked gray,” he said.")
) == Outcome { changed: ["color"], spared: ["gray"] }

expect american_outcome("The ‘experts’ chose a grey colour for the\n‘harbour’ wall.")
  == Outcome { changed: ["grey", "colour"], spared: ["harbour"] }

test "a speech ends at a mark that punctuation follows" {
  gap = each("\n\n", "\n")
  expect american_outcome("‘Come in’, said a neighbour.{gap}‘It is the wrong colour’, he said.")
    == Outcome { changed: ["neighbour"], spared: ["colour"] }
}

test "a later closing mark in the paragraph still gives the longer quotation" {
  text = "He praised ‘the boys’ grey colours’ in the centre.\n\n‘So is the harbour,’ he said."
  expect american_outcome(text)
    == Outcome { changed: ["centre"], spared: ["grey", "colours", "harbour"] }
}

test "the words after a quoted phrase count toward the variety" {
  text = "They called it ‘ridiculous’ and the color was grey in the centre.\n\n"
    + "‘Yes,’ he said of the harbour."
  expect american_outcome(text) == Outcome { changed: ["grey", "centre", "harbour"] }
  expect convert_plain(text, "US").variety == :identified("GB")
  expect convert_plain(text, "US").inconsistencies.map(it => it.at.word) == ["color"]
}

test "a speech goes on past an apostrophe" {
  lead = each("He said: ", "")
  expect american_outcome(
    "{lead}‘The boys’ colours are grey.\n\n‘So is the harbour.’ The centre agreed."
  ) == Outcome { changed: ["centre"], spared: ["colours", "grey", "harbour"] }
}

test "a quotation with no mark that could close it is protected" {
  expect american_outcome(
    "He said that ‘the colour is grey.\n\n‘So is the harbour.’ The centre agreed."
  ) == Outcome { changed: ["centre"], spared: ["colour", "grey", "harbour"] }
}
