// Converts lists whose items have labels, and wrapped prose that only looks like one.

import respell { Conversion }
import ./everyday

fn to_british(text: Str) -> Conversion { respell.convert(text, everyday.lexicon(), "GB") }

test "the first word of a list item isn't taken for a name" {
  conversion = to_british(
    "Steps:\n1) Color the page\n(ii) Center the title\n\n1.2 Organize files\n\nColor matters."
  )

  expect conversion.text
    == "Steps:\n1) Colour the page\n(ii) Centre the title\n\n1.2 Organise files\n\nColour matters."
  expect conversion.spared.is_empty()
}

test "neither a label nor a word of another item is a clue" {
  text = "(a) License it at the bank\n(b) Check it"
  conversion = to_british(text)
  expect conversion.text == text
  expect conversion.doubts.map(it => (it.at.word, it.reason))
    == [("License", :no_clue), ("Check", :no_clue)]
}

test "a bracketed number in wrapped prose isn't a label" {
  conversion = to_british("We wrote to\n(1) Gray and (2) Smith about the color.")
  expect conversion.text == "We wrote to\n(1) Gray and (2) Smith about the colour."
  expect conversion.spared.map(it => (it.at.word, it.reason)) == [("Gray", :likely_name)]
}

test "a name that opens an item is spared by the usual rules" {
  text = "1) Gray Smith spoke.\n2) Gray left.\n3) We met Gray."
  conversion = to_british(text)
  expect conversion.text == text
  expect conversion.spared.map(it => (it.at.word, it.reason))
    == [("Gray", :likely_name), ("Gray", :likely_name), ("Gray", :likely_name)]
}
