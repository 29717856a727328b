// Ends sentences with footnotes, and with the tags of HTML's blocks.

import respell { Conversion, Format, Options }
import ./pages { spared }

fn convert(text: Str, format: Format = :markdown) -> Conversion {
  respell.convert(text, pages.lexicon(), "GB", Options { format })
}

fn expect_colour_and_doubt(conversion: Conversion) {
  expect conversion.changes.map(it => it.replacement) == ["Colour"]
  expect conversion.doubts.map(it => (it.at.word, it.reason)) == [("check", :no_clue)]
}

test "a footnote doesn't keep a sentence from ending" {
  text = "Go to the bank.[1] Then check the door.[2][^a] Color matters."
  expect_colour_and_doubt(convert(text, each(Format.all)))
  expect_colour_and_doubt(convert(text.replace("[1]", "<sup>1</sup>")))
}

test "the tag of a block ends a sentence, and a line break's doesn't" {
  conversion =
    convert("<ul><li>Run a check</li><li>Go to the bank</li><li>Color it for<br>Gray</li></ul>")
  expect_colour_and_doubt(conversion)
  expect spared(conversion) == "Gray:likely_name"
}
