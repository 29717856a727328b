// Converts the words around an abbreviation whose period may end a sentence.

import respell { Conversion, Format, Options }
import ./pages { spared }

fn convert(text: Str, format: Format = :plain) -> Conversion {
  respell.convert(text, pages.lexicon(), "GB", Options { format })
}

test "a name after such an abbreviation is spared, and is known elsewhere" {
  text = "We toured the Martin Luther King Jr. Center with Sec. Gray today. Gray liked the color."
  conversion = convert(text)
  expect conversion.text == text.replace("color", "colour")
  expect spared(conversion) == "Center:likely_name Gray:likely_name Gray:likely_name"
}

test "a clue doesn't cross its period" {
  text = "We bank with Acme Inc. Then check the door."
  conversion = convert(text)
  expect conversion.text == text and conversion.doubts.map(it => it.at.word) == ["check"]
}

expect convert("We went to Paris. Color it for 5 sec. Center it.").text
  == "We went to Paris. Colour it for 5 sec. Centre it."
