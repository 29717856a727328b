// Checks what a stated source decides, and what it leaves to the text.

import respell { Conversion, Options }
import ./helpers { convert_plain, jumble }

fn from_british(text: Str, target: Str) -> Conversion {
  convert_plain(text, target, Options { source: "GB" })
}

test "a word that clues show to be foreign is listed, though the source leaves it unchanged" {
  text = "We cash a check. The colour is grey."
  conversion = from_british(text, "GB")
  expect conversion.text == text and conversion.doubts.is_empty()
  expect conversion.variety == :identified("GB")
  expect conversion.inconsistencies.map(it => (it.at.word, it.varieties)) == [("check", ["US"])]
}

test "a shared spelling with no clue isn't listed" {
  text = "We check the colour."
  conversion = from_british(text, "GB")
  expect conversion.text == text and conversion.doubts.is_empty()
  expect conversion.variety == :identified("GB") and conversion.inconsistencies.is_empty()
}

test "a stated source doesn't break a tie" {
  conversion = from_british("We cash a check. It is grey.", "US")
  expect conversion.text == "We cash a check. It is gray."
  expect conversion.variety == :tied(["US", "GB"])
  expect conversion.inconsistencies.map(it => it.at.word) == ["check", "grey"]
}

const scraps: List<Text> = [
  "check", "cheque", "bank", "oil", "license", "licence", "a", "to", "color", "grey", "Gray",
  "\"cash\"", "so.",
]

test "stating a source never changes the variety or the inconsistencies" (picks: List<u8>) {
  text = jumble(scraps, picks, between: " ")
  target = each("US", "GB")
  unstated = convert_plain(text, target)
  stated = convert_plain(text, target, Options { source: each("US", "GB") })
  expect stated.variety == unstated.variety
  expect stated.inconsistencies == unstated.inconsistencies
}
