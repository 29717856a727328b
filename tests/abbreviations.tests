// Converts the words around an abbreviation whose period may end a sentence.

import respell { Format }
import ./helpers { convert_as, convert_plain, spared }

test "a name after such an abbreviation is spared, and is known elsewhere" {
  text = "We toured the Martin Luther King Jr. Center with Sec. Gray today. Gray liked the color."
  conversion = convert_plain(text)
  expect conversion.text == text.replace("color", "colour")
  expect spared(conversion) == "Center:likely_name Gray:likely_name Gray:likely_name"
}

test "a clue doesn't cross its period" {
  text = "We bank with Acme Inc. Then check the door."
  conversion = convert_plain(text)
  expect conversion.text == text and conversion.doubts.map(it => it.at.word) == ["check"]
}

expect convert_plain("We went to Paris. Color it for 5 sec. Center it.").text
  == "We went to Paris. Colour it for 5 sec. Centre it."

const abbreviations: List<Text> = [
  "Jr", "Sr", "Bros", "Sec", "Revd", "Lieut", "Wm", "Inc", "Co", "Corp", "Ltd", "Univ", "Dept",
  "Ave",
]

const gaps: List<Text> = [
  ". ",
  ".\n",
  ".\u{a0}",
  ".) ",
  ". (",
  ". \"",
  "., ",
  ".: ",
  "... ",
  ".? ",
  ".\n\n",
  ".\n- ",
  ".\n# ",
]

test "names are found after each abbreviation just as they are after a title" {
  (gap, format) = (each(gaps), each(Format.all))
  expect spared(convert_as(format, "Gray left. We met {each(abbreviations)}{gap}Gray there."))
    == spared(convert_as(format, "Gray left. We met Dr{gap}Gray there."))
}

test "clues stop at each abbreviation just as they do at any other word" {
  (gap, (first, last)) = (each(gaps), each(("bank", "check"), ("check", "bank")))
  expect convert_plain("a {first} {each(abbreviations)}{gap}{last}").changes.size
    == convert_plain("a {first} Paris{gap}{last}").changes.size
}

test "an abbreviation has just its own capitals, and a period" {
  word = each(abbreviations)
  other = each("{word.lower_ascii()}.", "{word.upper_ascii()}.", "{word}…", "{word}!", "{word}'s.")
  expect convert_plain("We met {other} Gray is dull.").changes.size == 1
}

expect convert_plain("Ask Acme Inc.\n1) Color it").text == "Ask Acme Inc.\n1) Colour it"
