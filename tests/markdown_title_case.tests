// Converts pages whose headings are in Title Case.

import respell { Conversion, Family, Lexicon, Options, Span }
import ./pages { spared }

fn lexicon() -> Lexicon {
  Lexicon.new(
    ["US", "GB"],
    [
      Family { stems: ["color", "colour"], endings: ["", "s"] },
      Family { stems: ["center", "centre"] },
      Family { stems: ["gray", "grey"] },
      Family { stems: ["organize", "organise"] },
      Family { stems: ["check", "cheque"], clues: ["bank", "cash"] },
      Family { stems: ["check", "check"], clues: ["oil"] },
    ],
  )
}

fn convert(page: Str, options: Options = Options {}) -> Conversion {
  with_option = Options { ..options, format: :markdown, converts_title_case: true }
  respell.convert(page, lexicon(), "GB", with_option)
}

fn convert_without_option(page: Str) -> Conversion {
  respell.convert(page, lexicon(), "GB", Options { format: :markdown })
}

test "a heading in Title Case is converted, but only on request and in Markdown" {
  page = "# Choosing a Color\n\nColor matters."
  expect convert(page).text == "# Choosing a Colour\n\nColour matters."
  expect convert(page).spared.is_empty()
  expect convert_without_option(page).text == "# Choosing a Color\n\nColour matters."

  as_plain = respell.convert(page, lexicon(), "GB", Options { converts_title_case: true })
  expect as_plain.text == page and as_plain == respell.convert(page, lexicon(), "GB")
}

test "digits, code, an id and a word after a hyphen leave a heading in Title Case" {
  conversion = convert("Organize Your 12 Colors\n===\n\n## A Color-coded `center` Label \{#gray}")
  expect conversion.text
    == "Organise Your 12 Colours\n===\n\n## A Colour-coded `center` Label \{#gray}"
  expect spared(conversion) == "center:markup gray:markup"
}

test "a table's header row is converted, and its other rows are read as before" {
  expect convert("| Text Color | Where to Center |\n|-|-|\n| gray | Dark Gray |").text
    == "| Text Colour | Where to Centre |\n|-|-|\n| grey | Dark Gray |"
}

test "a heading's words can be clues, and can be in doubt" {
  conversion = convert("# How to Cash a Check\n\n# Run a Check")
  expect conversion.text == "# How to Cash a Cheque\n\n# Run a Check"
  expect conversion.doubts.map(it => (it.at.line, it.choices.join(" "), it.reason))
    == [(3, "Cheque Check", :no_clue)]
}

expect convert("# Click on Color to begin").text == "# Click on Color to begin"

test "a heading's words count toward the variety" {
  conversion = convert("# The *Gray* Area\n\nThe colour is grey.")
  expect conversion.text == "# The *Grey* Area\n\nThe colour is grey."
  expect conversion.variety == :identified("GB")
  expect conversion.inconsistencies.map(it => it.at.word) == ["Gray"]
}

fn form_with(text: Str) -> Text {
  each("# _", "- ###### _ ##", "_\n---", "One\n_\n===", "a b | _\n-|-").replace_first("_", text)
}

test "each small word, and each word with a capital or a digit anywhere, fits Title Case" {
  small = "a an and as at but by for from in into of on or the to with"
  word =
    each(small, "iPhone", "2nd", "x٣", "Élan", "Ann's", "Co\u{2011}op", "Re-*do*", "in\u{ad}to")
  page = form_with("Dark Color {word} It")
  expect convert(page).text == page.replace("Color", "Colour")
}

test "code, and what the reader doesn't see, fit Title Case" {
  markup = each("`b c`", "<code>b c</code>", "<ab:c>", "`b`'d", "[B](c 'd')", "<b c>", "<!-- b -->")
  page = form_with("Dark Color {markup} It")
  expect convert(page).text == page.replace("Color", "Colour")
}

test "with any other word, a heading is read as it is without the option" {
  word =
    each("is", "over", "qqq", "- b", "B–c", "b-C", "[b](c)", "![b](c)", "B.c", "&eacute;", "色")
  page = form_with("Dark Color {word} It")
  expect convert(page) == convert_without_option(page)
  expect spared(convert(page)) == "Color:likely_name"
}

test "each cell of a header row is judged by itself" {
  expect convert("Text Color | Pick a Color here | Color it\n-|-|-").text
    == "Text Colour | Pick a Color here | Color it\n-|-|-"
}

test "nothing else is taken for a heading in Title Case" {
  page = each("Dark Color", "**Dark Color**", "<h2>Dark Color</h2>", "#Dark Color", "- Dark Color")
  expect convert(page) == convert_without_option(page)
}

test "a heading's words are still spared for every other reason" {
  (page, reason) = each(
    ("# Dark Color", "marked"),
    ("# The Big Color Show", "listed_name"),
    ("# The Big Color.Net", "address"),
    ("# The Big \"Color\"", "quotation"),
    ("> # The Big Color", "quotation"),
    ("# The Big [Color]\n\n[color]: a", "markup"),
    ("# The Big Color\n\n[a](#the-big-color)", "linked_heading"),
    ("# The Big Color\n\n# The Big Colour\n\n[a](#the-big-colour)", "linked_heading"),
  )

  conversion =
    convert(page, Options { names: ["Color Show"], protected: [Span { start: 7, end: 8 }] })
  expect conversion.text == page and spared(conversion).starts_with("Color:{reason}")
}

test "a word that the prose takes for a name is one in a heading too" {
  conversion = convert("# Gray on Color\n\n# Color by Gray\n\nWe asked Gray.")
  expect conversion.text == "# Gray on Colour\n\n# Colour by Gray\n\nWe asked Gray."
  expect spared(conversion) == "Gray:likely_name Gray:likely_name Gray:likely_name"
}

expect convert("# Dark Gray\n\n# We asked Gray").text == "# Dark Grey\n\n# We asked Gray"

test "a name that opens a sentence of the prose is spared where a heading repeats it" {
  name = each("Gray Smith", "Gray J. Smith", "Gray's Anatomy", "Center for the Arts")
  conversion = convert("# On {name}\n\n# The Gray Center Line\n\n{name} is here.")
  expect conversion.text == "# On {name}\n\n# The Grey Centre Line\n\n{name} is here."
  expect conversion.spared.map(it => it.at.line) == [1, 5]
}

// README.md gives these as limits.
expect convert("# Gray Smith\n\n# Gray Smith is here").text
  == "# Grey Smith\n\n# Gray Smith is here"

expect convert("# Meet Dr. Gray").text == "# Meet Dr. Grey"
