// Converts pages whose headings are in Title Case.

import respell { Conversion, Options, Span }
import ./helpers { convert_page, convert_plain, spared }

fn with_option(page: Str, options: Options = Options {}) -> Conversion {
  convert_page(page, "GB", Options { ..options, converts_title_case: true })
}

test "a heading in Title Case is converted, but only on request and in Markdown" {
  page = "# Choosing a Color\n\nColor matters."
  expect with_option(page).text == "# Choosing a Colour\n\nColour matters."
  expect with_option(page).spared.is_empty()
  expect convert_page(page).text == "# Choosing a Color\n\nColour matters."

  as_plain = convert_plain(page, "GB", Options { converts_title_case: true })
  expect as_plain.text == page and as_plain == convert_plain(page)
}

test "digits, code, an id and a word after a hyphen leave a heading in Title Case" {
  conversion =
    with_option("Organize Your 12 Colors\n===\n\n## A Color-coded `center` Label \{#gray}")
  expect conversion.text
    == "Organise Your 12 Colours\n===\n\n## A Colour-coded `center` Label \{#gray}"
  expect spared(conversion) == "center:markup gray:markup"
}

test "a table's header row is converted, and its other rows are read as before" {
  expect with_option("| Text Color | Where to Center |\n|-|-|\n| gray | Dark Gray |").text
    == "| Text Colour | Where to Centre |\n|-|-|\n| grey | Dark Gray |"
}

test "a heading's words can be clues, and can be in doubt" {
  conversion = with_option("# How to Cash a Check\n\n# Run a Check")
  expect conversion.text == "# How to Cash a Cheque\n\n# Run a Check"
  expect conversion.doubts.map(it => (it.at.line, it.choices.join(" "), it.reason))
    == [(3, "Cheque Check", :no_clue)]
}

expect with_option("# Click on Color to begin").text == "# Click on Color to begin"

test "a heading's words count toward the variety" {
  conversion = with_option("# The *Gray* Area\n\nThe colour is grey.")
  expect conversion.text == "# The *Grey* Area\n\nThe colour is grey."
  expect conversion.variety == :identified("GB")
  expect conversion.inconsistencies.map(it => it.at.word) == ["Gray"]
}

fn form_with(text: Str) -> Text {
  each("# _", "- ###### _ ##", "_\n---", "One\n_\n===", "a b | _\n-|-").replace_first("_", text)
}

test "each small word, and each word with a capital or a digit anywhere, fits Title Case" {
  small = "a an and as at but by for from in into of on or the to with"
  word =
    each(small, "iPhone", "2nd", "x٣", "Élan", "Ann's", "Co\u{2011}op", "Re-*do*", "in\u{ad}to")
  page = form_with("Dark Color {word} It")
  expect with_option(page).text == page.replace("Color", "Colour")
}

test "code, and what the reader doesn't see, fit Title Case" {
  markup = each("`b c`", "<code>b c</code>", "<ab:c>", "`b`'d", "[B](c 'd')", "<b c>", "<!-- b -->")
  page = form_with("Dark Color {markup} It")
  expect with_option(page).text == page.replace("Color", "Colour")
}

test "with any other word, a heading is read as it is without the option" {
  word =
    each("is", "over", "qqq", "- b", "B–c", "b-C", "[b](c)", "![b](c)", "B.c", "&eacute;", "色")
  page = form_with("Dark Color {word} It")
  expect with_option(page) == convert_page(page)
  expect spared(with_option(page)) == "Color:likely_name"
}

test "each cell of a header row is judged by itself" {
  expect with_option("Text Color | Pick a Color here | Color it\n-|-|-").text
    == "Text Colour | Pick a Color here | Color it\n-|-|-"
}

test "nothing else is taken for a heading in Title Case" {
  page = each("Dark Color", "**Dark Color**", "<h2>Dark Color</h2>", "#Dark Color", "- Dark Color")
  expect with_option(page) == convert_page(page)
}

test "a heading's words are still spared for every other reason" {
  (page, reason) = each(
    ("# Dark Color", "marked"),
    ("# The Big Color Show", "listed_name"),
    ("# The Big Color.Net", "address"),
    ("# The Big \"Color\"", "quotation"),
    ("> # The Big Color", "quotation"),
    ("# The Big [Color]\n\n[color]: a", "markup"),
    ("# The Big Color\n\n[a](#the-big-color)", "linked_heading"),
    ("# The Big Color\n\n# The Big Colour\n\n[a](#the-big-colour)", "linked_heading"),
  )

  conversion =
    with_option(page, Options { names: ["Color Show"], protected: [Span { start: 7, end: 8 }] })
  expect conversion.text == page and spared(conversion).starts_with("Color:{reason}")
}

test "a word that the prose takes for a name is one in a heading too" {
  conversion = with_option("# Gray on Color\n\n# Color by Gray\n\nWe asked Gray.")
  expect conversion.text == "# Gray on Colour\n\n# Colour by Gray\n\nWe asked Gray."
  expect spared(conversion) == "Gray:likely_name Gray:likely_name Gray:likely_name"
}

expect with_option("# Dark Gray\n\n# We asked Gray").text == "# Dark Grey\n\n# We asked Gray"

test "a name that opens a sentence of the prose is spared where a heading repeats it" {
  name = each("Gray Smith", "Gray J. Smith", "Gray's Anatomy", "Center for the Arts")
  conversion = with_option("# On {name}\n\n# The Gray Center Line\n\n{name} is here.")
  expect conversion.text == "# On {name}\n\n# The Grey Centre Line\n\n{name} is here."
  expect conversion.spared.map(it => it.at.line) == [1, 5]
}
