// Converts pages that have each of Markdown's kinds of block.

import respell { Options, Span }
import ./helpers { convert_page, convert_plain, expect_spares_color, spared }

test "front matter and code blocks are markup" {
  page = each(
    "---\ncolor: x\n\ncolor\n---\ngray\n\n---\ngray",
    "\u{feff}--- \ncolor\n---",
    "---\ngray",
    "\n---\ngray\n---",
    "gray\n```color\ncolor\n\n```\ngray",
    "   ~~~ `color`\ncolor\n   ~~~~ \ngray",
    "````\n```\n~~~~\n```` x\n    ````\ncolor\n````\ngray",
    "gray\n~~~\ncolor\n\ncolor",
    "``` ` gray\ngray\n\n~~\ngray",
    "    color\n\n \tcolor\ngray\n    gray",
  )

  expect_spares_color(page.replace("\n", each("\n", "\r\n", "\r")))
}

test "a code block ends a paragraph, and has no say in the prose" {
  expect spared(convert_page("So \"color\n~~~\n\"\n~~~\nGray")) == "color:unclosed_quotation"
  expect_spares_color("    Mr Color said \"no\n\ngray")
  expect convert_page("    cash to Mr Gray\ncheck it. Gray it.").text
    == "    cash to Mr Gray\ncheck it. Grey it."
}

test "a span refers to the page, and comes before markup" {
  options = Options { protected: [Span { start: 4, end: 5 }, Span { start: 16, end: 17 }] }
  expect spared(convert_page("    color gray\n\ncenter", "GB", options))
    == "color:marked gray:markup center:marked"
}

test "text is plain unless it's said to be Markdown" {
  expect convert_plain("    color").text == "    colour"
}

test "a list item's indented paragraph is prose, among code that isn't" {
  conversion = convert_page(
    "---\nlayout: center\n---\nColor it gray.\n\n~~~\ncolor: gray\n~~~\n\n    center it\n\n"
      + "- Item\n\n    The color."
  )

  expect conversion.changes.map(it => (it.at.word, it.at.line))
    == [("Color", 4), ("gray", 4), ("color", 14)]
  expect conversion.spared.map(it => (it.at.line, it.reason))
    == [(2, :markup), (7, :markup), (7, :markup), (10, :markup)]
}

test "code in a list is measured from its item's indent" {
  page = each(
    "- gray\n\n     gray\n\n      color",
    "10. gray\n\n       gray\n\n        color",
    "-    gray\n\n        gray\n\n    color",
    "-     color\n\n  gray",
    "-\tgray\n\n\tgray\n\n\t\tcolor",
    "- a\n  - b\n\n      gray\n\n        color\n\n  gray",
    "- ```\n  color\n\n  ```\n  gray",
    "1. a\n\n    ~~~\n    color\n    ~~~\n    gray",
    "- ```\n  color\ngray",
    "- a\ngray\n\n    gray",
    "- a\n\ngray\n\n    color",
    "-\n\n    color",
    "-\n    gray",
    "* * *\n    color",
    "a\n2. gray\n\n    color",
    "1234567890. gray\n\n            color",
  )

  expect_spares_color(page.replace("\n", each("\n", "\r\n")))
}

test "a block quotation takes in the rest of its paragraph" {
  page = "> The colour was grey,\nshe said of the centre.\n\nThe color is gray."
  conversion = convert_page(page, "US")
  expect conversion.text == page
  expect spared(conversion) == "colour:quotation grey:quotation centre:quotation"
  expect conversion.variety == :identified("US") and conversion.inconsistencies.is_empty()
}

test "a block quotation is a paragraph of its own" {
  expect_spares_color(
    each(
      "gray\n> color\n>> color\n\nGray",
      "> \"color\n- gray",
      "> color\n>\nGray",
      "- > color\n  color\n\n  gray",
      "> - color\n>\n>     color",
      "> ```\ngray",
    ),
    "quotation",
  )
}

expect spared(convert_page("> ~~~\n> color\n> ~~~\n>\n>     color\n> gray"))
  == "color:markup color:markup gray:quotation"

test "an item starts a sentence, whatever comes before it" {
  expect_spares_color("Steps\n{each("-", "1.", "1)", "- [x]", "1. [ ]", "- 1)")} Gray it")
  expect_spares_color("1) One\n(a) Gray it")
}

expect spared(convert_page("[x] Color")) == "Color:likely_name"
expect spared(convert_page("We wrote to\n2) Gray")) == "Gray:likely_name"
expect spared(convert_page("- \"So\n- color\n\n- gray")) == "color:unclosed_quotation"

test "a heading and a table's cell are each a paragraph of their own" {
  expect_spares_color(
    each(
      "So \"color\n# Gray \"color #\nGray",
      "So \"color\ncolor\n===\nGray",
      "- ###### Gray \"color\n  Gray",
      "So \"color\n| Gray \"color | Gray |\n|:-|-:|\n| \"color \\| color | Gray |\nGray",
      "- \"color | Gray\n  --- | :-:\n  \"color | Gray",
    ),
    "unclosed_quotation",
  )
}

test "what only looks like a heading or a table isn't one" {
  expect_spares_color(
    each(
      "\"So\n####### color\n#color\ncolor",
      "\"So\n    ===\ncolor",
      "- \"So\n===\ncolor",
      "\"So | color\n|-|\ncolor",
      "a | b\n-|-\n\n\"So | color",
    ),
    "unclosed_quotation",
  )
}

test "code may come straight after a heading or a table" {
  expect_spares_color("{each("# gray", "gray\n--", "gray|a\n-|-")}\n    color")
}

test "a spelling of several words may wrap, but doesn't run from one block to another" {
  page = each("# Ten per\ncent", "    per\ncent", "# per\n    cent", "a|b\n-|-\na|per\ncent|b")
  conversion = convert_page(page, "US")
  expect conversion.text == page and conversion.spared.is_empty()
  expect convert_page("- ten per\n  cent", "US").text == "- ten percent"
}

test "a soft hyphen joins no word to one in another block" {
  expect_spares_color(
    each(
      "Run:\n\n    x~\ngray it",
      "    color~\n  gray~\n===",
      "# A x~\ngray it",
      "# A gray~ \ngray it",
      "# A gray~\n    color",
      "- ```\n  color~\ngray it",
      "a|b\n-|-\na|gray~\ngray|b",
      "[a]: color~\ngray it",
      "# A gr~\nay",
    )
      .replace("~", "\u{ad}")
      .replace("\n", each("\n", "\r\n"))
  )
}

test "a soft hyphen still joins the lines of one block" {
  (before, after) = each(("", ""), ("- ", ""), ("", "\n==="))
  expect convert_page("{before}col\u{ad}\n  or{after}").text == "{before}colour{after}"
  expect convert_page("{before}dis\u{ad}\n  color{after}").changes.is_empty()
}

test "the word after a soft hyphen that ends code or a heading is converted" {
  before = each("Run:\n\n    x\u{ad}\n", "# A x\u{ad}\n")
  expect convert_page("{before}color it").text == "{before}colour it"
}

test "a page in Title Case has its other words converted" {
  conversion = convert_page(
    "# Choosing a Color\nColor matters.\n\n| Item | Use |\n|-|-|\n| Gray | Center it |\n\n"
      + "- [x] Organize it"
  )

  expect conversion.text
    == "# Choosing a Color\nColour matters.\n\n| Item | Use |\n|-|-|\n| Grey | Centre it |\n\n"
      + "- [x] Organise it"
  expect spared(conversion) == "Color:likely_name"
}

test "a capital in a heading or a header row makes a name only there" {
  expect_spares_color(
    each(
      "# Color met Mr Color",
      "Color | Mr Color\n-|-",
      "# Color it\nAsk Color.",
      "a | b\n-|-\nAsk Color | b\n\nColor left.",
    ),
    "likely_name",
  )

  title = each("# A Color", "A Color\n=", "b | A Color\n-|-")
  expect convert_page("Color|b\n-|-\n\n{title}\n# Color\nColor").text
    == "Colour|b\n-|-\n\n{title}\n# Colour\nColour"
}

expect convert_page("# 1.2 Color it").text == "# 1.2 Colour it"
