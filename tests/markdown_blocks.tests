// Converts pages that have each of Markdown's kinds of block.

import respell { Options, Span }
import ./pages { convert, expect_spares_color, spared }

test "front matter and code blocks are markup" {
  page = each(
    "---\ncolor: x\n\ncolor\n---\ngray\n\n---\ngray",
    "\u{feff}--- \ncolor\n---",
    "---\ngray",
    "\n---\ngray\n---",
    "gray\n```color\ncolor\n\n```\ngray",
    "   ~~~ `color`\ncolor\n   ~~~~ \ngray",
    "````\n```\n~~~~\n```` x\n    ````\ncolor\n````\ngray",
    "gray\n~~~\ncolor\n\ncolor",
    "``` ` gray\ngray\n\n~~\ngray",
    "    color\n\n \tcolor\ngray\n    gray",
  )

  expect_spares_color(page.replace("\n", each("\n", "\r\n", "\r")))
}

test "a code block ends a paragraph, and has no say in the prose" {
  expect spared(convert("So \"color\n~~~\n\"\n~~~\nGray")) == "color:unclosed_quotation"
  expect_spares_color("    Mr Color said \"no\n\ngray")
  expect convert("    cash to Mr Gray\ncheck it. Gray it.").text
    == "    cash to Mr Gray\ncheck it. Grey it."
}

test "a span refers to the page, and comes before markup" {
  options = Options { protected: [Span { start: 4, end: 5 }, Span { start: 16, end: 17 }] }
  expect spared(convert("    color gray\n\ncenter", "GB", options))
    == "color:marked gray:markup center:marked"
}

test "text is plain unless it's said to be Markdown" {
  expect respell.convert("    color", pages.lexicon(), "GB").text == "    colour"
}
