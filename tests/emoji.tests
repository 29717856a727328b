// Converts texts whose emoji are typed with U+FE0F.

import respell { Conversion, Options }
import ./pages { convert, expect_spares_color }

fn as_plain(text: Str) -> Conversion { respell.convert(text, pages.lexicon(), "GB") }

test "a link points to a heading with or without its emoji" {
  target = each("#-notes-on-color", "#%EF%B8%8F-notes-on-color")
  page = "# ⚠\u{fe0f} Notes on color\n\nSee [it]({target})."
  expect convert(page).text == page
  expect pages.spared(convert(page)) == "color:linked_heading color:markup"
}

expect convert("# ⚠\u{fe0f} Choosing a Color", "GB", Options { converts_title_case: true }).text
  == "# ⚠\u{fe0f} Choosing a Colour"

test "an emoji is no word, and no part of one" {
  text = "⚠\u{fe0f} Color matters.\n\nℹ\u{fe0f} Center it.\n\n"
    + "1\u{fe0f}\u{20e3} Color it ✔\u{fe0f}gray."
  expect as_plain(text).changes.map(it => it.replacement) == ["Colour", "Centre", "Colour", "grey"]
}

expect as_plain("⚠\u{fe0f} ‘The boys’ color ran.\n\n‘All did.’").changes.is_empty()
