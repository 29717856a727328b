// Converts pages that have links, images and definitions.

import respell { Options }
import ./helpers { convert_page, expect_spares_color, spared }

test "a link's text changes, unless it's a label" {
  page = "See [the color](docs/color \"Gray\") and ![a harbor][gray], or [Center].\n\n"
    + "[gray]: img/harbor\n[center]: help"
  conversion = convert_page(page)
  expect conversion.text
    == page.replace("[the color]", "[the colour]").replace("![a harbor]", "![a harbour]")
  expect conversion.spared.map(it => it.reason) == List.filled(7, respell.SpareReason.markup)
}

test "a link's target and title are markup" {
  expect_spares_color(
    each(
      "[gray](color) ![gray]( <a color> ) [gray]()",
      "[gray](a(b(c))color\\)color 'color \\' ) color') gray",
      "[gray\ngray](\ncolor\n(color\ncolor)\n)",
      "[![gray](color)](color) [a [gray] `]`](color)",
      "[a]([b]([gray](color \"color\")",
      "[gray]({"(".repeat(99)}color{")".repeat(99)})",
      "<https://a.b/`color> <color@a.b> gray `",
      "<p>[gray](color)",
    )
  )
}

test "labels and definitions are markup" {
  expect_spares_color(
    each(
      "[gray][color] [COLOR][] ![color] [color](gray gray)\n\n[color]: color",
      "[a\n color]:\n  <color>\n  'color\ncolor'\n[b]: color\ngray [A  Color]",
      "[color]\n\n- [color]: color\n> [a]:\n> color",
      "[color]: color\n(gray) gray",
      "[color]: color\ngray\n===",
      "[color]: color\n===\n    gray",
      "[color]: color\n---\n    color",
      "[color]: color\ngray|a\n-|-",
      "[color]: color\n|-|",
    ).replace("\n", each("\n", "\r\n"))
  )
}

test "brackets that make no link are prose" {
  expect_spares_color(
    each(
      "[gray] [gray][gray] gray](gray) [gray] (gray) [gray",
      "\\[gray](gray) [gray\\](gray)",
      "[a](gray gray) [a](gray(gray) [a](<gray) [a](gray",
      "[a [gray](color)](gray)",
      "[gray]: gray gray",
      "[gray]:",
      "a\n[gray]: gray",
    )
  )
}

test "a link's brackets and target take up no room" {
  conversion =
    convert_page("Cash [it](a/b/c/d/e/f) as a check. Check the `bank` now. [Labor](x) Day came.")
  expect conversion.changes.map(it => (it.at.word, it.replacement)) == [("check", "cheque")]
  expect conversion.doubts.map(it => (it.at.word, it.reason)) == [("Check", :no_clue)]
  expect spared(conversion) == "Labor:likely_name"
}

expect spared(convert_page("[pearl](a.b) ![harbor](c)", "GB", Options { names: ["pearl harbor"] }))
  == "harbor:listed_name"

test "a label that's seen takes up room, but is no clue and opens no quotation" {
  definitions = "\n\n[bank]: a\n[a b c d's]: a\n[\"a]: a"
  expect convert_page("[bank] check{definitions}").doubts.size == 1
  expect convert_page("cash [a b c d's] check{definitions}").changes.size == 1
  expect convert_page("cash [a b c d's] e check{definitions}").doubts.size == 1
  expect_spares_color("[\"a] gray{definitions}")
}

// Respelling may make a new link.
expect convert_page("[color]\n\n[colour]: a").text == "[colour]\n\n[colour]: a"
