// Converts pages where respelling a word could make a new link.

import respell { Family, Lexicon, Options }
import ./helpers { convert_page, expect_spares_color, spared }

const definitions = "\n\n[colour]: x\n[a colour]: x\n[colour `]: x\n[b]: x"

test "a word is spared where it would make a link inside another" {
  options = Options { converts_title_case: each(false, true) }
  conversion = convert_page("[a [color] b](y) and [color]\n\n[colour]: x", "GB", options)
  expect conversion.text == "[a [color] b](y) and [colour]\n\n[colour]: x"
  expect conversion.spared.map(it => (it.at.start, it.reason)) == [(4, :markup)]
}

test "each kind of new link would undo each kind of link around it" {
  inner = each("[color]", "[A\ncolor][]", "[gray][COLOR]", "![gray [color]](y)", "[[color] gray]")
  expect_spares_color("gray [gray {inner}]{each("(y)", "[b]")} gray{definitions}")
}

test "a new link mustn't take the start of the next one for its label" {
  expect_spares_color(
    each(
      "[gray][color](y)",
      "![gray][color][b]",
      "[color][](y)",
      "[a [gray] b][gray][color](y)\n\n[grey]: x",
      "[gray][color `] a` [a](y) `a`",
    ) + definitions
  )
}

test "a new image mustn't hide a link or an image" {
  expect_spares_color(
    "![gray {each("[a](y)", "![b]", "<ab:c>", "<a href=y></a>", "<img src=y>")}][color]{definitions}"
  )
}

test "a new link mustn't cut short a link in HTML" {
  expect_spares_color(
    each(
      "<a href=y>gray [color] gray</a> [gray]",
      "<a name=x>[gray] <A HREF=y>[color]<a>[gray]",
      "<a href=y>\n\n[color]\n\n</a>",
      "[gray <a href=y>gray][color]",
    )
      + definitions
      + "\n[grey]: x"
  )
}

test "a new link mustn't leave its heading with the anchor of a later one that's linked" {
  link = "\n\n[a](#gr)"
  expect_spares_color("# {each("[gr][color]", "gr![color]")}\n# Gr{link}{definitions}")

  page = each("# Gr\n# [gr][color]", "# [color]\n# Gr") + link + definitions
  expect convert_page(page).text == page.replace("color", "colour")
}

test "a new link is made where it undoes none" {
  page = each(
    "[color] [a][color] [color][] ![color]",
    "[a](y)[color] [color] [b] [color](y) [color][b]",
    "[a][color][color](y)",
    "[![color] ![a][color]](y)",
    "![a [color] b](y) [![a](y)][color]",
    "[a [color] b] [a [color] b][c] [[color] [a](y)](z)",
    "[a [dark color] \\[color\\] b](y)",
  )

  expect convert_page(page + definitions).text == page.replace("color", "colour") + definitions
}

test "the words that a label depends on are all spared, and are no evidence of the variety" {
  conversion =
    convert_page("[a [gray color centre] b](y)\n\n[grey colour centre]: x\n[gray colour centre]: x")
  expect spared(conversion) == "gray:markup color:markup gray:markup"
  expect conversion.variety == :identified("GB")
}

test "a word that wouldn't change is reported as it was before" {
  expect convert_page("[a [check] b](y)\n\n[cheque]: x").doubts.size == 1
  expect spared(convert_page("[cash [check] b](y)\n\n[cheque]: x")) == "check:markup"
  expect spared(convert_page("[a [Color] b](y){definitions}")) == "Color:likely_name"
}

test "a word in a Title Case heading is spared in the same way" {
  page = "# [The [Color] Gray](y){definitions}"
  conversion = convert_page(page, "GB", Options { converts_title_case: true })
  expect conversion.text == page.replace("Gray", "Grey") and spared(conversion) == "Color:markup"
}

test "a word is spared if it would only change because a spared one is no longer a clue" {
  lexicon = Lexicon.new(
    ["US", "GB"],
    [
      Family { stems: ["color", "colour"] },
      Family { stems: ["check", "cheque"], clues: ["cash"] },
      Family { stems: ["check", "check"], clues: ["color"] },
    ],
  )

  page = "[cash [check] [color]](y)\n\n[cheque]: x\n[colour]: x"
  conversion = respell.convert(page, lexicon, "GB", Options { format: :markdown })
  expect conversion.text == page and spared(conversion) == "check:markup color:markup"
}

test "a spelling keeps its space where a new target would undo a link" {
  page = each("[a [c](_) d](y)", "[b](_)", "![b](_ 'c')", "[c](_ '[d](y)')", "![[c](y)](_)")
      .replace("_", each("per cent", "a/per\ncent", "colo\u{ad}\nur"))
    + definitions
  conversion = convert_page(page, "US")
  expect conversion.text == page and conversion.spared[0].reason is :markup
}

test "a spelling loses its space where that undoes no link" {
  page = each("[c](per cent) [d](y)", "[b](per cent of it)", "[![c](per cent)](y)") + definitions
  expect convert_page(page, "US").text == page.replace("per cent", "percent")
}

test "a spelling keeps its space where a new definition would undo or redirect a link" {
  page = each(
    "[b]: per cent",
    "[c]: per cent '[d](y)'",
    "[c]: per cent\n\n[a [c] d](y)",
    "[harbour]: per cent\n\n[harbor]\n\n[harbor]: y",
  ) + definitions

  conversion = convert_page(page, "US")
  expect conversion.text == page and spared(conversion).contains("per cent:markup")
}

test "a new definition is made where it undoes no link" {
  page = each("[c]: per cent\n[c] [d](y)", "[b]: per cent of it", "a\n[b]: per cent") + definitions
  expect convert_page(page, "US").text == page.replace("per cent", "percent")
}

test "a heading that would become a definition is spared, and the prose is converted all the same" {
  page = "[Color]: Per Cent\n===\n\n[a [colour] b](y)"
  options = Options { converts_title_case: each(false, true) }
  expect convert_page(page, "US", options).text == page.replace("colour", "color")
}
