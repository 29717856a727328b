// Converts pages that link to their own headings.

import respell { Options, Span }
import ./helpers { convert_page, expect_spares_color, spared }

test "a linked heading is spared, unless it has its own id" {
  conversion = convert_page(
    "# Center the logo\n\n# Gray pages \{#gray}\n\n# Organize it\n\n"
      + "See [how to center](#center-the-logo) and [this](#gray)."
  )

  expect conversion.text
    == "# Center the logo\n\n# Grey pages \{#gray}\n\n# Organise it\n\n"
      + "See [how to centre](#center-the-logo) and [this](#gray)."
  expect spared(conversion) == "Center:linked_heading gray:markup center:markup gray:markup"
}

fn is_linked(page: Str) -> Bool { spared(convert_page(page)).contains("olor:linked_heading") }

test "each kind of link can point to each kind of heading" {
  heading = each("## Color ##", "Color \n--", "- # Color", "> # Color", "<h2>Color</h2>")
  link = each(
    "[a](#color)",
    "[a](<#color-12> 'b')",
    "[a]: #Color",
    "<a HREF=#color>",
    "b <a c='d' href = \" &#35;%63olor\">",
    "> [a](\\#color)",
  )

  expect is_linked("{heading}\n\n{link}") and is_linked("{link}\n\n{heading}")
}

test "an anchor is made from the heading's visible text" {
  (heading, anchor) = each(
    ("# Color & size: it's a-b_c!", "color--size-its-a-b_c"),
    ("# _Color_ <b>a</b>b [c](d) _e", "color-ab-c-_e"),
    ("# Color `a.b` <code>&eacute;</code>", "color-ab-é"),
    ("# Color `` `a` `` b", "color-a-b"),
    ("# Color &amp; CAFÉ", "color--caf%C3%A9"),
    ("# Color 2", each("color-2", "color-2-1")),
    ("# 🎨 Color", each("-color", "🎨-color")),
    ("# Color&nbsp;a", each("color-a", "colora")),
    ("# ![a](b) Color", each("-color", "color", "a-color")),
    ("Color  \r\n  it\r\n=", "color-it"),
  )

  expect is_linked("{heading}\n\n[a](#{anchor})")
}

test "a heading changes if nothing points to it" {
  link = each(
    "[a](#colors)",
    "[a](#color-)",
    "[a](#color-a)",
    "[a](#colour)",
    "[a](b#color)",
    "`[a](#color)`",
    "<!-- <a href='#color'> -->",
    "b <script>'<a href=#color>'</script>",
    "<a title='href=#color'>",
  )

  expect convert_page("# Color\n\n{link}").text == "# Colour\n\n{link}"
}

test "only an id that ends a heading is markup" {
  expect_spares_color(
    each(
      "# Gray \{#color} #",
      "Gray\{#a-color .color}\n===",
      "# \{#gray} a\n\na \{#gray}",
      "# a \\\{#gray}",
      "# `\{#color` gray}",
    )
  )
}

test "the caller's spans come first, then markup, then a linked heading" {
  options = Options { names: ["Harbor"], protected: [Span { start: 2, end: 3 }] }
  page = "# color `gray` Harbor \"labor\"\n[a](#color-gray-harbor-labor)"
  expect spared(convert_page(page, "GB", options))
    .starts_with("color:marked gray:markup Harbor:linked_heading labor:linked_heading")
}

test "a heading isn't respelled into the anchor of a later place that's linked" {
  later = each(
    "# Colour it\n[a](#colour-it)",
    "# Colour it\n# Colour it\n[a](#colour-it-1)",
    "# A \{#colour-it}\n[a](#colour-it)",
    "<a id=colour-it></a> [a](#colour-it)",
  )

  expect_spares_color("# Gray\n# *Color* `it`\n{later} gray", "linked_heading")
  expect convert_page("{later}\n# Color it").text == "{later}\n# Colour it"
}

expect convert_page("# Color\n# Colour\n# A\n[a](#a)").text == "# Colour\n# Colour\n# A\n[a](#a)"
