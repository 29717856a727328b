// Converts pages that have code in backticks, escapes and entities.

import ./helpers { convert_page, convert_plain, expect_spares_color, spared }

test "a quotation mark in code opens nothing" {
  page = "Type `\"` for a gray string, and set `color`."
  expect_spares_color(page)

  as_plain = convert_plain(page)
  expect as_plain.text == page
  expect spared(as_plain) == "gray:unclosed_quotation color:unclosed_quotation"
}

test "code ends at the next run of as many backticks in its block" {
  expect_spares_color(
    each(
      "``color ` color ``` color`` gray",
      "`color\ncolor` gray",
      "`color\\` gray `",
      "\\`gray\\` and \\``color`",
      "``` gray `` gray `color` gray `color`",
      "`gray\n\ngray`",
      "- `gray\n- gray`",
      "`color \\| color` | `gray | gray`\n-|-|-",
    )
  )
}

test "code is one word in small letters, and never a clue" {
  code = "`{each("bank", "Mr", "A. Long Name, of it all!", "?", "of", "i", "a/b.c")}`"
  expect convert_page("cash a b c {code} check").changes.size == 1
  expect convert_page("cash a b c d {code} check").doubts.size == 1
  expect_spares_color("{code} Color. Gray {code} Color {code}. Gray", "likely_name")
  expect_spares_color("({code}) Color", "likely_name")
  expect_spares_color("gray{code}gray, and {code}'s gray")
}

test "an escape or an entity is read as its character" {
  expect_spares_color("\\*gray\\* \\[gray\\] gray\\\ngray&#39;s \\&gray; &gray;")
  expect_spares_color("&quot;color&#34; gray \\\"color\\\"", "quotation")
  expect_spares_color("Color{each("&nbsp;", " &amp; ", "&#10;&#10;", "\\\n")}Day", "likely_name")
  expect_spares_color("C:\\color color\\.png", "address")
  expect spared(convert_page("cash &check;")) == "check:markup"
}

test "part of a word doesn't change because an escape or an entity is beside it" {
  expect_spares_color("text\\_color color&eacute; dis&shy;color")
}

test "a word in backticks has the clues around it, and one that isn't seen has none" {
  expect spared(convert_page("`check` the oil")) == ""
  expect spared(convert_page("[oil](check)\n\n    check oil")) == "check:markup check:markup"
}
