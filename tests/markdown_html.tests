// Converts pages that have HTML in them.

import ./helpers { convert_page, expect_spares_color }

expect convert_page(`<center>Color is <b class="gray">gray</b>.</center> <code>color</code>`).text
  == `<center>Colour is <b class="gray">grey</b>.</center> <code>color</code>`

test "tags and comments are markup, and the text between them is prose" {
  html = each(
    "<color>gray</color >",
    "<a b='>color' c=color\n color = \"'color\"/> gray",
    "<!-- color > \n color --> gray <!--> gray",
    "<?color > color?> gray <!DOCTYPE color> gray <![CDATA[ > color ]]> gray",
  )

  expect_spares_color(each("", "gray ", "<div>\n", "- ") + html)
}

test "everything in an element for code is markup" {
  name = each("code", "pre", "script", "STYLE")
  code = each("color", "<b>color</b> \"color", "\ncolor\n\n# color\n\n", "if (a<b) color")
  before = each("", "gray ", "<div>\n") + "<{name} color>{code}"
  expect_spares_color(before + each("</{name.lower_ascii()}> gray", ""))
}

test "such an element ends at its own closing tag" {
  expect_spares_color(
    each(
      "<code><code></code> color</code> gray",
      "<pre><code></code> color</pre> gray",
      "<script>'<script><!--' color</script> gray -->",
      "<code>`</code>` color</code> gray",
      "`<code>` <!-- <pre> --> </code> gray",
    )
  )
}

test "in a paragraph, what isn't a whole tag is prose" {
  expect_spares_color(
    "a {each("< gray >", "<b, gray>", "<b gray", "\\<gray>", "<!-- gray\n\n-->")}"
  )
}

test "in a block of HTML, a tag or a comment runs as far as a browser takes it" {
  expect_spares_color(
    each(
      "<div @click=\"color\"color>gray",
      "<div a=\"color\n\ngray",
      "<p>`<b a='`' color> \\<color> gray",
      "<!--\n\ncolor\n\n--> gray",
      "<div>\n<!-- color\n\ncolor --> gray",
      "<!-- color\n\ncolor",
      "<div>\n    gray `color`\n\n    color",
      "<b>\n~~~\ngray",
    )
  )
}

test "a tag that its block cuts off still has its link, but starts no code" {
  expect_spares_color("<div><code a='\n\ngray")
  expect convert_page("<div><a href='#color' b='\n\n# Color").changes.is_empty()
}

test "tags take up no room" {
  tag = each("<b title=\"A. b c d e f 'g\">", "<!-- oil. \"No -->", "<style>a b c d e</style>")
  gap = each("{tag}", " {tag} ", "\n{tag}\n".replace("\n<", "\n<i><"))
  expect convert_page("cash a b c d{gap}check").changes.size == 1
  expect convert_page("cash a b c d e{gap}check").doubts.size == 1
  expect_spares_color("Color{gap}Day is gray", "likely_name")
  expect_spares_color("\"color{gap}color\" gray", "quotation")
  expect convert_page("per{gap}cent", "US").changes.is_empty()
}

test "a tag that breaks the line reads as a space, and any other doesn't split an address" {
  expect_spares_color("<p>It is gray.</p><p>Gray it is.<br>Gray")
  expect_spares_color("color<b>s</b>.png", "address")
}

test "an element for code reads like code in backticks, or like a code block" {
  expect_spares_color("<code>A.</code> Color", "likely_name")
  expect_spares_color("\"color <pre>x</pre> Gray", "unclosed_quotation")
}
