// Converts pages that have HTML's `blockquote` and `q` elements.

import ./helpers { convert_page, expect_spares_color, picked, spared }

test "a blockquote element may hold paragraphs, and others of its kind" {
  page = "<BLOCKQUOTE class=\"post\">\n\nThe color.\n\n<blockquote>It is gray.</blockquote>\n\n"
    + "The center.\n\n</BLOCKQUOTE>\n\nThe colour is grey."
  conversion = convert_page(page)
  expect conversion.text == page
  expect spared(conversion) == "color:quotation gray:quotation center:quotation"
  expect conversion.variety == :identified("GB") and conversion.inconsistencies.is_empty()
}

test "a q element ends at its closing tag, or else with its paragraph" {
  page = "He said <q>the color</q> of the center.\n\nType `<q>` in gray.\n\n"
    + "She said <q>the color.\n\nThe labor."
  expect convert_page(page).changes.map(it => it.at.word) == ["center", "gray", "labor"]
}

// Each piece of a page is prose, or an element that holds more pieces.
type Piece = prose | decoy(u8) | blank_line | element(u8, List<Piece>)

const elements: List<(Text, Text)> = [
  ("<q>", "</q>"),
  ("<Q cite='a>b'>", "</q >"),
  ("<blockquote>", "</BlockQuote>"),
  ("<BLOCKQUOTE\nclass=a>", "</blockquote>"),
]

// None of these opens or closes a quotation, in a paragraph or in a block of HTML.
fn decoys() -> List<Text> {
  ["<q>", "</q>", "<blockquote>", "</blockquote>"].flat_map(tag => {
    forms: List<Text> = [
      "<code>{tag}</code>",
      "<pre>{tag}</pre>",
      "<script>{tag}</script>",
      "<!-- {tag} -->",
      "\n\n<div><!--\n\n{tag} -->",
      "<b title='{tag}'>",
      "\n\n`{tag}`",
      "\n\n\\{tag}",
      "\n\n```\n{tag}\n```\n",
      tag.replace(">", "s>"),
    ]

    forms
  })
}

// The prose is "color" inside an element, and "gray" outside.
fn written(pieces: [Piece], word: Str = "gray") -> Text {
  var page = ""
  for piece in pieces {
    match piece {
      :prose => page.add(" a {word} ")
      :decoy(pick) => page.add(picked(decoys(), pick))
      :blank_line => page.add("\n\n")
      :element(pick, inside) => {
        (open, close) = picked(elements, pick)
        page.add("a " + open + written(inside, "color") + close)
      }
    }
  }

  page
}

test "just the prose in the elements is spared, however they nest" (pieces: List<Piece>) {
  expect_spares_color(written(pieces), "quotation")
}

test "a tag in code or a comment opens and closes nothing" {
  ((open, close), decoy) = (each(elements), each(decoys()))
  expect_spares_color("gray {decoy} gray {open}color {decoy} color{close} gray", "quotation")
}

test "a blockquote that's never closed runs to the end of the page" (
  before: List<Piece>,
  inside: List<Piece>,
) {
  expect_spares_color("{written(before)}<blockquote>{written(inside, "color")}", "quotation")
}

test "a q that's never closed runs as far as a quotation mark would" {
  page = each(
    "gray \"color\ncolor<br>color\n\ngray",
    "# a \"color\ngray",
    "a \"color | gray\n-|-",
    "- a \"color\n- color\n\n- gray",
    "a \"color\n```\n```\ngray",
    "a \"color <pre></pre> gray",
    "<div>\"color<p>color</p>color\n\ngray",
  )

  expect_spares_color(page, "unclosed_quotation")
  expect_spares_color(page.replace("\"", each("<q>", "<q><q>", "<q><q></q>")), "quotation")
}

test "a tag without its partner takes in no other paragraph" {
  expect_spares_color(
    each(
      "<p><q>color</p><p>gray</p>",
      "a <q>color\n\ngray <q>color</q> gray",
      "gray</q></blockquote> gray <q>color</blockquote> color</q> gray",
    ),
    "quotation",
  )
}

test "a tag opens its element even if the end of a block of HTML cuts it off" {
  tag = each("<pre></pre><BLOCKQUOTE\nclass=a>", "<blockquote class=a\n\nid=b>")
  expect_spares_color("{tag} color </blockquote> gray", "quotation")
}
