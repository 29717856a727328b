// Converts pages that have HTML's `blockquote` and `q` elements.

import ./pages { convert, spared }

test "a blockquote element may hold paragraphs, and others of its kind" {
  page = "<BLOCKQUOTE class=\"post\">\n\nThe color.\n\n<blockquote>It is gray.</blockquote>\n\n"
    + "The center.\n\n</BLOCKQUOTE>\n\nThe colour is grey."
  conversion = convert(page)
  expect conversion.text == page
  expect spared(conversion) == "color:quotation gray:quotation center:quotation"
  expect conversion.variety == :identified("GB") and conversion.inconsistencies.is_empty()
}

test "a q element ends at its closing tag, or else with its paragraph" {
  page = "He said <q>the color</q> of the center.\n\nType `<q>` in gray.\n\n"
    + "She said <q>the color.\n\nThe labor."
  expect convert(page).changes.map(it => it.at.word) == ["center", "gray", "labor"]
}
