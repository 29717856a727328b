// Converts pages that have emphasis.

import ../markdown/pages as markdown
import ./helpers { convert_page, expect_spares_color }

fn seen(page: Str) -> Text { markdown.Page.new(page).view.text }

test "only the marks that pair up are hidden" {
  expect seen("*a* __b__ ***c** d* (_“é”_)") == "a b c d (“é”)"
  expect seen("**a* b") == "*a b" and seen("*a _b* c_") == "a _b c_"
  expect seen("*a**b*") == "a**b" and seen("*[a*](b)") == "*a*"
  unpaired = each("a * b * c", "a_b_ é_c_", "*a _", "a*\"b\"*", "*a\n\nb*")
  expect seen(unpaired) == unpaired
}

test "emphasis takes up no room" {
  mark = each("*", "**", "_", "___")
  expect_spares_color(
    "{mark}Color{mark} Day. {mark}Dr{mark}. Color. {mark}Color{mark}'s Inn",
    "likely_name",
  )
  expect_spares_color("{mark}'color'{mark} gray and {mark}Ann{mark}'s gray", "quotation")
  expect_spares_color("{mark}color{mark}.png", "address")
  expect convert_page("per {mark}cent{mark}, {mark}per cent{mark}", "US").text
    == "per {mark}cent{mark}, {mark}percent{mark}"
}

test "emphasis still separates words" {
  expect_spares_color("dis*gray*ed")
  expect convert_page("a*bank* check").changes.size == 1
}
