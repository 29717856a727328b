// Gives the package Markdown that nobody would write.

import respell { Conversion, Options }
import ./helpers { convert_page, convert_plain, jumble }

const scraps: List<Text> = (
  "color,Color,check,bank,é,s,1, , ,    ,\t,\n,\n,\n\n,\r\n,\r,\u{a0},.,\",',“,”,\\,&amp;,&eacute;,"
    + "- ,1) ,> ,# ,---,===,~~~,|,\n-|-\n,[x] ,\{#color},*,**,_,`,``,[,![,],](,(,),#color,]: ,<,>,"
    + "<b ,<b>,<p>,<h1>,</h1>,<code>,</code>,<pre>,</pre>,<style>,<!--,-->,<ab:,[a](#color)"
    + ",\u{ad},\u{fe0f},[^a],[^,[1],<sup>,</sup>,<q>,</q>,</p>,<blockquote>,</blockquote>"
).split(',').map(scrap => "{scrap}")

test "any jumble is converted, at the page's own lines and offsets, and converts back" (
  picks: List<u8>,
) {
  page = jumble(scraps, picks)
  conversion = convert_page(page)
  for at in conversion.changes.map(it => it.at) + conversion.spared.map(it => it.at) {
    expect page[at.start..at.end] == at.word and at.line == page[..at.start].count("\n") + 1
  }

  expect convert_page(conversion.text, "US").text == page
}

fn outside_markup(conversion: Conversion) -> Text {
  changes = conversion.changes.map(it => it.replacement)
  doubts = conversion.doubts.map(it => (it.at.word, it.reason))
  spared =
    conversion.spared.filter(it => it.reason is not :markup).map(it => (it.at.word, it.reason))
  "{changes} {doubts} {spared} {conversion.variety} {conversion.inconsistencies.map(it => it.at.word)}"
}

const prose: List<Text> = [
  "color", "Color", "check", "cash", "grey", "so.", "\"a", "b\"", "'c", "d'",
]

// Each of these is one piece of code, whatever is put in it.
fn as_code(inside: Str, form: Int) -> Text {
  line = inside.replace("\r", " ").replace("\n", " ")
  lines = inside.replace("\r", "\n")
  match form {
    0 => "`a{line.replace("`", "")}`"
    1 => "\n```\n{lines.replace("`", "")}\n```\n"
    2 => "\n\n    a{lines.replace("\n", "\n    ")}\n"
    3 => "\n- ~~~\n  {lines.replace("~", "").replace("\n", "\n  ")}\n  ~~~\n"
    else => "\n<script>{lines.replace("</pre>", "")}</script>\n"
  }
}

test "code comes through as it is, and has no say in the prose around it" (
  before: List<u8>,
  inside: List<u8>,
  after: List<u8>,
) {
  (left, right) = (jumble(prose, before, between: " "), jumble(prose, after, between: " "))
  form = each(0..5)
  code = as_code(jumble(scraps, inside), form)
  conversion = convert_page(left + code + right)
  expect conversion.text.contains(code)
  expect outside_markup(conversion)
    == outside_markup(convert_page(left + as_code("", form) + right))
}

const title_words: List<Text> = ("Color,Gray,Check,Cash,Per Cent,color,check,of,Mr.,`a`,\",\u{ad},[Color],[,](a),[a](#color-grey)").split(
  ','
).map(word => "{word}")

// Each of the headings starts with "#", and no other line does.
fn page_of(lines: [List<u8>]) -> Text {
  var page = "[colour]: a\n"
  for at, picks in lines {
    text = jumble(title_words, picks.first_items(4), between: " ")
    page.add(match at % 4 {
      0 => "# {text}\n"
      2 => "\n#a | {text}\n-|-\n"
      else => "{text}\n"
    })
  }

  page
}

test "the option for Title Case changes nothing outside headings, or in plain text" (
  lines: List<List<u8>>,
) {
  (page, options) = (page_of(lines), Options { converts_title_case: true })
  target = each("US", "GB")
  [with_option, without] = [convert_page(page, target, options), convert_page(page, target)].map(
    it => it.text.lines().filter(line => not line.starts_with("#")).join("\n")
  ) else panic("there are two")
  expect with_option == without
  expect convert_plain(page, target, options) == convert_plain(page, target)
}
