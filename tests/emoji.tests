// Converts texts whose emoji are typed with U+FE0F.

import respell { Format, Options }
import unicode
import ./helpers { convert_as, convert_page, convert_plain, jumble, report, spared }

test "a link points to a heading with or without its emoji" {
  target = each("#-notes-on-color", "#%EF%B8%8F-notes-on-color")
  page = "# ⚠\u{fe0f} Notes on color\n\nSee [it]({target})."
  expect convert_page(page).text == page
  expect spared(convert_page(page)) == "color:linked_heading color:markup"
}

expect convert_page("# ⚠\u{fe0f} Choosing a Color", "GB", Options {
  converts_title_case: true,
}).text == "# ⚠\u{fe0f} Choosing a Colour"

test "an emoji is no word, and no part of one" {
  text = "⚠\u{fe0f} Color matters.\n\nℹ\u{fe0f} Center it.\n\n"
    + "1\u{fe0f}\u{20e3} Color it ✔\u{fe0f}gray."
  expect convert_plain(text).changes.map(it => it.replacement)
    == ["Colour", "Centre", "Colour", "grey"]
}

expect convert_plain("⚠\u{fe0f} ‘The boys’ color ran.\n\n‘All did.’").changes.is_empty()

// Reports on the text with this emoji for each 🎨.
fn report_with(text: Str, emoji: Str, options: Options) -> Text {
  report(convert_as(options.format, text.replace("🎨", emoji), "GB", options))
}

test "each of Unicode's emoji reads alike" {
  text = "# 🎨 Color\n\n🎨 Gray🎨gray, cash 🎨 a b c d check [it](#-color)"
  options = Options { format: each(Format.all) }
  wanted = report_with(text, "🎨", options)
  ranges = unicode.property_ranges("Emoji") else panic("Unicode has this property")
  for range in ranges.chunks(2) {
    for code in range[0]..=range[1] {
      base = Char.of(u32(code)) else panic("these are all characters")
      expect report_with(text, "{base}\u{fe0f}", options) == wanted
    }
  }
}

// These start or end with a letter, a digit, a mark, some of Markdown's syntax or a hidden tag.
const sequences: List<Text> = [
  "⚠\u{fe0f}",
  "⚠\u{fe0f}\u{fe0f}",
  "‼\u{fe0f}",
  "ℹ\u{fe0f}",
  "Ⓜ\u{fe0f}",
  "1\u{fe0f}\u{20e3}",
  "1\u{20e3}\u{fe0f}",
  "#\u{fe0f}\u{20e3}",
  "*\u{fe0f}\u{20e3}",
  "❤\u{fe0f}\u{200d}🔥",
  "🏳\u{fe0f}\u{200d}⚧\u{fe0f}",
  "🏴\u{e0067}\u{e0062}\u{e0073}\u{e0063}\u{e0074}\u{e007f}",
]

const scraps: List<Text> = (
  "🎨,🎨,🎨,🎨,color,Color,Gray,check,bank,ol,em,s,1, , , ,\n,\n\n,.,. ,:,-,(,),\",',‘,’,”,«,»,"
    + "\u{ad},# ,*,**,_,`,<b>"
).split(',').map(scrap => "{scrap}")

test "which emoji a jumble has never changes how it's converted" (picks: List<u8>) {
  text = jumble(scraps, picks)
  options = Options { format: each(Format.all), converts_title_case: true }
  wanted = report_with(text, "🎨", options)
  for emoji in sequences { expect report_with(text, emoji, options) == wanted }
}

test "each rule that looks at a neighboring character sees any emoji alike" {
  text = each(
    "color'🎨 🎨_color color\u{ad}\n🎨",
    "a bank\n🎨 check",
    "🎨) a\n2) Color",
    "\"a 🎨\" color \"b\"\"",
    "“a 🎨” color “b” c”",
    "a 🎨'color'🎨 gray",
    "a '🎨 color",
    "a 'em🎨 color",
    "‘🎨ol’ color\n\n‘a’",
    "a »🎨 color« gray",
    "color.🎨 🎨.color",
    "🎨_Color_ Day. _Gray_🎨 a. _Labor_ Day",
    "a 🎨b. Color* Day",
    "*a. Color🎨 Day",
    "*Color* Day *a. Gray*🎨 Day",
    "bank.🎨<b>check",
    "[a🎨'b] color 'c\n\n[a🎨'b]: x",
    "# Color \{🎨}\n[a](#color-)",
    "# Color\n[a](#🎨color)",
  )

  options = Options { format: each(Format.all) }
  expect report_with(text, each(sequences), options) == report_with(text, "🎨", options)
}

test "a link protects its heading whichever parts of the emoji its anchor keeps" {
  emoji = each(sequences)
  (keeps_letters, keeps_marks) = (each(false, true), each(false, true))
  var anchor = ""
  for c in emoji.chars {
    is_letter = unicode.is_letter(c) or c.is_digit()
    is_mark = unicode.category(c) is :nonspacing_mark | :enclosing_mark
    if keeps_letters and (is_letter or (is_mark and keeps_marks)) { anchor.push_char(c) }
  }

  expect convert_page("# {emoji} a_b color\n[a](#{anchor}-a_b-color)").changes.is_empty()
  expect convert_page("# {emoji} color\n# {emoji} colour\n[a](#{anchor}-colour)").changes.is_empty()
}

test "a link protects its heading whether or not underscores beside an emoji are emphasis" {
  anchor = each("color", "\u{fe0f}color", "\u{fe0f}_color_")
  expect convert_page("# ⚠\u{fe0f}_color_\n[a](#{anchor})").changes.is_empty()
}

test "a selector that strays into a word doesn't split it" {
  expect convert_plain("dis{"\u{fe0f}".repeat(each(1..4))}color").changes.is_empty()
}
