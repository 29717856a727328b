// Converts pages of ten megabytes that are full of unmatched or deeply nested marks. Each takes
// about a second when it's optimized. A search that started again at each mark would take hours.

import respell { Family, Lexicon, Options }

const page_size = 10_000_000
const time_limit = 30s

// Each page has an equal share of each of its patterns, one after the other.
const patterns: List<List<Text>> = [
  ["# The Color\n\nSee [the *color*](#the-color) and `a`.\n\n- [x] b\n\n"],
  ["[a](", "[a](<", "[a](b \"", "[a](b (", "[a]["],
  ["[", "]", "![", "](a)"],
  ["*a ", "a_ ", "`` ` ", "\\``", "&a"],
  ["a <!--", "<?", "<a b=\"", "<ab:"],
  ["- ", "a", "\n", "> ", "a\n"],
  ["[a]: b\n", "|-|\n", "# color\n", "# colour\n[a](#colour)\n"],
  ["a", "`", "check ", "`"],
  ["# The `A` Color\n", "Color ", "\n\n", "Color Day. "],
  ["[colour]: b\n", "[a [color] b](c)", "![", "[a](b)", "][color]", "[color]", "(b)"],
  ["[a]: gray scale\n\n", "[b [a] c](d)"],
  ["<blockquote>", "<q>", "<q>a<p>", "</q>", "</blockquote>", "</blockquote>"],
  ["a.", "[1])", "[^a", "<sup>1</sup>", "<sup>1", "</sup>", "<li>a"],
  ["# \u{26a0}\u{fe0f} color\n[a](#b)\n", "a", "\u{fe0f}", "*\u{fe0f}\u{20e3}"],
]

// Each of its targets would be whole without the one space, and holds all the later ones.
fn nested_targets() -> Text {
  "[a](b) " + "[a](".repeat(page_size / 5) + "gray scale" + ")".repeat(page_size / 5)
}

fn main() -> u8 {
  lexicon = Lexicon.new(
    ["US", "GB"],
    [
      Family { stems: ["color", "colour"] },
      Family { stems: ["gray scale", "greyscale"] },
      Family { stems: ["check", "cheque"], clues: ["bank"] },
      Family { stems: ["check", "check"] },
    ],
  )
  for parts in patterns {
    page = parts.map(it => it.repeat(page_size / parts.size / it.size)).join("")
    if not converts_in_time("{parts}", page, lexicon) { return 1 }
  }

  if converts_in_time("nested targets", nested_targets(), lexicon) { 0 } else { 1 }
}

fn converts_in_time(name: Str, page: Str, lexicon: Lexicon) -> Bool {
  options = Options { format: :markdown, converts_title_case: true }
  start = Clock.monotonic()
  conversion = respell.convert(page + "\n\nA color", lexicon, "GB", options)
  time = Clock.monotonic() - start
  Console.print("{name}: {time}")
  time <= time_limit and conversion.text.ends_with("A colour")
}
