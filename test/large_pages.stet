// Converts pages of ten megabytes that are full of unmatched or deeply nested marks. Each takes
// about a second when it's optimized. A search that started again at each mark would take hours.

import respell { Family, Lexicon, Options }

const page_size = 10_000_000
const time_limit = 30s

// Each page has an equal share of each of its patterns, one after the other.
const patterns: List<List<Text>> = [
  ["# The Color\n\nSee [the *color*](#the-color) and `a`.\n\n- [x] b\n\n"],
  ["[a](", "[a](<", "[a](b \"", "[a](b (", "[a]["],
  ["[", "]", "![", "](a)"],
  ["*a ", "a_ ", "`` ` ", "\\``", "&a"],
  ["a <!--", "<?", "<a b=\"", "<ab:"],
  ["- ", "a", "\n", "> ", "a\n"],
  ["[a]: b\n", "|-|\n", "# color\n", "# colour\n[a](#colour)\n"],
  ["a", "`", "check ", "`"],
]

fn main() -> u8 {
  lexicon = Lexicon.new(
    ["US", "GB"],
    [
      Family { stems: ["color", "colour"] },
      Family { stems: ["check", "cheque"], clues: ["bank"] },
      Family { stems: ["check", "check"] },
    ],
  )
  for parts in patterns {
    page = parts.map(it => it.repeat(page_size / parts.size / it.size)).join("") + "\n\nA color"
    start = Clock.monotonic()
    conversion = respell.convert(page, lexicon, "GB", Options { format: :markdown })
    time = Clock.monotonic() - start
    Console.print("{parts}: {time}")
    if time > time_limit or not conversion.text.ends_with("A colour") { return 1 }
  }

  0
}
