// Converts lists whose items have labels, and wrapped prose that only looks like one.

import ./helpers { Outcome, convert_plain, outcome, picked, to_british }

test "the first word of a list item isn't taken for a name" {
  conversion = convert_plain(
    "Steps:\n1) Color the page\n(ii) Center the title\n\n1.2 Organize files\n\nColor matters."
  )

  expect conversion.text
    == "Steps:\n1) Colour the page\n(ii) Centre the title\n\n1.2 Organise files\n\nColour matters."
  expect conversion.spared.is_empty()
}

test "neither a label nor a word of another item is a clue" {
  text = "(a) License it at the bank\n(b) Check it"
  conversion = convert_plain(text)
  expect conversion.text == text
  expect conversion.doubts.map(it => (it.at.word, it.reason))
    == [("License", :no_clue), ("Check", :no_clue)]
}

test "a bracketed number in wrapped prose isn't a label" {
  conversion = convert_plain("We wrote to\n(1) Gray and (2) Smith about the color.")
  expect conversion.text == "We wrote to\n(1) Gray and (2) Smith about the colour."
  expect conversion.spared.map(it => (it.at.word, it.reason)) == [("Gray", :likely_name)]
}

test "a name that opens an item is spared by the usual rules" {
  text = "1) Gray Smith spoke.\n2) Gray left.\n3) We met Gray."
  conversion = convert_plain(text)
  expect conversion.text == text
  expect conversion.spared.map(it => (it.at.word, it.reason))
    == [("Gray", :likely_name), ("Gray", :likely_name), ("Gray", :likely_name)]
}

fn all_labels() -> List<Text> {
  units: List<Text> = ["", "i", "ii", "iii", "iv", "v", "vi", "vii", "viii", "ix"]
  var marks: List<Text> = ["007", "é", "E\u{301}", "я", "١٢"]
  for number in 0..1000 { marks.push("{number}") }
  for letter in "abcdefghijklmnopqrstuvwxyz".chars { marks.push("{letter}") }
  for number in 1..40 { marks.push("x".repeat(number / 10) + units[number % 10]) }

  var labels: List<Text> = ["1.2", "4.1.3", "10.20.30.40", "1910.1200"]
  for mark in marks { labels.extend(["{mark})", "({mark})"]) }
  labels + labels.map(label => label.upper_ascii())
}

test "every label ends the sentence before it, opens another and is no clue" {
  missed = all_labels().filter(label => {
    text = "{label} Color the bank\n{label} Check a color\n{label} License"
    conversion = convert_plain(text)
    conversion.changes.size != 2 or conversion.doubts.size != 2
  })

  expect missed == []
}

const items: List<Text> = [
  "Color it",
  "Gray Smith",
  "Gray left.",
  "we met Gray",
  "Center for the Arts",
  "the bank",
  "Check it",
  "License it",
  "\"Color\" it",
  "*Color* it",
  "the oil and\nGray",
  "",
]

const some_labels: List<Text> = ["1)", "(a)", "A)", "(XIV)", "4.1.3"]

test "a list reads the same with labels as with bullets" (picks: List<(u8, u8)>) {
  lead = each("", "We cash\n \n", "We cash: \n", "We cash.\n", "Do we cash?\n", "\"We cash.\"\n")
  (indent, space, line_end) =
    each(("", " ", "\n"), ("  ", "\t", "\r\n"), ("\u{2003}", "\u{a0}", "\n"))
  var labeled = "{lead}", bulleted = "{lead}"
  for (label, item) in picks.first_items(8) {
    rest = "{space}{picked(items, item)}\n"
    labeled.add(indent + picked(some_labels, label) + rest)
    bulleted.add("{indent}-{rest}")
  }

  expect outcome(convert_plain(labeled.replace("\n", line_end)))
    == outcome(convert_plain(bulleted.replace("\n", line_end)))
}

test "an initial may open an item" {
  text = "{each(some_labels)} {each("I", "J")}. Gray spoke"
  expect to_british(text) == text
}

test "other kinds of label are read as prose" {
  label = each(
    "1234) ",
    "ab) ",
    "xl) ",
    "Xi) ",
    "1a) ",
    "a. ",
    "[1] ",
    "(1 ",
    "((1) ",
    "1)) ",
    "1 ",
    "1: ",
    "(1.2) ",
    "1.2) ",
    "1..2 ",
    ".2 ",
    "1.2a ",
    "1)",
    "1)\n",
    "1)\r\n",
    "- 1) ",
    "## 1.2 ",
    "1) (a) ",
    "So. 1) ",
    "So:\r1) ",
    "So:\u{2028}1) ",
  )

  expect outcome(convert_plain("{label}Color it")) == Outcome { spared: ["Color"] }
}

test "a list ends with its paragraph, and not before" {
  expect outcome(convert_plain("1) Go\n{each("", " ", "\u{a0}\r")}\nWe wrote to\n(2) Gray"))
    == Outcome { spared: ["Gray"] }
  expect outcome(convert_plain("1) Go\n{each("and on", "—", "* * *")}\n2) Color it"))
    == Outcome { changed: ["Color"] }
}

// None of these ends a sentence, or ends its line in a colon.
const leads: List<Text> = [
  "to", "to,", "to;", "to: one", "Dr.", "J.", "e.g.", "Inc.,", "\"Why?\"", "to —", "to\n—", "3.5",
]

test "a name in prose is spared wherever a line wraps before a number" (
  picks: List<(u8, u8, Bool)>,
) {
  var text = "{each("", "1) A list\n\n", "Names:\n", "It ended.\n")}We wrote"
  for (lead, label, wraps) in picks {
    text.add(" {picked(leads, lead)}{if wraps { "\n" } else { " " }}")
    text.add("{picked(some_labels, label)} Gray")
  }

  expect to_british(text) == text
}

expect outcome(convert_plain("We need\n(a) license")) == Outcome { changed: ["license"] }
