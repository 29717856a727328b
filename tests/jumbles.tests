// Gives the package text that nobody would write.

import respell { Family, Lexicon, Options }
import unicode
import ./helpers { jumble }

// Unlike the helpers' lexicon, this has no plurals, so the scrap "s" makes a word that isn't
// listed.
fn lexicon() -> Lexicon {
  Lexicon.new(
    ["US", "GB"],
    [
      Family { stems: ["color", "colour"] },
      Family { stems: ["check", "cheque"], clues: ["bank"] },
      Family { stems: ["check", "check"], clues: ["oil"] },
    ],
  )
}

const scraps: List<Text> = [
  "color",
  "Color",
  "COLOR",
  "check",
  "bank",
  "Dr",
  "s",
  "5",
  "é",
  "\u{301}",
  "\u{ad}",
  "\u{a0}",
  " ",
  " ",
  "\n",
  "\r\n",
  ".",
  "?",
  "-",
  "—",
  "_",
  "@",
  "\"",
  "'",
  "“",
  "”",
  "„",
  "‘",
  "’",
  "«",
  "»",
]

test "any jumble of words and marks is converted, and converts back" (picks: List<u8>, name: Text) {
  text = jumble(scraps, picks)
  options = Options { names: [name] }
  conversion = respell.convert(text, lexicon(), "GB", options)
  for change in conversion.changes {
    at = change.at
    expect text[at.start..at.end] == at.word and at.line == text[..at.start].count("\n") + 1
    expect at.word.replace("\u{ad}", "").lower_ascii() is "color" | "check"
    expect not (text.get(at.start - 1) else ' ').is_letter()
      and not (text.get(at.end) else ' ').is_letter()
  }

  // The name is left out on the way back, where it could be a word that the conversion wrote.
  expect respell.convert(conversion.text, lexicon(), "US").text == text
}

test "any text and any family are accepted or refused without a panic" (
  text: Text,
  stem: Text,
  ending: Text,
) {
  made = Lexicon.new(["A", "B"], [Family { stems: [stem, "b"], endings: [ending] }]) catch e {
    has_apostrophe = plain(stem + ending).has('\'')
    expect e is :not_a_word(0, _) or (e is :different_possessives(0, _) and has_apostrophe)
    return
  }

  expect respell.convert("{stem}{ending}", made, "B", Options { guesses_names: false }).spared
    .is_empty()
  _ = respell.convert(text, made, "A")
}

test "a spelling with any cased letter is found as listed, decomposed and in either case" {
  var missed = List<Text>()
  for code in Set.of(unicode.case_pairs()) {
    letter = Char.of(u32(code)) else panic("these are all characters")
    if not unicode.is_letter(letter) { continue }

    made = Lexicon.new(["A", "B"], [Family { stems: ["a{letter}", "b"] }])
    for typed in [letter, unicode.lower_char(letter), unicode.upper_char(letter)] {
      text = "a{typed} {unicode.nfd("a{typed}")}"
      if respell.convert(text, made, "B").text != "b b" { missed.push("{letter}:{typed}") }
    }
  }

  expect missed == []
}

// Only Turkish and its neighbors pair these with i and I, so Unicode doesn't.
test "a dotted capital I and a dotless small one are found as listed" {
  stem = each("İz", "ız")
  made = Lexicon.new(["A", "B"], [Family { stems: [stem, "b"] }])
  expect respell.convert("{stem} iz", made, "B").text.lower_ascii() == "b iz"
}

test "a family is refused, or each of its spellings converts to just the other" {
  tails: List<Text> = ["", "s", "'s", "’S", "'", "s’", "-s", " s", "'d", "."]
  (a, b) = ("chemist{each(tails)}", "drugstore{each(tails)}")
  made = Lexicon.new(["A", "B"], [Family { stems: [a, b] }]) catch e {
    has_stop = [a, b].any(it => it.ends_with("."))
    expect if has_stop { e is :not_a_word(0, _) } else { e is :different_possessives(0, _) }
    expect [a, b].any(
      it => it.ends_with(".") or plain(it).ends_with("'") or plain(it).ends_with("'s")
    )
    return
  }

  options = Options { guesses_names: false }
  expect plain(respell.convert(a, made, "B", options).text) == plain(b)
  expect plain(respell.convert(b, made, "A", options).text) == plain(a)
}

// Gives the message, for a lexicon whose second family is this one.
fn refusal(family: Family) -> Text? {
  _ = Lexicon.new(["A", "B"], [Family { stems: ["a", "b"] }, family]) catch e { return "{e}" }
  none
}

test "a refusal names the family, a spelling at fault and the true reason" {
  // Each tail is given with its possessive, or with none if no text could match it.
  tails: List<(Text, Text?)> = [
    ("", ""),
    ("s", ""),
    ("-s", ""),
    ("'d", ""),
    ("'s", "'s"),
    ("’S", "'s"),
    ("'", "'"),
    ("s’", "'"),
    (".", none),
    ("''", none),
    (" 's", none),
  ]

  ((a, of_a), (b, of_b)) = (each(tails), each(tails))
  message = refusal(
    each(
      Family { stems: ["chemist{a}", "drugstore{b}"] },
      Family { stems: ["chemist", "drugstore"], regional_endings: [[a, b]] },
    )
  )

  are_words = of_a is not none and of_b is not none
  expect (message is none) == (are_words and of_a == of_b)
  said = message else return
  expect said.contains("family 1")
  expect said.contains("isn't a word") == not are_words
  expect said.contains("differ in their possessive or final apostrophe") == are_words
  expect [("chemist{a}", of_a), ("drugstore{b}", of_b)].any(((spelling, possessive)) => {
    said.contains("\"{spelling}\"")
      and if are_words { possessive != "" } else { possessive is none }
  })
}

fn plain(text: Str) -> Text { text.lower_ascii().replace("’", "'") }

const lines: List<Text> = [
  "", " ", "so \"color", "‘the boys’ color", " ‘color.’ color", "color” color", " - check", "bank",
  " Color",
]

test "any kind of space reads like a plain one" (picks: List<u8>) {
  text = jumble(lines, picks, between: "\n")
  space = each("\t", "\u{a0}", "\u{2003}", "\u{202f}", "\u{3000}")
  expect respell.convert(text.replace(" ", space), lexicon(), "GB").text.replace(space, " ")
    == respell.convert(text, lexicon(), "GB").text
}

test "a soft hyphen never changes which words are found, even where a line breaks at it" {
  word = each("color", "Color", "discolor", "colorful", "color's", "check")
  (at, line_break) = (each(1..word.size), each("", "\n", " \r\n  "))
  if word[at - 1] == '\'' or word[at] == '\'' { return }

  text = "{word[..at]}\u{ad}{line_break}{word[at..]} bank color"
  conversion = respell.convert(text, lexicon(), "GB")
  expect conversion.text.replace("\u{ad}{line_break}", "")
    == respell.convert("{word} bank color", lexicon(), "GB").text
  expect conversion.changes.last()?.at.line == text.lines().size
}

test "a soft hyphen doesn't join words across a space or a paragraph" {
  text = "color\u{ad}{each(" ", "\n\n", "\n- ")}color"
  expect respell.convert(text, lexicon(), "GB").changes.size == 2
}
