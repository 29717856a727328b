// Helps the tests to make a text, to convert it with a small American and British lexicon, and to
// say what became of it.

import respell { Conversion, Family, Format, Lexicon, Options }

const lexicon = Lexicon.new(
  ["US", "GB"],
  [
    Family { stems: ["color", "colour"], endings: ["", "s"] },
    Family { stems: ["center", "centre"], endings: ["", "s"] },
    Family { stems: ["gray", "grey"], endings: ["", "s"] },
    Family { stems: ["harbor", "harbour"], endings: ["", "s"] },
    Family { stems: ["neighbor", "neighbour"], endings: ["", "s"] },
    Family { stems: ["labor", "labour"] },
    Family { stems: ["organize", "organise"] },
    Family { stems: ["percent", "per cent"] },
    Family { stems: ["check", "cheque"], clues: ["bank", "cash"] },
    Family { stems: ["check", "check"], clues: ["oil"] },
    Family { stems: ["license", "licence"], clues: ["a"] },
    Family { stems: ["license", "license"], clues: ["to"] },
  ],
) catch e {
  panic("{e}")
}

pub fn convert_as(
  format: Format,
  text: Str,
  target: Str = "GB",
  options: Options = Options {},
) -> Conversion {
  respell.convert(text, lexicon, target, Options { ..options, format })
}

pub fn convert_plain(text: Str, target: Str = "GB", options: Options = Options {}) -> Conversion {
  convert_as(:plain, text, target, options)
}

pub fn convert_page(page: Str, target: Str = "GB", options: Options = Options {}) -> Conversion {
  convert_as(:markdown, page, target, options)
}

pub fn to_british(text: Str, options: Options = Options {}) -> Text {
  convert_plain(text, "GB", options).text
}

// Gives each spared word with its reason, as in "color:markup".
pub fn spared(conversion: Conversion) -> Text {
  conversion.spared.map(it => "{it.at.word}:{it.reason.name}").join(" ")
}

// The words that changed, that were flagged and that were spared, as they were written.
pub data Outcome { changed: List<Text> = [], doubted: List<Text> = [], spared: List<Text> = [] }

pub fn outcome(conversion: Conversion) -> Outcome {
  Outcome {
    changed: conversion.changes.map(it => it.at.word),
    doubted: conversion.doubts.map(it => it.at.word),
    spared: conversion.spared.map(it => it.at.word),
  }
}

// Gives what's reported, without the offsets, so that two texts can be shown to convert alike.
pub fn report(conversion: Conversion) -> Text {
  changes = conversion.changes.map(it => (it.replacement, it.at.line))
  doubts = conversion.doubts.map(it => (it.at.word, it.reason))
  strays = conversion.inconsistencies.map(it => it.at.word)
  "{changes} {doubts} {spared(conversion)} {conversion.variety} {strays}"
}

// The page has "gray" wherever it must change, and "color" wherever it must be spared.
pub fn expect_spares_color(page: Str, reason: Str = "markup") {
  conversion = convert_page(page)
  expect conversion.text == page.replace("gray", "grey").replace("Gray", "Grey")
  expect spared(conversion).lower_ascii()
    == List.filled(page.lower_ascii().count("color"), "color:{reason}").join(" ")
}

// Turns a generated byte into one of the choices.
pub fn picked<T: Owned + Copy>(choices: [T], pick: u8) -> T { choices[Int(pick) % choices.size] }

pub fn jumble(scraps: [Text], picks: [u8], between: Str = "") -> Text {
  picks.map(pick => picked(scraps, pick)).join(between)
}
