fn english() -> Lexicon {
  Lexicon.new(
    ["US", "GB", "CA"],
    [
      Family { stems: ["color", "colour", "colour"], endings: ["", "s", "ed"] },
      Family { stems: ["harbor", "harbour", "harbour"] },
      Family { stems: ["gray", "grey", "grey"] },
      Family { stems: ["organiz", "organis", "organiz"], endings: ["e", "ed", "ing"] },
      Family { stems: ["cooperat", "co-operat", "co-operat"], endings: ["e", "ion"] },
      Family { stems: ["percent", "per cent", "per cent"] },
      Family { stems: ["check", "cheque", "cheque"], endings: ["", "s"], clues: ["bank", "Cash"] },
      Family { stems: ["check", "check", "check"], endings: ["", "s", "ed"], clues: ["oil"] },
    ],
  )
}

fn british_text(text: Str) -> Text { convert(text, english(), "GB").text }

test "listed words change, from and to any variety" {
  texts = [("US", "organize colors"), ("GB", "organise colours"), ("CA", "organize colours")]
  (_, original) = each(texts)
  (target, wanted) = each(texts)
  expect convert(original, english(), target).text == wanted
}

test "only whole listed words change" {
  text = "discolor colorful color2 text_color écolor color\u{301} dis\u{ad}color"
  expect british_text(text) == text
  expect british_text("color-blind, color's (_gray_)\r\n") == "colour-blind, colour's (_grey_)\r\n"
}

expect british_text("dis\u{ad}\ncolor, color\u{ad}\nful") == "dis\u{ad}\ncolor, color\u{ad}\nful"

expect british_text("Color or COLOR or coLOR") == "Colour or COLOUR or coLOUR"
expect british_text("") == ""

test "each change is reported where it was in the original" {
  expect convert("é color\ngrey gray", english(), "GB").changes == [
    Change { at: Occurrence { word: "color", start: 3, end: 8, line: 1 }, replacement: "colour" },
    Change { at: Occurrence { word: "gray", start: 14, end: 18, line: 2 }, replacement: "grey" },
  ]
}

expect convert("color", english(), "AU") fails :unknown_variety("AU")

// Gives the converted text, and the reason for each doubt.
fn text_and_doubts(text: Str, options: Options = Options {}) -> (Text, List<DoubtReason>) {
  conversion = convert(text, english(), "GB", options)
  (conversion.text, conversion.doubts.map(doubt => doubt.reason))
}

test "a clue on either side settles a word" {
  expect text_and_doubts("CASH the check") == ("CASH the cheque", [])
  expect text_and_doubts("Checks from the bank's vault") == ("Cheques from the bank's vault", [])
  expect text_and_doubts("check the oil") == ("check the oil", [])
}

test "a word with no clue is flagged, with its choices" {
  at = Occurrence { word: "Check", start: 0, end: 5, line: 1 }
  conversion = convert("Check the banknote", english(), "GB")
  expect conversion.text == "Check the banknote"
  expect conversion.doubts == [Doubt { at, choices: ["Cheque", "Check"], reason: :no_clue }]
}

test "clues for two targets leave a doubt, even at two against one" {
  expect text_and_doubts("bank cash check oil") == ("bank cash check oil", [:conflicting_clues])
}

test "a word whose meanings agree on the target needs no clue" {
  conversion = convert("check the cheque for oil", english(), "US")
  expect conversion.text == "check the check for oil" and conversion.doubts.is_empty()
}

test "a clue reaches five words, or as far as the caller says" {
  expect text_and_doubts("bank 1 2 3 4 check 1 2 3 4 5 oil").0
    == "bank 1 2 3 4 cheque 1 2 3 4 5 oil"
  expect text_and_doubts("oil 1 2 3 4 5 check 1 2 3 4 bank").0
    == "oil 1 2 3 4 5 cheque 1 2 3 4 bank"
  expect text_and_doubts("cash the check", Options { clue_distance: 1 })
    == ("cash the check", [:no_clue])
}

test "a clue doesn't reach into another sentence" {
  text = each("We had no cash. Check it.", "Go and check. Cash is short.", "cash\n\ncheck")
  expect text_and_doubts(text) == (text, [:no_clue])
}

fn marking(start: Size, end: Size) -> Options { Options { protected: [Span { start, end }] } }

test "a word is spared if any of it is in a passage that the caller marks" {
  expect text_and_doubts("color color color", marking(5, 12)).0 == "colour color colour"
  expect text_and_doubts("color color color", marking(4, 7)).0 == "color color colour"
  expect text_and_doubts("color", marking(2, 2)).0 == "colour"
}

test "a protected word is reported as spared only if it would have been changed or flagged" {
  conversion = convert("color colour check", english(), "GB", marking(0, 18))
  expect conversion.spared.map(it => (it.at.word, it.reason))
    == [("color", :marked), ("check", :marked)]
  expect conversion.doubts.is_empty()
}

expect text_and_doubts("cash check", marking(0, 4)) == ("cash check", [:no_clue])

test "a marked passage must be a range of the text" {
  (start, end) = each((0, 3), (2, 0), (0, 1))
  expect text_and_doubts("é", marking(start, end)) fails :bad_span(Span { start, end })
}

fn spared_reasons(text: Str, options: Options = Options {}) -> List<(Text, SpareReason)> {
  convert(text, english(), "GB", options).spared.map(it => (it.at.word, it.reason))
}

test "quotations are spared, and the words around them aren't" {
  text = "color “gray check” color 'the boys' harbor' color \"colors"
  expect text_and_doubts(text)
    == ("colour “gray check” colour 'the boys' harbor' colour \"colors", [])
  expect spared_reasons(text) == [
    ("gray", :quotation),
    ("check", :quotation),
    ("harbor", :quotation),
    ("colors", :unclosed_quotation),
  ]
}

test "listed names are spared" {
  options = Options { names: ["Pearl Harbor"] }
  expect text_and_doubts("PEARL HARBOR is a harbor", options).0 == "PEARL HARBOR is a harbour"
  expect spared_reasons("Pearl Harbor", options) == [("Harbor", :listed_name)]
}

test "likely names and addresses are spared" {
  text = "Gray skies met Mr Cash at Pearl Harbor to check color.org"
  expect text_and_doubts(text)
    == ("Grey skies met Mr Cash at Pearl Harbor to check color.org", [:no_clue])
  expect spared_reasons(text) == [("Harbor", :likely_name), ("color", :address)]
}

test "with guessing off, a heading is converted apart from its listed names" {
  options = Options { guesses_names: false, names: ["Pearl Harbor"] }
  expect text_and_doubts("The Color of Pearl Harbor", options).0 == "The Colour of Pearl Harbor"
}

// Gives the text's variety, and the words that depart from it.
fn survey(text: Str) -> (Variety, List<Text>) {
  conversion = convert(text, english(), each("US", "GB"))
  (conversion.variety, conversion.inconsistencies.map(usage => usage.at.word))
}

test "the variety is the one that most words fit" {
  expect survey("gray color") == (:identified("US"), [])
  expect survey("organize colours") == (:identified("CA"), [])
  expect survey("organise grey colors") == (:identified("GB"), ["colors"])
}

test "an inconsistency says which varieties it belongs to" {
  at = Occurrence { word: "grey", start: 13, end: 17, line: 1 }
  expect convert("color harbor grey", english(), "GB").inconsistencies
    == [Usage { at, varieties: ["GB", "CA"] }]
}

test "a tie is reported as one, and is inconsistent only if the text is mixed" {
  expect survey("grey colour") == (:tied(["GB", "CA"]), [])
  expect survey("gray colour") == (:tied(["US", "GB", "CA"]), ["gray", "colour"])
}

test "shared spellings, names and quotations are no evidence" {
  expect survey(each("", "checked a check", "at Pearl Harbor", "\"color\"")) == (:unknown, [])
}

test "a clue can make a shared spelling regional" {
  expect survey("organise a grey bank check") == (:identified("GB"), ["check"])
  expect survey("organise a grey oil check") == (:identified("GB"), [])
}

test "a stated source rules out meanings, and stray words still change" {
  text = "check with the bank. Then check the color"
  expect text_and_doubts(text, Options { source: "CA" })
    == ("check with the bank. Then check the colour", [])
  expect text_and_doubts(text, Options { source: "US" })
    == ("cheque with the bank. Then check the colour", [:no_clue])
  expect text_and_doubts(text, Options { source: "AU" }) fails :unknown_variety("AU")
}

test "the identified variety rules out nothing" {
  expect text_and_doubts("organise a grey check") == ("organise a grey check", [:no_clue])
}

test "a spelling may have a hyphen or a space" {
  (american, british) = ("Cooperate 5 PERCENT", "Co-operate 5 PER CENT")
  expect british_text(american) == british
  expect convert(british, english(), "US").text == american
  expect convert("co\u{2011}operate per\ncent", english(), "US").text == "cooperate percent"
}

test "its parts alone aren't listed words" {
  text = "operate per century, per. Cent, per\n\ncent, per-cent"
  expect convert(text, english(), "US").text == text
}

test "the longest listed spelling wins" {
  lexicon = Lexicon.new(
    ["US", "GB"],
    [Family { stems: ["color", "colour"] }, Family { stems: ["colorblind", "colour-blind"] }],
  )

  expect convert("colour-blind colour-fast", lexicon, "US").text == "colorblind color-fast"
}

test "a spelling is found whole when it ends like a possessive" {
  lexicon = Lexicon.new(["A", "B"], [Family { stems: ["it's", "its"], endings: ["'s"] }])
  conversion = convert("it it's's", lexicon, "B")
  expect conversion.doubts.is_empty() and conversion.inconsistencies.is_empty()
  expect conversion.text == "it its's"
}

expect "{ConvertError.unknown_variety("AU")}" == "the lexicon has no variety named \"AU\""

expect "{ConvertError.bad_span(Span { start: 2, end: 0 })}"
  == "bytes 2 to 0 aren't a range of the text"

// Work that grew with the square of a paragraph's size would take this past its time limit.
test "a very long paragraph is converted" {
  set_time_limit(120s)
  (piece, changes) =
    each(("'yes' color ", 1), ("'5 color ", 1), ("\"color ", 0), ("bank check ", 1))
  expect convert(piece.repeat(100_000), english(), "GB").changes.size == changes * 100_000
}

test "beside a second meaning, each copy of a family brings its clues" {
  bank = Family { stems: ["check", "cheque"], clues: ["bank"] }
  oil = Family { stems: ["check", "check"], clues: ["oil"] }
  repeated = Lexicon.new(["US", "GB"], [bank, Family { ..bank, clues: ["cash"] }, oil])
  conversion = convert("Cash a check. Bank a check. Check it.", repeated, "GB")
  expect conversion.text == "Cash a cheque. Bank a cheque. Check it."
  expect conversion.doubts.map(it => it.at.word) == ["Check"]
}
