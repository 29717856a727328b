fn english() -> Lexicon {
  Lexicon.new(
    ["US", "GB", "CA"],
    [
      Family { stems: ["color", "colour", "colour"], endings: ["", "s", "ed"] },
      Family { stems: ["harbor", "harbour", "harbour"] },
      Family { stems: ["gray", "grey", "grey"] },
      Family { stems: ["organiz", "organis", "organiz"], endings: ["e", "ed", "ing"] },
    ],
  )
}

fn to_british(text: Str) -> Text { convert(text, english(), "GB").text }

test "listed words change, from and to any variety" {
  texts = [("US", "organize colors"), ("GB", "organise colours"), ("CA", "organize colours")]
  (_, original) = each(texts)
  (target, wanted) = each(texts)
  expect convert(original, english(), target).text == wanted
}

test "only whole listed words change" {
  text = "discolor colorful color2 text_color écolor color\u{301} dis\u{ad}color"
  expect to_british(text) == text
  expect to_british("color-blind, color's (_gray_)\r\n") == "colour-blind, colour's (_grey_)\r\n"
}

expect to_british("Color or COLOR or coLOR") == "Colour or COLOUR or coLOUR"
expect to_british("") == ""

test "each change is reported where it was in the original" {
  expect convert("é color\ngrey gray", english(), "GB").changes == [
    Change { at: Occurrence { word: "color", start: 3, end: 8, line: 1 }, replacement: "colour" },
    Change { at: Occurrence { word: "gray", start: 14, end: 18, line: 2 }, replacement: "grey" },
  ]
}

expect convert("color", english(), "AU") fails :unknown_variety("AU")
