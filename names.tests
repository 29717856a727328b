fn texts(text: Str, passages: [Passage]) -> List<Text> {
  passages.map(it => "{text[it.span.start..it.span.end]}")
}

fn found(text: Str, names: [Text]) -> List<Text> { texts(text, listed(Prose.new(text), names)) }

test "a listed name is found as written or in capitals, as whole words" {
  expect found("Gray, gray, GRAY's, Grayson", ["Gray"]) == ["Gray", "GRAY"]
}

test "a listed name may be wrapped, but not split by a stop or a paragraph" {
  text = "Pearl\r\n  Harbor, Pearl\u{a0}Harbor, Pearl. Harbor, Pearl\n\nHarbor, Pearl"
  expect found(text, ["Pearl Harbor"]) == ["Pearl\r\n  Harbor", "Pearl\u{a0}Harbor"]
}

test "a listed name may have punctuation" {
  (name, text) = each(("Gray's Color", "GRAY’S COLOR"), ("Color & Co.", "Color & Co"))
  expect found(text, [name]) == [text]
}

test "listed names may overlap" {
  expect found("Gray Harbor Center", ["Gray", "Gray Harbor", "Harbor Center", ""])
    == ["Gray Harbor", "Harbor Center"]
}
