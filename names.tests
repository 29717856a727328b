fn texts(text: Str, passages: [Passage]) -> List<Text> {
  passages.map(it => "{text[it.span.start..it.span.end]}")
}

fn found(text: Str, names: [Text]) -> List<Text> { texts(text, listed(Prose.new(text), names)) }

test "a listed name is found as written or in capitals, as whole words" {
  expect found("Gray, gray, GRAY's, Grayson", ["Gray"]) == ["Gray", "GRAY"]
}

test "a listed name may be wrapped, but not split by a stop or a paragraph" {
  text = "Pearl\r\n  Harbor, Pearl\u{a0}Harbor, Pearl. Harbor, Pearl\n\nHarbor, Pearl"
  expect found(text, ["Pearl Harbor"]) == ["Pearl\r\n  Harbor", "Pearl\u{a0}Harbor"]
}

expect found("GRAY-\nHARBOR CENTER", ["Gray-Harbor Center"]) == ["GRAY-\nHARBOR CENTER"]

test "a listed name may have punctuation" {
  (name, text) = each(("Gray's Color", "GRAY’S COLOR"), ("Color & Co.", "Color & Co"))
  expect found(text, [name]) == [text]
}

test "listed names may overlap" {
  expect found("Gray Harbor Center", ["Gray", "Gray Harbor", "Harbor Center", ""])
    == ["Gray Harbor", "Harbor Center"]
}

fn guessed(text: Str) -> Text { texts(text, likely(Prose.new(text))).join(" ") }

test "a capital inside a sentence marks a name" {
  expect guessed("We saw Pearl\nHarbor with Dr. Gray, in COLOR") == "Pearl Harbor Dr Gray"
}

test "a capital that opens a sentence doesn't, by itself" {
  expect guessed("Color matters. Color I like. Color TV. Color of note.\n\nColor\n\nText") == ""
}

test "a word that opens a sentence is a name if it leads into one" {
  expect guessed("Labor Day came. Gray’s Anatomy sold. Centers for Disease Control agreed.")
    == "Labor Day Gray Anatomy Centers Disease Control"
  expect guessed("Color, Ann said") == "Ann"
}

expect guessed("Gray J. Smith spoke. Neighbors’ Alliance met. Center for the Arts shut.")
  == "Gray Smith Neighbors Alliance Center Arts"

test "a word that opens a sentence is a name if it's plainly one elsewhere" {
  expect guessed("Gray spoke. We thanked Gray.") == "Gray Gray"
  expect guessed("Gray skies. She said, \"Gray is dull.\"") == "Gray"
}

expect guessed("\"It is odd,\" Gray said. Gray left.") == "Gray Gray"

test "addresses are found whole" {
  address = each("http://a/color", "(www.a.org/?b=color),", "color@a", "color.png", "/etc/color")
  text = "color/gray...see—{address} 1.5-liter"
  expect texts(text, addresses(text)) == [address]
}

test "a file's name may have accents, and a path may be bracketed or relative" {
  address = each("color-café.png", "(/etc/color)", "~/color")
  expect texts(address, addresses(address)) == [address]
}
