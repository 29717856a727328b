fn texts(text: Str) -> List<Text> { split(text).map(word => "{word.text(text)}") }

test "punctuation, hyphens and spaces separate words" {
  expect texts("Color-blind (gray/white), _really_—yes!")
    == ["Color", "blind", "gray", "white", "really", "yes"]
  expect texts("").is_empty() and texts(" … ' ").is_empty()
}

test "digits, accents and joiners don't split a word" {
  word = each("color2", "text_color", "o'clock", "o’er", "color\u{301}", "dis\u{ad}color", "écolor")
  expect texts("'{word}'") == [word]
}

expect texts("a_'b c'_d e''f") == ["a", "b", "c", "d", "e", "f"]

test "a possessive is left out of its word" {
  expect texts("neighbor's NEIGHBOR’S neighbors' s") == ["neighbor", "NEIGHBOR", "neighbors", "s"]
}

test "a word knows its line" {
  expect split("a b\r\nc\n\nd").map(word => word.line) == [1, 1, 2, 4]
}

test "a key ignores capitals and how the word was typed" {
  expect key("COLOR") == "color" and key("col\u{ad}or") == "color"
  expect key("Ge\u{302}nero") == key("gênero") and key("ma’am") == key("ma'am")
  expect key("gênero") != key("género") and key("straße") != key("strasse")
}

test "words are in order, and never touch" (text: Text) {
  words = split(text)
  for i in 1..words.size { expect words[i - 1].end < words[i].start }
  for word in words { expect texts(word.text(text)).size == 1 }
}
