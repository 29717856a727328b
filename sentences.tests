fn openers(text: Str) -> Text {
  prose = Prose.new(text)
  var found = List<Text>()
  for at in 0..prose.words.size {
    if prose.surely_opens_sentence(at) { found.push(prose.word(at)) }
  }

  found.join(" ")
}

expect openers("One two. Three? four! Five… Six; Seven: Eight") == "One Three four Five Six"
expect openers("He said \"no.\" (Then left.) After Ann's. Last") == "He Then After Last"
expect openers("So do I. Step 1. Next") == "So Step Next"
expect openers("") == ""

test "an abbreviation or a number doesn't end a sentence" {
  expect openers("Ask Dr. Gray, J. Gray, the U.S. Labor office or Acme Inc., Gray's firm") == "Ask"
  expect openers("It is 3.5 Meters") == "It"
}

expect openers("Ask John I. Gray, E\u{301}. Gray or Adm. Gray") == "Ask"

test "a label's small letter doesn't turn the initial after it into a pronoun" {
  expect openers("a) I. Gray") == "a I" and openers("am I. Gray") == "am Gray"
}

expect openers("\"Why?\" Gray asked") == "Why"
expect openers("„Why?“ Gray asked") == "Why" and openers("« Why ? » Gray asked") == "Why"

test "a blank line or a bullet starts a sentence, and a wrapped line doesn't" {
  text = "Title\n \nPearl\nHarbor\n  - First\n* Second\n## Third".replace("\n", each("\n", "\r\n"))
  expect openers(text) == "Title Pearl First Second Third"
}
