test "the three usual patterns carry over, wherever the spellings differ" {
  (a, b) = each(("color", "colour"), ("estrogen", "oestrogen"), ("check", "cheque"), ("ax", "axe"))
  (original, spelling) = each((a, b), (b, a))
  expect recase(spelling, original) == spelling
  expect recase(spelling, original.upper_ascii()) == spelling.upper_ascii()
  expect recase(spelling, capitalized(original)) == capitalized(spelling)
}

fn capitalized(word: Str) -> Text { word[..1].upper_ascii() + word[1..] }

test "an unusual capital stays on its letter" {
  expect recase("colourblind", "ColorBlind") == "ColourBlind"
  expect recase("colorblind", "colourBlind") == "colorBlind"
  expect recase("paycheque", "payCheck") == "payCheque"
  expect recase("colours", "COLORs") == "COLOURs"
  expect recase("colour", "coloR") == "colouR"
}

test "letters outside ASCII have capitals too" {
  expect recase("ótimo", "Óptimo") == "Ótimo"
  expect recase("género", "GE\u{302}NERO") == "GÉNERO"
  expect recase("straße", "STRASSE") == "STRASSE" and recase("strasse", "STRAßE") == "STRASSE"
}

type Letter = a | b | c
type Written { letter: Letter, is_capital: Bool }

test "any pattern changes only the case, and keeps the first letter's" (
  first: Written,
  rest: List<Written>,
  letters: List<Letter>,
) {
  original = ([first] + rest)
    .map(it => if it.is_capital { it.letter.name.upper_ascii() } else { "{it.letter.name}" })
    .join("")
  spelling = "a" + letters.map(letter => letter.name).join("")
  recased = recase(spelling, original)
  expect recased.lower_ascii() == spelling
  expect recased.starts_with("A") == first.is_capital
  expect recase(original.lower_ascii(), original) == original
}

test "a capital stays on its letter when the spellings differ in two places" {
  expect recase("colourcentre", "ColorCenter") == "ColourCentre"
  expect recase("color-centered", "colour-Centred") == "color-Centered"
  expect recase("xyazwa", "xyZw") == "xyaZwa" and recase("pretick", "preCheck") == "preTick"
}

test "new letters in a run of capitals are capitals" {
  expect recase("cheques", "CHECKs") == "CHEQUEs" and recase("axes", "AXs") == "AXEs"
  expect recase("cheque-book", "CHECK-book") == "CHEQUE-book"
  expect recase("colour-centred", "COLOR-centered") == "COLOUR-centred"
}

test "a spelling in Title Case has a capital for each of its words" {
  expect recase("anti-oestrogen", "Anti-Estrogen") == "Anti-Oestrogen"
  expect recase("color center", "Colour\n  Centre") == "Color Center"
  expect recase("percent", "Per Cent") == "Percent" and recase("per cent", "Percent") == "Per cent"
  expect recase("cooperate", "Co\u{2011}Operate") == "Cooperate"
}

// The claim on `recase` leaves these letters' case open.
test "a capital stays on its letter, whatever is added on either side of it" (
  before: List<Letter>,
  after: List<Letter>,
) {
  (left, right) = (before.map(it => it.name).join(""), after.map(it => it.name).join(""))
  (short, long) = ("xyZw", "xy{left}Zw{right}")
  expect recase(long.lower_ascii(), short) == long and recase(short.lower_ascii(), long) == short
}

expect recase("colour", "") == "colour"
