// Checks the package against a plain model of SPEC.md. Each text is built from pieces, so the model
// knows what's a word, a name or a quotation without having to parse anything.

import respell { Family, Lexicon, Options }

table Word | spelling: Str {
  color    | "color"
  colour   | "colour"
  colorful | "colorful"
  check    | "check"
  cheque   | "cheque"
  bank     | "bank"
  oil      | "oil"
  boys     | "boys"
}

table Style | open: Str | close: Str {
  straight  | "\""      | "\""
  curly     | "“"       | "”"
  single    | "'"       | "'"
  british   | "‘"       | "’"
  german    | "„"       | "“"
  french    | "« "      | " »"
}

type Piece = small(Word) | shouted(Word) | name(Word) | quoted(Style, Word, Word) | full_stop

// A word of the text, with what's written on either side of it.
type Token { before: Str, word: Word, after: Str, piece: Piece, sentence: Int }

fn tokens_of(pieces: [Piece]) -> List<Token> {
  var tokens = List<Token>(), sentence = 0
  for piece in pieces {
    token = Token { before: "", word: :boys, after: "", piece, sentence }
    match piece {
      :small(word) | :shouted(word) => tokens.push(Token { ..token, word })
      // A plain word comes first, so that the name never opens a sentence.
      :name(word) =>
        tokens.extend([Token { ..token, piece: :small(:boys) }, Token { ..token, word }])
      :quoted(style, first, last) => {
        tokens.push(Token { ..token, before: style.open, word: first })
        tokens.push(Token { ..token, word: last, after: style.close })
      }
      :full_stop => {
        tokens.push(Token { ..token, after: "." })
        sentence += 1
      }
    }
  }

  tokens
}

fn Token.is_protected(self) -> Bool { @piece is :name(_) | :quoted(_, _, _) }

fn Token.written_as(self, word: Word) -> Text {
  letters: Text = match @piece {
    :shouted(_) => word.spelling.upper_ascii()
    :name(_) => word.spelling[..1].upper_ascii() + word.spelling[1..]
    else => word.spelling
  }

  "{@before}{letters}{@after}"
}

fn is_near(tokens: [Token], at: Int, clue: Word) -> Bool {
  for other, token in tokens {
    is_close = (other - at).abs() <= 5 and token.sentence == tokens[at].sentence
    if is_close and token.word == clue and not token.is_protected() { return true }
  }

  false
}

fn lexicon() -> Lexicon {
  Lexicon.new(
    ["US", "GB"],
    [
      Family { stems: ["color", "colour"] },
      Family { stems: ["check", "cheque"], clues: ["bank"] },
      Family { stems: ["check", "check"], clues: ["oil"] },
    ],
  )
}

test "the text, the doubts and the variety agree with the model" (
  pieces: List<Piece>,
  to_british: Bool,
) {
  tokens = tokens_of(pieces)
  var wanted = List<Text>(), doubts = 0, american = 0, british = 0
  for at, token in tokens {
    (near_bank, near_oil) = (is_near(tokens, at, :bank), is_near(tokens, at, :oil))
    var word = token.word
    if not token.is_protected() {
      if word is :color or (word is :check and near_bank and not near_oil) { american += 1 }
      if word is :colour | :cheque { british += 1 }
      if to_british and word is :check and near_bank == near_oil { doubts += 1 }
      word = match word {
        :color | :colour => if to_british { :colour } else { :color }
        :check if to_british and near_bank and not near_oil => :cheque
        :cheque if not to_british => :check
        else => word
      }
    }

    wanted.push(token.written_as(word))
  }

  text = tokens.map(token => token.written_as(token.word)).join(" ")
  conversion = respell.convert(text, lexicon(), if to_british { "GB" } else { "US" })
  expect conversion.text == wanted.join(" ")
  expect conversion.doubts.size == doubts
  if american + british == 0 {
    expect conversion.variety == :unknown and conversion.inconsistencies.is_empty()
  } else if american == british {
    expect conversion.variety == :tied(["US", "GB"])
    expect conversion.inconsistencies.size == american + british
  } else {
    expect conversion.variety == :identified(if american > british { "US" } else { "GB" })
    expect conversion.inconsistencies.size == min(american, british)
  }
}

const scraps: List<Text> = [
  "color",
  "Color",
  "COLOR",
  "check",
  "bank",
  "Dr",
  "s",
  "5",
  "é",
  "\u{301}",
  "\u{ad}",
  "\u{a0}",
  " ",
  " ",
  "\n",
  "\r\n",
  ".",
  "?",
  "-",
  "—",
  "_",
  "@",
  "\"",
  "'",
  "“",
  "”",
  "„",
  "‘",
  "’",
  "«",
  "»",
]

test "any jumble of words and marks is converted, and converts back" (picks: List<u8>, name: Text) {
  text = picks.map(pick => scraps[Int(pick) % scraps.size]).join("")
  options = Options { names: [name] }
  conversion = respell.convert(text, lexicon(), "GB", options)
  for change in conversion.changes {
    at = change.at
    expect text[at.start..at.end] == at.word and at.line == text[..at.start].count("\n") + 1
    expect at.word.replace("\u{ad}", "").lower_ascii() is "color" | "check"
    expect not (text.get(at.start - 1) else ' ').is_letter()
      and not (text.get(at.end) else ' ').is_letter()
  }

  // The name is left out on the way back, where it could be a word that the conversion wrote.
  expect respell.convert(conversion.text, lexicon(), "US").text == text
}

test "any text and any family are accepted or refused without a panic" (
  text: Text,
  stem: Text,
  ending: Text,
) {
  made = Lexicon.new(["A", "B"], [Family { stems: [stem, "b"], endings: [ending] }]) catch e {
    expect e is :not_a_word(0, _)
    return
  }

  expect respell.convert("{stem}{ending}", made, "B", Options { guesses_names: false }).spared
    .is_empty()
  _ = respell.convert(text, made, "A")
}
