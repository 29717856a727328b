// Checks all that `convert` returns against a plain model of SPEC.md and NOTES.md. Each text is
// built from pieces, so the model knows its words, sentences and quotations without parsing
// anything.

import respell { Change, Conversion, Doubt, Family, Lexicon, Occurrence, Options, Span }
import respell { Format, SpareReason, Spared, Usage, Variety }

table Region | label: Str {
  us         | "US"
  gb         | "GB"
  ca         | "CA"
}

fn lexicon() -> Lexicon {
  Lexicon.new(
    ["US", "GB", "CA"],
    [
      Family { stems: ["color", "colour", "colour"], endings: ["", "s"] },
      Family { stems: ["organiz", "organis", "organiz"], endings: ["e"] },
      Family {
        stems: ["center", "centr", "centr"],
        endings: ["ed"],
        regional_endings: [["s", "es", "es"]],
      },
      Family { stems: ["percent", "per cent", "per cent"] },
      Family { stems: ["colorblind", "colour-blind", "colour-blind"] },
      Family { stems: ["check", "cheque", "cheque"], endings: ["", "s"], clues: ["bank", "cash"] },
      Family { stems: ["check", "check", "check"], endings: ["", "s"], clues: ["oil"] },
      Family { stems: ["check", "tick", "check"], clues: ["box", "cash", "a"] },
    ],
  )
}

// The same families, written out in full.
type Entry { spellings: List<Text>, clues: List<Text> = [] }

const entries: List<Entry> = [
  Entry { spellings: ["color", "colour", "colour"] },
  Entry { spellings: ["colors", "colours", "colours"] },
  Entry { spellings: ["organize", "organise", "organize"] },
  Entry { spellings: ["centered", "centred", "centred"] },
  Entry { spellings: ["centers", "centres", "centres"] },
  Entry { spellings: ["percent", "per cent", "per cent"] },
  Entry { spellings: ["colorblind", "colour-blind", "colour-blind"] },
  Entry { spellings: ["check", "cheque", "cheque"], clues: ["bank", "cash"] },
  Entry { spellings: ["checks", "cheques", "cheques"], clues: ["bank", "cash"] },
  Entry { spellings: ["check", "check", "check"], clues: ["oil"] },
  Entry { spellings: ["checks", "checks", "checks"], clues: ["oil"] },
  Entry { spellings: ["check", "tick", "check"], clues: ["box", "cash", "a"] },
]

// Some of these aren't listed, though they look as if they were.
const vocabulary: List<Text> = (
  "check bank oil color colour checks cash box cheque cheques tick "
    + "colors organize organise centered centres center colorful discolor colorblind blind "
    + "percent per cent café"
).split(' ').map(word => "{word}")

type Word = Int where 0 <= it < vocabulary.size
type Case = small | capitalized | shouted

table Gap    | written: Str | ends_sentence: Bool {
  space      | " "          | false
  wrapped    | "\r\n  "     | false
  hyphen     | "-"          | false
  comma      | ", "         | false
  possessive | "’s "        | false
  full_stop  | ". "         | true
  question   | "? "         | true
  paragraph  | "\n\n"       | true
  stop_line  | ".\n"        | true
  colon_line | ":\n"        | false
  emoji      | "ℹ\u{fe0f} " | false
}

// The letter is also a clue, where it isn't a label that counts.
table Label | open: Str | word: Str {
  number    | ""        | "12"
  letter    | "("       | "a"
  numeral   | "("       | "iv"
}

table Style | open: Str | close: Str {
  straight  | "\""      | "\""
  curly     | "“"       | "”"
  single    | "'"       | "'"
  british   | "‘"       | "’"
  german    | "„"       | "“"
  french    | "« "      | " »"
}

// Markup around a word. What's hidden in it would be clues, stops and quotation marks if it were
// seen.
table Markup | open: Str     | close: Str {
  emphasis   | "*"           | "*"
  strong     | "__"          | "__"
  link       | "["           | "](a.b/bank 'Oil. \"Box')"
  image      | "!["          | "](<cash? it>)"
  tag        | "<b a='oil'>" | "</b><!-- “bank. -->"
  item_end   | "<i>"         | "</i></li>"
  quotation  | "<q>"         | "</q>"
  code       | "`\"Cash. "   | " oil?`"
}

type Piece =
  | word(Word)
  | cased(Word, Case, Gap)
  | per_cent(Case, Gap, Case)
  | colour_blind(Case, Gap, Case)
  // A word with several meanings, and then another word at some distance before or after it.
  | check_then(Distance, Word)
  | then_check(Word, Distance)
  | quoted(Gap, Style, Word, Word)
  | address(Word)
  | footnoted(Word, Word, Case)
  | after_abbreviation(Case, Word, Case)
  | labeled(Gap, Label, Word, Case)
  // A heading, and whether the prose after it starts with the same words.
  | heading(Word, Case, Gap, Word, Case, Bool)

type Distance = Int where 0 <= it <= 7

// A word of the text, with what's written on either side of it, and the gap that follows.
type Token {
  word: Text,
  case: Case = :small,
  before: Text = "",
  after: Text = "",
  gap: Gap = :space,
  inside: SpareReason? = none,
  looks_like_label: Bool = false,
  is_footnote: Bool = false,
  is_in_heading: Bool = false,
  markup: Markup? = none,
}

fn Token.in_markup(self, markup: Markup) -> Token {
  // A block would cut off a possessive or a closing mark, and so make other tokens than these.
  if markup is :item_end and (@gap is :possessive or not @after.is_empty()) { return self }

  if markup is :code {
    Token { ..self, markup, case: :small, inside: :markup }
  } else if markup is :quotation {
    Token { ..self, markup, inside: :quotation }
  } else {
    Token { ..self, markup }
  }
}

fn Token.ends_sentence(self) -> Bool { @gap.ends_sentence or @is_footnote or @markup == :item_end }

fn plain(word: Str) -> Token { Token { word } }

fn tokens_of(piece: Piece) -> List<Token> {
  match piece {
    :word(word) => [plain(vocabulary[word])]
    :cased(word, case, gap) => [Token { word: vocabulary[word], case, gap }]
    :per_cent(case, gap, last_case) => [
      Token { word: "per", case, gap },
      Token { word: "cent", case: last_case },
    ]
    :colour_blind(case, gap, last_case) => [
      Token { word: "colour", case, gap },
      Token { word: "blind", case: last_case },
    ]
    :check_then(distance, word) =>
      [plain("check")] + List.filled(distance, plain("and")) + [plain(vocabulary[word])]
    :then_check(word, distance) =>
      [plain(vocabulary[word])] + List.filled(distance, plain("and")) + [plain("check")]
    :quoted(gap, style, first, last) => [
      Token { word: "and", gap },
      Token { word: vocabulary[first], before: style.open, inside: :quotation },
      Token {
        word: vocabulary[last],
        after: style.close,
        // It ends here whatever comes later, as a phrase or as a speech that punctuation follows.
        gap: if gap is :space | :wrapped | :possessive { :space } else { :comma },
        inside: :quotation,
      },
    ]
    :address(word) => [
      plain("and"),
      Token { word: vocabulary[word], before: "@", inside: :address },
    ]
    :after_abbreviation(its_case, word, case) => [
      Token { word: "sec", case: its_case, gap: :full_stop },
      Token { word: vocabulary[word], case },
    ]
    :footnoted(last, next, case) => [
      plain(vocabulary[last]),
      Token { word: "7", before: ".[", after: "]", is_footnote: true },
      Token { word: vocabulary[next], case },
    ]
    :labeled(gap, label, word, case) => [
      Token { word: "and", gap },
      Token { word: label.word, before: label.open, after: ")", looks_like_label: true },
      Token { word: vocabulary[word], case },
    ]
    :heading(first, case, gap, last, last_case, is_repeated) => {
      words = [
        Token {
          word: vocabulary[first],
          case,
          gap: if gap.written.has('\n') { :space } else { gap },
        },
        Token { word: vocabulary[last], case: last_case },
      ]

      heading = [
        Token { word: "bank", case: :capitalized, before: "# " },
        plain("and"),
        words[0],
        Token { ..words[1], gap: :paragraph },
      ]

      [Token { word: "and", gap: :paragraph }]
        + heading.map(it => Token { ..it, is_in_heading: true })
        + words.filter(_ => is_repeated)
    }
  }
}

fn in_case(word: Str, case: Case) -> Text {
  match case {
    :small => word
    :capitalized => word[..1].upper_ascii() + word[1..]
    :shouted => word.upper_ascii().replace("é", "É")
  }
}

// A text, with the place of each of its tokens' words, and the positions of the labels that count.
type Page { text: Text, tokens: List<Token>, spans: List<Span>, labels: List<Int> }

fn Page.new(pieces: [Piece], markups: [Markup?]) -> Page {
  var tokens = pieces.flat_map(tokens_of)
  for at in 0..tokens.size {
    if markups.is_empty() or tokens[at].looks_like_label or tokens[at].is_footnote { continue }
    if markups[at % markups.size] is some(markup) { tokens[at] = tokens[at].in_markup(markup) }
  }

  var text = "", spans = List<Span>()
  for token in tokens {
    text.add(token.before + (token.markup?.open else ""))
    start = text.size
    text.add(in_case(token.word, token.case))
    spans.push(Span { start, end: text.size })
    text.add((token.markup?.close else "") + token.after + token.gap.written)
  }

  Page { text, tokens, spans, labels: labels_in(tokens) }
}

fn labels_in(tokens: [Token]) -> List<Int> {
  var labels = List<Int>()
  for at, token in tokens {
    if not token.looks_like_label { continue }
    gap = tokens[at - 1].gap
    follows_label = labels.any(earlier => tokens[earlier..at].all(it => it.gap is not :paragraph))
    if gap is :paragraph | :colon_line | :stop_line
        or (gap is :wrapped and (follows_label or tokens[at - 1].ends_sentence())) {
      labels.push(at)
    }
  }

  labels
}

fn Page.opens_sentence(self, at: Int) -> Bool {
  at == 0 or @tokens[at - 1].ends_sentence() or @labels.has(at) or @labels.has(at - 1)
}

// After "Sec.", a capital shows a name, though clues stop there.
fn Page.needs_capital(self, at: Int) -> Bool {
  follows_abbreviation =
    at > 0 and @tokens[at - 1].word == "sec" and @tokens[at - 1].case is :capitalized
  @opens_sentence(at) and (not follows_abbreviation or @tokens[at - 1].markup == :item_end)
}

// The token comes straight after one of these gaps, with no mark in between.
fn Page.follows(self, at: Int, gaps: [Gap]) -> Bool {
  0 < at < @tokens.size
    and gaps.has(@tokens[at - 1].gap)
    and (@tokens[at - 1].after + @tokens[at].before).is_empty()
}

// Gives the first token of the heading that a token is in. Plain text has no headings.
fn Page.heading_of(self, at: Int, options: Options) -> Int? {
  if options.format is :plain or not @tokens[at].is_in_heading { return none }
  @tokens[..at + 1].find_last_where(it => it.before == "# ")
}

fn Page.is_in_title_case(self, heading: Int, options: Options) -> Bool {
  every at, token in @tokens {
    @heading_of(at, options) != heading
      or token.case is not :small
      or token.markup == :code
      or @follows(at, [:hyphen])
      or token.word == "and"
  }
}

fn Page.leads_into_name(self, at: Int) -> Bool {
  @follows(at + 1, [:space, :wrapped, :hyphen, :possessive])
    and not @opens_sentence(at + 1)
    and @tokens[at + 1].case is :capitalized
}

fn Page.is_likely_name(self, at: Int, options: Options) -> Bool {
  if @tokens[at].case is not :capitalized { return false }

  heading = @heading_of(at, options)
  is_styled = options.converts_title_case and heading is some(it) and @is_in_title_case(it, options)
  is_name_elsewhere = any other, token in @tokens {
    token.word == @tokens[at].word
      and token.case is :capitalized
      and (@heading_of(other, options) is none
        or (@heading_of(other, options) == heading and not is_styled))
      and not @needs_capital(other)
      and @tokens[other - 1].gap is not :colon_line
  }

  if is_name_elsewhere { return true }
  if not is_styled { return not @needs_capital(at) or @leads_into_name(at) }

  @leads_into_name(at) and any other, token in @tokens {
    token.word == @tokens[at].word
      and token.case is :capitalized
      and not token.is_in_heading
      and @needs_capital(other)
      and @leads_into_name(other)
      and @tokens[other + 1].word == @tokens[at + 1].word
  }
}

// Says why a byte of a token's word is protected, if it is.
fn Page.reason_at(self, at: Int, byte: Int, options: Options) -> SpareReason? {
  token = @tokens[at]
  is_listed = token.case is not :small and options.names.has(in_case(token.word, :capitalized))
  if options.protected.any(span => span.start <= byte < span.end) { return :marked }
  if is_listed { return :listed_name }
  if token.inside is some(reason) { return reason }
  if options.guesses_names and @is_likely_name(at, options) { :likely_name } else { none }
}

// Gives the reason for the first protected byte of the tokens, or of a gap between them.
fn Page.reason(self, first: Int, last: Int, options: Options) -> SpareReason? {
  for byte in @spans[first].start..@spans[last].end {
    if @spans.find_where(span => span.start <= byte < span.end) is some(at) {
      if @reason_at(at, byte, options) is some(reason) { return reason }
    } else if options.protected.any(span => span.start <= byte < span.end) {
      return :marked
    }
  }

  none
}

fn Page.has_clue(self, entry: Entry, first: Int, last: Int, options: Options) -> Bool {
  any at, token in @tokens {
    entry.clues.has(token.word)
      and not @labels.has(at)
      and 0 < max(first - at, at - last) <= options.clue_distance
      and (every between in min(at, first)..max(at, last) { not @opens_sentence(between + 1) })
      and @reason(at, at, options) is none
  }
}

// Gives the spelling that starts at a token, and its last token.
fn Page.spelling_at(self, at: Int) -> (Text, Int) {
  word = @tokens[at].word
  if @tokens[at..].first_items(2).any(it => it.markup is not none) { return (word, at) }

  if word == "per" and @follows(at + 1, [:space, :wrapped]) and @tokens[at + 1].word == "cent" {
    return ("per cent", at + 1)
  }

  if word == "colour" and @follows(at + 1, [:hyphen]) and @tokens[at + 1].word == "blind" {
    return ("colour-blind", at + 1)
  }

  (word, at)
}

// Here a spelling of two words only changes into one word, which ends with the second.
fn Page.respelled(self, spelling: Str, first: Int, last: Int) -> Text {
  (case, last_case) = (@tokens[first].case, @tokens[last].case)
  is_title_case = case is :capitalized and last_case is :capitalized
  if first == last or is_title_case { return in_case(spelling, case) }

  split = spelling.size - @tokens[last].word.size
  in_case(spelling[..split], case) + in_case(spelling[split..], last_case)
}

fn modeled(page: Page, target: Region, source: Region?, options: Options) -> Conversion {
  var changes = List<Change>(), doubts = List<Doubt>(), spared = List<Spared>()
  var usages = List<Usage>(), next = 0
  for first in 0..page.tokens.size {
    if first < next { continue }
    (spelling, last) = page.spelling_at(first)
    next = last + 1

    listed = entries.filter(entry => entry.spellings.has(spelling))
    if listed.is_empty() { continue }
    native = listed.filter(entry => source is some(it) and entry.spellings[Int(it)] == spelling)
    possible = if native.is_empty() { listed } else { native }
    favored = possible.filter(entry => page.has_clue(entry, first, last, options))
    likely = if favored.is_empty() { possible } else { favored }

    (start, end) = (page.spans[first].start, page.spans[last].end)
    line = page.text[..start].count("\n") + 1
    at = Occurrence { word: page.text[start..end], start, end, line }
    targets = spellings_in(target, likely)
    if page.reason(first, last, options) is some(reason) {
      if targets != [spelling] { spared.push(Spared { at, reason }) }
      continue
    }

    if targets.size > 1 {
      doubts.push(Doubt {
        at,
        choices: spellings_in(target, possible).map(it => page.respelled(it, first, last)),
        reason: if favored.is_empty() { :no_clue } else { :conflicting_clues },
      })
    } else if targets != [spelling] {
      changes.push(Change { at, replacement: page.respelled(targets[0], first, last) })
    }

    // The source has no say in which varieties the word fits.
    clued = listed.filter(entry => page.has_clue(entry, first, last, options))
    meant = if clued.is_empty() { listed } else { clued }
    fitting = Region.all.filter(region => spellings_in(region, meant).has(spelling))
    if fitting.size < 3 {
      usages.push(Usage { at, varieties: fitting.map(it => "{it.label}") })
    }
  }

  var text = page.text
  for change in reverse changes {
    text = text[..change.at.start] + change.replacement + text[change.at.end..]
  }

  leaders = leaders_of(usages)
  variety: Variety = if usages.is_empty() {
    :unknown
  } else if leaders is [only] {
    :identified(only)
  } else {
    :tied(leaders)
  }

  inconsistencies = usages.filter(usage => leaders.any(it => not usage.varieties.has(it)))
  Conversion { text, changes, doubts, spared, variety, inconsistencies }
}

fn spellings_in(region: Region, meanings: [Entry]) -> List<Text> {
  var spellings = List<Text>()
  for entry in meanings { spellings.push_unique(entry.spellings[Int(region)]) }
  spellings
}

fn leaders_of(usages: [Usage]) -> List<Text> {
  names = Region.all.map(region => "{region.label}")
  scores = names.map(name => (name, usages.count(usage => usage.varieties.has(name))))
  scores.filter(it => scores.all(other => other.1 <= it.1)).map(it => it.0)
}

// A span to protect, which may start or end inside a word or a gap, or be empty.
type Marking { start: u16, size: Distance }

fn Marking.span_in(self, text: Str) -> Span {
  start = text.first_bytes(Int(@start) % (text.size + 1)).size
  Span { start, end: text.first_bytes(start + @size).size }
}

test "everything that's returned agrees with the model" (
  pieces: List<Piece>,
  target: Region,
  source: Region?,
  clue_distance: Distance?,
  guesses_names: Bool,
  name: Word?,
  markings: List<Marking>,
  markups: List<Markup?>,
) {
  (format, converts_title_case) = (each(Format.all), each(false, true))
  page = Page.new(pieces, if format is :markdown { markups } else { [] })
  var options = Options {
    format,
    converts_title_case,
    guesses_names,
    protected: markings.first_items(3).map(marking => marking.span_in(page.text)),
  }

  if source is some(region) { options.source = region.label }
  if clue_distance is some(distance) { options.clue_distance = distance }
  if name is some(word) { options.names.push(in_case(vocabulary[word], :capitalized)) }

  wanted = modeled(page, target, source, Options { ..options, clue_distance: clue_distance else 5 })
  conversion = respell.convert(page.text, lexicon(), target.label, options)
  expect conversion.text == wanted.text
  expect conversion.changes == wanted.changes
  expect conversion.doubts == wanted.doubts
  expect conversion.spared == wanted.spared
  expect conversion.variety == wanted.variety
  expect conversion.inconsistencies == wanted.inconsistencies
}
