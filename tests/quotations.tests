// Builds quotations from pieces, so that where each one starts and ends is known.

import respell { Options }
import ./helpers { to_british }

type Kind = double | single | double_angle | single_angle

table Style  | open: Str | close: Str | kind: Kind {
  straight   | "\""      | "\""       | :double
  curly      | "“"       | "”"        | :double
  single     | "'"       | "'"        | :single
  british    | "‘"       | "’"        | :single
  german     | "„"       | "“"        | :double
  low_single | "‚"       | "‘"        | :single
  french     | "« "      | " »"       | :double_angle
  angled     | "‹"       | "›"        | :single_angle
}

// What comes straight before the opening mark, and straight after the closing one.
table Setting | before: Str | after: Str {
  spaced      | ""          | ""
  comma       | ""          | ","
  bracketed   | "("         | ")"
  dashed      | "so—"       | "—so"
  reported    | "said:"     | "."
}

table Opening | written: Str {
  word        | "color"
  ellipsis    | "...color"
  spaced_dots | ". . . color"
  bracket     | "[gray] color"
  number      | "5 colors"
  elision     | "Tis color"
}

table Ending | written: Str {
  word       | " color"
  plural     | " colors"
  number     | " color 5"
  stop       | " color."
  comma      | " color,"
  question   | " color?"
  dash       | " color—"
}

table Filler        | written: Str {
  word              | " color"
  sentence          | ". Color"
  punctuation       | ", (color); color: color!"
  line_break        | "\ncolor"
  contraction       | " don't color"
  possessive        | " color’s"
  plural_possessive | " colors' color"
  curly_possessive  | " colors’ color"
  dropped_g         | " goin’ color"
  clipped           | " ol' color"
  elision           | " 'em color"
  curly_elision     | " ’tis color"
  decade            | " '90s color"
  both_sides        | " rock 'n' color"
  inches            | " 5\" color"
}

// A word of its own may be left out at either end, so that an inner mark touches the outer one.
type Quotation { style: Style, opening: Opening?, parts: List<Part>, ending: Ending? }
type Part = filler(Filler) | inner(Quotation, Setting)

// Each closing mark of the kind `spaced` gets a space and a word after it.
fn Quotation.written(self, setting: Setting, spaced: Kind? = none) -> Text {
  padding = if spaced == @style.kind { " color" } else { "" }
  "{setting.before}{@unclosed(spaced)}{@style.close}{padding}{setting.after}"
}

fn Quotation.unclosed(self, spaced: Kind?) -> Text {
  parts = @parts.map(part => match part {
    :filler(filler) => "{filler.written}"
    :inner(inner, around) => " {inner.written(around, spaced)}"
  })

  opening = if @parts.first() is some(:inner(_, _)) { @opening } else { @opening else :word }
  inside = "{opening?.written else ""}{parts.join("")}{@ending?.written else ""}"
  "{@style.open}{inside.trim()}"
}

// With no names guessed, a word's capital can't hide that its quotation was missed.
fn respelled(text: Str) -> Text { to_british(text, Options { guesses_names: false }) }

test "a quotation stays whole, whatever it holds" (quotation: Quotation, setting: Setting) {
  written = quotation.written(setting)
  expect respelled("color {written} color") == "colour {written} colour"
}

test "each of several quotations stays whole" (quotations: List<(Quotation, Setting, Filler)>) {
  var text = "", wanted = List<Text>()
  for (quotation, setting, filler) in quotations {
    wanted.push(quotation.written(setting))
    text.add("{quotation.written(setting)} and{filler.written} ")
  }

  converted = respelled(text)
  for written in wanted { expect converted.count(written) == text.count(written) }
}

test "a speech stays whole when only its last paragraph is closed" (
  paragraphs: List<Quotation>,
  last: Quotation,
) {
  // A mark that could close the speech does close it, unless a space follows.
  style = last.style
  unclosed = paragraphs.map(it => Quotation { ..it, style }.unclosed(spaced: style.kind))
  written = (unclosed + [last.written(:spaced)]).join("\n\n")
  lead = each(": ", "\n\n")
  expect respelled("color{lead}{written} color") == "colour{lead}{written} colour"
}

test "a quotation with no mark that could close it goes on after a word too" (
  opening: Opening,
  ending: Ending,
  last: Quotation,
) {
  first = Quotation { style: last.style, opening, parts: [], ending }
  written = "{first.unclosed(spaced: none)}\n\n{last.written(:spaced)}"
  expect respelled("color {written} color") == "colour {written} colour"
}

// The quotation is followed by a word, and then by another that starts a line or a paragraph.
fn expect_ends_at_its_mark(lead: Str, quotation: Quotation, after: Str, next: Quotation) {
  style = quotation.style
  following = each(
    "\n\n{Quotation { ..next, style }.written(:spaced)}",
    "\n{Quotation { style, opening: :word, parts: [], ending: next.ending }.written(:spaced)}",
  )

  written = "{lead}{quotation.written(:spaced)}{after}"
  expect respelled("{written} color.{following} color") == "{written} colour.{following} colour"
}

test "a quoted phrase ends at its mark, whatever follows" (phrase: Quotation, next: Quotation) {
  expect_ends_at_its_mark(each("so ", "so\n"), phrase, each("", ","), next)
}

test "a speech ends at its mark if punctuation follows" (speech: Quotation, next: Quotation) {
  expect_ends_at_its_mark(each("", "said: "), speech, each(",", ".", "—so"), next)
}

// Puts a word before each quotation or elision inside it, so that none of them is a speech.
fn Quotation.without_speeches(self) -> Quotation {
  var parts = List<Part>()
  for part in @parts {
    parts.push(:filler(:word))
    parts.push(match part {
      :filler(_) => part
      :inner(inner, _) => :inner(inner.without_speeches(), :spaced)
    })
  }

  Quotation { ..self, opening: @opening else :word, parts }
}

test "a paragraph of quoted phrases converts alike, however it's wrapped and whatever follows" (
  first: Quotation,
  others: List<Quotation>,
  fillers: List<Filler>,
  wraps: List<Bool>,
  next: Quotation?,
) {
  var line = ""
  for at, phrase in [first] + others {
    written = Quotation { ..phrase, style: first.style }.without_speeches().written(:spaced)
    line.add("color{fillers.get(at)?.written else ""} color {written} ")
  }

  line = "{line}color{fillers.last()?.written else ""}".replace("\n", " ")
  var text = ""
  for at, word in line.split(' ').list() {
    if at > 0 {
      text.add(if wraps.get(at % max(wraps.size, 1)) == true { "\n" } else { " " })
    }

    text.add(word)
  }

  if next is some(it) {
    text.add("\n\n{Quotation { ..it, style: first.style }.written(:spaced)}")
  }

  (paragraph, _) = respelled(text).cut_text("\n\n")
  expect paragraph.replace("\n", " ") == respelled(line)
}

test "a quotation stays whole if there's a space inside either of its marks" {
  (style, setting, ending) = (each(Style.all), each(Setting.all), each(Ending.all))
  (left, right) = each((" ", ""), ("", " "), (" ", " "))
  (earlier, is_doubtful) = each(
    ("", false),
    ("{style.open}it{style.close} ", false),
    ("{style.open}so{style.close} ", style.kind is :single),
  )

  // README.md has these limits, since the marks look just like those of "But—" and "—and so".
  if setting is :dashed and left == " " {
    if is_doubtful or (style is :straight | :single and right == " ") { return }
  }

  written = "{setting.before}{style.open}{left}color{ending.written}{right}{style.close}"
  text = "{earlier}{written}{setting.after}"
  expect respelled("color {text} so") == "colour {text} so"
}
