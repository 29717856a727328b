// Sets names in all sorts of prose, and checks that they come through as written.

import respell { Options }
import unicode
import ./helpers { to_british }

// None of these ends a sentence, or calls for a capital after it.
const closings: List<Text> = ["", ",", ";", "'s", "s’", " \"a,\"", " ‘a’", " « a »", " (a)", " a…,"]
const links: List<Text> = [" ", "\n", "-", "—", " – ", " & ", "/", " (", " [", " *", " _"]

test "a name inside a sentence is known at the start of another, whatever is before it" {
  mention = "So we{each(closings)}{each(links)}Gray came."
  text = each("{mention} Gray left.", "Gray left. {mention}")
  expect to_british(text) == text
}

test "a capital after a colon or an opening mark doesn't show a name" {
  aside = each(": Gray", ", \"Gray\"", "—‘Gray’", " « Gray »", " („Gray“)", " \"a\" \"...Gray\"")
  expect to_british("Gray is dull. So we said{aside}") == "Grey is dull. So we said{aside}"
}

test "any capital can be an initial, however it's typed" {
  before = each("Ann", "Dr.", "A.")
  var missed = List<Text>()
  for code in Set.of(unicode.case_pairs()) {
    letter = Char.of(u32(code)) else panic("these are all characters")
    if not unicode.is_upper(letter) or not unicode.is_letter(letter) { continue }

    for initial in ["{letter}", unicode.nfd("{letter}")] {
      text = "We met {before} {initial}. Gray."
      if to_british(text) != text { missed.push(initial) }
    }
  }

  expect missed == []
}

test "a name is spared after the ranks and titles that news reports abbreviate" {
  titles = "Adm Amb Atty Brig Capt Cdr Cllr Cmdr Col Cpl Det Dr Drs Gen Gov Insp Lt Maj Mlle Mme "
    + "Mr Mrs Ms Msgr Prof Pte Pvt Rep Reps Rev Sen Sens Sgt Spc Supt"
  text = "We met {each(titles.split(' ').list())}. Gray."
  expect to_british(text) == text
}

const joins: List<Text> = [
  " ",
  "\r\n",
  "\u{a0}",
  "-",
  "\u{2010}",
  "\u{2011}",
  "–",
  " & ",
  "'s ",
  "’s ",
  "s' ",
  "s’ ",
  " of ",
  " for ",
  " of the ",
  " for the ",
  " J. ",
  " J ",
  " I. ",
  " J.R. ",
  " J. E\u{301}. ",
  " J.-P. ",
]

test "a name of several words is spared at the start of a sentence, however they're joined" {
  text = "{each("", "It ended. ")}Center{each(joins)}Smith came."
  expect to_british(text) == text
}

test "the first word of a sentence is converted if no name is joined to it" {
  rest =
    each(" I like.", ", Ann said.", " of the town.", " 'Ann' now.", " the Thames.", ". Ann came.")
  expect to_british("Center{rest}") == "Centre{rest}"
}

table Link | written: Str {
  space    | " "
  hyphen   | "-"
  slash    | "/"
  dash     | "—"
  period   | "."
  and_sign | " & "
  comma    | ", "
  hanging  | "- "
}

test "a listed name is spared wherever its lines wrap" (first: Link, rest: List<(Link, Bool)>) {
  line_break = each("\n", " \r\n  ")
  var name = "Gray", wrapped = "Gray"
  for (link, wraps) in [(first, true)] + rest {
    name.add("{link.written}Center")
    wrapped.add(if wraps { link.written.trim_end() + line_break } else { "{link.written}" })
    wrapped.add("Center")
  }

  options = Options { names: [name], guesses_names: false }
  expect to_british("gray {wrapped} gray", options) == "grey {wrapped} grey"
}

test "an address is spared in any alphabet, whatever is around it" {
  part = each("a", "5", "é", "e\u{301}", "я", "色")
  address = each(
    "gray-{part}.png",
    "gray-{part}(1).png",
    "gray.{part.replace("5", "m4a")}",
    "gray@{part}",
    "https://{part}/gray",
    "C:\\{part}\\gray",
    "{each("/", "~/", "./", "../")}{part}/gray",
  )

  (before, after) =
    each(("", ""), ("", "."), ("(", ")"), ("[", "],"), ("<", ">"), ("`", "`"), ("**", "**"))
  written = "{before}{address}{after}"
  expect to_british("gray {written} gray") == "grey {written} grey"
}

test "prose with a slash or a dot isn't an address" {
  text = each("gray/white", "(white)/gray", "$1.50/gray", "€/gray", "gray...so", "gray.12")
  expect to_british(text) == text.replace("gray", "grey")
}
