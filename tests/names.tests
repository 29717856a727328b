// Sets names in all sorts of prose, and checks that they come through as written.

import respell { Family, Lexicon, Options }

fn to_british(text: Str, options: Options = Options {}) -> Text {
  families = [("gray", "grey"), ("center", "centre")].map(((us, gb)) => Family {
    stems: [us, gb],
    endings: ["", "s"],
  })

  respell.convert(text, Lexicon.new(["US", "GB"], families), "GB", options).text
}

// None of these ends a sentence, or calls for a capital after it.
const closings: List<Text> = ["", ",", ";", "'s", "s’", " \"a,\"", " ‘a’", " « a »", " (a)", " a…,"]
const links: List<Text> = [" ", "\n", "-", "—", " – ", " & ", "/", " (", " [", " *", " _"]

test "a name inside a sentence is known at the start of another, whatever is before it" {
  mention = "So we{each(closings)}{each(links)}Gray came."
  text = each("{mention} Gray left.", "Gray left. {mention}")
  expect to_british(text) == text
}

test "a capital after a colon or an opening mark doesn't show a name" {
  aside = each(": Gray", ", \"Gray\"", "—‘Gray’", " « Gray »", " („Gray“)", " \"a\" \"...Gray\"")
  expect to_british("Gray is dull. So we said{aside}") == "Grey is dull. So we said{aside}"
}
