// Shows the limits that README.md gives. These answers aren't what a user would want, so a change
// may well improve on one. README.md then has to change with it.

import respell { Family, Lexicon, Options }
import ./helpers { Outcome, convert_page, convert_plain, outcome, spared, to_british }

test "one clue is enough, even if it misleads" {
  expect to_british("Check your bank balance.") == "Cheque your bank balance."
}

test "a word can still be spared needlessly" {
  text = each(
    "He said ‘yes’ to the colour of the boys’ room.",
    "‘Come in’ said a neighbour.\n\n‘No.’",
    "‘Yes’ he said, calling it ‘odd’ in the centre.\n\n‘No.’",
    "He said ‘go.\n\nThe colour of the boys’ room.",
    "“Go.”1 It was grey.",
    "In the '90s it was grey.\n\n'No.'",
  )

  Outcome { changed, spared, .. } = outcome(convert_plain(text, "US"))
  expect changed.is_empty() and spared.size == 1
}

test "a quotation that ends too soon has to be marked" {
  text = each(
    "He said that ‘the boys’ colours ran.\n\n‘All did.’",
    "‘They are the boys’, and grey.\n\n‘All are.’",
    "‘I like ‘the boys’ room’, in grey.\n\n‘I do.’",
    "It was 'odd' that '5 were grey.\n\n'All are.'",
    "‘The boys’ colours ran.\n\nAll did.’",
    "“It ran.\n\nThe grey “dye” did.”",
    "‘1984 was grey.\n\nIt was.’",
    "It was ’grey’.",
    "‘My dar’ grey cats’",
    "‘Yes’ so—‘ grey cats’",
    "»Yes« to « grey »",
    "so—\" grey \"—so",
    "\"I like \" grey \" best\"",
  )

  Outcome { changed, spared, .. } = outcome(convert_plain(text, "US"))
  expect changed.size == 1 and spared.is_empty()
}

test "a footnote's number straight after a closing mark leaves its quotation open" {
  expect spared(convert_page("A bank “so.”<sup>1</sup> Then check")) == "check:unclosed_quotation"
}

test "a quotation ends too soon at a fraction or a name's apostrophe, or is hidden by a footnote" {
  text = each(
    "“The 3½” gray disk is “fine” now.”",
    "‘Chavez’ gray car is ‘fine’ now.’",
    "It read ‘20 gray cats.’1",
  )

  conversion = convert_plain(text)
  expect conversion.text == text.replace("gray", "grey") and conversion.spared.is_empty()
}

test "a name or an address that looks like prose has to be listed or marked" {
  text = each(
    "Gray Smith came. Gray left.",
    "Center on Budget",
    "Gray and Sons",
    "Gray et al. found it.",
    "PEARL HARBOR",
    "src/color",
    ".color",
    "--color",
    "localhost:8080/color",
    "color.7z",
    "10.0.0.1/color",
    "dis-\ncolor",
  )

  expect outcome(convert_plain(text)).changed.size == 1
}

test "a mail's quoted line is prose in plain text" {
  expect to_british("> The color.") == "> The colour."
}

test "an address ends at an em dash" {
  expect convert_plain("See https://example.com/paint—color today.").text
    == "See https://example.com/paint—colour today."
}

test "a word in all capitals carries on no name, and a listed name matches in no mixed case" {
  text = "Labor MP Smith left the McDONALD CENTER for the MCDONALD CENTER."
  expect convert_plain(text, "GB", Options { names: ["McDonald Center"] }).text
    == "Labour MP Smith left the McDONALD CENTRE for the MCDONALD CENTER."
}

test "a label doesn't count under a heading, and a decimal passes for one" {
  expect outcome(convert_plain("# Steps\n1) Color it")) == Outcome { spared: ["Color"] }
  expect outcome(convert_plain("1.5 million people wrote to\n(1) Gray"))
    == Outcome { changed: ["Gray"] }
}

test "a byte order mark hides the first label of plain text" {
  (mark, list) = ("\u{feff}", "1) Run a check\n2) Go to the bank")
  expect convert_plain(mark + list).text == mark + list.replace("check", "cheque")

  conversion = each(convert_plain(list), convert_page(mark + list))
  expect conversion.changes.is_empty() and conversion.doubts.map(it => it.at.word) == ["check"]
}

test "German in all capitals counts as Swiss" {
  german = Lexicon.new(
    ["DE", "CH"],
    [Family { stems: ["straße", "strasse"] }, Family { stems: ["große", "grosse"] }],
  )

  text = "DIE GROSSE STRASSE\n\nDie Straße ist lang."
  conversion = respell.convert(text, german, "DE", Options { guesses_names: false })
  expect conversion.text == text and conversion.variety == :identified("CH")
  expect conversion.inconsistencies.map(it => it.at.word) == ["Straße"]
}

test "the source changes the variety where it decides whether a word is spared for a link" {
  page = "# Cash a check\n\n# Cash a cheque\n\nThe colour is [here](#cash-a-cheque)."
  unstated = convert_page(page)
  expect unstated.text == page and spared(unstated) == "check:linked_heading"
  expect unstated.variety == :identified("GB") and unstated.inconsistencies.is_empty()

  stated = convert_page(page, "GB", Options { source: "GB" })
  expect stated.text == page and stated.spared.is_empty()
  expect stated.variety == :tied(["US", "GB"])
  expect stated.inconsistencies.map(it => it.at.word) == ["check", "colour"]
}

test "a name that's only in headings is converted in Title Case" {
  options = Options { converts_title_case: true }
  expect convert_page("# Meet Dr. Gray", "GB", options).text == "# Meet Dr. Grey"
  expect convert_page("# Gray Smith\n\n# Gray Smith is here", "GB", options).text
    == "# Grey Smith\n\n# Gray Smith is here"
}

test "an alert is a quotation, a key is prose, and a link by the page's own name isn't seen" {
  conversion = convert_page(
    "> [!NOTE]\n> The color.\n\nPress <kbd>gray</kbd>.\n\n"
      + "# The center\n\n[Go](README.md#the-center)"
  )

  expect conversion.changes.map(it => (it.at.word, it.at.line)) == [("gray", 4), ("center", 6)]
  expect spared(conversion) == "color:quotation center:markup"
}

test "Markdown's extensions are prose, and so is a sample of output" {
  page = each(
    "A.[^color]",
    "$color$",
    "\{\{ color }}",
    "[[color]]",
    ":color:",
    "+++\ncolor = 1\n+++",
    "# A \{ #color }",
    "A <samp>color</samp>",
  )

  expect convert_page(page).text == page.replace("color", "colour")
}

test "a heading changes under an anchor that only some sites make" {
  page = each(
    "# Color & size\n[a](#color-size)",
    "# 🎨 Color\n[a](#color)",
    "# Color\n[a](#user-content-color)",
  )

  expect convert_page(page).text == page.replace("Color", "Colour")
}

test "a word with a ligature is neither converted nor reported" {
  lexicon = Lexicon.new(["US", "GB"], [Family { stems: ["flavor", "flavour"] }])
  expect outcome(respell.convert("\u{fb02}avor", lexicon, "GB")) == Outcome {}
}

test "a spelling can't have a possessive inside it" {
  family = Family { stems: ["traveler's check", "traveller's cheque"] }
  expect Lexicon.new(["US", "GB"], [family]) fails :not_a_word(0, _)
}

test "regional endings leave the bare stem listed, unless the shared endings are given" {
  family = Family { stems: ["center", "centr"], regional_endings: [["", "e"], ["s", "es"]] }
  text = "The center and its centers."
  without_stem = Lexicon.new(["US", "GB"], [Family { ..family, endings: [] }])
  expect respell.convert(text, without_stem, "GB").text == "The centre and its centres."

  conversion = respell.convert(text, Lexicon.new(["US", "GB"], [family]), "GB")
  expect conversion.text == "The center and its centres."
  expect conversion.doubts.map(it => it.at.word) == ["center"]
}
