// Ends sentences with footnotes, and with the tags of HTML's blocks.

import respell { Conversion, Format, Options }
import ./helpers { convert_as, convert_page, convert_plain, picked, report, spared }

fn expect_colour_and_doubt(conversion: Conversion) {
  expect conversion.changes.map(it => it.replacement) == ["Colour"]
  expect conversion.doubts.map(it => (it.at.word, it.reason)) == [("check", :no_clue)]
}

test "a footnote doesn't keep a sentence from ending" {
  text = "Go to the bank.[1] Then check the door.[2][^a] Color matters."
  expect_colour_and_doubt(convert_as(each(Format.all), text))
  expect_colour_and_doubt(convert_page(text.replace("[1]", "<sup>1</sup>")))
}

test "the tag of a block ends a sentence, and a line break's doesn't" {
  conversion = convert_page(
    "<ul><li>Run a check</li><li>Go to the bank</li><li>Color it for<br>Gray</li></ul>"
  )
  expect_colour_and_doubt(conversion)
  expect spared(conversion) == "Gray:likely_name"
}

// Any clue in the sentence is near enough, however many words its footnotes add.
fn report_by_sentence(text: Str, format: Format = :markdown) -> Text {
  report(convert_as(format, text, "GB", Options { clue_distance: 99 }))
}

// Footnotes go at the "|". Not all of these end a sentence.
const endings: List<Text> = [
  "so.|", "so?|", "so!|", "so…|", "(so.)|", "(so.|)", "「so.」|", "「so?」|", "“so?|”", "so.|,",
  "so,|", "Dr.|", "Inc.|", "J.|", "do I.|", "Ann I.|", "Ann's.|", "so !|", "« so. »|",
]

const plain_notes: List<Text> = ["[1]", "[3\u{662}]", "[^a]", "[^Dr]", "[^4]", "[^b:c,d-e]", "[^†]"]

const markdown_notes: List<Text> = plain_notes + [
  "<sup>5</sup>",
  "<SUP id=a><a href=#b>67</a></SUP>",
  "<sup>[1]</sup>",
  "\\[8\\]",
  "<sup>[9](#a)</sup>",
]

// With these, the brackets make links, and aren't seen.
const definitions = "\n\n[3\u{662}]: a\n[^a]: Ibid.\n[^4]: b\n[^b:c,d-e]: c"

test "a sentence ends with footnotes just where it would without them" (
  first: u8,
  second: u8?,
  format: Format,
  is_defined: Bool,
) {
  forms = if format is :plain { plain_notes } else { markdown_notes }
  notes = [some(first), second].filter_map(pick => picked(forms, try pick)).join("")
  for ending in endings {
    // This is how an image is written.
    if format is :markdown
        and is_defined
        and ending.ends_with("!|")
        and notes.starts_with("[")
        and not notes.starts_with("[^") {
      continue
    }

    for (before, after) in [
      ("bank", " check"),
      ("check", "\nbank"),
      ("a", " Color"),
      ("a", "\n1) Color"),
    ] {
      text = "{before} {ending}{after}{if is_defined { definitions } else { "" }}"
      expect report_by_sentence(text.replace("|", notes), format)
        == report_by_sentence(text.replace("|", ""), format)
    }
  }
}

test "any other form of footnote keeps its sentence going" {
  note = each(
    "1",
    "[a]",
    "[1,2]",
    "[^a b]",
    "(1)",
    "<sup>a</sup>",
    "<sup>^a</sup>",
    "<sup>1,2</sup>",
    "<sub>1</sub>",
    "<sup>1",
  )

  expect convert_page("bank so.{note} check").changes.size == 1
}

expect convert_plain("bank.<sup>1</sup> Then check").changes.size == 1
expect convert_page("A bank “so.”[1] Then check").doubts.size == 1
expect convert_page("bank.[1](#note) Then check").doubts.size == 1

test "an image's mark ends a sentence only before a footnote's caret" {
  expect convert_page("A bank![^4] Then check{definitions}").doubts.size == 1
  expect convert_page("A bank![4](a) Then check").changes.size == 1
}

test "a sup element is judged by what it shows up to the end of its first image" {
  expect convert_page("bank.<sup>![1](a){each("", "†")}</sup> Then check").doubts.size == 1
}

test "a footnote's label shares no clues with the sentence on either side" {
  text = each("A check.[^bank] A check", "A bank.[1][^check] A bank")
  expect convert_as(each(Format.all), text).changes.is_empty()
}

test "a footnote after the space opens the next sentence" {
  text = "It ran.{each("", "[1]", "[^†]")}{each(" [2]", "\n[2]", " ([2])", " [^†][2]")} Gray ran.[3] Color it."
  expect convert_as(each(Format.all), text).changes.map(it => it.replacement) == ["Colour"]
}

test "a footnote inside a sentence ends nothing, and counts toward a clue's distance" {
  note = each("[1]", "[^a]", "<sup>1</sup>")
  expect convert_page("bank{note} b c d check").changes.size == 1
  expect convert_page("bank{note} b c d e check").doubts.size == 1
}

test "the tag of any block is like a period, whatever is beside it" {
  name = each("p", "LI", "td", "th", "tr", "h2", "div", "dd", "hr", "figcaption", "summary", "pre")
  tag = each("<{name} a='b'></{name}>", "</{name}>", "<{name.replace("pre", "ul")}>")
  text = each(
    "bank|check",
    "check, *a*|<b>bank",
    "a bank\n|\ncheck",
    "Dr.|Color",
    "Inc.|Color",
    "Labor|Day",
    "a|\n1) Color",
    "bank `a`|`b` check",
    "bank a\u{ad}|\nb check",
    "“color|color” gray",
  )

  expect report_by_sentence(text.replace("|", tag)) == report_by_sentence(text.replace("|", " . "))
}

test "a block's tag in code or a comment ends nothing, and nor does any other tag" {
  markup = each("`<p>`", "<code></p></code>", "<!-- <p> -->", "<br>", "</br>", "<span>")
  expect convert_page("bank {markup} check").changes.size == 1
  expect convert_plain("bank <p> check").changes.size == 1
}
