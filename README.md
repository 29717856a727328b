# respell
Converts prose between regional spellings, from word families that you supply. It spares names and quotations, and flags the words whose spelling depends on a meaning that it can't settle.

Add it to a Stet project with `stet add PATH/TO/respell local/respell`, and then:

```stet
import local/respell { Family, Lexicon }

fn main() {
  lexicon = Lexicon.new(["US", "GB"], [
    Family { stems: ["color", "colour"], endings: ["", "s", "ed"] },
    Family { stems: ["check", "cheque"], clues: ["bank", "cash"] },
    Family { stems: ["check", "check"], clues: ["oil"] },
  ])

  conversion = respell.convert("Cash the check. Check the COLORS of \"color\".", lexicon, "GB")
  Console.print(conversion.text)
  for doubt in conversion.doubts {
    Console.print("line {doubt.at.line}: {doubt.at.word} could be {doubt.choices.join(" or ")}")
  }
}
```
```text
Cash the cheque. Check the COLOURS of "color".
line 1: Check could be Cheque or Check
```
[demo/main.stet](demo/main.stet) converts an article, and prints everything that its editor should review.

## Families
A `Family` is one word in one meaning. Build the `Lexicon` once, and use it for any number of texts, in any direction.

| Field | What it holds |
|-|-|
| `stems` | One stem for each variety, in the lexicon's order. It may have a hyphen or a space, as in "per cent". |
| `endings` | The endings that all varieties share. `""` is the bare stem, and the default. Possessives are found without being listed. |
| `regional_endings` | Endings that differ. With the stems "center" and "centr", `[["", "e"], ["s", "es"]]` gives center/centre and centers/centres. |
| `clues` | Single words that point to this meaning. They match whole, in any case, so list each form and spelling that you want. |

A spelling with two meanings takes two families, like "check" above. It's converted only if clues nearby favor exactly one target, and is flagged otherwise. `Lexicon.new` fails with a `LexiconError` for a malformed family, and for one with clues whose words have no second meaning, since those words would change whatever the clues said.

## What you get back
`convert(text, lexicon, target, options)` returns a `Conversion`. Each word in its lists has an `at`, with the word as written, its line and its byte offsets in the original.

| Field | What it holds |
|-|-|
| `text` | The new text. |
| `changes` | Each word that changed, and its replacement. |
| `doubts` | Each word that was left for you to decide, with its choices, and whether clues were missing or in conflict. |
| `spared` | Each protected word that would otherwise have been changed or flagged, and why it's protected. |
| `variety` | The original's variety, which is the one that most unprotected words fit: `:identified(name)`, `:tied(names)` or `:unknown`. |
| `inconsistencies` | The words that don't fit that variety, and the varieties that they do fit. An evenly mixed text has both sides listed. |

| `Options` field | Default | What it does |
|-|-|-|
| `names` | `[]` | Protects these names, as listed or in all capitals. |
| `guesses_names` | `true` | Takes a capital inside a sentence to mean a name. Turn it off for headings in Title Case, and for German. |
| `protected` | `[]` | Protects these `Span`s of bytes, such as markup, code or an indented quotation. |
| `source` | `none` | States the original's variety, which rules out meanings: a British "check" is never a cheque. |
| `clue_distance` | `5` | How many words away a clue may be, within the sentence. |

Quotations in "…", '…', “…”, ‘…’, „…“, «…» and their like are always protected, and so are web and mail addresses and file names. The text is read as plain prose, and the guesses about names and apostrophes are tuned for English. A name that's in all capitals, or that only ever stands alone at the start of a sentence, looks like any other word, so list it. [NOTES.md](NOTES.md) has the finer rules.

Ten megabytes of prose take about half a second and 130 MB.

## What's proved
- The new text is exactly the original with the reported changes made. Every other byte is kept.
- Each passage that was found to be a name, an address or a quotation, or that you marked, is in the new text byte for byte. Finding the passages is only tested.
- Given a word's possible targets and which of them have a clue nearby, an unprotected word takes a spelling exactly when that's its only target or the only one that clues favor. Otherwise it's flagged, with all its choices. Finding the targets and the clues is only tested.
- Given the varieties that each word fits, an identified variety fits more words than any other, and a tie lists every leader. Inconsistencies are reported exactly when no one variety fits all the words. Working out what each word fits is only tested.
- `convert` fails only for an unknown variety, or a span that isn't a range of the text.

That only whole listed words change, and that they keep their capitals, is tested: by examples, by generated texts, and against a plain model in tests/model.tests. That changes are in order and never overlap is checked on every call, as are indexes and arithmetic.
