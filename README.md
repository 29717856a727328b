# respell
Converts prose between regional spellings, from word families that you supply. It spares names and quotations, and flags the words whose spelling depends on a meaning that it can't settle.

Add it to a Stet project with `stet add PATH/TO/respell local/respell`, and then:

```stet
import local/respell { Family, Lexicon }

fn main() {
  lexicon = Lexicon.new(["US", "GB"], [
    Family { stems: ["color", "colour"], endings: ["", "s", "ed"] },
    Family { stems: ["check", "cheque"], clues: ["bank", "cash"] },
    Family { stems: ["check", "check"], clues: ["oil"] },
  ])

  conversion = respell.convert("Cash the check. Check the COLORS of \"color\".", lexicon, "GB")
  Console.print(conversion.text)
  for doubt in conversion.doubts {
    Console.print("line {doubt.at.line}: {doubt.at.word} could be {doubt.choices.join(" or ")}")
  }
}
```
```text
Cash the cheque. Check the COLOURS of "color".
line 1: Check could be Cheque or Check
```
[demo/main.stet](demo/main.stet) converts an article, and prints everything that its editor should review.

## Families
A `Family` is one word in one meaning. Build the `Lexicon` once, and use it for any number of texts, in any direction.

| Field | What it holds |
|-|-|
| `stems` | One stem for each variety, in the lexicon's order. It may have a hyphen or a space, as in "per cent". |
| `endings` | The endings that all varieties share. `""` is the bare stem, and the default. Possessives are found without being listed, and stay as written. So a family such as "drugstore" and "chemist's" is refused, with `:different_possessives`. |
| `regional_endings` | Endings that differ. With the stems "center" and "centr", `[["", "e"], ["s", "es"]]` gives center/centre and centers/centres. |
| `clues` | Single words that point to this meaning. They match whole, in any case, so list each form and spelling that you want. |

A spelling with two meanings takes two families, like "check" above. It's converted only if clues nearby favor exactly one target, and is flagged otherwise. `Lexicon.new` fails with a `LexiconError` for a malformed family, and for one with clues whose words have no second meaning, since those words would change whatever the clues said. Repeating the same spellings gives no second meaning, whatever clues the copy has. Repeats are accepted where there's a real second meaning, where none has clues, or where every variety spells the word alike.

## What you get back
`convert(text, lexicon, target, options)` returns a `Conversion`. Each word in its lists has an `at`, with the word as written, its line and its byte offsets in the original.

| Field | What it holds |
|-|-|
| `text` | The new text. |
| `changes` | Each word that changed, and its replacement. |
| `doubts` | Each word that was left for you to decide, with its choices, and whether clues were missing or in conflict. |
| `spared` | Each protected word that would otherwise have been changed or flagged, and why it's protected. |
| `variety` | The original's variety, which is the one that most unprotected words fit: `:identified(name)`, `:tied(names)` or `:unknown`. |
| `inconsistencies` | The words that don't fit that variety, and the varieties that they do fit. An evenly mixed text has both sides listed. |

| `Options` field | Default | What it does |
|-|-|-|
| `names` | `[]` | Protects these names, as listed or in all capitals. |
| `guesses_names` | `true` | Takes a capital inside a sentence to mean a name. Turn it off for German, and for plain text in Title Case. |
| `protected` | `[]` | Protects these `Span`s of bytes, such as markup, code or an indented quotation. |
| `source` | `none` | States the original's variety, which rules out meanings when a word is converted: a British "check" is never changed to "cheque". |
| `clue_distance` | `5` | How many words away a clue may be, within the sentence. |
| `format` | `:plain` | With `:markdown`, protects a page's markup and reads the rest as its reader sees it. See [Markdown](#markdown). |
| `converts_title_case` | `false` | Converts Markdown's headings that are in Title Case. See [Title Case](#title-case). |

`variety` and `inconsistencies` are the same with any `source` as with none, except in Markdown where the source decides whether a word must be spared for a link, since a spared word isn't counted. So "We cash a check" is listed as American in a text that you state is British. A misleading clue, as in "check your bank balance", can then list a word that's right. So can German in all capitals, since "STRASSE" counts as the Swiss "strasse", and not as "straße". That can make the variety wrong too.

Quotations in "…", '…', “…”, ‘…’, „…“, «…», 「…」 and Unicode's other quotation marks are protected, and so are web and mail addresses and file names, all within the limits below. The guesses about names and apostrophes are tuned for English. [NOTES.md](NOTES.md) has the finer rules.

- **List a name** that's in all capitals, or whose word only ever opens a sentence. That word is known only when more of the name follows it, as in "Gray Smith" or "Center for the Arts". It's converted in "Gray left" and "Center on Budget".
- **List a name after an unknown abbreviation,** whose period is taken to end the sentence. A capitalized word is a name after an initial, a common title such as "Dr.", and these, capitalized as here: Jr., Sr., Bros., Sec., Revd., Lieut., Wm., Inc., Co., Corp., Ltd., Univ., Dept., Ave. The period of those fourteen may also end a sentence, so clues don't cross it.
- **Only some footnotes let a sentence end,** when they come between its closing punctuation and the space: digits in square brackets, `[^label]` with no space in it, and in Markdown a `sup` element of digits. After any other form, such as `bank.1`, `bank.[a]` or `bank.[1,2]`, the sentence goes on. So a clue can cross, and the next word may be taken for a name.
- **Mark an address** that could be prose, such as `src/color`, `.color`, `color.7z` or `10.0.0.1/color`, and one with an em dash in it, such as `https://example.com/paint—color`.
- **Remove a byte order mark from plain text.** It hides a label or a path at the start of the first line. The path is then respelled, and a list's item can take a clue from the next.
- **End lines with LF or CR LF,** and join words that a plain hyphen splits across lines. In "dis-" and then "color", the second half is converted.

An emoji is no word, and no part of one. That goes for any that's typed with U+FE0F too, such as ⚠️, ℹ️ and 1️⃣, in both formats. Without it, ℹ is a letter and a keycap's digit is a digit.

Ten megabytes of prose take about half a second and 140 MB.

## Markdown
With `Options { format: :markdown }`, the text is read as CommonMark, with GitHub's tables. No page is refused. The other options work as before, and lines and offsets refer to the original page.

| Spared as | What |
|-|-|
| `:markup` | Front matter between `---` lines. Fenced code, indented code and code in backticks. HTML's tags, comments and entities, and everything in `code`, `pre`, `script` and `style`. A link's or an image's target and title, an address in angle brackets, a reference's label and its definition. A word in brackets that would undo a working link if it were respelled. |
| `:linked_heading` | A heading that a link, a definition or an `href` on the page points to. Also one that would take a later heading's links if it were respelled, as "Color" would before a linked "Colour". |
| `:quotation` | A block quotation after `>`, and the prose in a `blockquote` or `q` element. If it's never closed, a `blockquote` runs to the end of the page, and a `q` to the end of its paragraph. A tag in code or a comment opens and closes nothing. |

Where reasons overlap, your own spans come first, then markup, then a linked heading.

**Links from other pages aren't seen.** To keep those working, mark the heading or end it in its own id, such as `{#gray}`. A heading with an id may change, and its id never does.

**Respelling may make a new link,** or bring a dead one to life: `[color]` becomes `[colour]` on a page that defines only `[colour]`. But it's spared in `[a [color] b](y)` and `[a][color](y)`, where the link to `y` would be lost. The same goes for a link in HTML, and for a spelling that would lose its space and so make a target or a definition, as in `[a](per cent)` or `[a]: per cent` where `[a]` is a link.

The rest is read as its reader sees it, by the rules for plain text:

- Emphasis marks, inline tags, and a link's brackets and target take up no room, so `[Labor](x) Day` is a name. They still separate words, so `per *cent*` doesn't change.
- The opening or closing tag of a block, such as `p`, `li`, `td` or `h2`, ends a sentence. `<br>` is a space.
- Code in backticks counts as one word in small letters, and is never a clue. Quotation marks in markup open and close nothing.
- A heading, a table's cell and a block quotation are each a paragraph of their own, and a code block ends a paragraph. A soft hyphen joins no word to one in another block. A task's `[x]` is part of its bullet.
- A capital in a heading or a table's header row doesn't make that word a name elsewhere.

**Where more is protected than CommonMark calls for:**

- In a block of HTML, backticks and links between two tags are read as they would be in a paragraph.
- A `code`, `pre`, `script` or `style` element that's never closed runs to the end of the page, and so does such a comment in a block of HTML.
- A word with an escape or an entity inside it, such as `text\_color`, is markup. So is one with markup beside an inner apostrophe, other than a possessive's.
- A link points to a heading whatever its capitals, and with or without the heading's emoji and its images' descriptions. If the heading has an emoji such as ⚠️, underscores don't matter either. `<h1>` to `<h6>` can be linked headings too.
- A new link is taken to undo another if it's after an `<a href>` that's never closed, if its separate label or its target has a backtick, a `<` or a square bracket inside, or if it would hide part of a heading that comes before a linked place. A new definition is taken to if its label is already defined.

**What you must mark yourself:**

- Other extensions are prose, such as footnotes, math, `~~`, template tags and front matter between `+++` lines.
- As on GitHub, a `|` ends a table's cell even between backticks, which leaves them unmatched. Write `\|`.

Ten megabytes of Markdown take under a second and up to 500 MB. The worst pages that were tried, of nothing but marks, took a second and a half and 1 GB.

## Title Case
A capital inside a sentence usually means a name, so "Choosing a Color" is spared. With `Options { format: :markdown, converts_title_case: true }`, the capitals of such a heading are taken for style, and it's converted like the prose below it. Its words keep their capitals, can be clues, are flagged when doubtful, and count toward the variety and the inconsistencies.

The option applies to headings that are underlined or marked with `#`, and to each cell of a table's header row. It does nothing in plain text, and the new text outside headings and header rows is the same with it as without.

A heading is in Title Case if each word that its reader sees has a capital or a digit. Code doesn't count, nor does a word straight after a hyphen, nor do these: a, an, and, as, at, but, by, for, from, in, into, of, on, or, the, to, with. Any other heading is read as it is without the option.

- **List a name** that's only in headings. "# Labor Day" and "# Meet Dr. Gray" are converted, and only `changes` shows it. A name is still guessed where the text outside headings and header rows shows it: the word is capitalized inside a sentence there, or opens one with the same name, as in "Labor Day is near".
- **That guess can spare a common word.** "Click Color to begin", or "Dark Color" in a link or a table's body, keeps each heading's "Color" too.
- **A linked heading is still spared,** unless it ends in its own id. So are listed names, addresses, quotations and markup. Links from other pages aren't seen, and break when their heading changes.
- **One other word without a capital or a digit** makes a heading not Title Case. That may be "is" or "vs.", a word in an image's description or in a script without capitals, or a part that a dot or markup separates, as in "Node.js" and `1<sup>st</sup>`.
- **Other headings aren't covered,** such as `<h2>`, `<th>` and a line in bold.

## Lists
A list's label acts like a bullet. The sentence before it ends, and the word after it opens a new one, so "Color" is converted in `1) Color the page`, unless the usual signs show that it's a name. The label itself is never a clue.

- **A label** stands at the start of a line, after any indent, and has a space after it. It's a number of up to three digits, one letter, or a Roman numeral made of i, v and x in either case, followed by `)` or in round brackets. A section number such as `1.2` or `4.1.3` is a label too.
- **It counts** only if it starts its paragraph, or the line before ends in a colon or ends a sentence, or an earlier label of its paragraph counted. Otherwise it's wrapped prose. So leave a blank line between a heading and its list.
- **Other kinds of label are read as prose,** such as `a.`, `[1]`, `1a)`, `(1.2)`, and one after a bullet or a `#`. A capitalized word after one may be taken for a name, and then be spared wherever else it opens a sentence too. `1.` needs no rule, since its period ends a sentence.
- **A decimal looks like a section number.** A paragraph that starts with "1.5 million" is read as a list, so list any name that follows a label at the start of one of its lines.

## Where a quotation ends
The mark in `boys’` or `13”` could close a quotation, or be an apostrophe or a unit. A later closing mark in the paragraph gives the longer quotation, within the limits below, and a quotation with no mark that could close it is protected to the end of its paragraph.

An opening mark at the start of the next paragraph, or of a later line, carries a quotation past a mark that could close it only when both of these are true:

- The quotation is a speech: it doesn't open straight after a word of its paragraph, with only spaces or a line break between.
- The mark that could close it is followed by a space or a line break.

Below, ¶ is a blank line. The same goes where a later line starts with the mark.

**What can still be spared needlessly.** These words are listed in `spared`, and don't count toward the variety or the inconsistencies.

| The words after | As in |
|-|-|
| A doubtful closing mark, up to a later mark in the paragraph that could close it too | `He said ‘yes’ to the colour of the boys’ room.` |
| A closed speech that has a doubtful mark, when a space follows it and a quotation starts the next paragraph. Anything that opens after punctuation is a speech, even inside another quotation. | `‘Come in’ said a neighbour.¶‘No.’` |
| A closed phrase that lies within what may be a longer quotation, when a quotation starts the next paragraph | `‘Yes’ he said, calling it ‘odd’ in the centre.¶‘No.’` |
| An opening mark that's never closed, up to a doubtful mark in a later paragraph, if no other quotation comes first | `He said ‘go.¶The colour of the boys’ room.` |
| A closing mark with a footnote's number or a word straight after it, to the end of the paragraph, unless that hides the quotation, as below | `“Go.”1 It was grey.` |
| An elision that passes for an opening mark. After a word, that takes a later mark that could close it, or a paragraph with no other quotation of its kind. | `In the '90s it was grey.¶'No.'` |

**What you must mark yourself,** with `protected`. These quotations are missed or end too soon, so their words are converted, and only `changes` shows it.

| A quotation that | As in |
|-|-|
| Opens straight after a word, has a mark that could close it, and is only closed after it reopens. A heading on the line above counts as a word. | `He said that ‘the boys’ colours ran.¶‘All did.’` |
| Is a speech that reopens later, and has punctuation straight after a mark that could close it | `‘They are the boys’, and grey.¶‘All are.’` |
| Does the same with an inner quotation of its own kind of marks, if there's also a doubtful mark or the inner one starts a line | `‘I like ‘the boys’ room’, in grey.¶‘I do.’` |
| Opens after a word, starts like an elision, and shares its paragraph with another quotation of its kind but isn't closed there | `It was 'odd' that '5 were grey.¶'All are.'` |
| Has an apostrophe, and runs into another paragraph without reopening | `‘The boys’ colours ran.¶All did.’` |
| Runs into another paragraph without reopening, and holds a quotation of its own kind there | `“It ran.¶The grey “dye” did.”` |
| Starts like an elision, and runs into another paragraph without reopening | `‘1984 was grey.¶It was.’` |
| Opens with ’ or with backticks, which aren't read as opening marks | `It was ’grey’.` |
| Has an apostrophe after a rare clipped word, and no sure closing mark later in its paragraph | `‘My dar’ grey cats’` |
| Has a mark after a fraction, or a possessive's apostrophe after a letter such as z, and then an inner quotation or only a doubtful closing mark | `“The 3½” gray disk is “fine” now.”`, `‘Chavez’ gray car is ‘fine’ now.’` |
| Is in single marks, starts with a number or a word such as "Round", and has a footnote's number straight after it, even in a `sup` element or a link | `It read ‘20 gray cats.’1` |
| Has straight marks, each with a space inside it and a dash outside | `so—" grey "—so` |
| Has a space inside its opening mark and a dash or a comma outside, and lies between two doubtful marks | `‘Yes’ so—‘ grey cats’` |
| Is in angle marks that face the other way from the text's first, and has spaces or punctuation inside both | `»Yes« to « grey »` |
| Holds a quotation of its own kind whose marks have a space on each side | `"I like " grey " best"` |

## What's proved
These hold for every call of `convert` that returns. They cover what's done with the words, names, quotations and markup that were found. Finding those is [only tested](#whats-only-tested), so it isn't proved that every name, quotation or link survives.

- **The text.** The new text is exactly the original with the reported changes made. Every other byte is kept.
- **Only whole listed words change.** Each change is to whole words that a family lists, and writes that family's spelling for the target. A lexicon has each stem with each of its endings and its family's clues, and nothing else.
- **Clues have something to decide.** In a lexicon that's accepted, a word that has clues, and that the varieties spell differently, shares a spelling with a listed word that isn't a repeat of it.
- **Each word is looked up.** The text is read from the left, and wherever listed spellings start, the longest is taken. A spelling that's split by markup, such as `per&nbsp;cent`, isn't found.
- **A changed word keeps its capitals.** Small letters, a first capital and all capitals carry over, and so does a capital on each word of a spelling, as in "Per Cent". "Percent" has only a first capital, so it becomes "Per cent", even in a heading. Any other capital stays on its letter as far as the two spellings begin or end alike.
- **Meanings.** An unprotected word takes a spelling exactly when that's its only target, or the only one that clues favor. Otherwise it's in `doubts`, with just its choices and the right reason. Its targets come from all the families that have it, less any that a stated source rules out. Clues are sought among just the unprotected words that the reader sees within `clue_distance`, in the same sentence.
- **Protection.** Each span that you marked is in the new text byte for byte. So is each passage that was found to be a name, an address, a quotation, markup or a heading that a link points to. In plain text, nothing else is protected. `spared` has just the protected words that would have been changed or flagged, each with a reason that applies to it.
- **The variety.** An identified variety fits more of the unprotected words than any other, and a tie lists just those that fit the most. `inconsistencies` has just the words that don't fit one of the reported varieties, and is empty exactly when one variety fits every unprotected word. A word fits the varieties that have its spelling. If clues favor some of its meanings, only those count.
- **Failure.** `convert` fails exactly when a variety is unknown, or a span isn't a range of the text.

The claims are at the top of `convert` in respell.stet, and most of their terms are in mention_rules.stet. Those about a lexicon are in lexicon.stet.

## What's only tested
A mistake in any of these could give you a wrong answer, though all the proofs hold. [REVIEWS.md](REVIEWS.md) has the mistakes that were found.

- Finding addresses, quotations and names, even the names that you list.
- Finding where sentences start, a list's labels, and the headings in Title Case. So it's only tested that clues stop at a block's tag or a footnoted period, and that `converts_title_case` changes nothing outside headings and header rows.
- Reading Markdown: finding its markup, its blocks, its `blockquote` and `q` elements and its linked headings, and working out what its reader sees. So it's only tested that code, tags and links come through, that no spelling runs from one block to another, and that code has no say in the prose around it.
- Sparing a word or a heading whose new spelling would undo or take another link, and sparing no others on that ground.
- That stating a source leaves `variety` and `inconsistencies` the same in plain text. It's proved that the source doesn't change which varieties a word fits, but in Markdown it can change which words are spared for a link, and so which are counted.
- When two spellings are the same word: case, normal forms, soft hyphens, and the kinds of space and hyphen. The proof about capitals reads a word in that normal form too.
- Which characters are letters, joiners, separators and capitals, apart from ASCII's letters and digits, which are parts of an emoji, and which gaps are a line break after a soft hyphen.
- Joining a stem to its ending, in lower case and without a possessive, and the rest of which families `Lexicon.new` accepts, such as that a second meaning must come from another family.
- The case of the letters where two spellings differ, in a word with an unusual capital.
- Line numbers, the order of a doubt's choices, and which reason is given where passages overlap.

tests/model.tests compares every field of the result with a plain model, on generated texts and options, both plain and with headings and markup. tests/sources.tests checks that, in plain text, `variety` and `inconsistencies` are exactly the same with a source as without. tests/quotations.tests generates quotations that hold punctuation, apostrophes and other quotations, and checks that a closed phrase ends at its mark, however the text wraps and whatever follows. tests/marks.tests tries each of Unicode's quotation marks, and tests/names.tests sets names and addresses among all sorts of punctuation. tests/lists.tests tries each kind of label, compares lists with their bulleted forms, and wraps prose before bracketed numbers. tests/abbreviations.tests compares each abbreviation with a title, tests/sentence_ends.tests compares sentences with and without footnotes, and tests/emoji.tests swaps one emoji for another. tests/jumbles.tests tries text that nobody would write. The tests/markdown_*.tests files try each form of Markdown, put jumbles of its marks inside code, and compare pages with `converts_title_case` on and off. markdown/near_links.tests reads converted jumbles of brackets again, to see that each link is still there. test/large_pages.stet times pages of ten megabytes.

That changes are in order and never overlap, and that a spelling's words are seen in order, is also checked on every call, as are indexes and arithmetic. It isn't proved that a call never panics.
