# respell
This package converts prose between regional spellings, from word families that you supply. It spares names and quotations, and flags the words whose spelling depends on a meaning that it can't settle. So one source text can be published with "color" in one country and "colour" in another.

Add it to a Stet project with `stet add PATH/TO/respell local/respell`. Then put this in src/main.stet, and run it with `stet run src/main.stet`:

```stet
import local/respell { Family, Lexicon }

fn main() {
  lexicon = Lexicon.new(["US", "GB"], [
    Family { stems: ["color", "colour"], endings: ["", "s", "ed"] },
    Family { stems: ["check", "cheque"], clues: ["bank", "cash"] },
    Family { stems: ["check", "check"], clues: ["oil"] },
  ])

  conversion = respell.convert("Cash the check. Check the COLORS of \"color\".", lexicon, "GB")
  Console.print(conversion.text)
  for doubt in conversion.doubts {
    Console.print("line {doubt.at.line}: {doubt.at.word} could be {doubt.choices.join(" or ")}")
  }
}
```
```text
Cash the cheque. Check the COLOURS of "color".
line 1: Check could be Cheque or Check
```

[demo/main.stet](demo/main.stet) converts an article, and prints everything that its editor should review.

## Families
A `Family` is one word in one meaning. Build the `Lexicon` once, and use it for any number of texts, in any direction.

| Field | What it holds |
|-|-|
| `stems` | One stem for each variety, in the lexicon's order. It may have a hyphen or a space, as in "per cent". |
| `endings` | The endings that all varieties share. `""` is the bare stem, and the default. Possessives are found without being listed, and stay as written. |
| `regional_endings` | Endings that differ, each with one spelling for each variety. They're listed as well as `endings`. |
| `clues` | Single words that point to this meaning. They match whole, in any case, so list each form and spelling that you want. |

This family lists center/centre and centers/centres. It needs `endings: []`, or it would list the bare stems center/centr too.

```stet
Family { stems: ["center", "centr"], endings: [], regional_endings: [["", "e"], ["s", "es"]] }
```

A spelling with two meanings takes two families, like "check" in the first example. It's converted only if clues nearby favor exactly one target, and is flagged otherwise. `Lexicon.new` fails with a `LexiconError` for a malformed family, and for one with clues whose words have no second meaning, since those words would change whatever the clues said.

## Converting a text
`convert(text, lexicon, target, options)` returns a `Conversion`. Each word in its lists has an `at`, with the word as written, its line and its byte offsets in the original.

| Field | What it holds |
|-|-|
| `text` | The new text. |
| `changes` | Each word that changed, and its replacement. |
| `doubts` | Each word that was left for you to decide, with its choices, and whether clues were missing or in conflict. |
| `spared` | Each protected word that would otherwise have been changed or flagged, and why it's protected. |
| `variety` | The original's variety, which is the one that most unprotected words fit: `:identified(name)`, `:tied(names)` or `:unknown`. |
| `inconsistencies` | The words that don't fit that variety, and the varieties that they do fit. An evenly mixed text has both sides listed. |

You can leave out the options, or set any of these.

| `Options` field | Default | What it does |
|-|-|-|
| `names` | `[]` | Protects these names, as listed or in all capitals. |
| `guesses_names` | `true` | Takes a capital inside a sentence to mean a name. Turn it off for German, and for plain text in Title Case. |
| `protected` | `[]` | Protects these `Span`s of bytes, such as markup, code or an indented quotation. |
| `source` | `none` | States the original's variety, which rules out meanings when a word is converted: a British "check" is never changed to "cheque". `variety` and `inconsistencies` still go by the words alone. |
| `clue_distance` | `5` | How many words away a clue may be, within the sentence. |
| `format` | `:plain` | With `:markdown`, protects a page's markup and reads the rest as its reader sees it. |
| `converts_title_case` | `false` | Converts Markdown's headings that are in Title Case. |

These are protected without your asking, within the [limits](#limits) below:

- **Quotations** may be in "…", '…', “…”, ‘…’, „…“, «…», 「…」 or any of Unicode's other quotation marks.
- **Names** are guessed from a capital inside a sentence. A list's label, such as `1)`, `(a)` or `4.1.3`, opens a sentence as a bullet does, so "Color" is converted in `1) Color the page`.
- **Addresses** are web and mail addresses, paths and file names.

The guesses about names and apostrophes are tuned for English. [NOTES.md](NOTES.md) has the finer rules.

## Markdown
With `Options { format: :markdown }`, the text is read as CommonMark, with GitHub's tables. No page is refused, and lines and offsets refer to the original page.

| Spared as | What |
|-|-|
| `:markup` | Front matter between `---` lines. Fenced code, indented code and code in backticks. HTML's tags, comments and entities, and everything in `code`, `pre`, `script` and `style`. A link's or an image's target and title, an address in angle brackets, a reference's label and its definition. A word in brackets that would undo a working link if it were respelled. |
| `:linked_heading` | A heading that a link, a definition or an `href` on the page points to. Also one that would take a later heading's links if it were respelled, as "Color" would before a linked "Colour". |
| `:quotation` | A block quotation after `>`, and the prose in a `blockquote` or `q` element. |

The rest is read as its reader sees it, by the rules for plain text, so `[Labor](x) Day` is a name.

A heading such as "Choosing a Color" is spared, since its capitals look like a name's. Add `converts_title_case: true` to have it converted like the prose below it. Its words then keep their capitals, can be clues, are flagged when doubtful, and count toward the variety and the inconsistencies. The option applies to headings that are underlined or marked with `#`, and to each cell of a table's header row. It does nothing in plain text.

## What's proved
These hold for every call of `convert` that returns. They cover what's done with the words, names, quotations and markup that were found. Finding those is [only tested](#whats-only-tested), so it isn't proved that every name, quotation or link survives.

- **The text.** The new text is exactly the original with the reported changes made. Every other byte is kept.
- **Only whole listed words change.** Each change is to whole words that a family lists, and writes that family's spelling for the target. A lexicon has each stem with each of its endings and its family's clues, and nothing else.
- **Clues have something to decide.** In a lexicon that's accepted, a word that has clues, and that the varieties spell differently, shares a spelling with a listed word that isn't a repeat of it.
- **Each word is looked up.** The text is read from the left, and wherever listed spellings start, the longest is taken. A spelling that's split by markup, such as `per&nbsp;cent`, isn't found.
- **A changed word keeps its capitals.** Small letters, a first capital and all capitals carry over, and so does a capital on each word of a spelling, as in "Per Cent". "Percent" has only a first capital, so it becomes "Per cent", even in a heading. Any other capital stays on its letter as far as the two spellings begin or end alike.
- **Meanings.** An unprotected word takes a spelling exactly when that's its only target, or the only one that clues favor. Otherwise it's in `doubts`, with just its choices and the right reason. Its targets come from all the families that have it, less any that a stated source rules out. Clues are sought among just the unprotected words that the reader sees within `clue_distance`, in the same sentence.
- **Protection.** Each span that you marked is in the new text byte for byte. So is each passage that was found to be a name, an address, a quotation, markup or a heading that a link points to. In plain text, nothing else is protected. `spared` has just the protected words that would have been changed or flagged, each with a reason that applies to it.
- **The variety.** An identified variety fits more of the unprotected words than any other, and a tie lists just those that fit the most. `inconsistencies` has just the words that don't fit one of the reported varieties, and is empty exactly when one variety fits every unprotected word. A word fits the varieties that have its spelling. If clues favor some of its meanings, only those count.
- **Failure.** `convert` fails exactly when a variety is unknown, or a span isn't a range of the text.

The claims are at the top of `convert` in respell.stet, and most of their terms are in mention_rules.stet. Those about a lexicon are in lexicon.stet.

## What's only tested
A mistake in any of these could give you a wrong answer, though all the proofs hold.

- Finding addresses, quotations and names, even the names that you list.
- Finding where sentences start, a list's labels, and the headings in Title Case. So it's only tested that clues stop at a block's tag or a footnoted period, and that `converts_title_case` changes nothing outside headings and header rows.
- Reading Markdown: finding its markup, its blocks, its `blockquote` and `q` elements and its linked headings, and working out what its reader sees. So it's only tested that code, tags and links come through, that no spelling runs from one block to another, and that code has no say in the prose around it.
- Sparing a word or a heading whose new spelling would undo or take another link, and sparing no others on that ground.
- That stating a source leaves `variety` and `inconsistencies` the same in plain text. It's proved that the source doesn't change which varieties a word fits, but in Markdown it can change which words are spared for a link, and so which are counted.
- When two spellings are the same word: case, normal forms, soft hyphens, and the kinds of space and hyphen. The proof about capitals reads a word in that normal form too.
- Which characters are letters, joiners, separators and capitals, apart from ASCII's letters and digits, which are parts of an emoji, and which gaps are a line break after a soft hyphen.
- Joining a stem to its ending, in lower case and without a possessive, and the rest of which families `Lexicon.new` accepts, such as that a second meaning must come from another family.
- The case of the letters where two spellings differ, in a word with an unusual capital.
- Line numbers, the order of a doubt's choices, and which reason is given where passages overlap.

That changes are in order and never overlap, and that a spelling's words are seen in order, is also checked on every call, as are indexes and arithmetic. It isn't proved that a call never panics.

To check the package, run `stet prove` and `stet test --scripts`. The main test is tests/model.tests, which compares every field of the result with a plain model, on generated texts and options.

## Limits
The likeliest come first. Where one of them changes a word wrongly, only `changes` shows it, so have an editor read that list. You can keep such a word by listing it in `names`, or by marking it in `protected`. In the examples, ¶ is a blank line.

### Names
- **A name in all capitals is converted** unless you list it, as in "PEARL HARBOR".
- **A name that only ever opens a sentence may be converted.** It's known only when more of the name follows it, as in "Gray Smith" or "Center for the Arts". It's converted in "Gray left", "Gray et al.", "Center on Budget" and "Labor MP Smith".
- **A listed name matches only as listed or in all capitals.** "McDonald Center" doesn't protect "McDONALD CENTER", so list each style that you use.
- **A name after an unknown abbreviation may be converted,** since the period is taken to end the sentence. The known ones are initials, common titles such as "Dr.", and these, capitalized as here: Jr., Sr., Bros., Sec., Revd., Lieut., Wm., Inc., Co., Corp., Ltd., Univ., Dept., Ave. The period of those fourteen may also end a sentence, so clues don't cross it.

### Clues and sentences
- **One clue is enough, even if it misleads.** "Check your bank balance" becomes "Cheque your bank balance". Stating the source as British stops that change, but the word still counts as American, and can be listed as an inconsistency.
- **Only some footnotes let a sentence end,** when they come between its closing punctuation and the space: digits in square brackets, `[^label]` with no space in it, and in Markdown a `sup` element of digits. After any other form, such as `bank.1`, `bank.[a]` or `bank.[1,2]`, the sentence goes on. So a clue can cross, and the next word may be taken for a name.
- **Only some labels start a list's item.** Others are read as prose, such as `a.`, `[1]`, `1a)`, `(1.2)`, and one after a bullet or a `#`. A capitalized word after one may be taken for a name, and then be spared wherever else it opens a sentence too.
- **A label on the line after a heading is read as wrapped prose** in plain text, so leave a blank line between them.
- **A decimal looks like a section number.** A paragraph that starts with "1.5 million" is read as a list, so list any name that follows a label at the start of one of its lines.

### Addresses
- **An address that could be prose is converted,** such as `src/color`, `.color`, `--color`, `color.7z`, `localhost:8080/color` or `10.0.0.1/color`.
- **An address ends at an em dash,** so "color" changes in `https://example.com/paint—color`.

### Markdown's links and extensions
- **Links from other pages aren't seen,** and nor is one that names its own page, such as `README.md#the-center`. To keep those working, mark the heading or end it in its own id, such as `{#gray}`. A heading with an id may change, and its id never does. `{ #gray }`, with spaces, is prose.
- **Anchors that only some sites make aren't known,** such as `#color-size` for "Color & size", `#color` for "🎨 Color", and `#user-content-color`. Those headings change.
- **The text in `kbd` and `samp` elements is converted,** as in `<kbd>gray</kbd>`.
- **A GitHub alert is spared as a quotation,** so your own words under `> [!NOTE]` don't change.
- **Other extensions are converted like prose,** such as a footnote's label, math, `~~`, template tags, wiki links, `:shortcodes:` and front matter between `+++` lines.
- **A `|` ends a table's cell even between backticks,** as on GitHub, which leaves them unmatched. Write `\|`.

### Title Case
These apply with `converts_title_case`.

- **A name that's only in headings is converted,** as in "# Labor Day" and "# Meet Dr. Gray". A name is still guessed where the text outside headings and header rows shows it: the word is capitalized inside a sentence there, or opens one with the same name, as in "Labor Day is near".
- **That guess can spare a common word.** "Click Color to begin", or "Dark Color" in a link or a table's body, keeps each heading's "Color" too.
- **A linked heading is still spared,** unless it ends in its own id. So are listed names, addresses, quotations and markup.
- **One word without a capital or a digit makes a heading not Title Case,** and it's then read as it is without the option. That may be "is" or "vs.", a word in an image's description or in a script without capitals, or a part that a dot or markup separates, as in "Node.js" and `1<sup>st</sup>`. Code doesn't count, nor does a word straight after a hyphen, nor do these: a, an, and, as, at, but, by, for, from, in, into, of, on, or, the, to, with.
- **Other headings aren't covered,** such as `<h2>`, `<th>` and a line in bold.

### Quotations
The mark in `boys’` or `13”` is doubtful: it could close a quotation, or be an apostrophe or a unit. If a later mark in the paragraph could close the quotation too, the longer one is taken. A quotation with no mark that could close it is protected to the end of its paragraph.

A speech is a quotation that doesn't open straight after a word of its paragraph. An opening mark at the start of a later line, or of the next paragraph, carries only a speech past a mark that could close it, and only if a space or a line break follows that mark.

**Some words are spared needlessly.** They're listed in `spared`, and don't count toward the variety or the inconsistencies.

| The words after | As in |
|-|-|
| A doubtful closing mark, up to a later mark in the paragraph that could close it too | `He said ‘yes’ to the colour of the boys’ room.` |
| A closed speech that has a doubtful mark, when a space follows it and a quotation starts the next paragraph. Anything that opens after punctuation is a speech, even inside another quotation. | `‘Come in’ said a neighbour.¶‘No.’` |
| A closed phrase that lies within what may be a longer quotation, when a quotation starts the next paragraph | `‘Yes’ he said, calling it ‘odd’ in the centre.¶‘No.’` |
| An opening mark that's never closed, up to a doubtful mark in a later paragraph, if no other quotation comes first | `He said ‘go.¶The colour of the boys’ room.` |
| A closing mark with a footnote's number or a word straight after it, to the end of the paragraph, unless that hides the quotation, as below | `“Go.”1 It was grey.` |
| An elision that passes for an opening mark. After a word, that takes a later mark that could close it, or a paragraph with no other quotation of its kind. | `In the '90s it was grey.¶'No.'` |

**Some quotations are missed or end too soon,** so their words are converted unless you mark them.

| A quotation that | As in |
|-|-|
| Is in plain text, and has only an indent or a mail's `>` to show it | `> It was grey.` |
| Opens straight after a word, has a mark that could close it, and is only closed after it reopens. A heading on the line above counts as a word. | `He said that ‘the boys’ colours ran.¶‘All did.’` |
| Is a speech that reopens later, and has punctuation straight after a mark that could close it | `‘They are the boys’, and grey.¶‘All are.’` |
| Does the same with an inner quotation of its own kind of marks, if there's also a doubtful mark or the inner one starts a line | `‘I like ‘the boys’ room’, in grey.¶‘I do.’` |
| Opens after a word, starts like an elision, and shares its paragraph with another quotation of its kind but isn't closed there | `It was 'odd' that '5 were grey.¶'All are.'` |
| Has an apostrophe, and runs into another paragraph without reopening | `‘The boys’ colours ran.¶All did.’` |
| Runs into another paragraph without reopening, and holds a quotation of its own kind there | `“It ran.¶The grey “dye” did.”` |
| Starts like an elision, and runs into another paragraph without reopening | `‘1984 was grey.¶It was.’` |
| Opens with ’ or with backticks, which aren't read as opening marks | `It was ’grey’.` |
| Has an apostrophe after a rare clipped word, and no sure closing mark later in its paragraph | `‘My dar’ grey cats’` |
| Has a mark after a fraction, or a possessive's apostrophe after a letter such as z, and then an inner quotation or only a doubtful closing mark | `“The 3½” gray disk is “fine” now.”`, `‘Chavez’ gray car is ‘fine’ now.’` |
| Is in single marks, starts with a number or a word such as "Round", and has a footnote's number straight after it, even in a `sup` element or a link | `It read ‘20 gray cats.’1` |
| Has straight marks, each with a space inside it and a dash outside | `so—" grey "—so` |
| Has a space inside its opening mark and a dash or a comma outside, and lies between two doubtful marks | `‘Yes’ so—‘ grey cats’` |
| Is in angle marks that face the other way from the text's first, and has spaces or punctuation inside both | `»Yes« to « grey »` |
| Holds a quotation of its own kind whose marks have a space on each side | `"I like " grey " best"` |

### Unusual texts and families
- **A word that a plain hyphen splits across lines is read as two.** In "dis-" and then "color", the second half is converted, so join such words first.
- **A lone CR doesn't end a line of plain text,** so end lines with LF or CR LF.
- **A byte order mark hides a label or a path** at the start of plain text, so remove it. The path is otherwise respelled, and a list's item can take a clue from the next.
- **Typesetters' characters can hide a word.** "ﬂavor" with a ligature, and "colorʼs" with U+02BC, are neither converted nor reported. Nor is `per&nbsp;cent` in Markdown. A zero-width space splits a word in two.
- **German in all capitals counts as Swiss,** since "STRASSE" is read as "strasse", and not as "straße". That can make the variety and the inconsistencies wrong.
- **Some families with possessives are refused.** "drugstore" and "chemist's" fail with `:different_possessives`, and "traveler's check" with `:not_a_word`.
- **Stating the source can change the variety and the inconsistencies** of a Markdown page, if it decides whether a word must be spared for a link, since a spared word isn't counted.

### Time and memory
Ten megabytes of prose take about half a second and 140 MB. Ten megabytes of Markdown take under a second and up to 500 MB. The worst pages that were tried, of nothing but marks, took a second and a half and 1 GB.

With a huge `clue_distance`, the time grows with the square of a sentence's length. A sentence of 8,000 words, half of them doubtful, then takes most of a second.
