# Reviews
Nothing below is still open. The first review's bugs 1 and 2 and the second's bug 3 are fixed, and README.md gives the others as limits. HTML's quotations are now spared, and its blocks and a period with a footnote now end a sentence. The owner settled each other question as the program answered it.

## 2027-01-07, at ea3eab5
Below, ¶ is a blank line, and the target is GB. The families are color/colour, gray/grey, center/centre, harbor/harbour and percent/per cent, with check/cheque for "bank" and "cash", and check/check for "oil".

### What I tried
- About 350 texts by hand, through a caller that isn't committed: names, quotations, apostrophes, emoji, HTML, anchors, Title Case and the limits that README.md gives.
- 300,000 generated pages and 43 real ones, read before and after by another CommonMark reader, Go's rsc.io/markdown. None of the real ones lost a link or changed its code or quotations. 62 generated ones differed, nearly all where that reader accepts a target with unbalanced brackets, or reads a list straight after a block quotation as more of it. I took none for a bug.
- 200,000 jumbles with odd Unicode, as plain text and as Markdown, with no panic. 200,000 pages with `converts_title_case` on and off, with no difference on a line that couldn't be a heading or a header row.
- 2,500 pages of repeated marks, none of them slow. Ten megabytes of real pages took under half a second, also with 50,000 families or 50,000 names.

### Bugs, worst first
**1. A name inside a sentence is respelled after "Jr." and other common abbreviations.** This is plain text, with the default options.

| Input | What the program gave |
|-|-|
| `We toured the Martin Luther King Jr. Center last week.` | `… Martin Luther King Jr. Centre last week.` |
| `We met at the Warner Bros. Center on Monday.` | `… Warner Bros. Centre on Monday.` |
| `We spoke to Sec. Gray today.` | `We spoke to Sec. Grey today.` The same goes for "Sr.", "Revd.", "Lieut." and "Wm.". |

Each should be unchanged, with the name in `spared`, as it is after "Dr." and "Supt.". SPEC.md spares names, and rule 9 in NOTES.md says that a name inside a sentence comes through. NOTES.md's finer rule excepts only an initial or "a common title" from ending a sentence, but README.md's limits don't warn of this. Only `changes` shows the misprint, and the name counts as evidence of the variety.

**2. Some everyday emoji break links and stop conversion.** They're the ones typed with U+FE0F after them, such as ⚠️, ✔️, ❤️, ⚙️ and ➡️. Where the same input has 🎨 or ✅, the answer is right.

| Input | The right answer, and why | What the program did |
|-|-|-|
| Markdown: `# ⚠️ Notes on color¶See [the notes](#-notes-on-color).` | The heading is spared as linked. README.md says that a link points to a heading with or without its emoji. | It wrote `# ⚠️ Notes on colour`, so the link leads nowhere. |
| Plain: `⚠️ ‘The boys’ color ran.¶‘All did.’` | It's unchanged. The quotation doesn't open after a word, so it's a speech that goes on. | It wrote "colour" inside the quotation. |
| `It is ✔️color and ✅color.` | Both words change, since both are whole listed words. | Only the second changed. The first is in none of the lists. |
| With `converts_title_case`: `# ⚠️ Choosing a Color` | "Colour", since each word that the reader sees has a capital or is "a". | It spared "Color" as a likely name. It did so in the header cell `✔️ Text Color` too. |
| Plain: `⚠️ Color matters.¶Color is good.` | Both change, since each opens a sentence. | It spared both as likely names. |

**3. Stating the source can change the variety and the inconsistencies.** This takes an unusual page.

- Input, as Markdown: `# Cash a check¶# Cash a cheque¶The colour is [here](#cash-a-cheque).`
- The right answer is the same `variety` and `inconsistencies` with any source as with none, by README.md and by rule 8 in NOTES.md.
- With no source, the program gave `:identified("GB")` and no inconsistency. With `source: "GB"`, it gave `:tied(["US", "GB"])`, and listed "check" and "colour".

### For the owner to decide
Each of these follows a written rule or looks deliberate, but could hurt a user. Where a word changes, only `changes` shows it.

- **Should HTML's quotations be spared?** `<blockquote>The color is gray.</blockquote>` and `<q>…</q>` are converted, so an embedded post is misquoted. README.md says that a block quotation is spared, and doesn't say that it means only `>`. `<kbd>color</kbd>` and `<samp>` are converted too.
- **Should more anchors be known?** Each of these headings is respelled under a link that works on some sites: `# 🎨 Notes on color` with `#notes-on-color`, `# Color & size` with `#color-size`, and `# The color` with a link by the page's own name, `README.md#the-color`. An id with spaces, `{ #color }` or `{: #color }`, is itself respelled. On GitHub, `#color-1-1` leads to the last of `# Color`, `# Color` and `# Color 1`, and dies when the first two change.
- **Should a footnote's label be markup?** `> A quote.[^color]¶[^color]: See the book.` keeps the first label and respells the second, so the footnote is lost. Template tags, math and `+++` front matter are respelled too, as in `{{ color }}`.
- **Should HTML's items and cells end a sentence?** `<li>Run a check</li><li>Go to the bank</li>` gets "cheque" from the next item's clue.
- **Should a heading stay in Title Case when a word becomes two?** With the option, `# The Percent Sign` becomes `# The Per cent Sign`. That's no longer Title Case, so converting it back to US spares it as a name.
- **Should a name that only its position hides be flagged?** "Gray et al. found it.", "Gray, Smith and Jones wrote it." and "PEARL HARBOR" are converted, and with the option so are `# Meet Dr. Gray` and `# Gray Smith Wins`.
- **Are the quotations that README.md says to mark still acceptable?** I tried five of them, and each was converted as it says. The likeliest in real copy is `He said that ‘the boys’ colors ran.¶‘All did.’`
- **Should more things count as addresses?** `src/color`, `localhost:8080/color` and `--color` are converted.
- **Should `per&nbsp;cent` be found?** In Markdown it's neither converted to US nor reported.
- **Should one clue be enough?** "Check your bank balance." becomes "Cheque your bank balance."
- **Should `clue_distance` have a limit?** With a huge one, the time grows with the square of a sentence's length. 4,000 lines of "check it", with no period, took half a second.

## 2027-01-07, a second review, at 5489ad3
The code is the same as above, so those three bugs still stand. The families and the target are the same too. Each case is plain text with the default options, unless it says otherwise.

### What I tried
- About 90 cases by hand, where the first review didn't look: building the lexicon, footnotes' numbers, fractions, dashes in addresses, byte order marks and German.
- 120,000 generated texts, half of them Markdown, in both directions and with varied options. None panicked, and every offset and line number was right. CR LF and decomposed accents changed no answer. A byte order mark did (bug 5). An extra final line break mattered in 28 pages, and the four that I read had a backslash at the end of a block of HTML. I didn't take that for a bug.
- 60,000 texts with and without emphasis, links and tags around their words, with no difference.
- 120,000 quotations built from a known answer. Four were converted, each in straight marks and starting with the smiley `:)`, as in `'x <1' and ':) gray!'—so`. That seemed too far from real copy to list below.
- Long runs of accents, joiners, initials and marks, 200,000 spans, and 5,000 words with two meanings. None took over half a second. With 100 varieties, 200,000 listed words took 20 seconds, but no real user is likely to have so many.

### Bugs, worst first
**1. A quotation that has a fraction of an inch, or a possessive such as "Chavez’", can be misquoted.**

| Input | What the program did | For comparison, this is spared |
|-|-|-|
| `“The 3½” gray disk is “fine” now.”` | It wrote "grey". It did so with straight marks too. | `“The 3½” gray disk is fine now.”` |
| `‘Chavez’ gray car is ‘fine’ now.’` | It wrote "grey". | `‘Chavez’ gray car is fine now.’` |
| `He said, “The 3½” gray disk is from 1984”.` | It wrote "grey". | The same with `3.5”` |

Each should be unchanged, with "gray" in `spared`. Each is closed in its own paragraph, so rule 1 in NOTES.md covers it, and README.md says that a later closing mark gives the longer quotation. Its limit on rare clipped words applies only where no sure closing mark follows, and the first two have one. Only `changes` shows the misquotation.

**2. A footnote's number can hide a whole quotation.** This takes single marks, and a quotation that starts with a number or a word such as "Round" or "Cause".

- Input: `The sign read ‘20 gray cats.’1 It fell.` or `She sang ‘Round the gray harbor.’1 It ended.` In Markdown, also `She wrote ‘20 gray cats’<sup>1</sup> there.`, and the same with `[1](#n)`.
- Each should be unchanged, by rule 1. README.md says that a footnote's number after a closing mark spares more, up to the end of the paragraph, as it does for `‘twenty gray cats’1` and `“20 gray cats.”1`.
- The program wrote "grey" and "harbour" inside the quotations.

**3. Listing a family with clues twice makes its word change with no clue.**

- Input: a lexicon of just two copies of check/cheque with the clue "bank", as when two word lists are merged. The same goes if one has "bank" and the other "cash". The text is `Check the oil.`
- `Lexicon.new` should fail with `:no_other_meaning`, as it does for one copy. README.md says that it refuses a family with clues whose words have no second meaning, "since those words would change whatever the clues said".
- It accepted the lexicon, and `convert` gave `Cheque the oil.`, with no doubt.

**4. An address or a file's name with an em dash in it is respelled.**

- Input: `See https://example.com/paint—color today.`, as plain text or Markdown, or `Open color—paint.pdf now.`
- Each should be unchanged, with "color" spared as an address, as it is with an en dash. README.md protects addresses and file names, and NOTES.md says that an address is a run without spaces.
- The program gave `https://example.com/paint—colour` and `colour—paint.pdf`, which no longer lead anywhere.

**5. A byte order mark changes how plain text's first line is read.** Some Windows programs start each file with one. Each input here has U+FEFF before it, and the right answer is the one that's given without it, since the reader sees the same text.

| Input | The right answer | What the program did |
|-|-|-|
| `1) Run a check`, then `2) Go to the bank` on the next line | "check" is a doubt, since a label ends a sentence. As Markdown, it is one. | It wrote "cheque", from the next item's clue. |
| `1) Color the page.`, then `2) Color the sky.` | Both change, as in README.md's own example. | It spared both as likely names. |
| `/usr/color is it` | The path is spared. | It wrote `/usr/colour`. |

**6. A German word in all capitals is a false sign of Swiss spelling.**

- Input: the varieties DE and CH, the families straße/strasse and große/grosse, `guesses_names: false`, and `DIE GROSSE STRASSE¶Die Straße ist lang.` to DE.
- The right answer is `:identified("DE")` with no inconsistency. Both varieties write "STRASSE", and it's what the program itself writes for "straße" in capitals. Rule 6 in NOTES.md rules out a false alarm, and README.md speaks of converting German.
- The program gave `:identified("CH")`, and listed "Straße" as an inconsistency. The new text was right.

### For the owner to decide
Each of these follows a written rule or looks deliberate, but could hurt a user.

- **Should a sentence end at a period with a footnote's number after it?** `Go to the bank.[1] Then check the door.` gets "cheque" from the sentence before, and so it does with `[^1]` or `<sup>1</sup>` in Markdown. In `It ran.[1] Color matters. Color is good.`, both words are spared as names.
- **Should `regional_endings` turn off the default bare stem?** README.md's example, with the stems "center" and "centr", also lists center/centr unless `endings` is given. So every "center" is a doubt between "centr" and "centre".
- **Should a listed name match in more styles?** With "McDonald Center" listed, `McDONALD CENTER` is converted. With "Center for the Arts" listed and `converts_title_case` on, so is `# Center For The Arts`.
- **Should a word in all capitals carry on a name?** "Labor MP Smith said so." becomes "Labour MP Smith", which is another party.
- **Is a GitHub alert a quotation?** The author's own words under `> [!NOTE]` are spared. In plain text it's the other way round, and a mail's quoted `> The color is gray.` is converted.
- **Should a spelling be allowed an inner possessive?** "traveler's check" and "traveller's cheque" are refused, with `:not_a_word`.
- **Should a lost space take a hard line break with it?** In Markdown, to US, "per" and "cent" with two spaces and a line break between become "percent" on one line.
- **Should more of Markdown's extensions be known?** A wiki link `[[color]]`, a shortcode `:color:` and front matter that ends in `...` are respelled. So is `# The color` under GitHub's link `#user-content-the-color`.
- **Should typesetters' characters be read?** "ﬂavor" with a ligature, and "colorʼs" with U+02BC, are neither converted nor reported. A zero-width space splits a word, so "discolor" with one after "dis" is respelled though it isn't listed.
