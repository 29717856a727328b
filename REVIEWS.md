# Reviews

## 2027-01-07, at ea3eab5
Below, ¶ is a blank line, and the target is GB. The families are color/colour, gray/grey, center/centre, harbor/harbour and percent/per cent, with check/cheque for "bank" and "cash", and check/check for "oil".

### What I tried
- About 350 texts by hand, through a caller that isn't committed: names, quotations, apostrophes, emoji, HTML, anchors, Title Case and the limits that README.md gives.
- 300,000 generated pages and 43 real ones, read before and after by another CommonMark reader, Go's rsc.io/markdown. None of the real ones lost a link or changed its code or quotations. 62 generated ones differed, nearly all where that reader accepts a target with unbalanced brackets, or reads a list straight after a block quotation as more of it. I took none for a bug.
- 200,000 jumbles with odd Unicode, as plain text and as Markdown, with no panic. 200,000 pages with `converts_title_case` on and off, with no difference on a line that couldn't be a heading or a header row.
- 2,500 pages of repeated marks, none of them slow. Ten megabytes of real pages took under half a second, also with 50,000 families or 50,000 names.

### Bugs, worst first
**1. A name inside a sentence is respelled after "Jr." and other common abbreviations.** This is plain text, with the default options.

| Input | What the program gave |
|-|-|
| `We toured the Martin Luther King Jr. Center last week.` | `… Martin Luther King Jr. Centre last week.` |
| `We met at the Warner Bros. Center on Monday.` | `… Warner Bros. Centre on Monday.` |
| `We spoke to Sec. Gray today.` | `We spoke to Sec. Grey today.` The same goes for "Sr.", "Revd.", "Lieut." and "Wm.". |

Each should be unchanged, with the name in `spared`, as it is after "Dr." and "Supt.". SPEC.md spares names, and rule 9 in NOTES.md says that a name inside a sentence comes through. NOTES.md's finer rule excepts only an initial or "a common title" from ending a sentence, but README.md's limits don't warn of this. Only `changes` shows the misprint, and the name counts as evidence of the variety.

**2. Some everyday emoji break links and stop conversion.** They're the ones typed with U+FE0F after them, such as ⚠️, ✔️, ❤️, ⚙️ and ➡️. Where the same input has 🎨 or ✅, the answer is right.

| Input | The right answer, and why | What the program did |
|-|-|-|
| Markdown: `# ⚠️ Notes on color¶See [the notes](#-notes-on-color).` | The heading is spared as linked. README.md says that a link points to a heading with or without its emoji. | It wrote `# ⚠️ Notes on colour`, so the link leads nowhere. |
| Plain: `⚠️ ‘The boys’ color ran.¶‘All did.’` | It's unchanged. The quotation doesn't open after a word, so it's a speech that goes on. | It wrote "colour" inside the quotation. |
| `It is ✔️color and ✅color.` | Both words change, since both are whole listed words. | Only the second changed. The first is in none of the lists. |
| With `converts_title_case`: `# ⚠️ Choosing a Color` | "Colour", since each word that the reader sees has a capital or is "a". | It spared "Color" as a likely name. It did so in the header cell `✔️ Text Color` too. |
| Plain: `⚠️ Color matters.¶Color is good.` | Both change, since each opens a sentence. | It spared both as likely names. |

**3. Stating the source can change the variety and the inconsistencies.** This takes an unusual page.

- Input, as Markdown: `# Cash a check¶# Cash a cheque¶The colour is [here](#cash-a-cheque).`
- The right answer is the same `variety` and `inconsistencies` with any source as with none, by README.md and by rule 8 in NOTES.md.
- With no source, the program gave `:identified("GB")` and no inconsistency. With `source: "GB"`, it gave `:tied(["US", "GB"])`, and listed "check" and "colour".

### For the owner to decide
Each of these follows a written rule or looks deliberate, but could hurt a user. Where a word changes, only `changes` shows it.

- **Should HTML's quotations be spared?** `<blockquote>The color is gray.</blockquote>` and `<q>…</q>` are converted, so an embedded post is misquoted. README.md says that a block quotation is spared, and doesn't say that it means only `>`. `<kbd>color</kbd>` and `<samp>` are converted too.
- **Should more anchors be known?** Each of these headings is respelled under a link that works on some sites: `# 🎨 Notes on color` with `#notes-on-color`, `# Color & size` with `#color-size`, and `# The color` with a link by the page's own name, `README.md#the-color`. An id with spaces, `{ #color }` or `{: #color }`, is itself respelled. On GitHub, `#color-1-1` leads to the last of `# Color`, `# Color` and `# Color 1`, and dies when the first two change.
- **Should a footnote's label be markup?** `> A quote.[^color]¶[^color]: See the book.` keeps the first label and respells the second, so the footnote is lost. Template tags, math and `+++` front matter are respelled too, as in `{{ color }}`.
- **Should HTML's items and cells end a sentence?** `<li>Run a check</li><li>Go to the bank</li>` gets "cheque" from the next item's clue.
- **Should a heading stay in Title Case when a word becomes two?** With the option, `# The Percent Sign` becomes `# The Per cent Sign`. That's no longer Title Case, so converting it back to US spares it as a name.
- **Should a name that only its position hides be flagged?** "Gray et al. found it.", "Gray, Smith and Jones wrote it." and "PEARL HARBOR" are converted, and with the option so are `# Meet Dr. Gray` and `# Gray Smith Wins`.
- **Are the quotations that README.md says to mark still acceptable?** I tried five of them, and each was converted as it says. The likeliest in real copy is `He said that ‘the boys’ colors ran.¶‘All did.’`
- **Should more things count as addresses?** `src/color`, `localhost:8080/color` and `--color` are converted.
- **Should `per&nbsp;cent` be found?** In Markdown it's neither converted to US nor reported.
- **Should one clue be enough?** "Check your bank balance." becomes "Cheque your bank balance."
- **Should `clue_distance` have a limit?** With a huge one, the time grows with the square of a sentence's length. 4,000 lines of "check it", with no period, took half a second.
