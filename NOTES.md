# Notes

## Open questions
None.

## Rules that must always hold
1. Names and quotations come through exactly as I wrote them. That covers a speech, and a quotation that's closed in its own paragraph, apart from the limits that README.md gives.
2. Only whole words that I listed change. Every other byte stays as it was.
3. A changed word keeps its pattern of capitals.
4. A word with several possible targets changes only when nearby clues favor exactly one. Otherwise I'm told about it.
5. The variety that's reported is the one that most of my words fit, and a tie is never passed off as an answer.
6. If my text mixes varieties I'm told where, and if it doesn't I get no false alarm, unless a clue misleads, or capitals hide a German ß.
7. Whether the words after a closed, quoted phrase are converted doesn't depend on how the next paragraph starts, or where lines wrap. This gives way to rule 1 where the phrase lies within what may be a longer quotation, since a spared word is reported, and a misquotation gets printed.
8. Stating the source never changes which variety or inconsistencies I'm told of. This gives way to rule 10 where the source decides whether a word must be spared for a link.
9. In a paragraph that has no list, a name inside a sentence comes through as I wrote it, even if the line wraps just before a bracketed number. A decimal that opens a paragraph is a label, so that paragraph has a list.
10. In Markdown, code and tags come through exactly as I wrote them, and every link on the page leads where it did. Respelling may make a new link, or bring a dead one to life, but never undoes one that works.
11. What's inside a piece of code never affects how the prose around it is converted. This gives way to rule 10: code in a heading is part of its anchor, and an `href` in a `pre` or `code` element is a link.
12. Nothing about Markdown has a say in how plain text is converted.
13. Outside headings and header rows, the new text is the same whether or not headings in Title Case are converted.
14. In Markdown, everything in a `blockquote` or `q` element comes through exactly as I wrote it.
15. Which emoji I use never changes how the prose around it is converted, unless a link depends on it.
16. A clue never reaches a word across the tag of a block, or across a sentence's end that has one of the footnotes that README.md lists.

## Other rules
These are the ones that neither SPEC.md nor README.md gives.

### Words and families
- Digits, accents, and an inner apostrophe or underscore are part of a word. A hyphen isn't, so "color-blind" becomes "colour-blind", and a "co-operate" that wraps at its hyphen isn't found.
- An emoji is no word, and no part of one. A digit, `#`, `*` or ℹ before U+FE0F is an emoji, and without it is read as usual. U+FE0F is part of a word only after one of its ordinary letters.
- A word matches whatever its case, its Unicode normal form or its soft hyphens. Case is Unicode's, so İ and ı don't match i and I.
- A word goes on past a line break that follows a soft hyphen, but in Markdown never into or out of a block of text, such as a paragraph, a heading or a cell. A soft hyphen or a line break inside a word that changes is lost with it.
- New letters in a run of capitals are capitals, as in "CHEQUEs".
- Listing a possessive lists its word, so "mom's" and "mum's" list "mom" and "mum".
- Repeating a family's spellings gives them no second meaning, whatever clues the copy has. Repeats are accepted where there's a real second meaning, where none has clues, or where every variety spells the word alike.

### Clues and varieties
- Clues favor exactly one target when that one has a clue nearby, on either side, and no other has. Two clues against one is still flagged.
- A protected word and a footnote's number or label count toward a clue's distance.
- The identified variety never decides what a word means. One stray "grey" would make an American text look British, and its every "check" would pass unflagged.
- With a stated source, a word that the source doesn't have is still converted.

### Sentences
- A lone CR and Unicode's separators are spaces. Any of Unicode's spaces can indent a line, or fill a blank one.
- A sentence ends at `.`, `…`, `?` or `!` before a space, at a blank line or one that has no word, and before a bullet, a label that counts or a `#` heading. It doesn't end at a single line break, an initial, a common title, or a quoted question or exclamation. "I." is an initial unless it follows a word that starts with a small letter.
- A footnote between a sentence's closing punctuation and the space shares no clues with either sentence. After the space, it opens the next.

### Lists' labels
- A label stands at the start of a line, after any indent, and has a space after it that isn't a line break. It's never a clue. `1.` needs no rule, since its period ends a sentence.
- It's a number of up to three digits, one letter or a Roman numeral, followed by `)` or in round brackets. A section number such as `1.2` is a label too, with any number of digits. Letters and digits may be of any script. A Roman numeral is any run of i, v and x, all small or all capitals.
- It counts only if no word comes before it in its paragraph, or the line before ends in a colon or ends a sentence, or an earlier label of its paragraph counted. For this rule, "Inc." and the rest of README.md's fourteen abbreviations end a sentence, and a line that has no word, such as `-----`, ends neither a sentence nor a paragraph.

### Names and addresses
- A capitalized word that opens a sentence is a name if another follows it, even after initials, "of", "for", "of the" or "for the", but after no other words. It's also one if it's capitalized inside a sentence elsewhere in the text, other than after a colon or an opening quotation mark.
- A listed name may be wrapped across lines, but not across paragraphs. Spaces beside its punctuation don't matter.
- An address is a run without spaces or em dashes that has `://`, `@`, a backslash, a leading `/`, `~/`, `./` or `../`, or a dot between a letter, a digit or `)` and a letter. Opening brackets, backticks, `*` and `_` may come before a path.

### Quotations
- A mark could be an apostrophe after s, n, o or a digit, after a common clipped word such as "ol'", and before a digit or a common elision such as "'em".
- A quotation that opens after a word, with only spaces or a line break between, is a phrase. Any punctuation between makes it a speech, even the apostrophe of "boys'". Only a speech reopens past a mark that could close it, and only with a mark of its own kind.
- A mark could close a quotation if it would with nothing after its paragraph. But a phrase that wraps to the start of a line, inside a quotation that reopens later, closes only itself.
- Straight after a word, a mark that could be an elision, as in "the '90s", opens a quotation if its paragraph could close it. Otherwise it does so only if no quotation of its kind comes before it in the paragraph, and the next mark, apart from elisions, could reopen a speech on a later line or in the next paragraph.
- A mark that's spaced like a closing one, with nothing to close, opens a quotation if its paragraph could close that. A single mark that ends a word doesn't.
- An angle mark faces the way that its spacing shows. Where that could be « this » style or »this« one, the first mark of its kind in the text decides.

### What Markdown's reader sees
- Emphasis marks, inline tags, a script, a style sheet, and a link's brackets and target take up no room. They still separate words, so `per *cent*` doesn't change. Quotation marks in markup open and close nothing.
- Emphasis marks pair beside any emoji as they do beside 🎨, and the star of *️⃣ is never one, though CommonMark reads those differently.
- Code in backticks, a `code` element and an address in angle brackets each count as one word in small letters.
- An escape or an entity reads as its character, so `&quot;` can open a quotation.
- A link's label that's seen, as in `[Center]`, counts toward a clue's distance and can show that a word is a name. A listed word that the reader doesn't see, or that's in a code block, has no clues.
- A heading, a table's cell and a block quotation are each a paragraph of their own. A code block or a `pre` element ends a paragraph. A fence that isn't closed ends with its list item or block quotation, if it's in one.
- A list's item starts a sentence, and so does the opening or closing tag of a block in CommonMark's list, such as `p`, `li`, `td` or `h2`. Neither starts a paragraph without a blank line, so an unclosed quotation runs on past them. `<br>` is a space.
- A task's `[x]` is part of its bullet. A list's label counts at the start of a heading, since the reader doesn't see the `#`.
- A footnote in square brackets is one even if a definition or a target makes a link of it. `![^1]` is an exclamation mark and a footnote, but `![1]` is an image if CommonMark says so.
- A lone CR ends a line, as CommonMark says, but isn't counted in line numbers.

### What's protected in Markdown
- Where reasons overlap, the caller's spans come first, then markup, then a linked heading.
- A form that's read more simply than CommonMark has it gets more protection, never less:
  - In a block of HTML, backticks and links between two tags are read as they would be in a paragraph.
  - A `code`, `pre`, `script` or `style` element that's never closed runs to the end of the page, and so does such a comment in a block of HTML.
  - A word with an escape or an entity inside it, such as `text\_color`, is markup. So is one with markup beside an inner apostrophe, other than a possessive's.
- A closing tag closes the latest open `blockquote` or `q` of its own name, even from a later paragraph. A tag in code or a comment opens and closes neither. Closed or not, their reason is `:quotation`.
- A `blockquote` that's never closed runs to the end of the page. Such a `q` runs as far as an unclosed quotation mark would, but no further than the `</p>` of a `p` element that it starts in.
- A link points to a heading whatever its capitals, and with or without the heading's emoji and its images' descriptions. If the heading has an emoji such as ⚠️, underscores don't matter either. `<h1>` to `<h6>` can be linked headings too, and so is a heading whose respelled anchor would take a link from a later id or `name`.
- A link works if it's in Markdown's brackets, in angle brackets or in an `a` element with an `href`. An image counts as one, but a new link in its description doesn't undo it.
- On a page that defines only `[colour]`, `[color]` becomes `[colour]`, but it's spared in `[a [color] b](y)` and `[a][color](y)`, where the link to `y` would be lost. So is a spelling whose lost space would make a target or a definition that undoes or redirects a link, as in `[a](per cent)` or `[a]: per cent` where `[a]` is a link. Where several words of one label or target would change, they're all spared. A word there that wouldn't change anyway, such as a doubt or a name, is reported as it would be elsewhere.
- A new link or image is also taken to undo another if it's a link after an `<a href>` that's never closed, if its separate label or its target has a backtick, a `<` or a square bracket inside, or if it would hide part of a heading that comes before a linked place. A new definition is taken to if its label is already defined.

### Headings
- A capital in a heading or a table's header row doesn't make that word a name elsewhere.
- For Title Case, only the words that the reader sees count. A word's capital or digit may be anywhere in it, as in "iPhone". Unicode's hyphens count as hyphens, and dashes don't.
- In a header cell that isn't in Title Case, the capitals of its whole row can still make a name.
