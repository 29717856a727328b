# Notes

## Open questions
None.

## Rules that must always hold
1. Names and quotations come through exactly as I wrote them. That covers a speech, and a quotation that's closed in its own paragraph, apart from the limits that README.md gives.
2. Only whole words that I listed change. Every other byte stays as it was.
3. A changed word keeps its pattern of capitals.
4. A word with several possible targets changes only when nearby clues favor exactly one. Otherwise I'm told about it.
5. The variety that's reported is the one that most of my words fit, and a tie is never passed off as an answer.
6. If my text mixes varieties I'm told where, and if it doesn't I get no false alarm, unless a clue misleads, or capitals hide a German ß.
7. Whether the words after a closed, quoted phrase are converted doesn't depend on how the next paragraph starts, or where lines wrap. This gives way to rule 1 where the phrase lies within what may be a longer quotation, since a spared word is reported, and a misquotation gets printed.
8. Stating the source never changes which variety or inconsistencies I'm told of. This gives way to rule 10 where the source decides whether a word must be spared for a link.
9. In a paragraph that has no list, a name inside a sentence comes through as I wrote it, even if the line wraps just before a bracketed number. A decimal that opens a paragraph is a label, so that paragraph has a list.
10. In Markdown, code and tags come through exactly as I wrote them, and every link on the page leads where it did. Respelling may make a new link, or bring a dead one to life, but never undoes one that works.
11. What's inside a piece of code never affects how the prose around it is converted. This gives way to rule 10: code in a heading is part of its anchor, and an `href` in a `pre` or `code` element is a link.
12. Nothing about Markdown has a say in how plain text is converted.
13. Outside headings and header rows, the new text is the same whether or not headings in Title Case are converted.
14. In Markdown, everything in a `blockquote` or `q` element comes through exactly as I wrote it.
15. Which emoji I use never changes how the prose around it is converted, unless a link depends on it.
16. A clue never reaches a word across the tag of a block, or across a sentence's end that has one of the footnotes that README.md lists.

## Other rules
- A name is one that the caller lists, an address, or a word whose capital doesn't come from opening a sentence. So a heading in Title Case is spared too, unless the caller asks for it to be converted.
- Only LF and CR LF end a line. A lone CR and Unicode's separators are spaces. Any of Unicode's spaces can indent a line, or fill a blank one.
- A clue is nearby if it's within five words on either side, in the same sentence. The caller can change the five.
- Clues favor exactly one target when that one has a clue nearby and no other has. Two clues against one is still flagged.
- The identified variety never decides what a word means. One stray "grey" would make an American text look British, and its every "check" would pass unflagged. A caller who knows the variety can state it.
- Digits, accents, and an inner apostrophe or underscore are part of a word. A hyphen isn't, so "color-blind" becomes "colour-blind". It separates two words at the end of a line too, so a wrapped "co-operate" isn't found. Where listed spellings start at the same word, the longest wins.
- U+FE0F is part of a word only after one of its ordinary letters. A digit, `#`, `*` or ℹ before it is an emoji, and without it is read as usual.
- A word matches whatever its case, its Unicode normal form or its soft hyphens. Case is Unicode's, so İ and ı don't match i and I. A word goes on past a line break that follows a soft hyphen, but in Markdown never into or out of a block of text, such as a paragraph, a heading or a cell. A soft hyphen or a line break inside a word that changes is lost with it.
- Listing a possessive lists its word, so "mom's" and "mum's" list "mom" and "mum".
- An unusual capital stays on its letter, so "ColorBlind" becomes "ColourBlind". New letters in a run of capitals are capitals, as in "CHEQUEs".
- A spelling of several words in Title Case stays in Title Case, so "Per Cent" becomes "Percent".
- A sentence ends at `.`, `…`, `?` or `!` before a space, at a blank line or one that has no word, and before a bullet, a label that counts or a `#` heading. It doesn't end at a single line break, an initial, a common title such as "Dr.", or a quoted question or exclamation. "I." is an initial unless it follows a word that starts with a small letter.
- A footnote's number or label is still a word, and counts toward a clue's distance. Between a sentence's closing punctuation and the space, it shares no clues with either sentence. After the space, it opens the next.
- For a label to count, a line that ends in "Inc." or another of README.md's abbreviations ends a sentence.
- A label's letter and digits may be of any script. Its Roman numeral is any run of i, v and x, all small or all capitals. The parts of a section number may have any number of digits. A line break isn't the space after a label.
- For a label to count, a line that has no word, such as `-----`, neither ends a sentence nor ends a paragraph. A label with no word before it in its paragraph starts that paragraph.
- A capitalized word that opens a sentence is a name if another follows it, even after initials, "of", "for", "of the" or "for the" ("Labor Day", "Gray J. Smith", "Center for the Arts"), or if it's capitalized inside a sentence elsewhere in the text, other than after a colon or an opening quotation mark. No other words link the parts of a name, so "Center on Budget" and "Gray and Sons" are converted there.
- A listed name may be wrapped across lines, but not across paragraphs. Spaces beside its punctuation don't matter.
- An address is a run without spaces or em dashes that has `://`, `@`, a backslash, a leading `/`, `~/`, `./` or `../`, or a dot between a letter, a digit or `)` and a letter. Opening brackets, backticks, `*` and `_` may come before a path.
- A quotation that's never closed is protected to the end of its paragraph. Where a mark could be an apostrophe or the end of a quotation, the longer quotation is taken: it goes on if a later mark in the paragraph could close it, apart from the limits that README.md gives.
- A quotation doesn't run on to a leftover closing mark in a later paragraph in the three cases that README.md lists as running on without reopening. Those must be marked.
- A mark that's spaced like a closing one, with nothing to close, opens a quotation if its paragraph could close that. A single mark that ends a word doesn't.
- An angle mark faces the way that its spacing shows. Where that could be « this » style or »this« one, the first mark of its kind in the text decides.
- A quotation is a speech unless it opens straight after a word of its paragraph, with only spaces or a line break between. Then it's a phrase. Any punctuation between makes it a speech, even the apostrophe of "boys'".
- An opening mark of the same kind, at the start of the next paragraph or of a later line, carries a quotation past a mark that could close it only if the quotation is a speech, and a space or a line break follows that mark.
- A mark could close a quotation if it would with nothing after its paragraph. But a phrase that wraps to the start of a line, inside a quotation that reopens later, closes only itself.
- Straight after a word, a mark that could be an elision, as in "the '90s", opens a quotation if its paragraph could close it. Otherwise it does so only if no quotation of its kind comes before it in the paragraph, and the next mark, apart from elisions, could reopen a speech on a later line or in the next paragraph.
- A mark could be an apostrophe after s, n, o or a digit, after a common clipped word such as "ol'", and before a digit or a common elision such as "'em".
- A protected word is never a clue, and is no evidence of the text's variety. It still counts toward a clue's distance.
- A clue can make a shared spelling regional: "cash a check" counts as American.
- With a stated source, a word that the source doesn't have is still converted.

## Other rules for Markdown
- A page is read as CommonMark has it, with GitHub's tables, and is never refused. A form that's read more simply gets more protection, never less.
- Front matter, code, tags, comments, links' targets and titles, labels and definitions are spared as markup, and a block quotation as a quotation.
- A closing tag closes the latest open `blockquote` or `q` of its own name, even from a later paragraph. The paragraph of a `q` that's never closed is that of an unclosed quotation mark, but it also ends at the `</p>` of a `p` element that the `q` starts in. Closed or not, the reason is `:quotation`.
- A heading that the page links to is spared as a linked heading, unless it ends in its own id. So is one whose respelled anchor would take a link from a later heading, id or `name`.
- A word in brackets is spared as markup if respelling it would make a link or an image that undoes a working one. Where several words of one label or target would change, they're all spared. So is a spelling whose lost space would make a definition that undoes or redirects a link.
- A link works if it's in Markdown's brackets, in angle brackets or in an `a` element with an `href`. An image counts as one, but a new link in its description doesn't undo it.
- A word in brackets that wouldn't change anyway, such as a doubt or a name, is reported as it would be elsewhere.
- The rest is read as its reader sees it, by the rules for plain text.
- Where reasons overlap, the caller's spans come first, then markup, then a linked heading.
- A list's item starts a sentence. As in plain text, it takes a blank line to start a paragraph, so an unclosed quotation runs on through a tight list.
- Emphasis marks pair beside any emoji as they do beside 🎨, and the star of *️⃣ is never one, though CommonMark reads those differently.
- A label counts at the start of a heading, since the reader doesn't see the `#`.
- A `code` element and an address in angle brackets count as one word, like code in backticks. A `pre` element ends a paragraph, and a script or a style sheet takes up no room.
- The blocks whose tags end a sentence are those in CommonMark's list. Apart from `pre`, they end no paragraph, so an unclosed quotation mark runs on past them.
- A footnote in square brackets is one even if a definition or a target makes a link of it. `![^1]` is an exclamation mark and a footnote, but `![1]` is an image if CommonMark says so.
- An escape or an entity reads as its character, so `&quot;` can open a quotation.
- A label that's seen, as in `[Center]`, counts toward a clue's distance and can show that a word is a name.
- A listed word that the reader doesn't see, or that's in a code block, has no clues.
- A fence that isn't closed ends with its list item or block quotation, if it's in one.
- A lone CR ends a line, as CommonMark says, but isn't counted in line numbers.

## Other rules for Title Case
- A heading, or a cell of a header row, is in Title Case if each word that its reader sees has a capital or a digit. Code doesn't count, nor does a word straight after a hyphen, nor do the small words that README.md lists.
- The capital or the digit may be anywhere in the word, as in "iPhone". Unicode's hyphens count as hyphens, and dashes don't.
- When such a heading is converted, its own capitals show no names. A capitalized word in it is still a name if the text outside headings and header rows shows that it is.
- A cell that isn't in Title Case is read just as it is with the option off, so the capitals of its whole row can still make a name there.
