# Notes

## Open questions
SPEC.md leaves these open. Each has the answer that the package uses today.
- **What is a name?** One that the caller lists, an address, or a word whose capital doesn't come from opening a sentence. So a heading in Title Case is spared too.
- **How near is "nearby"?** Five words on either side, in the same sentence. The caller can change the five.
- **When do clues "favor exactly one" target?** When one target has a clue nearby and no other has. Two clues against one is still flagged.
- **Should the identified variety decide what a word means?** No. One stray "grey" would make an American text look British, and its every "check" would pass unflagged. A caller who knows the variety can state it.

## Rules that must always hold
1. Names and quotations come through exactly as I wrote them.
2. Only whole words that I listed change. Every other byte stays as it was.
3. A changed word keeps its pattern of capitals.
4. A word with several possible targets changes only when nearby clues favor exactly one. Otherwise I'm told about it.
5. The variety that's reported is the one that most of my words fit, and a tie is never passed off as an answer.
6. If my text mixes varieties I'm told where, and if it doesn't I get no false alarm.
