// Finds where sentences start. Where that's unclear, the sentence is taken to go on, since a
// capital in the middle of one is then spared as a name.

import ./footnotes
import ./labels { Lists }
import ./protection { Span }
import ./stops { Boundary, Ending, Stops }
import ./words { Word }

// A text with its words, and the boundary before each of them.
internal type Prose {
  internal readonly text: Str,
  internal readonly words: List<Word>,
  internal readonly boundaries: List<Boundary>,
  // The offsets, in order, where a paragraph starts or ends though there may be no blank line.
  internal readonly edges: [Size],
} where boundaries.size == words.size
  claim words.are_words_of(@text, @edges, @words)
  claim every word in @words {
    @text.is_boundary(word.start) and @text.is_boundary(word.end)
  }

// What a page's markup says about its sentences, though the text that's seen doesn't show it. Each
// list is in order.
internal data Hints {
  // The offsets where a sentence ends, whatever its punctuation.
  breaks: List<Size> = [],
  footnotes: List<Span> = [],
}

internal fn Prose.new(text: Str, edges: [Size] = [], hints: Hints = Hints {}) -> Prose {
  from text, edges
  claim result.text == text

  found = words.split(text, edges)
  Prose { text, words: found, boundaries: boundaries_of(text, found, hints), edges }
}

internal fn Prose.word(self, at: Size) -> Str { @words[at].text(@text) }

internal fn Prose.span(self, at: Size) -> Span {
  Span { start: @words[at].start, end: @words[at].end }
}

// Only then does the word's place explain its capital.
internal fn Prose.surely_opens_sentence(self, at: Size) -> Bool { @boundaries[at] is :certain }

// There's a word at this position, in one sentence with the word before it. Only then can a clue or
// a name reach from one to the other.
internal fn Prose.surely_continues_sentence(self, at: Size) -> Bool {
  @boundaries.get(at) == :absent
}

// Returns what lies between a word and the one before it.
internal fn Prose.gap_before(self, at: Size) -> Str {
  @text[if at == 0 { 0 } else { @words[at - 1].end }..@words[at].start]
}

// The same, but a paragraph's edge reads as a blank line, so that no phrase runs across it.
internal fn Prose.phrase_gap_before(self, at: Size) -> Str {
  gap = @gap_before(at)
  start = @words[at].start
  if words.has_edge(@edges, start - gap.size, start) { "\n\n" } else { gap }
}

// Gives the boundary before each word. Stops and labels are read side by side, since a stop can
// make a label count, and a label can change what a later period means.
fn boundaries_of(text: Str, found: [Word], hints: Hints) -> List<Boundary> {
  var punctuation = Stops.new(footnotes.gaps(text, found, hints.footnotes)), lists = Lists.new(text)
  var boundaries = List<Boundary>(), ending = Ending {}
  for at, word in found {
    gap = text[if at == 0 { 0 } else { found[at - 1].end }..word.start]
    stop = punctuation.read(at, ending, gap)
    follows_break = at == 0 or words.has_edge(hints.breaks, found[at - 1].start, word.start)
    follows_label = at > 0 and lists.is_in_label(found[at - 1])
    starts_line = at == 0 or gap.has('\n')
    if starts_line {
      lists.start_line(gap, word, follows_sentence: follows_break or stop is not :absent)
    }

    // Each word of a label is a sentence by itself, so that it's never a clue or part of a name.
    is_label = lists.is_in_label(word)
    is_set_apart = is_label or follows_label or follows_break or (starts_line and starts_block(gap))
    boundaries.push(if is_set_apart { :certain } else { stop })

    // Nor is it part of its item's text, or the "I." of "a) I. Gray" would read as in "so do I."
    ending = Ending { previous: ending.last, last: if is_label { "" } else { word.text(text) } }
  }

  boundaries
}

// A line break alone may only be wrapping, so it takes a blank line, a bullet or a heading's mark.
fn starts_block(gap: Str) -> Bool {
  (_, after_break) = gap.cut('\n')
  rest = after_break else return false
  var line = words.after_spaces(rest)
  if rest.has('\n') or words.first_char(line) == '#' { return true }
  line.next_char() is some('-' | '*' | '+' | '•')
    and line.next_char() is some(next)
    and next.is_space()
}
