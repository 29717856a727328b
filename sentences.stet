// Finds where sentences start. Where that's unclear, the sentence is taken to go on, since a
// capital in the middle of one is then spared as a name.

import unicode
import ./footnotes
import ./labels
import ./protection { Span }
import ./stops { Boundary, Ending, Stops }
import ./words { Word }

// A text with its words, and the boundary before each of them.
internal type Prose {
  internal readonly text: Str,
  internal readonly words: List<Word>,
  internal readonly boundaries: List<Boundary>,
  // The offsets, in order, where a paragraph starts or ends though there may be no blank line.
  internal readonly edges: [Size],
} where boundaries.size == words.size
  claim words.are_words_of(@text, @edges, @words)
  claim every word in @words {
    @text.is_boundary(word.start) and @text.is_boundary(word.end)
  }

// What a page's markup says about its sentences, though the text that's seen doesn't show it. Each
// list is in order.
internal data Hints {
  // The offsets where a sentence ends, whatever its punctuation.
  breaks: List<Size> = [],
  footnotes: List<Span> = [],
}

internal fn Prose.new(text: Str, edges: [Size] = [], hints: Hints = Hints {}) -> Prose {
  from text, edges
  claim result.text == text

  found = words.split(text, edges)
  Prose { text, words: found, boundaries: sentence_starts(text, found, hints), edges }
}

internal fn Prose.word(self, at: Size) -> Str { @words[at].text(@text) }

internal fn Prose.span(self, at: Size) -> Span {
  Span { start: @words[at].start, end: @words[at].end }
}

// Only then does the word's place explain its capital.
internal fn Prose.surely_opens_sentence(self, at: Size) -> Bool { @boundaries[at] is :certain }

// There's a word at this position, in one sentence with the word before it. Only then can a clue or
// a name reach from one to the other.
internal fn Prose.surely_continues_sentence(self, at: Size) -> Bool {
  @boundaries.get(at) == :absent
}

// Returns what lies between a word and the one before it.
internal fn Prose.gap_before(self, at: Size) -> Str {
  @text[if at == 0 { 0 } else { @words[at - 1].end }..@words[at].start]
}

// The same, but a paragraph's edge reads as a blank line, so that no phrase runs across it.
internal fn Prose.link_before(self, at: Size) -> Str {
  gap = @gap_before(at)
  start = @words[at].start
  if words.has_edge(@edges, start - gap.size, start) { "\n\n" } else { gap }
}

// Says whether each word opens a sentence. Each word of a list's label is a sentence by itself, so
// that it's never a clue or part of a name.
fn sentence_starts(text: Str, found: [Word], hints: Hints) -> List<Boundary> {
  var punctuation = Stops.new(footnotes.gaps(text, found, hints.footnotes))
  var starts = List<Boundary>(), is_in_list = false, label_end = 0
  var ending = Ending {}, gap_start = 0
  for at, word in found {
    gap = text[gap_start..word.start]
    follows_label = at > 0 and gap_start <= label_end
    follows_break = at == 0 or words.has_edge(hints.breaks, found[at - 1].start, word.start)
    written_stop = punctuation.read(at, ending, gap)
    stop: Boundary = if follows_break { :certain } else { written_stop }

    (line_before, line) = gap.cut_last('\n')
    if at == 0 or line is not none {
      starts_paragraph = has_blank_line(gap)
      if starts_paragraph { is_in_list = false }

      // Where it wouldn't count, what looks like a label is wrapped prose.
      follows_colon = unicode.trim(line_before).ends_with(":")
      would_count = starts_paragraph or follows_colon or stop is not :absent or is_in_list
      if would_count and labels.end_of(text, word.start - (line else gap).size) is some(end) {
        (is_in_list, label_end) = (true, end)
      }
    }

    is_label = word.end <= label_end
    starts.push(if is_label or follows_label or starts_block(gap) { :certain } else { stop })
    ending = Ending { previous: ending.last, last: if is_label { "" } else { word.text(text) } }
    gap_start = word.end
  }

  starts
}

fn has_blank_line(gap: Str) -> Bool {
  after_break = gap.cut('\n').1 else return false
  (whole_lines, rest) = after_break.cut_last('\n')
  rest is not none and whole_lines.split('\n').any(line => words.after_spaces(line).is_empty())
}

// A line break alone may only be wrapping, so it takes a blank line, a bullet or a heading's mark.
fn starts_block(gap: Str) -> Bool {
  (_, after_break) = gap.cut('\n')
  rest = after_break else return false
  var line = words.after_spaces(rest)
  if rest.has('\n') or words.first_char(line) == '#' { return true }
  line.next_char() is some('-' | '*' | '+' | '•')
    and line.next_char() is some(next)
    and next.is_space()
}
