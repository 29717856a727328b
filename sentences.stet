// Finds where sentences start. Where that's unclear, the sentence is taken to go on, since a
// capital in the middle of one is then spared as a name.

import unicode
import ./footnotes
import ./labels
import ./protection { Span }
import ./quote_marks
import ./words { Word }

// Abbreviations that come before a name, so that their period doesn't end the sentence.
const titles: Set<Text> = Set.of([
  "adm", "amb", "atty", "brig", "capt", "cdr", "cllr", "cmdr", "col", "cpl", "det", "dr", "drs",
  "fr", "ft", "gen", "gov", "hon", "insp", "lt", "maj", "messrs", "mlle", "mme", "mr", "mrs", "ms",
  "msgr", "mt", "mx", "pres", "prof", "pte", "pvt", "rep", "reps", "rev", "sen", "sens", "sgt",
  "spc", "st", "supt", "vs",
])

// These may come before a name too, but their period may also end the sentence. They only count
// with these capitals, since "5 sec." is no title.
const name_parts: Set<Text> = Set.of([
  "Ave", "Bros", "Co", "Corp", "Dept", "Inc", "Jr", "Lieut", "Ltd", "Revd", "Sec", "Sr", "Univ",
  "Wm",
])

// How sure it is that one sentence ends and another opens. Where that's only possible, as after
// "Inc.", both harms are avoided: clues stop, and a capital still shows a name.
internal type Boundary = absent | possible | certain

// A text with its words, and the boundary before each of them.
internal type Prose {
  internal readonly text: Str,
  internal readonly words: List<Word>,
  internal readonly boundaries: List<Boundary>,
  // The offsets, in order, where a paragraph starts or ends though there may be no blank line.
  internal readonly edges: [Size],
} where boundaries.size == words.size
  claim words.are_words_of(@text, @edges, @words)
  claim every word in @words {
    @text.is_boundary(word.start) and @text.is_boundary(word.end)
  }

// What a page's markup says about its sentences, though the text that's seen doesn't show it. Each
// list is in order.
internal data Hints {
  // The offsets where a sentence ends, whatever its punctuation.
  breaks: List<Size> = [],
  footnotes: List<Span> = [],
}

internal fn Prose.new(text: Str, edges: [Size] = [], hints: Hints = Hints {}) -> Prose {
  from text, edges
  claim result.text == text

  found = words.split(text, edges)
  Prose { text, words: found, boundaries: sentence_starts(text, found, hints), edges }
}

internal fn Prose.word(self, at: Size) -> Str { @words[at].text(@text) }

internal fn Prose.span(self, at: Size) -> Span {
  Span { start: @words[at].start, end: @words[at].end }
}

// Only then does the word's place explain its capital.
internal fn Prose.surely_opens_sentence(self, at: Size) -> Bool { @boundaries[at] is :certain }

// There's a word at this position, in one sentence with the word before it. Only then can a clue or
// a name reach from one to the other.
internal fn Prose.surely_continues_sentence(self, at: Size) -> Bool {
  @boundaries.get(at) == :absent
}

// Returns what lies between a word and the one before it.
internal fn Prose.gap_before(self, at: Size) -> Str {
  @text[if at == 0 { 0 } else { @words[at - 1].end }..@words[at].start]
}

// The same, but a paragraph's edge reads as a blank line, so that no phrase runs across it.
internal fn Prose.link_before(self, at: Size) -> Str {
  gap = @gap_before(at)
  start = @words[at].start
  if words.has_edge(@edges, start - gap.size, start) { "\n\n" } else { gap }
}

// Says whether each word opens a sentence. Each word of a list's label is a sentence by itself, so
// that it's never a clue or part of a name.
fn sentence_starts(text: Str, found: [Word], hints: Hints) -> List<Boundary> {
  noted_gaps = footnotes.gaps(text, found, hints.footnotes)
  var next_noted = 0, after_notes = 0, noted_stop: Boundary = :absent
  var starts = List<Boundary>(), is_in_list = false, label_end = 0
  var previous: Str = "", last: Str = "", gap_start = 0
  for at, word in found {
    gap = text[gap_start..word.start]
    follows_label = at > 0 and gap_start <= label_end
    follows_break = at == 0 or words.has_edge(hints.breaks, found[at - 1].start, word.start)
    var stop: Boundary = if follows_break { :certain } else { stop_in(previous, last, gap) }

    // A stop before footnotes opens the next sentence after them, but clues already end at it.
    if noted_gaps.get(next_noted) is some(noted) and noted.word_before == at - 1 {
      (after_notes, noted_stop) =
        (noted.word_after, stop_in(previous, last, noted.without_footnotes))
      next_noted += 1
    }

    if stop is :absent and at == after_notes { stop = noted_stop }
    is_in_last_notes = at < after_notes and noted_stop is not :absent
    if stop is :absent and is_in_last_notes and stop_in(previous, last, gap + " ") is not :absent {
      stop = :possible
    }

    (line_before, line) = gap.cut_last('\n')
    if at == 0 or line is not none {
      starts_paragraph = has_blank_line(gap)
      if starts_paragraph { is_in_list = false }

      // Where it wouldn't count, what looks like a label is wrapped prose.
      follows_colon = unicode.trim(line_before).ends_with(":")
      would_count = starts_paragraph or follows_colon or stop is not :absent or is_in_list
      if would_count and labels.end_of(text, word.start - (line else gap).size) is some(end) {
        (is_in_list, label_end) = (true, end)
      }
    }

    is_label = word.end <= label_end
    starts.push(if is_label or follows_label or starts_block(gap) { :certain } else { stop })
    (previous, last, gap_start) = (last, if is_label { "" } else { word.text(text) }, word.end)
  }

  starts
}

fn has_blank_line(gap: Str) -> Bool {
  after_break = gap.cut('\n').1 else return false
  (whole_lines, rest) = after_break.cut_last('\n')
  rest is not none and whole_lines.split('\n').any(line => words.after_spaces(line).is_empty())
}

// `previous` is the word before `word`, and `gap` is what lies between `word` and the next one.
fn stop_in(previous: Str, word: Str, gap: Str) -> Boundary {
  if not has_final_stop(gap, follows_abbreviation: false) { return :absent }
  if has_final_stop(gap, follows_abbreviation: true) { return :certain }
  if is_abbreviation(previous, word) { return :absent }
  if gap.starts_with(".") and name_parts.has(words.normalize(word)) { :possible } else { :certain }
}

fn has_final_stop(gap: Str, follows_abbreviation: Bool) -> Bool {
  var has_stop = false, is_question_or_cry = false
  for (at, c) in unicode.char_indices(gap) {
    match c {
      '.' | '…' => has_stop = at > 0 or not follows_abbreviation
      '?' | '!' => (has_stop, is_question_or_cry) = (true, true)
      ',' | ';' | ':' => has_stop = false
      // A sentence often goes on after a quoted question, as in: "Why?" Gray asked.
      else => if has_stop and is_question_or_cry and starts_with_closer(gap[at..]) {
        has_stop = false
      } else if has_stop and c.is_space() {
        return true
      }
    }
  }

  false
}

// French has a space on each side of its closing mark. In German, » opens and has none after it.
fn starts_with_closer(rest: Str) -> Bool {
  var spaced = words.after_spaces(rest)
  quote_marks.is_mark(words.first_char(rest))
    or (spaced.next_char() is some('»' | '›')
      and spaced.next_char() is some(next)
      and next.is_space())
}

// A single letter is an initial, or the end of something like "U.S." or "e.g.".
fn is_abbreviation(previous: Str, word: Str) -> Bool {
  // This tells "so do I." from "John I. Gray".
  if word == "I" { return not unicode.is_lower(words.first_char(previous)) }
  words.is_one_letter(word) or titles.has(words.key(word))
}

// A line break alone may only be wrapping, so it takes a blank line, a bullet or a heading's mark.
fn starts_block(gap: Str) -> Bool {
  (_, after_break) = gap.cut('\n')
  rest = after_break else return false
  var line = words.after_spaces(rest)
  if rest.has('\n') or words.first_char(line) == '#' { return true }
  line.next_char() is some('-' | '*' | '+' | '•')
    and line.next_char() is some(next)
    and next.is_space()
}
