// Says where punctuation ends a sentence, even if footnotes come between it and the space.

import unicode
import ./footnotes { NotedGap }
import ./quote_marks
import ./words

// Abbreviations that come before a name, so that their period doesn't end the sentence.
const name_prefixes: Set<Text> = Set.of([
  "adm", "amb", "atty", "brig", "capt", "cdr", "cllr", "cmdr", "col", "cpl", "det", "dr", "drs",
  "fr", "ft", "gen", "gov", "hon", "insp", "lt", "maj", "messrs", "mlle", "mme", "mr", "mrs", "ms",
  "msgr", "mt", "mx", "pres", "prof", "pte", "pvt", "rep", "reps", "rev", "sen", "sens", "sgt",
  "spc", "st", "supt", "vs",
])

// These may come before a name too, but their period may also end the sentence. They only count
// with these capitals, since "5 sec." is no part of a name.
const name_parts: Set<Text> = Set.of([
  "Ave", "Bros", "Co", "Corp", "Dept", "Inc", "Jr", "Lieut", "Ltd", "Revd", "Sec", "Sr", "Univ",
  "Wm",
])

// How sure it is that one sentence ends and another opens. Where that's only possible, as after
// "Inc.", both harms are avoided: clues stop, and a capital still shows a name.
internal type Boundary = absent | possible | certain

// The last two words before a gap, which tell an abbreviation's period from a sentence's.
internal data Ending { previous: Str = "", last: Str = "" }

// Reads the gaps between a text's words, from the left.
internal type Stops {
  noted_gaps: List<NotedGap>,
  next_noted: Size = 0,
  // The stop that the latest of those gaps would have without its footnotes, and the word after it.
  noted_stop: Boundary = :absent,
  after_notes: Size = 0,
}

internal fn Stops.new(take noted_gaps: List<NotedGap>) -> Stops { Stops { noted_gaps } }

// Gives the stop in the gap before the word at `at`. It must be called for each word in turn.
internal fn Stops.read(edit self, at: Size, ending: Ending, gap: Str) -> Boundary {
  if @noted_gaps.get(@next_noted) is some(noted) and noted.word_before == at - 1 {
    (@noted_stop, @after_notes) = (stop_in(ending, noted.without_footnotes), noted.word_after)
    @next_noted += 1
  }

  stop = stop_in(ending, gap)
  if stop is :absent { @hidden_by_footnotes(at, ending, gap) } else { stop }
}

// In "bank.[^a] Then", no one gap has both the period and the space.
fn Stops.hidden_by_footnotes(self, at: Size, ending: Ending, gap: Str) -> Boundary {
  if @noted_stop is :absent or at > @after_notes { return :absent }
  if at == @after_notes { return @noted_stop }

  // This word is in a footnote. It opens no sentence, but no clue may reach it across the period.
  // The space that makes a stop of that period comes after the footnotes, so it's added here.
  if stop_in(ending, gap + " ") is :absent { :absent } else { :possible }
}

fn stop_in(ending: Ending, gap: Str) -> Boundary {
  if not has_final_stop(gap, follows_abbreviation: false) { return :absent }
  if has_final_stop(gap, follows_abbreviation: true) { return :certain }
  if ending.is_abbreviation() { return :absent }

  follows_name_part = gap.starts_with(".") and name_parts.has(words.normalize(ending.last))
  if follows_name_part { :possible } else { :certain }
}

fn has_final_stop(gap: Str, follows_abbreviation: Bool) -> Bool {
  var has_stop = false, is_question_or_cry = false
  for (at, c) in unicode.char_indices(gap) {
    match c {
      '.' | '…' => has_stop = at > 0 or not follows_abbreviation
      '?' | '!' => (has_stop, is_question_or_cry) = (true, true)
      ',' | ';' | ':' => has_stop = false
      // A sentence often goes on after a quoted question, as in: "Why?" Gray asked.
      else => if has_stop and is_question_or_cry and starts_with_closer(gap[at..]) {
        has_stop = false
      } else if has_stop and c.is_space() {
        return true
      }
    }
  }

  false
}

// French has a space on each side of its closing mark. In German, » opens and has none after it.
fn starts_with_closer(rest: Str) -> Bool {
  var spaced = words.after_spaces(rest)
  quote_marks.is_mark(words.first_char(rest))
    or (spaced.next_char() is some('»' | '›')
      and spaced.next_char() is some(next)
      and next.is_space())
}

// A single letter is an initial, or the end of something like "U.S." or "e.g.".
fn Ending.is_abbreviation(self) -> Bool {
  // This tells "so do I." from "John I. Gray".
  if @last == "I" { return not unicode.is_lower(words.first_char(@previous)) }
  words.is_one_letter(@last) or name_prefixes.has(words.key(@last))
}
