// Finds the labels of a list's items, such as "1)", "(ii)" and "4.1.3".

import unicode
import ./words { Word }

// Follows a text's lists from the left, and remembers where the latest label that counted ends.
internal type Lists { text: Str, is_in_list: Bool = false, label_end: Size = 0 }

internal fn Lists.new(text: Str) -> Lists { Lists { text } }

// Takes the first word of each line in turn, with the gap before it.
internal fn Lists.start_line(edit self, gap: Str, word: Word, follows_sentence: Bool) {
  (line_before, lead) = gap.cut_last('\n')
  starts_paragraph = has_blank_line(gap)
  if starts_paragraph { @is_in_list = false }

  // Where it wouldn't count, what looks like a label is wrapped prose.
  would_count = starts_paragraph or follows_sentence or @is_in_list or ends_in_colon(line_before)
  if would_count and end_of(@text, word.start - (lead else gap).size) is some(end) {
    (@is_in_list, @label_end) = (true, end)
  }
}

// The word must be on the line that was started last.
internal fn Lists.is_in_label(self, word: Word) -> Bool { word.end <= @label_end }

fn ends_in_colon(line: Str) -> Bool { unicode.trim(line).ends_with(":") }

fn has_blank_line(gap: Str) -> Bool {
  after_break = gap.cut('\n').1 else return false
  (whole_lines, rest) = after_break.cut_last('\n')
  rest is not none and whole_lines.split('\n').any(words.is_all_spaces)
}

// Gives the end of the label that stands at the start of a line, if one does.
fn end_of(text: Str, line_start: Size) -> Size? {
  line = words.after_spaces(text[line_start..])
  (label, rest) = unicode.split_prefix_where(line, c => not c.is_space())
  has_space = not (rest.is_empty() or rest.starts_with("\n") or rest.starts_with("\r\n"))
  if has_space and is_label(label) { text.size - rest.size } else { none }
}

fn is_label(label: Str) -> Bool {
  mark = label.trim_prefix("(").strip_suffix(")") else return is_section_number(label)
  (is_number(mark) and mark.char_count() <= 3) or words.is_one_letter(mark) or is_numeral(mark)
}

fn is_section_number(label: Str) -> Bool { label.has('.') and label.split('.').all(is_number) }

internal fn is_number(mark: Str) -> Bool {
  not mark.is_empty() and mark.chars.all(unicode.is_digit)
}

// In mixed case it's likelier to be a name, such as "Xi".
fn is_numeral(mark: Str) -> Bool {
  not mark.is_empty()
    and (mark.bytes.all(c => c is 'i' | 'v' | 'x') or mark.bytes.all(c => c is 'I' | 'V' | 'X'))
}
