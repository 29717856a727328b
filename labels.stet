// Knows the labels of a list's items by their shape, such as "1)", "(ii)" and "4.1.3".

import unicode
import ./words

// Gives the end of the label that stands at the start of a line, if one does.
internal fn end_of(text: Str, line_start: Size) -> Size? {
  line = words.after_spaces(text[line_start..])
  (label, rest) = unicode.split_prefix_where(line, c => not c.is_space())
  has_space = not (rest.is_empty() or rest.starts_with("\n") or rest.starts_with("\r\n"))
  if has_space and is_label(label) { text.size - rest.size } else { none }
}

fn is_label(label: Str) -> Bool {
  mark = label.trim_prefix("(").strip_suffix(")") else return is_section_number(label)
  (is_number(mark) and mark.char_count() <= 3) or words.is_one_letter(mark) or is_numeral(mark)
}

fn is_section_number(label: Str) -> Bool { label.has('.') and label.split('.').all(is_number) }

internal fn is_number(mark: Str) -> Bool {
  not mark.is_empty() and mark.chars.all(unicode.is_digit)
}

// In mixed case it's likelier to be a name, such as "Xi".
fn is_numeral(mark: Str) -> Bool {
  not mark.is_empty()
    and (mark.bytes.all(c => c is 'i' | 'v' | 'x') or mark.bytes.all(c => c is 'I' | 'V' | 'X'))
}
