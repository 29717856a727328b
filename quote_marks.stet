// Finds quotation marks, and works out from their neighbors which way each one faces.

import unicode
import ./words { first_char, last_char }

// A mark only pairs with another of its own kind.
internal type Kind = double | single | double_angle | single_angle | corner

internal type Role =
  | opens
  | closes
  | toggles    // It closes a quotation if one is open, and otherwise opens one.
  | either     // It has punctuation on both sides, so it may open or close one at any depth.
  | may_open   // It may be an apostrophe, as in '90s.
  | may_close  // It may be an apostrophe or a unit, as in neighbors' and 5".

internal data Mark {
  start: Size,
  end: Size,
  kind: Kind,
  role: Role,
  starts_line: Bool,
  // It comes straight after a word of its paragraph, with only spaces or a line break between.
  follows_word: Bool,
  // The same, with nothing between.
  ends_word: Bool,
  precedes_space: Bool,
  paragraph_end: Size,
  // The next paragraph starts with a mark of the same kind, as it does where a speech goes on.
  is_reopened: Bool,
}

// Words that follow an apostrophe where letters were left out.
const elisions: Set<Text> = Set.of([
  "bout", "cause", "cos", "d", "em", "ll", "n", "neath", "round", "s", "til", "till", "tis", "twas",
  "twere", "twill", "twould",
])

// Words that lose their last letters to an apostrophe, besides those that end in s, n or o.
const clippings: Set<Text> = Set.of(["lil", "ol", "th", "wi"])

table kind_of(c: Char) -> Kind? {
  '"' or '“' or '”' or '„' or '\u{201f}' or '⹂' or '\u{ff02}' => :double
  '\'' or '‘' or '’' or '‚' or '‛' or '\u{ff07}' => :single
  '«' or '»' => :double_angle
  '‹' or '›' => :single_angle
  '「'..='』' or '｢' or '｣' or '﹁'..='﹄' or '\u{301d}'..='\u{301f}' => :corner
  else       => none
}

internal fn is_mark(c: Char) -> Bool { kind_of(c) is not none }

internal fn find(text: Str) -> List<Mark> {
  (doubles_point_in, singles_point_in) = (points_in(text, "«", "»"), points_in(text, "‹", "›"))
  var marks = List<Mark>(), paragraph_end = 0, next_paragraph_kind: Kind? = none
  for (start, c) in unicode.char_indices(text) {
    kind = kind_of(c) else continue
    end = start + c.utf8_size()
    (before, after) = (text[..start], text[end..])
    role: Role = match kind {
      :double => double_role(c, before, after)
      :single => single_role(c, before, after) else continue
      :double_angle => angle_role(c, before, after, doubles_point_in)
      :single_angle => angle_role(c, before, after, singles_point_in)
      :corner => if unicode.category(c) is :open_punctuation { :opens } else { :closes }
    }

    if start >= paragraph_end {
      paragraph_end = end + paragraph_size(after)
      next_paragraph_kind = kind_of(first_char(words.after_spaces(text[paragraph_end..])))
    }

    marks.push(Mark {
      start,
      end,
      kind,
      role,
      starts_line: unicode.split_suffix_where(before, it => it.is_space()).1.has('\n'),
      follows_word: ends_with_word(before),
      ends_word: words.is_word_char(last_char(before)),
      precedes_space: first_char(after).is_space(),
      paragraph_end,
      is_reopened: next_paragraph_kind == kind,
    })
  }

  marks
}

// Says whether the word after this gap looks like the first of a quotation.
internal fn ends_with_opener(gap: Str) -> Bool {
  (rest, _) = unicode.split_suffix_where(gap, c => c is '.' | '…')
  is_mark(last_char(rest)) or last_char(unicode.trim(rest)) is '«' | '‹'
}

// Spaces and one line break may come after the word, but not a blank line.
fn ends_with_word(text: Str) -> Bool {
  (rest, gap) = unicode.split_suffix_where(text, c => c.is_space())
  words.is_word_char(last_char(rest)) and gap.count("\n") <= 1
}

// The first angle mark in the text tells »this« style from « this » one.
fn points_in(text: Str, left_mark: Str, right_mark: Str) -> Bool {
  (before, rest) = text.cut_text(right_mark)
  after = rest else return false
  not before.contains(left_mark)
    and tightness(first_char(after)) > 0
    and not starts_with_stop(after)
}

// The text's style decides only where spacing can't, as when French puts a space on each side.
fn angle_role(c: Char, before: Str, after: Str, style_points_in: Bool) -> Role {
  // A digit after a mark may be a footnote's number.
  next = first_char(after)
  (left, right) = (tightness(last_char(before)), if next.is_digit() { 1 } else { tightness(next) })
  points_right = c is '»' | '›'
  if left < right and (right == 2 or not points_right) { return :opens }
  if left > right and (left == 2 or points_right) { return :closes }
  if points_right == style_points_in { :opens } else { :closes }
}

fn double_role(c: Char, before: Str, after: Str) -> Role {
  may_be_inches = c is '"' | '”' and last_char(before).is_digit()
  if may_be_inches { :may_close } else { role_by_spacing(c, before, after) }
}

// Returns none for what can only be an apostrophe.
fn single_role(c: Char, before: Str, after: Str) -> Role? {
  previous = last_char(before).lower_ascii()
  if words.is_word_char(previous) and words.is_word_char(first_char(after)) { return none }

  // These end a plural's possessive, goin', o' and a length in feet.
  if previous is 's' | 'n' | 'o' | '0'..='9' { return :may_close }
  if clippings.has(words.last_letters(before).lower_ascii()) { return :may_close }

  role = role_by_spacing(c, before, after)
  if role is not :opens { return role }
  if c == '’' { return none }

  word = words.first_letters(after)
  if first_char(word).is_digit() or elisions.has(word.lower_ascii()) { :may_open } else { :opens }
}

// A mark sits tighter against what it quotes than against what's outside. That matters more than
// its shape, since “ opens a quotation in English and closes one in German.
fn role_by_spacing(c: Char, before: Str, after: Str) -> Role {
  (left, right) = (tightness(last_char(before)), tightness(first_char(after)))
  if c is '„' | '‚' { return :opens }

  // A closing mark with a space before it may still have punctuation after it: (“ so ”).
  if left == 0 and (starts_with_stop(after) or (c is '”' | '’' and after.starts_with("—"))) {
    return :closes
  }

  if left < right { return :opens }
  if c is '”' | '’' { return :closes }
  if left > right {
    return if last_char(before) is '(' | '[' | '{' | ':' { :either } else { :closes }
  }

  if left == 1 { role_in_punctuation(last_char(before), first_char(after)) } else { :toggles }
}

// The text starts with punctuation that ends a phrase, which an ellipsis needn't.
fn starts_with_stop(text: Str) -> Bool {
  rest = text.trim_start_chars(ascii_set(".,;:!?)]}"))
  rest.size < text.size
    and first_char(rest).is_space()
    and not text.starts_with("..")
    and not words.after_spaces(rest).starts_with(".")
}

fn role_in_punctuation(previous: Char, next: Char) -> Role {
  looks_open = previous is '(' | '[' | '{'
  looks_closed = next is ')' | ']' | '}' | ',' | ';' | ':'
  if looks_open == looks_closed { :either } else if looks_open { :opens } else { :closes }
}

fn tightness(neighbor: Char) -> Int {
  if neighbor.is_space() { 0 } else if words.is_word_char(neighbor) { 2 } else { 1 }
}

// Counts the bytes up to the first blank line, not counting the line that the text starts in.
fn paragraph_size(text: Str) -> Size {
  var size = 0
  for line in text.split('\n') {
    if size > 0 and words.is_all_spaces(line) { return size }
    size += line.size + 1
  }

  text.size
}
