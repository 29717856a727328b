// Knows HTML's tags and comments by their shape, and the blocks that they start.

import html/scan
import ../protection { Span }

internal const spaces = ascii_set(" \t\r\n\u{c}")
const tag_name = ascii_set_where(c => c is 'a'..='z' | 'A'..='Z' | '0'..='9' | '-')
const attribute_name = ascii_set_where(c => tag_name.has(c) or c is '_' | '.' | ':')

const after_bare_value =
  ascii_set_where(c => spaces.has(c) or c is '"' | '\'' | '=' | '<' | '>' | '`')

// CommonMark's two lists of the elements that start a block. A blank line doesn't end the first.
const verbatim_elements: List<Text> = ["pre", "script", "style", "textarea"]

const block_elements: Set<Text> = Set.of([
  "address", "article", "aside", "base", "basefont", "blockquote", "body", "caption", "center",
  "col", "colgroup", "dd", "details", "dialog", "dir", "div", "dl", "dt", "fieldset", "figcaption",
  "figure", "footer", "form", "frame", "frameset", "h1", "h2", "h3", "h4", "h5", "h6", "head",
  "header", "hr", "html", "iframe", "legend", "li", "link", "main", "menu", "menuitem", "nav",
  "noframes", "ol", "optgroup", "option", "p", "param", "search", "section", "summary", "table",
  "tbody", "td", "tfoot", "th", "thead", "title", "tr", "track", "ul",
])

// Its name is in small letters.
internal data Tag {
  name: Text,
  is_closing: Bool,
  // Its block ends before its ">", though a browser would finish it in the next block.
  is_cut_off: Bool,
  start: Size,
  end: Size,
  attributes: List<scan.Attribute>,
}

// Reads the tag at a "<" as a browser would. If it's never closed, it takes up all the bytes.
internal fn read(bytes: [u8], start: Size) -> Tag? {
  first = try name_start(bytes, start)
  var attributes = List<scan.Attribute>()
  found = scan.tag(bytes, first, edit attributes)
  name_end = found?.name_end else bytes.skip(first, tag_name)
  Tag {
    name: bytes[first..name_end].utf8_lossy().lower_ascii(),
    is_closing: bytes[start + 1] == '/',
    is_cut_off: found is none,
    start,
    end: found?.end else bytes.size,
    attributes,
  }
}

internal fn Tag.value(self, bytes: [u8], name: Str) -> Span? {
  found =
    try @attributes.first_where(it => bytes[it.name_start..it.name_end].equals_no_case_ascii(name))
  Span { start: found.value_start, end: found.value_end }
}

fn name_start(bytes: [u8], start: Size) -> Size? {
  first = if bytes[start..].starts_with("</") { start + 2 } else { start + 1 }
  if (try bytes.get(first)).is_letter() { first } else { none }
}

// The same, but only if it's a tag by CommonMark's stricter rules.
internal fn read_well_formed(bytes: [u8], start: Size) -> Tag? {
  var at = bytes.skip(try name_start(bytes, start), tag_name)
  is_closing = bytes[start + 1] == '/'
  loop {
    next = bytes.skip(at, spaces)
    if bytes[next..].starts_with(">") or (not is_closing and bytes[next..].starts_with("/>")) {
      return read(bytes, start)
    }

    if is_closing or next == at { return none }
    at = try attribute_end(bytes, next)
  }
}

fn attribute_end(bytes: [u8], start: Size) -> Size? {
  if bytes.get(start) is not some('a'..='z' | 'A'..='Z' | '_' | ':') { return none }
  name_end = bytes.skip(start, attribute_name)
  equals = bytes.skip(name_end, spaces)
  if bytes.get(equals) != '=' { return name_end }

  value = bytes.skip(equals + 1, spaces)
  first = try bytes.get(value)
  if first is '"' | '\'' { return value + 2 + try bytes[value + 1..].find(first) }
  size = bytes[value..].find_in_or_end(after_bare_value)
  if size > 0 { value + size } else { none }
}

internal fn Tag.is_of_block(self) -> Bool { block_elements.has(@name) }

// A comment, and the other forms that a browser hides like one.
internal table Comment | opener: Str | closer: Str {
  ordinary             | "<!--"      | "-->"
  instruction          | "<?"        | "?>"
  cdata                | "<![CDATA[" | "]]>"
  declaration          | "<!"        | ">"
}

internal fn comment_at(rest: [u8]) -> Comment? {
  comment = try Comment.all.first_where(it => rest.starts_with(it.opener))
  if comment is :declaration and rest.get(2)?.is_letter() != true { none } else { comment }
}

// The closer may overlap the opener, as in "<!-->".
internal fn Comment.end(self, bytes: [u8], start: Size) -> Size? {
  start + 2 + (try bytes[start + 2..].find_bytes(@closer)) + @closer.size
}

// A block of HTML ends with the first line that has this.
internal type BlockEnd = blank_line | closing_tag | closer(Comment)

// Says how the block of HTML that this line starts will end, if it starts one.
internal fn block_start(line: [u8], follows_paragraph: Bool) -> BlockEnd? {
  if not line.starts_with("<") { return none }
  if comment_at(line) is some(comment) { return :closer(comment) }

  first = try name_start(line, 0)
  after = line[line.skip(first, tag_name)..]
  name = line[first..line.size - after.size].utf8_lossy().lower_ascii()
  is_whole_name = after is [] | [' ' | '\t' | '>', ..]
  if is_whole_name and first == 1 and verbatim_elements.has(name) { return :closing_tag }
  if (is_whole_name or after.starts_with("/>")) and block_elements.has(name) { return :blank_line }
  if follows_paragraph { return none }

  is_alone = line.skip((try read_well_formed(line, 0)).end, spaces) == line.size
  if is_alone { :blank_line } else { none }
}

internal fn BlockEnd.is_in(self, line: [u8]) -> Bool {
  match self {
    :blank_line => line.is_empty()
    :closing_tag =>
      line.has('<') and verbatim_elements.any(name => line.lower_ascii().contains("</{name}>"))
    :closer(comment) => line.contains(comment.closer)
  }
}
