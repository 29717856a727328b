// Finds the markup inside a page's blocks. Each block is read once, from the left.

import ../footnotes
import ../protection { Span }
import ./backticks { Backticks }
import ./blocks { Outline }
import ./emphasis { Run }
import ./escapes
import ./headings { Sightings }
import ./lines
import ./links { Reference, Targets }
import ./near_links { NearLinks, Pair }
import ./quote_elements { QuoteElements }
import ./roles { Role, Roles }
import ./tags { Comment, Tag }

const marks = ascii_set("\\&`<![]*_")

type Scanner {
  roles: Roles,
  // The keys of the labels that the page defines.
  defined_labels: Frozen<Set<Text>>,
  sightings: Sightings = Sightings {},
  near_links: NearLinks,
  quote_elements: QuoteElements = QuoteElements {},
  block: BlockState,
  // The kinds of comment that have no end in the rest of this block.
  endless: List<Comment> = [],
  // These two may run on from one block to another.
  code_element: Element? = none,
  comment_end: Size = 0,
}

// An open element, where its contents start, and how many of its kind are open.
data Element { name: Text, start: Size, depth: Int = 1 }

// What's known of the text that's being read.
type BlockState {
  // The page, up to the end of that text.
  bytes: [u8],
  backticks: Backticks = Backticks {},
  targets: Targets = Targets {},
  brackets: List<Bracket> = [],
  runs: List<Run> = [],
  // A link can't hold another, so only an image can still start before this.
  last_link: Size = 0,
}

// A "[" that hasn't been closed, and how many runs of emphasis marks come before it.
data Bracket { at: Size, is_image: Bool, runs: Size }

// A link or an image. If it has no target, it has a label, which may be the text that it shows.
data Link { end: Size, target: Span? = none, shows_label: Bool = false }

// What a link is to its reader, and the roles of the markup on either side of its text.
table LinkKind       | opening: Role             | closing: Role {
  ordinary           | :unseen                   | :unseen
  image              | :image_start              | :image_end
  footnote           | :footnote_start           | :footnote_end
  exclaimed_footnote | :exclaimed_footnote_start | :exclaimed_footnote_end
}

internal fn scan(outline: Outline) -> (Roles, Sightings, NearLinks, QuoteElements) {
  defined_labels = Frozen.of(Set.of(outline.definitions.map(it => it.label)))
  var scanner = Scanner {
    roles: Roles.new(outline.bytes),
    defined_labels,
    near_links: NearLinks.new(outline, defined_labels),
    block: BlockState { bytes: outline.bytes },
  }

  for it in outline.definitions { scanner.sightings.add_target(outline.bytes, it.target) }
  for block in outline.blocks {
    scanner.endless.clear()
    scanner.roles.set(block.span.start, block.span.end, :prose)
    if block.kind is :html { scanner.read_html(block.span) } else { scanner.read_text(block.span) }
    if block.kind is :heading {
      scanner.sightings.add_heading(block.span, edit scanner.roles)
    }
  }

  scanner.end_code(outline.bytes.size)
  (take scanner.roles, take scanner.sightings, take scanner.near_links, take scanner.quote_elements)
}

fn Scanner.read_text(edit self, span: Span) {
  bytes = @roles.bytes[..span.end]
  @block = BlockState { bytes }
  var at = span.start
  while bytes[at..].find_in(marks) is some(offset) {
    // Each of these returns where to go on from.
    start = at + offset
    at = match bytes[start] {
      '\\' => @read_backslash(start)
      '&' => @read_entity(start)
      '<' => @read_angle(start)
      '!' | '[' => @open_bracket(start)
      ']' => @close_bracket(start) else start + 1
      '*' | '_' => @read_emphasis(span.start, start)
      else => @read_code(start)
    }
  }

  emphasis.hide_pairs(replace(edit @block.runs, []), edit @roles)
}

fn Scanner.read_emphasis(edit self, text_start: Size, start: Size) -> Size {
  run = emphasis.run_at(@block.bytes, text_start, start) else return start + 1
  @block.runs.push(run)
  run.end
}

// At the end of a line, a backslash is a line break.
fn Scanner.read_backslash(edit self, start: Size) -> Size {
  ends_line = @block.bytes.get(start + 1) is some('\r' | '\n')
  if not (ends_line or escapes.is_escape(@block.bytes, start)) { return start + 1 }
  @roles.of[start] = :escape
  start + 2
}

fn Scanner.read_entity(edit self, start: Size) -> Size {
  (_, end) = escapes.entity(@block.bytes, start) else return start + 1
  @roles.set(start, end, :escape)
  @roles.of[start] = :entity
  end
}

fn Scanner.read_code(edit self, start: Size) -> Size {
  size = lines.run_size(@block.bytes[start..], '`')
  closer = @block.backticks.find(@block.bytes, start + size, size) else return start + size
  code = @block.bytes[start + size..closer]
  is_padded = code.starts_with(" ") and code.ends_with(" ") and not code.trim().is_empty()
  @roles.set_word(start, closer + size, mark_size: if is_padded { size + 1 } else { size })
  closer + size
}

fn Scanner.open_bracket(edit self, start: Size) -> Size {
  at = if @block.bytes[start] == '!' { start + 1 } else { start }
  if @block.bytes.get(at) != '[' { return at }
  @block.brackets.push(Bracket { at, is_image: at > start, runs: @block.runs.size })
  at + 1
}

// Returns none if the brackets make no link or image.
fn Scanner.close_bracket(edit self, last: Size) -> Size? {
  Bracket { at: first, is_image, runs } = try @block.brackets.pop()
  if not is_image and first < @block.last_link { return none }

  pair = Pair { first, last, limit: @block.bytes.size, is_image }
  found = @read_link(pair)
  @collect_brackets(pair, found)

  link = try found
  @set_link_roles(pair, link, @block.runs.split_off(runs))
  if not is_image { @block.last_link = first }
  link.end
}

// Returns none unless the brackets have a target, or have or are a label that's defined.
fn Scanner.read_link(edit self, pair: Pair) -> Link? {
  if @block.targets.read_in_brackets(@block.bytes, pair.last + 1) is some(pointer) {
    return Link { end: pointer.end, target: pointer.target }
  }

  Reference { label, end } = try links.reference(@block.bytes, pair.first, pair.last + 1)
  if not @defined_labels.has(links.key(@block.bytes, label.start, label.end)) { return none }
  Link { end, shows_label: label.start == pair.first }
}

// Brackets with no target could get one, or a label that's defined, once their words are respelled.
fn Scanner.collect_brackets(edit self, pair: Pair, found: Link?) {
  if found is some(link) and link.target is some(target) {
    @sightings.add_target(@block.bytes, target)
  } else {
    @near_links.add_pair(@block.bytes, pair, is_link: found is not none)
  }

  link = found else return
  @near_links.add_link(Span { start: pair.first, end: link.end }, pair.is_image)
}

// The runs of emphasis marks are those between the brackets, which pair only with each other.
fn Scanner.set_link_roles(edit self, pair: Pair, link: Link, take runs: List<Run>) {
  if link.shows_label { @roles.set_label(pair.first + 1, pair.last) }
  emphasis.hide_pairs(runs, edit @roles)

  kind = kind_of(pair, @block.bytes)
  @roles.hide(if pair.is_image { pair.first - 1 } else { pair.first }, pair.first + 1, kind.opening)
  @roles.hide(pair.last, link.end, kind.closing)
}

// A footnote's definition makes a link of it, or an image of the "![^1]" in "No![^1]". Without the
// caret, "![1]" may well be meant as an image.
fn kind_of(pair: Pair, bytes: [u8]) -> LinkKind {
  is_footnote = footnotes.end_of(bytes, pair.first) == pair.last + 1
  if not pair.is_image {
    return if is_footnote { :footnote } else { :ordinary }
  }

  if is_footnote and bytes[pair.first + 1] == '^' { :exclaimed_footnote } else { :image }
}

fn Scanner.read_angle(edit self, start: Size) -> Size {
  end = links.autolink_end(@block.bytes, start)
    else return @read_well_formed(@block.bytes, start) else start + 1
  @roles.set_word(start, end, mark_size: 1)
  @near_links.add_opener(start)
  end
}

// Reads what CommonMark would take for a tag or a comment in a paragraph.
fn Scanner.read_well_formed(edit self, bytes: [u8], start: Size) -> Size? {
  comment =
    tags.comment_at(bytes[start..]) else return @read_tag(try tags.read_well_formed(bytes, start))
  if @endless.has(comment) { return none }
  end = comment.end(bytes, start) else {
    @endless.push(comment)
    return none
  }

  @roles.hide(start, end)
  end
}

// CommonMark leaves such a block to the browser, so nothing in it can hide a tag. The text between
// its tags is read for Markdown's marks all the same, in case its author meant them.
fn Scanner.read_html(edit self, span: Span) {
  bytes = @roles.bytes[..span.end]
  var text_start = span.start, at = span.start
  while at < span.end {
    start = at + bytes[at..].find_or_end('<')
    is_text = @code_element is none
    end = if start == span.end { start } else { @read_markup_in_html(bytes, start) }
    at = end else start + 1
    if end is none and at < span.end { continue }

    if is_text { @read_text(Span { start: text_start, end: start }) }
    text_start = at
  }
}

fn Scanner.read_markup_in_html(edit self, bytes: [u8], start: Size) -> Size? {
  if @is_in_script() and not bytes[start..].starts_with("</") { return none }

  // The "<" of "a<b" mustn't take in the code's closing tag.
  if @code_element is not none { return @read_well_formed(bytes, start) }

  comment = tags.comment_at(bytes[start..]) else return @read_tag(try tags.read(bytes, start))
  if @read_well_formed(bytes, start) is some(end) { return end }

  @roles.hide(start, bytes.size)
  if comment is :ordinary and @comment_end < bytes.size {
    @comment_end = comment.end(@roles.bytes, start) else @roles.bytes.size
    @roles.set_code(bytes.size, @comment_end)
  }

  bytes.size
}

// A script or a style sheet has no elements inside it.
fn Scanner.is_in_script(self) -> Bool {
  @code_element is some(element) and element.name is "script" | "style"
}

fn Scanner.read_tag(edit self, tag: Tag) -> Size {
  // Code and comments have no say in the prose around them, so a tag in one starts no quotation.
  is_in_prose = @code_element is none and tag.start >= @comment_end
  if is_in_prose { @quote_elements.add_tag(tag) }

  if tag.is_cut_off { @read_cut_off_tag(tag) } else { @read_whole_tag(tag) }
  tag.end
}

// It may hold a link or an id, but it opens and closes no element other than a quotation.
fn Scanner.read_cut_off_tag(edit self, tag: Tag) {
  @roles.hide(tag.start, tag.end)
  @sightings.add_attributes(@roles.bytes, tag)
}

fn Scanner.read_whole_tag(edit self, tag: Tag) {
  @roles.hide(tag.start, tag.end, role_of(tag))

  // Unlike a quotation, a link counts even in `code` or `pre`, since a browser follows it there.
  if not @is_in_script() {
    @sightings.add_tag(@roles.bytes, tag)
    @near_links.add_tag(@roles.bytes, tag)
  }

  if tag.is_closing { @close_element(tag) } else if not @is_in_script() { @open_element(tag) }
}

fn role_of(tag: Tag) -> Role {
  if tag.name == "pre" { return :paragraph_break }
  if tag.name == "code" and not tag.is_closing { return :word }
  if tag.name == "br" { return :space }
  if tag.name == "sup" {
    return if tag.is_closing { :footnote_end } else { :sup_start }
  }

  if tag.is_of_block() { :sentence_break } else { :unseen }
}

fn Scanner.open_element(edit self, tag: Tag) {
  if edit @code_element is some(element) {
    if element.name == tag.name { element.depth += 1 }
  } else if tag.name is "code" | "pre" | "script" | "style" {
    @code_element = Element { name: tag.name, start: tag.end }
  }
}

fn Scanner.close_element(edit self, tag: Tag) {
  if edit @code_element is some(element) and element.name == tag.name {
    element.depth -= 1
    if element.depth == 0 { @end_code(tag.start) }
  }
}

fn Scanner.end_code(edit self, end: Size) {
  if @code_element.take() is some(element) { @roles.set_code(element.start, end) }
}
