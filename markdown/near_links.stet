// Finds the words that would make a new link if they were respelled, and so undo one that works.

import ../changes as edits { Change }
import ../protection { Span }
import ./blocks { Outline }
import ./drafts { Draft }
import ./links { Reference, Targets }
import ./tags { Tag }

// What could start or end markup, if a new link didn't take it in.
const marks = ascii_set("[]<`")

// The offsets of two brackets that could make a new link, and the end of the text that they're in.
internal data Pair { first: Size, last: Size, limit: Size, is_image: Bool }

fn Pair.may_get_target(self, page: [u8]) -> Bool { page[@last + 1..@limit].starts_with("(") }

pub type NearLinks {
  // The keys of the labels that are defined.
  labels: Frozen<Set<Text>>,
  // The links that work, in Markdown and in HTML, and the first byte of each link and image.
  working: List<Span> = [],
  elements: List<Span> = [],
  openers: List<Span> = [],
  // The headings that could take a link from another place if their anchors changed.
  headings: List<Span> = [],
  pairs: List<Pair> = [],
  // The text of each block that starts like a definition, but isn't one.
  near_definitions: List<Span> = [],
}

internal fn NearLinks.new(outline: Outline, take labels: Frozen<Set<Text>>) -> NearLinks {
  NearLinks {
    labels,
    near_definitions: outline.blocks.filter_map(block => {
      is_near = block.kind is not :cell | :html
        and links.is_near_definition(outline.bytes[..block.span.end], block.span.start)
      if is_near { block.span } else { none }
    }),
  }
}

internal fn NearLinks.add_link(edit self, link: Span, is_image: Bool) {
  @add_opener(link.start)
  if not is_image { @working.push(link) }
}

internal fn NearLinks.add_opener(edit self, at: Size) {
  @openers.push(Span { start: at, end: at + 1 })
}

// As in a browser, an `a` element runs to the next such tag, or to the end of the page.
internal fn NearLinks.add_tag(edit self, page: [u8], tag: Tag) {
  if tag.name == "img" { @add_opener(tag.start) }
  if tag.name != "a" { return }

  if edit @elements.last() is some(last) { last.end = min(last.end, tag.start) }
  if tag.is_closing or tag.value(page, "href") is none { return }
  @add_opener(tag.start)
  @elements.push(Span { start: tag.end, end: page.size })
}

internal fn NearLinks.add_pair(edit self, page: [u8], pair: Pair, is_link: Bool) {
  may_get_label = not is_link and not (@labels.is_empty() and @near_definitions.is_empty())
  if may_get_label or pair.may_get_target(page) { @pairs.push(pair) }
}

// Once the whole page has been read, this drops the pairs if none of them could do harm. That's so
// of most pages, which then need no trial.
internal fn NearLinks.finish(edit self, page: [u8], take headings: List<Span>) {
  @headings = headings
  @openers.sort_by_int(it => it.start)
  could_do_harm = @pairs.any(pair => {
    (pair.may_get_target(page) and not @openers.is_empty())
      or (links.reference(page[..pair.limit], pair.first, pair.last + 1) is some(it)
        and @would_undo_link(pair, page[..it.end]))
  })

  if not could_do_harm { @pairs = [] }
  if @openers.is_empty() { @near_definitions = [] }
}

pub fn NearLinks.is_empty(self) -> Bool { @pairs.is_empty() and @near_definitions.is_empty() }

// Says whether a working link would be lost if the pair made one that ends with these bytes.
fn NearLinks.would_undo_link(self, pair: Pair, bytes: [u8]) -> Bool {
  whole = Span { start: pair.first, end: bytes.size }
  tail = Span { start: pair.last + 1, end: bytes.size }

  // A link can't hold another. It can hold an image, but an image hides all that's in it.
  if not pair.is_image and (whole.overlaps_any(@working) or whole.overlaps_any(@elements)) {
    return true
  }

  // What's hidden is no longer a link, or a part of a heading's anchor.
  hidden = if pair.is_image { whole } else { tail }
  if hidden.start == hidden.end { return false }
  hidden.overlaps_any(@openers)
    or hidden.overlaps_any(@headings)
    or (tail.start + 2 < tail.end
      and bytes[tail.start + 1..tail.end - 1].find_in(marks) is not none)
}

// Gives the words that must be left out of these changes.
pub fn NearLinks.words_to_spare(self, page: Str, changes: [Change]) -> List<Span> {
  if @is_empty() { return [] }

  draft = Draft.new(page, changes)
  definitions = @near_definitions.filter_map(block => NewDefinitions.at(block, draft))
  harmful = @harmful_links(page, draft, Set.of(definitions.flat_map(it => it.labels)))
  blamed = Set.of(harmful.filter_map(link => link.label))

  // Where a link needs a new definition, it's enough to spare that.
  var causes = harmful
    .filter(link => not (link.label is some(key) and not @labels.has(key)))
    .map(link => link.cause)

  // A new definition may also hide a link, or take the place of a later definition.
  for it in definitions {
    if it.span.overlaps_any(@openers) or it.labels.any(key => blamed.has(key) or @labels.has(key)) {
      causes.push(it.span)
    }
  }

  causes.flat_map(cause => {
    edits.within(cause, changes).map(it => Span { start: it.at.start, end: it.at.end })
  })
}

// What a block would define, as "[a]: per cent" would without its space. The span is the
// original's.
data NewDefinitions { labels: List<Text>, span: Span }

fn NewDefinitions.at(block: Span, draft: Draft) -> NewDefinitions? {
  found = links.definitions(draft.text.bytes[..draft.offset(block.end)], draft.offset(block.start))
  NewDefinitions {
    labels: found.map(it => it.label),
    span: Span { start: block.start, end: draft.original((try found.last()).end) },
  }
}

// The cause is the link's label or its target. The offsets are the original's.
data NewLink { label: Text?, cause: Span, end: Size }

fn NearLinks.harmful_links(self, page: Str, draft: Draft, new_labels: Set<Text>) -> List<NewLink> {
  var found = List<NewLink>(), targets = Targets {}, done = 0, last_link = 0
  for pair in @pairs {
    // A new link takes in the brackets of its label or its target, and keeps those around it from
    // making another.
    if pair.last < done or (not pair.is_image and pair.first < last_link) { continue }

    link = NewLink.at(pair, draft, edit targets) else continue
    if link.label is some(key) and not (@labels.has(key) or new_labels.has(key)) { continue }
    done = link.end
    if @would_undo_link(pair, page.bytes[..link.end]) {
      found.push(link)
    } else if not pair.is_image {
      last_link = pair.first
    }
  }

  found
}

// Reads the link that the pair would make in the draft, if every label were defined.
fn NewLink.at(pair: Pair, draft: Draft, edit targets: Targets) -> NewLink? {
  bytes = draft.text.bytes[..draft.offset(pair.limit)]
  (first, after) = (draft.offset(pair.first), draft.offset(pair.last + 1))

  // "[a](per cent)" has no target, but "[a](percent)" does.
  if targets.read_in_brackets(bytes, after) is some(pointer) {
    end = draft.original(pointer.end)
    return NewLink { label: none, cause: Span { start: pair.last + 1, end }, end }
  }

  Reference { label, end } = try links.reference(bytes, first, after)
  NewLink {
    label: links.key(bytes, label.start, label.end),
    cause: Span { start: draft.original(label.start), end: draft.original(label.end) },
    end: draft.original(end),
  }
}
