// Finds the words that would make a new link if they were respelled, and so undo one that works.

import ../changes as edits { Change }
import ../protection { Span }
import ./drafts { Draft }
import ./links { Reference, Targets }
import ./tags { Tag }

// What could start or end markup, if a new link didn't take it in.
const marks = ascii_set("[]<`")

// The offsets of two brackets that could make a new link, and the end of the text that they're in.
internal data Pair { first: Size, last: Size, limit: Size, is_image: Bool }

fn Pair.may_get_target(self, page: [u8]) -> Bool { page[@last + 1..@limit].starts_with("(") }

pub type NearLinks {
  // The keys of the labels that are defined.
  internal readonly labels: Set<Text>,
  // The links that work, in Markdown and in HTML, and the first byte of each link and image.
  working: List<Span> = [],
  elements: List<Span> = [],
  openers: List<Span> = [],
  // The headings that could take a link from another place if their anchors changed.
  headings: List<Span> = [],
  pairs: List<Pair> = [],
}

internal fn NearLinks.new(take labels: Set<Text>) -> NearLinks { NearLinks { labels } }

internal fn NearLinks.add_link(edit self, link: Span, is_image: Bool) {
  @add_opener(link.start)
  if not is_image { @working.push(link) }
}

internal fn NearLinks.add_opener(edit self, at: Size) {
  @openers.push(Span { start: at, end: at + 1 })
}

// As in a browser, an `a` element runs to the next such tag, or to the end of the page.
internal fn NearLinks.add_tag(edit self, page: [u8], tag: Tag) {
  if tag.name == "img" { @add_opener(tag.start) }
  if tag.name != "a" { return }

  if edit @elements.last() is some(last) { last.end = min(last.end, tag.start) }
  if tag.is_closing or tag.value(page, "href") is none { return }
  @add_opener(tag.start)
  @elements.push(Span { start: tag.end, end: page.size })
}

internal fn NearLinks.add_pair(edit self, page: [u8], pair: Pair, is_link: Bool) {
  if pair.may_get_target(page) or not (is_link or @labels.is_empty()) { @pairs.push(pair) }
}

// Once the whole page has been read, this drops the pairs if none of them could do harm. That's so
// of most pages, which then need no trial.
internal fn NearLinks.finish(edit self, page: [u8], take headings: List<Span>) {
  @headings = headings
  @openers.sort_by_int(it => it.start)
  could_do_harm = @pairs.any(pair => {
    (pair.may_get_target(page) and not @openers.is_empty())
      or (links.reference(page[..pair.limit], pair.first, pair.last + 1) is some(it)
        and @would_undo_link(pair, page[..it.end]))
  })

  if not could_do_harm { @pairs = [] }
}

pub fn NearLinks.is_empty(self) -> Bool { @pairs.is_empty() }

// Says whether a working link would be lost if the pair made one that ends with these bytes.
fn NearLinks.would_undo_link(self, pair: Pair, bytes: [u8]) -> Bool {
  whole = Span { start: pair.first, end: bytes.size }
  tail = Span { start: pair.last + 1, end: bytes.size }

  // A link can't hold another. It can hold an image, but an image hides all that's in it.
  if not pair.is_image and (whole.overlaps_any(@working) or whole.overlaps_any(@elements)) {
    return true
  }

  // What's hidden is no longer a link, or a part of a heading's anchor.
  hidden = if pair.is_image { whole } else { tail }
  if hidden.start == hidden.end { return false }
  hidden.overlaps_any(@openers)
    or hidden.overlaps_any(@headings)
    or (tail.start < tail.end and bytes[tail.start + 1..tail.end - 1].find_in(marks) is not none)
}

// Gives the words that must be left out of these changes.
pub fn NearLinks.words_to_spare(self, page: Str, changes: [Change]) -> List<Span> {
  if @is_empty() { return [] }

  draft = Draft.new(page, changes)
  var causes = List<Span>(), targets = Targets {}, done = 0, last_link = 0
  for pair in @pairs {
    // A new link takes in the brackets of its label or its target, and keeps those around it from
    // making another.
    if pair.last < done or (not pair.is_image and pair.first < last_link) { continue }

    NewLink { cause, end } = @new_link(pair, draft, edit targets) else continue
    done = end
    if @would_undo_link(pair, page.bytes[..end]) {
      causes.push(cause)
    } else if not pair.is_image {
      last_link = pair.first
    }
  }

  causes.flat_map(cause => {
    edits.within(cause, changes).map(it => Span { start: it.at.start, end: it.at.end })
  })
}

// The part of a link that respelling makes valid, and the link's end, at the original's offsets.
data NewLink { cause: Span, end: Size }

fn NearLinks.new_link(self, pair: Pair, draft: Draft, edit targets: Targets) -> NewLink? {
  bytes = draft.text.bytes[..draft.offset(pair.limit)]
  (first, after) = (draft.offset(pair.first), draft.offset(pair.last + 1))

  // "[a](per cent)" has no target, but "[a](percent)" does.
  if targets.read_in_brackets(bytes, after) is some(pointer) {
    end = draft.original(pointer.end)
    return NewLink { cause: Span { start: pair.last + 1, end }, end }
  }

  Reference { label, end } = try links.reference(bytes, first, after)
  if not @labels.has(links.key(bytes, label.start, label.end)) { return none }
  NewLink {
    cause: Span { start: draft.original(label.start), end: draft.original(label.end) },
    end: draft.original(end),
  }
}
