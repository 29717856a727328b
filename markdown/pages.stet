// Reads a Markdown page, as CommonMark has it, with GitHub's tables.

import ../changes { Change }
import ../protection { Passage }
import ./blocks
import ./headings { Headings }
import ./inlines
import ./near_links { NearLinks }
import ./views { View }

pub data Page {
  view: View,
  headings: Headings,
  near_links: NearLinks,
  block_edges: List<Size>,
  markup: List<Passage>,
  quotations: List<Passage>,
}

pub fn Page.new(text: Str) -> Page {
  outline = blocks.outline(text.bytes)
  var (roles, sightings, near_links, quote_elements) = inlines.scan(outline)
  headings = Headings.new(sightings, roles)
  near_links.finish(outline.bytes, headings.possible_rivals())
  view = View.new(roles, outline.blocks)
  quoted = outline.blocks.filter(block => block.is_quoted).map(block => block.span)
    + quote_elements.spans(view, text.size)
  Page {
    view,
    headings,
    near_links,
    block_edges: outline.blocks.flat_map(block => [block.span.start, block.span.end]),
    markup: roles.markup().map(span => Passage { span, reason: :markup }),
    quotations: quoted.map(span => Passage { span, reason: :quotation }),
  }
}

pub fn Page.may_lose_links(self) -> Bool {
  @headings.may_have_rivals() or not @near_links.is_empty()
}

// Gives passages that these changes would break a link in. Each has at least one of the changes.
pub fn Page.link_breakers(self, text: Str, changes: [Change]) -> List<Passage> {
  claim every passage in result { passage.reason is :markup | :linked_heading }

  // Sparing a word may change what its heading would become, so words come first.
  words = @near_links.words_to_spare(text, changes)
  if not words.is_empty() { return words.map(span => Passage { span, reason: :markup }) }
  @headings.rivals(changes).map(span => Passage { span, reason: :linked_heading })
}
