// Reads a Markdown page, as CommonMark has it, with GitHub's tables.

import ../protection { Passage }
import ./blocks
import ./headings { Headings }
import ./inlines
import ./views { View }

pub data Page {
  view: View,
  headings: Headings,
  block_edges: List<Size>,
  markup: List<Passage>,
  quotations: List<Passage>,
}

pub fn Page.new(text: Str) -> Page {
  outline = blocks.outline(text.bytes)
  (roles, sightings) = inlines.scan(outline)
  Page {
    view: View.new(roles, outline.blocks),
    headings: Headings.new(sightings, roles),
    block_edges: outline.blocks.flat_map(block => [block.span.start, block.span.end]),
    markup: roles.markup().map(span => Passage { span, reason: :markup }),
    quotations: outline.blocks
      .filter(block => block.is_quoted)
      .map(block => Passage { span: block.span, reason: :quotation }),
  }
}
