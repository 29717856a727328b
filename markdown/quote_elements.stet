// Finds the parts of a page that are in HTML's `blockquote` and `q` elements.

import ../protection { Span }
import ./tags { Tag }
import ./views { View }

internal data QuoteElements {
  closed: List<Span> = [],
  // Where each element that's still open starts.
  open_blockquotes: List<Size> = [],
  open_qs: List<Size> = [],
  p_tags: List<Tag> = [],
}

// Takes the page's tags in order, apart from those in code or a comment.
internal fn QuoteElements.add_tag(edit self, tag: Tag) {
  if tag.name == "p" and not @open_qs.is_empty() { @p_tags.push(tag) }
  if tag.name is not "blockquote" | "q" { return }

  edit open = if tag.name == "q" { @open_qs } else { @open_blockquotes }
  if not tag.is_closing {
    open.push(tag.start)
  } else if open.pop() is some(start) {
    @closed.push(Span { start, end: tag.end })
  }
}

// The spans are apart, so that a byte isn't protected again for each element that it's in.
internal fn QuoteElements.spans(self, view: View, page_size: Size) -> List<Span> {
  var spans = @closed
    + @open_blockquotes.map(start => Span { start, end: page_size })
    + @open_qs.map(start => Span { start, end: @paragraph_end(start, view) })
  spans.sort_by_int(span => span.start)

  var merged = List<Span>()
  for span in spans {
    if edit merged.last() is some(last) and span.start < last.end {
      last.end = max(last.end, span.end)
    } else {
      merged.push(span)
    }
  }

  merged
}

// A `p` element ends the paragraph only of a `q` that starts inside it.
fn QuoteElements.paragraph_end(self, start: Size, view: View) -> Size {
  end = view.paragraph_end(start)
  next = @p_tags.get(@p_tags.partition_point(tag => tag.start < start)) else return end
  if next.is_closing { min(next.start, end) } else { end }
}
