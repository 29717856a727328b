// Reads a page again once it's been converted, to see that it still has its links.

import ../respell { Options }
import ../tests/helpers { convert_page, jumble }
import ./pages { Page }

const scraps: List<Text> = (
  "[,[,[,],],![,[color],[color],[grey],[Color],[b],[c],[],(y),(y),](y),(,),(per cent),(percent),"
    + "color, , ,`,',\\,<ab:c>,<a href=y>,</a>,\n,\n\n,# ,: per cent"
).split(',').map(scrap => "{scrap}")

fn moved(span: Span, changes: [Change]) -> Span {
  [start, end] = [span.start, span.end].map(at => {
    at + changes.filter(it => it.at.end <= at).sum(it => it.replacement.size - it.at.word.size)
  }) else panic("there are two")

  Span { start, end }
}

test "every link is still there, and no link in HTML has a new one inside it" (picks: List<u8>) {
  page = jumble(scraps, picks) + "\n\n[colour]: x\n[gray]: x\n[b]: x"
  conversion =
    convert_page(page, each("US", "GB"), Options { converts_title_case: each(false, true) })
  (before, after) = (Page.new(page).near_links, Page.new(conversion.text).near_links)

  working = before.working.map(link => moved(link, conversion.changes))
  for link in working { expect after.working.has(link) }
  for opener in before.openers { expect after.openers.has(moved(opener, conversion.changes)) }
  for link in after.working {
    expect working.has(link) or not link.overlaps_any(after.elements)
  }
}
