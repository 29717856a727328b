// Splits the rows of GitHub's tables into cells.

import ../protection { Span }
import ./lines

// Any bar without a backslash before it ends a cell, even between backticks.
internal fn cells(page: [u8], row: Span) -> List<Span> {
  Span { start: first, end } = lines.trimmed(page, row.start, row.end)
  var found = List<Span>(), start = first
  for at in first..end {
    if page[at] != '|' or (at > first and page[at - 1] == '\\') { continue }
    if at > first { found.push(lines.trimmed(page, start, at)) }
    start = at + 1
  }

  if start < end { found.push(lines.trimmed(page, start, end)) }
  found
}

// Counts the columns, if this is the row of dashes that goes under a table's header.
internal fn count_columns(row: [u8]) -> Size? {
  if row.skip(0, ascii_set("|-: \t")) < row.size { return none }

  found = cells(row, Span { start: 0, end: row.size })
  are_dashes = found.all(cell => is_dashes(row[cell.start..cell.end]))
  if are_dashes and not found.is_empty() { found.size } else { none }
}

fn is_dashes(cell: [u8]) -> Bool {
  rest = cell.strip_prefix(":") else cell
  size = lines.run_size(rest, '-')
  size > 0 and rest[size..] is [] | [':']
}
