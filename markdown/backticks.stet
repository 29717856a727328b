// Pairs the runs of backticks around code.

import ./lines

// Once a search of a block has failed, this has the start of its last run of each size, so that no
// other search has to fail.
internal data Backticks { last_runs: Map<Size, Size>? = none }

// Finds the next run of just this many backticks.
internal fn Backticks.find(edit self, bytes: [u8], from: Size, size: Size) -> Size? {
  if @last_runs is some(known) and (try known.get(size)) < from { return none }

  var passed = Map<Size, Size>(), at = from
  while bytes[at..].find('`') is some(offset) {
    start = at + offset
    found = lines.run_size(bytes[start..], '`')
    if found == size { return start }
    passed[found] = start
    at = start + found
  }

  @last_runs = passed
  none
}
