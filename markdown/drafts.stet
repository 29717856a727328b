// Holds a page as some changes would leave it, and moves offsets between the two.

import ../changes as edits { Change }

// `ends` has the offset in the new text where each replacement ends.
internal type Draft { internal readonly text: Text, changes: [Change], ends: List<Size> }

internal fn Draft.new(page: Str, changes: [Change]) -> Draft {
  var ends = List<Size>(), growth = 0
  for change in changes {
    growth += change.replacement.size - change.at.word.size
    ends.push(change.at.end + growth)
  }

  Draft { text: edits.apply(page, changes), changes, ends }
}

// Each of these two takes an offset that isn't inside a changed word.
internal fn Draft.offset(self, original: Size) -> Size {
  original + @growth(@changes.partition_point(change => change.at.end <= original))
}

internal fn Draft.original(self, offset: Size) -> Size {
  offset - @growth(@ends.partition_point(end => end <= offset))
}

// How many bytes the first `count` changes add.
fn Draft.growth(self, count: Size) -> Int {
  if count == 0 { 0 } else { @ends[count - 1] - @changes[count - 1].at.end }
}
