// Finds the headings whose capitals are a matter of style.

import unicode
import ../capitals
import ../protection { Span }
import ../sentences { Prose }
import ../words
import ./views { View }

const small_words: Set<Text> = Set.of([
  "a", "an", "and", "as", "at", "but", "by", "for", "from", "in", "into", "of", "on", "or", "the",
  "to", "with",
])

// Gives the view's headings and header cells that are in Title Case. `seen` is the view's text.
pub fn headings(view: View, seen: Prose) -> List<Span> {
  view.headings_by_cell.filter(heading => {
    first = seen.words.partition_point(word => word.start < heading.start)
    end = seen.words.partition_point(word => word.start < heading.end)
    every at in first..end { fits(view, seen, at) }
  })
}

fn fits(view: View, seen: Prose, at: Size) -> Bool {
  seen.word(at).chars.any(c => capitals.is_capital(c) or unicode.is_digit(c))
    or view.has_code(seen.span(at))
    or words.is_hyphen(words.last_char(seen.gap_before(at)))
    or small_words.has(words.key(seen.word(at)))
}
