// Finds the names in prose.

import unicode
import ./phrases { Phrases }
import ./protection { Passage, Span }
import ./sentences { Prose }

// A name is found as it's listed, or in all capitals. So "Gray" doesn't protect the color gray.
internal fn listed(prose: Prose, names: [Text]) -> List<Passage> {
  var known = Phrases.new(ignores_case: false), passages = List<Passage>()
  for name in names {
    known.add(name)
    known.add(unicode.upper(name))
  }

  for first, word in prose.words {
    found = known.longest(prose, first) else continue
    span = Span { start: word.start, end: prose.words[found.last].end }
    passages.push(Passage { span, reason: :listed_name })
  }

  passages
}
