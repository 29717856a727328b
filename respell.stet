// Converts prose between regional spellings, from word families that the caller supplies.

pub module

import ./capitals
import ./changes
import ./lexicon as lexicons
import ./words

pub type Family = lexicons.Family
pub type Lexicon = lexicons.Lexicon
pub type LexiconError = lexicons.LexiconError
pub type Occurrence = changes.Occurrence
pub type Change = changes.Change

// Each list is in the order of the original text, and its offsets refer to that text.
pub data Conversion { text: Text, changes: List<Change> }

pub type ConvertError = unknown_variety(Text)

ConvertError is Shown {
  fn text(self) -> Text {
    match self {
      :unknown_variety(name) => "the lexicon has no variety named \"{name}\""
    }
  }
}

// Converts a text to the variety named `target`.
pub fn convert(text: Str, lexicon: Lexicon, target: Str) -> Conversion fails ConvertError {
  variety = lexicon.varieties.find(target) else fail :unknown_variety(target)

  var made = List<Change>()
  for word in words.split(text) {
    written = word.text(text)
    key = words.key(written)
    [only] = lexicon.find(key) else continue
    form = lexicon.forms[only]
    if form.keys[variety] == key { continue }

    at = Occurrence { word: written, start: word.start, end: word.end, line: word.line }
    made.push(Change { at, replacement: capitals.recase(form.spellings[variety], written) })
  }

  Conversion { text: changes.apply(text, made), changes: made }
}
