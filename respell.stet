// Converts prose between regional spellings, from word families that the caller supplies.

pub module

import ./changes
import ./lexicon as lexicons
import ./mentions
import ./sentences { Prose }

pub type Family = lexicons.Family
pub type Lexicon = lexicons.Lexicon
pub type LexiconError = lexicons.LexiconError
pub type Occurrence = changes.Occurrence
pub type Change = changes.Change
pub type Doubt = mentions.Doubt
pub type DoubtReason = mentions.DoubtReason

pub data Options {
  // How many words away a clue may be, on either side. It must also be in the same sentence.
  clue_distance: Size = 5,
}

// Each list is in the order of the original text, and its offsets refer to that text.
pub data Conversion { text: Text, changes: List<Change>, doubts: List<Doubt> }

pub type ConvertError = unknown_variety(Text)

ConvertError is Shown {
  fn text(self) -> Text {
    match self {
      :unknown_variety(name) => "the lexicon has no variety named \"{name}\""
    }
  }
}

// Converts a text to the variety named `target`.
pub fn convert(
  text: Str,
  lexicon: Lexicon,
  target: Str,
  options: Options = Options {},
) -> Conversion fails ConvertError {
  request = mentions.Request {
    target: lexicon.varieties.find(target) else fail :unknown_variety(target),
    clue_distance: options.clue_distance,
  }

  found = mentions.find(Prose.new(text), lexicon, request)
  made = found.filter_map(mention => mention.change())
  Conversion {
    text: changes.apply(text, made),
    changes: made,
    doubts: found.filter_map(mention => mention.doubt()),
  }
}
