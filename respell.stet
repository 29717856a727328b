// Converts prose between regional spellings, from word families that the caller supplies.

pub module

import ./changes
import ./documents { Document }
import ./lexicon as lexicons
import ./markdown/pages { Page }
import ./mentions { Mention, Request, Search }
import ./protection { Passage }
import ./varieties
import ./words

pub type Family = lexicons.Family
pub type Lexicon = lexicons.Lexicon
pub type LexiconError = lexicons.LexiconError
pub type Occurrence = changes.Occurrence
pub type Change = changes.Change
pub type Doubt = mentions.Doubt
pub type DoubtReason = mentions.DoubtReason
pub type Spared = mentions.Spared
pub type SpareReason = protection.SpareReason
pub type Span = protection.Span
pub type Variety = varieties.Variety
pub type Usage = varieties.Usage

pub type Format = plain | markdown

pub data Options {
  // Names to protect, wherever they appear as listed or in all capitals.
  names: List<Text> = [],
  // Whether capitals may show that a word is a name. Turn it off for German, or for plain text
  // in Title Case.
  guesses_names: Bool = true,
  // The variety that the text is written in, if you know it. That rules out meanings: a British
  // "check" is never a cheque, so it needs no clue. It has no effect on the variety or the
  // inconsistencies that are reported, unless it decides whether a word is spared for a link.
  source: Text? = none,
  // How many words away a clue may be, on either side. It must also be in the same sentence.
  clue_distance: Size = 5,
  // More passages to protect, such as markup or a quotation that's only marked by its indent.
  protected: List<Span> = [],
  // Markdown has its markup protected, and the rest is read as its reader sees it.
  format: Format = :plain,
  // Whether Markdown's headings and header cells that are in Title Case are converted like prose.
  // Otherwise their capitals are taken to show names.
  converts_title_case: Bool = false,
}

// Each list is in the order of the original text, and its offsets refer to that text.
pub data Conversion {
  text: Text,
  changes: List<Change>,
  doubts: List<Doubt>,
  spared: List<Spared>,
  // The original's variety, and the words in it that belong to another.
  variety: Variety,
  inconsistencies: List<Usage>,
}

pub type ConvertError = unknown_variety(Text) | bad_span(Span)

ConvertError is Shown {
  fn text(self) -> Text {
    match self {
      :unknown_variety(name) => "the lexicon has no variety named \"{name}\""
      :bad_span(span) => "bytes {span.start} to {span.end} aren't a range of the text"
    }
  }
}

// Converts a text to the variety named `target`.
pub fn convert(
  text: Str,
  lexicon: Lexicon,
  target: Str,
  options: Options = Options {},
) -> Conversion fails ConvertError {
  spec its_page = page_of(text, options.format)
  spec its_document = Document.new(text, its_page)
  spec its_request = Request {
    target: lexicon.varieties.find(target) else 0,
    source: if options.source is some(name) { lexicon.varieties.find(name) } else { none },
    clue_distance: options.clue_distance,
  }

  claim succeeds
    == (lexicon.varieties.has(target)
      and (if options.source is some(name) { lexicon.varieties.has(name) })
      and every span in options.protected { text.slice(span.start, span.end) is not none })

  claim if succeeds {
    result.text.bytes == changes.changed(text.bytes, result.changes)
  }

  claim if succeeds {
    every passage in findings_in(its_document, lexicon, its_request, options).passages {
      is_intact(passage.span, text, result)
    }
  }

  // Each list has just what the rules call for, given the text's words and those passages.
  claim if succeeds {
    is_outcome_of(result, Search {
      document: its_document,
      passages: findings_in(its_document, lexicon, its_request, options).passages,
      lexicon,
      request: its_request,
    })
  }

  // The harm to avoid is a change to part of a word, to a word or a spelling that wasn't listed, to
  // a word's capitals, or to what the caller marked.
  claim if succeeds and lexicon.varieties.find(target) is some(variety) {
    every change in result.changes {
      words.stands_alone(text, change.at.start, change.at.end)
        and mentions.is_respelling(change, its_document.written, lexicon, variety)
    }
  }

  claim if succeeds {
    every span in options.protected { is_intact(span, text, result) }
  }

  for span in options.protected {
    if text.slice(span.start, span.end) is none { fail :bad_span(span) }
  }

  request = Request {
    target: position_of(target, lexicon),
    source: if options.source is some(name) { position_of(name, lexicon) } else { none },
    clue_distance: options.clue_distance,
  }

  page = page_of(text, options.format)
  document = Document.new(text, page)
  findings = findings_in(document, lexicon, request, options)
  search = Search { document, passages: findings.passages, lexicon, request }
  prove identical(document, its_document) and request == its_request
  conversion = convert_around(search, findings.mentions)
  prove every change in conversion.changes {
    mentions.is_respelling(change, document.written, lexicon, request.target)
  }

  prove every span in options.protected { is_intact(span, text, conversion) }
  conversion
}

fn page_of(text: Str, format: Format) -> Page? {
  match format {
    :plain => none
    :markdown => Page.new(text)
  }
}

fn position_of(variety: Str, lexicon: Lexicon) -> Size fails ConvertError {
  lexicon.varieties.find(variety) else fail :unknown_variety(variety)
}

fn convert_around(search: Search, found: [Mention]) -> Conversion {
  proved require search.has_known_varieties(), search.has_passages_in_text(), search.has_just(found)
  claim result.text.bytes == changes.changed(search.document.written.text.bytes, result.changes)
  claim every passage in search.passages {
    is_intact(passage.span, search.document.written.text, result)
  }

  claim is_outcome_of(result, search)
  claim every change in result.changes { mentions.is_harmless(change, search) }

  (prose, passages, lexicon) = (search.document.written, search.passages, search.lexicon)
  made = mentions.changes_in(found)
  prove every passage in passages {
    every change in made { changes.misses(change, passage.span.start, passage.span.end) }
  }

  prove every change in made { mentions.is_harmless(change, search) } by {
    mentions.change_is_harmless(change, made, found, search)
  }

  converted = changes.apply(prose.text, made)
  prove every passage in passages {
    if passage.span.start < passage.span.end {
      changes.survives(
        prose.text.bytes, converted.bytes, made, passage.span.start, passage.span.end,
      )
    }
  } by {
    if passage.span.start < passage.span.end {
      changes.passage_survives(prose.text.bytes, made, passage.span.start, passage.span.end)
    }
  }

  usages = mentions.usages_in(found)
  Conversion {
    text: converted,
    changes: made,
    doubts: mentions.doubts_in(found),
    spared: mentions.spared_in(found),
    variety: varieties.identify(usages, lexicon.varieties),
    inconsistencies: varieties.inconsistencies(usages, lexicon.varieties),
  }
}

// All that's protected in a text, and the listed words that are found with that protection.
data Findings { passages: List<Passage>, mentions: List<Mention> }

fn findings_in(
  document: Document,
  lexicon: Lexicon,
  request: Request,
  options: Options,
) -> Findings {
  proved require Search { document, passages: [], lexicon, request }.has_known_varieties()
  claim Search { document, passages: result.passages, lexicon, request }.has_just(result.mentions)
  claim Search { document, passages: result.passages, lexicon, request }.has_passages_in_text()
  claim every passage in protected_passages(document, options) { result.passages.has(passage) }
  claim every span in options.protected {
    any passage in result.passages { passage.span == span }
  }

  // Only a Markdown page has any others, and its links depend on those.
  claim every passage in result.passages {
    protected_passages(document, options).has(passage)
      or (document.page() is not none and passage.reason is :markup | :linked_heading)
  }

  // Whether a link would break depends on what the words would become. A word that's spared stops
  // being a clue, which may change that for others, so they're all found again.
  var passages = protected_passages(document, options)
  loop {
    found = mentions.find(Search { document, passages, lexicon, request })
    breakers = link_breakers(document, found)
    if breakers.is_empty() { return Findings { passages, mentions: found } }
    passages = breakers + passages
  }
}

fn link_breakers(document: Document, found: [Mention]) -> List<Passage> {
  page = document.page() else return []
  if not page.may_lose_links() { return [] }
  page.link_breakers(document.written.text, mentions.changes_in(found))
}

// The surest kinds come last, so that theirs is the reason that's reported.
fn protected_passages(document: Document, options: Options) -> List<Passage> {
  claim every span in options.protected {
    any passage in result { passage.span == span }
  }

  claim every passage in document.addresses() { result.has(passage) }
  claim every passage in document.quotations() { result.has(passage) }
  claim every passage in document.listed_names(options.names) { result.has(passage) }
  claim every passage in document.structure() { result.has(passage) }
  claim if options.guesses_names {
    every passage in document.likely_names(options.converts_title_case) { result.has(passage) }
  }

  // Nothing else is protected.
  claim every passage in result {
    (passage.reason is :marked and options.protected.has(passage.span))
      or document.addresses().has(passage)
      or document.quotations().has(passage)
      or document.listed_names(options.names).has(passage)
      or document.structure().has(passage)
      or (options.guesses_names and document.likely_names(options.converts_title_case).has(passage))
  }

  var passages = if options.guesses_names {
    document.likely_names(options.converts_title_case)
  } else {
    List<Passage>()
  }

  passages.append(document.addresses())
  passages.append(document.quotations())
  passages.append(document.listed_names(options.names))
  passages.append(document.structure())
  passages.append(options.protected.map(span => Passage { span, reason: :marked }))
  passages
}

// No change touches the passage, and the new text has it byte for byte, at the matching place.
spec fn is_intact(span: Span, original: Str, conversion: Conversion) -> Bool {
  (every change in conversion.changes { changes.misses(change, span.start, span.end) })
    and if span.start < span.end {
      changes.survives(
        original.bytes, conversion.text.bytes, conversion.changes, span.start, span.end,
      )
    }
}

spec fn is_outcome_of(conversion: Conversion, search: Search) -> Bool {
  any found: List<Mention> {
    search.has_just(found) and reports_on(conversion, found, search.lexicon.varieties)
  }
}

spec fn reports_on(conversion: Conversion, found: [Mention], names: [Text]) -> Bool {
  evidence = mentions.evidence_in(found)
  mentions.are_changes_in(conversion.changes, found)
    and mentions.are_doubts_in(conversion.doubts, found)
    and mentions.are_spared_in(conversion.spared, found)
    and varieties.is_variety_of(conversion.variety, evidence, names)
    and conversion.inconsistencies == varieties.strays(evidence, names)
    and conversion.inconsistencies.is_empty() == varieties.is_unmixed(evidence, names)
}
