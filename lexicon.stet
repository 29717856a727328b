// The word families that the caller supplies, checked and indexed by spelling.

import unicode
import ./phrases { Phrases }
import ./words

// One word in one meaning, as each variety spells it. A spelling with two meanings, such as
// "check", belongs to two families.
pub data Family {
  // One stem for each variety, in the lexicon's order. It may have hyphens or spaces, as in
  // "co-operat" and "per cent".
  stems: List<Text>,
  // The endings that every variety shares. The bare stem is listed only if "" is among them.
  endings: List<Text> = [""],
  // Endings that differ, each with one spelling for each variety, such as ["s", "es"].
  regional_endings: List<List<Text>> = [],
  // Single words that point to this meaning, where another family shares a spelling with this one.
  clues: List<Text> = [],
}

// A family is named by its position in the list, counted from 0.
pub type LexiconError =
  | no_varieties
  | repeated_variety(Text)
  | wrong_stem_count(family: Int)
  | wrong_ending_count(family: Int)
  | no_endings(family: Int)
  | not_a_word(family: Int, text: Text)
  | no_other_meaning(family: Int, word: Text)

LexiconError is Shown {
  fn text(self) -> Text {
    match self {
      :no_varieties => "a lexicon needs at least one variety"
      :repeated_variety(name) => "the variety \"{name}\" is listed twice"
      :wrong_stem_count(family) => "family {family} needs one stem for each variety"
      :wrong_ending_count(family) =>
        "each regional ending of family {family} needs one spelling for each variety"
      :no_endings(family) => "family {family} has no endings (\"\" stands for the bare stem)"
      :not_a_word(family, text) =>
        "\"{text}\" in family {family} isn't a word that a text could match"
      :no_other_meaning(family, word) =>
        "family {family} has clues, but no other family gives \"{word}\" a second meaning"
    }
  }
}

// A family with one of its endings. Both lists have an item for each variety.
internal data Form { family: Int, spellings: List<Text>, keys: List<Text>, clues: Set<Text> }

pub type Lexicon {
  pub readonly varieties: List<Text>,
  internal readonly forms: List<Form>,
  internal readonly phrases: Phrases,
  // For each key, the positions of the forms that have it in any variety.
  index: Map<Text, List<Size>>,
}

pub fn Lexicon.new(take varieties: List<Text>, families: [Family]) -> Lexicon fails LexiconError {
  if varieties.is_empty() { fail :no_varieties }
  for at, name in varieties {
    if varieties[..at].has(name) { fail :repeated_variety(name) }
  }

  var forms = List<Form>(), index = Map<Text, List<Size>>()
  for number, family in families { forms.append(forms_of(family, number, varieties.size)) }
  for at, form in forms {
    for key in Set.of(form.keys) { index.get_or_insert(key, []).push(at) }
  }

  var phrases = Phrases.new(ignores_case: true)
  for key, _ in index { phrases.add_key(key) }

  lexicon = Lexicon { varieties, forms, phrases, index }
  if lexicon.forms.first_where(form => lexicon.would_ignore_clues(form)) is some(form) {
    fail :no_other_meaning(form.family, form.spellings[0])
  }

  lexicon
}

// A word with one meaning always changes. So if only the bank's "checks" were listed, "she checks
// the oil" would become "she cheques the oil", though its clues show that the caller knew better.
fn Lexicon.would_ignore_clues(self, form: Form) -> Bool {
  not form.clues.is_empty()
    and form.keys.any(key => key != form.keys[0])
    and form.keys.all(key => @find(key).all(other => @forms[other].family == form.family))
}

fn forms_of(family: Family, number: Int, variety_count: Size) -> List<Form> fails LexiconError {
  if family.stems.size != variety_count { fail :wrong_stem_count(number) }
  if family.regional_endings.any(ending => ending.size != variety_count) {
    fail :wrong_ending_count(number)
  }

  endings = family.endings.map(it => List.filled(variety_count, it)) + family.regional_endings
  if endings.is_empty() { fail :no_endings(number) }

  var clues = Set<Text>()
  for clue in family.clues {
    word = spelling_of(clue) else fail :not_a_word(number, clue)
    if words.split(word).size > 1 { fail :not_a_word(number, clue) }
    clues.add(words.key(word))
  }

  var forms = List<Form>()
  for ending in endings {
    var spellings = List<Text>()
    for variety, stem in family.stems {
      written = stem + ending[variety]
      spellings.push(spelling_of(written) else fail :not_a_word(number, written))
    }

    keys = spellings.map(spelling => words.key(spelling))
    forms.push(Form { family: number, spellings, keys, clues })
  }

  forms
}

// Returns none for what could never be found in a text. A possessive needn't be listed, but may be.
fn spelling_of(written: Str) -> Text? {
  lower = unicode.nfc(unicode.lower(written))
  found = words.split(lower)
  end = (try found.last()).end
  if found[0].start > 0 or lower[end..] is not "" | "'" | "’" | "'s" | "’s" { return none }
  for at in 1..found.size {
    if lower[found[at - 1].end..found[at].start] is not " " | "-" { return none }
  }

  lower[..end]
}

// Returns the positions in `forms` of all that the word could be, which is none if it isn't listed.
internal fn Lexicon.find(self, key: Str) -> [Size] {
  from self

  @index.get(key) else []
}
