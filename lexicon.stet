// The word families that the caller supplies, checked and indexed by spelling.

import unicode
import ./phrases { Phrases }
import ./words

// One word in one meaning, as each variety spells it. A spelling with two meanings, such as
// "check", belongs to two families.
pub data Family {
  // One stem for each variety, in the lexicon's order. It may have hyphens or spaces, as in
  // "co-operat" and "per cent".
  stems: List<Text>,
  // The endings that every variety shares. The bare stem is listed only if "" is among them.
  endings: List<Text> = [""],
  // Endings that differ, each with one spelling for each variety, such as ["s", "es"].
  regional_endings: List<List<Text>> = [],
  // Single words that point to this meaning, where another family shares a spelling with this one.
  clues: List<Text> = [],
}

// A family is named by its position in the list, counted from 0.
pub type LexiconError =
  | no_varieties
  | repeated_variety(Text)
  | wrong_stem_count(family: Int)
  | wrong_ending_count(family: Int)
  | no_endings(family: Int)
  | not_a_word(family: Int, text: Text)
  | no_other_meaning(family: Int, word: Text)
  | different_possessives(family: Int, spelling: Text)

LexiconError is Shown {
  fn text(self) -> Text {
    match self {
      :no_varieties => "a lexicon needs at least one variety"
      :repeated_variety(name) => "the variety \"{name}\" is listed twice"
      :wrong_stem_count(family) => "family {family} needs one stem for each variety"
      :wrong_ending_count(family) =>
        "each regional ending of family {family} needs one spelling for each variety"
      :no_endings(family) => "family {family} has no endings (\"\" stands for the bare stem)"
      :not_a_word(family, text) =>
        "\"{text}\" in family {family} isn't a word that a text could match"
      :no_other_meaning(family, word) =>
        "family {family} has clues, but no other family gives \"{word}\" a second meaning"
      :different_possessives(family, spelling) =>
        "the spellings of family {family} differ in their possessive or final apostrophe: "
          + "\"{spelling}\" has one that another lacks"
    }
  }
}

// A family with one of its endings. Both lists have an item for each variety.
internal data Form { family: Int, spellings: List<Text>, keys: List<Text>, clues: Set<Text> }

pub type Lexicon {
  pub readonly varieties: List<Text>,
  internal readonly forms: List<Form>,
  internal readonly phrases: Phrases,
  // For each key, the positions of the forms that have it in any variety.
  index: Map<Text, List<Size>>,
}
  claim not @varieties.is_empty()
  claim every i in 0..@varieties.size { not @varieties[..i].has(@varieties[i]) }
  claim every form in @forms { form.is_complete(@varieties.size) }
  claim is_index_of(@index, @forms)
  claim @phrases.kind is :spellings
  claim every key: Text {
    @phrases.keys.has(key) == @forms.any(form => form.keys.has(key))
  }

pub fn Lexicon.new(take varieties: List<Text>, families: [Family]) -> Lexicon fails LexiconError {
  // The lexicon has each stem with each of its endings, and nothing else.
  claim if succeeds {
    result.varieties == old varieties and are_forms_of(result.forms, families)
  }

  // The harm to avoid is taking clues for a word that has no other spellings to choose from.
  claim if succeeds {
    every form in result.forms {
      form.clues.is_empty()
        or (every key in form.keys { key == form.keys[0] })
        or any other in result.forms {
          other.keys != form.keys and any key in form.keys { other.keys.has(key) }
        }
    }
  }

  if varieties.is_empty() { fail :no_varieties }
  for at, name in varieties {
    if varieties[..at].has(name) { fail :repeated_variety(name) }
  }

  forms = all_forms(families, varieties.size)
  index = index_of(forms)
  lexicon = Lexicon { varieties, forms, phrases: phrases_of(index.keys()), index }
  if lexicon.forms.first_where(form => lexicon.would_ignore_clues(form)) is some(form) {
    fail :no_other_meaning(form.family, form.spellings[0])
  }

  lexicon
}

fn index_of(forms: [Form]) -> Map<Text, List<Size>> {
  claim is_index_of(result, forms)

  var index = Map<Text, List<Size>>()
  for at, form in forms {
    invariant has_only_keys_of(index, forms)
    invariant every i in 0..at {
      every key in forms[i].keys { is_under(index, key, i) }
    }

    for done, key in form.keys {
      invariant has_only_keys_of(index, forms)
      invariant every i in 0..at {
        every other in forms[i].keys { is_under(index, other, i) }
      }

      invariant every i in 0..done { is_under(index, form.keys[i], at) }

      edit places = index.get_or_insert(key, [])
      if places.last() != at { places.push(at) }
    }
  }

  index
}

fn phrases_of(keys: [Text]) -> Phrases {
  claim result.kind is :spellings and every key: Text { result.keys.has(key) == keys.has(key) }

  var phrases = Phrases.new(:spellings)
  for key in keys { phrases.add_key(key) }

  phrases
}

// A word with one meaning always changes. So if only the bank's "checks" were listed, "she checks
// the oil" would become "she cheques the oil", though its clues show that the caller knew better.
fn Lexicon.would_ignore_clues(self, form: Form) -> Bool {
  not form.clues.is_empty()
    and form.keys.any(key => key != form.keys[0])
    and form.keys.all(key => @find(key).all(other => @is_same_meaning(form, @forms[other])))
}

// The forms are of one family, or of two that both list both of them.
fn Lexicon.is_same_meaning(self, a: Form, b: Form) -> Bool {
  a.family == b.family or a.keys == b.keys or (@lists(a.family, b) and @lists(b.family, a))
}

fn Lexicon.lists(self, family: Int, form: Form) -> Bool {
  @find(form.keys[0]).any(at => @forms[at].family == family and @forms[at].keys == form.keys)
}

fn all_forms(families: [Family], variety_count: Size) -> List<Form> fails LexiconError {
  claim if succeeds { are_forms_of(result, families) }
  claim if succeeds {
    every form in result { form.is_complete(variety_count) }
  }

  var forms = List<Form>()
  for number, family in families { forms.append(forms_of(family, number, variety_count)) }

  forms
}

fn forms_of(family: Family, number: Int, variety_count: Size) -> List<Form> fails LexiconError {
  claim if succeeds {
    result.size == family.ending_count()
      and every at, form in result { form.is_complete(variety_count) and form.is_of(family, at) }
  }

  if family.stems.size != variety_count { fail :wrong_stem_count(number) }
  if family.regional_endings.any(ending => ending.size != variety_count) {
    fail :wrong_ending_count(number)
  }

  endings = family.endings.map(it => List.filled(variety_count, it)) + family.regional_endings
  if endings.is_empty() { fail :no_endings(number) }

  clues = keys_of_clues(family, number)
  var forms = List<Form>()
  for done, ending in endings {
    invariant forms.size == done

    // Each form so far is the family's, for the ending in its position.
    invariant every at, form in forms { form.is_complete(variety_count) and form.is_of(family, at) }

    var spellings = List<Text>()
    for variety, stem in family.stems {
      invariant spellings.size == variety
      invariant every i in 0..variety { joined(family.stems[i], ending[i]) == spellings[i] }

      spelling = joined(stem, ending[variety]) else fail :not_a_word(number, stem + ending[variety])
      spellings.push(spelling)
    }

    if odd_possessive(family.stems, ending) is some(written) {
      fail :different_possessives(number, written)
    }

    keys = spellings.map(spelling => words.key(spelling))
    forms.push(Form { family: number, spellings, keys, clues })
  }

  forms
}

fn keys_of_clues(family: Family, number: Int) -> Set<Text> fails LexiconError {
  claim if succeeds { are_clues_of(result, family) }

  var keys = Set<Text>()
  for clue in family.clues { keys.add(clue_key(clue) else fail :not_a_word(number, clue)) }
  keys
}

fn clue_key(clue: Str) -> Text? {
  word = try spelling_of(clue)
  if words.split(word).size > 1 { none } else { words.key(word) }
}

fn joined(stem: Str, ending: Str) -> Text? { spelling_of(stem + ending) }

// A text keeps its own possessives, so one can't be added or taken away. With "drugstore" and
// "chemist's" listed, every chemist would become a drugstore.
fn odd_possessive(stems: [Text], ending: [Text]) -> Text? {
  written = List.filled_by(stems.size, variety => stems[variety] + ending[variety])
  written.first_where(it => {
    possessive_of(it) != "" and written.any(other => possessive_of(other) != possessive_of(it))
  })
}

fn possessive_of(written: Str) -> Text {
  last = words.split(written).last() else panic("it was accepted as a spelling")
  words.key(written[last.end..])
}

// Returns none for what could never be found in a text. A possessive needn't be listed, but may be.
fn spelling_of(written: Str) -> Text? {
  lower = unicode.nfc(unicode.lower(written))
  found = words.split(lower)
  end = (try found.last()).end
  if found[0].start > 0 or lower[end..] is not "" | "'" | "’" | "'s" | "’s" { return none }
  for at in 1..found.size {
    if lower[found[at - 1].end..found[at].start] is not " " | "-" { return none }
  }

  lower[..end]
}

// Returns the positions in `forms` of all that the word could be, which is none if it isn't listed.
internal fn Lexicon.find(self, key: Str) -> [Size] {
  from self
  claim every at in result { at < @forms.size and @forms[at].keys.has(key) }
  claim every at, form in @forms {
    if form.keys.has(key) { result.has(at) }
  }

  @index.get(key) else []
}

spec fn are_forms_of(forms: [Form], families: [Family]) -> Bool {
  (every form in forms {
    any family in families {
      any ending in 0..family.ending_count() { form.is_of(family, ending) }
    }
  })
    and every family in families {
      every ending in 0..family.ending_count() {
        any form in forms { form.is_of(family, ending) }
      }
    }
}

// The shared endings are counted first, and then the regional ones.
spec fn Family.ending_count(self) -> Int { @endings.size + @regional_endings.size }

spec fn Family.ending(self, ending: Int, variety: Int) -> Text? {
  @endings.get(ending) else @regional_endings.get(ending - @endings.size)?.get(variety)
}

spec fn Form.is_of(self, family: Family, ending: Int) -> Bool {
  @spellings.size == family.stems.size
    and are_clues_of(@clues, family)
    and every variety, stem in family.stems {
      family.ending(ending, variety) is some(it) and joined(stem, it) == @spellings[variety]
    }
}

spec fn are_clues_of(keys: Set<Text>, family: Family) -> Bool {
  (every clue in family.clues { clue_key(clue) is some(key) and keys.has(key) })
    and every key in keys {
      any clue in family.clues { clue_key(clue) == key }
    }
}

spec fn Form.is_complete(self, variety_count: Int) -> Bool {
  @spellings.size == variety_count
    and @keys.size == variety_count
    and every variety, spelling in @spellings { @keys[variety] == words.key(spelling) }
}

spec fn is_index_of(index: Map<Text, List<Size>>, forms: [Form]) -> Bool {
  has_only_keys_of(index, forms) and every at, form in forms {
    every key in form.keys { is_under(index, key, at) }
  }
}

spec fn has_only_keys_of(index: Map<Text, List<Size>>, forms: [Form]) -> Bool {
  every key, places in index {
    not places.is_empty() and every at in places { at < forms.size and forms[at].keys.has(key) }
  }
}

spec fn is_under(index: Map<Text, List<Size>>, key: Text, at: Int) -> Bool {
  index.get(key) is some(places) and any place in places { place == at }
}
