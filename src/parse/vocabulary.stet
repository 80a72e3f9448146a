// The buyer's vocabulary, and a dictionary that finds its phrases in a description.
import json { Json }
import /src/choices { Form, Milliliters, Quantity }
import ./fragrances { Listing }
import ./tokens { Token }

pub type Phrase = Text where 1 <= it.size <= 100

pub data House { name: Phrase, aliases: List<Phrase> = [] }

// A gender's name or alias, in a line, is called a mark.
pub data Gender { name: Phrase, aliases: List<Phrase> = [] }

// `form` is left out for one that comes in both forms, as Parfum may.
pub data Concentration { name: Phrase, form: Form? = none, aliases: List<Phrase> = [] }

// The trade rounds some sizes, so that a bottle of 3.4 oz is the one of 100 ml.
pub data NominalSize { amount: Quantity, ml: Milliliters }
pub type NominalSizes = List<NominalSize> where it.size <= 100

// `form` is for a unit that measures only one form, as the tola measures oils.
pub data Unit {
  name: Phrase,
  ml: Milliliters,
  form: Form? = none,
  aliases: List<Phrase> = [],
  nominal: NominalSizes = [],
}

// `house` and `gender` each give the name of one in the vocabulary.
pub data ListedFragrance {
  house: Text,
  name: Phrase,
  aliases: List<Phrase> = [],
  gender: Text? = none,
}

pub data Vocabulary {
  houses: List<House>,
  concentrations: List<Concentration>,
  units: List<Unit>,
  genders: List<Gender> = [],
  fragrances: List<ListedFragrance> = [],
  tester_words: List<Phrase> = ["tester", "testeur", "tstr", "tst", "(T)", "تستر"],
  set_words: List<Phrase> = ["set", "gift set", "gift box", "coffret", "طقم"],
  oil_words: List<Phrase> = ["oil", "زيت"],
  spray_words: List<Phrase> = ["spray", "natural spray", "spr", "vapo", "vaporisateur", "بخاخ"],
  ignored_words: List<Phrase> = [],
}

pub Vocabulary is Json

// What a phrase stands for. A unit is given by its place in the vocabulary.
pub type Meaning =
  | house(Text)
  | concentration(name: Text, form: Form?)
  | unit(Size)
  | gender(Text)
  | form(Form)
  | tester
  | gift_set
  | ignored

pub type BadPhrase = blank(Text) | two_meanings(Text) | bad_fragrance(Text)

// `keys` is sorted, so that a search can stop once no phrase starts with what it has read.
pub type Dictionary {
  meanings: Map<Text, Meaning>,
  keys: List<Text>,
  pub readonly units: List<Unit>,
  pub readonly listing: Listing = Listing.empty(),
}

pub fn Dictionary.new(vocabulary: Vocabulary) -> Dictionary {
  var meanings = Map<Text, Meaning>()
  for house in vocabulary.houses {
    define(edit meanings, house.aliases + [house.name], :house(house.name))
  }

  for Concentration { name, form, aliases } in vocabulary.concentrations {
    define(edit meanings, aliases + [name], :concentration(name, form))
  }

  for place, unit in vocabulary.units {
    define(edit meanings, unit.aliases + [unit.name], :unit(place))
  }

  for gender in vocabulary.genders {
    define(edit meanings, gender.aliases + [gender.name], :gender(gender.name))
  }

  define_words(edit meanings, vocabulary)

  // The other phrases have to be known first, to find the houses and marks in a fragrance's name.
  var dictionary = Dictionary { keys: meanings.keys().sorted(), meanings, units: vocabulary.units }
  dictionary.listing = Listing(dictionary, vocabulary)
  dictionary
}

// The word lists have defaults that the buyer may not know of, so they give way to a house, a
// concentration, a unit or a gender that's spelled the same, such as a concentration called "Oil".
fn define_words(edit meanings: Map<Text, Meaning>, vocabulary: Vocabulary) {
  var words = Map<Text, Meaning>()
  define(edit words, vocabulary.tester_words, :tester)
  define(edit words, vocabulary.set_words, :gift_set)
  define(edit words, vocabulary.oil_words, :form(:oil))
  define(edit words, vocabulary.spray_words, :form(:spray))
  define(edit words, vocabulary.ignored_words, :ignored)
  for key, meaning in words {
    if not meanings.has(key) { meanings[key] = meaning }
  }
}

pub fn key_of(phrase: Str) -> Text { tokens.key_of(tokens.split(phrase)) }

fn define(edit meanings: Map<Text, Meaning>, phrases: [Phrase], meaning: Meaning) {
  for phrase in phrases {
    key = key_of(phrase)
    if key.is_empty() { fail BadPhrase.blank(phrase) }
    if meanings.get_or_insert(key, meaning) != meaning { fail BadPhrase.two_meanings(phrase) }
  }
}

pub fn Dictionary.meaning_of(self, phrase: Str) -> Meaning? { @meanings.get(key_of(phrase)) }

// Returns the meaning of the longest phrase that `rest` starts with, and how many tokens it has.
pub fn Dictionary.longest_phrase(self, rest: [Token]) -> (Meaning, Size)? {
  var key = "", longest: (Meaning, Size)? = none
  for at, token in rest {
    key += token.key
    next = @keys.get(@keys.partition_point(known => known < key)) else break
    if not next.starts_with(key) { break }
    if @meanings.get(key) is some(meaning) { longest = (meaning, at + 1) }
  }

  longest
}
