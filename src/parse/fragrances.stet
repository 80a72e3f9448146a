// The fragrances that the vocabulary lists, and which of them a line is.
import /src/choices { Fragrance }
import ./attributes { Title, fragrance_called }
import ./terms { genders_in, scan, with_marks_as_words }
import ./vocabulary { BadPhrase, Dictionary, ListedFragrance, Vocabulary, key_of }

// An entry is kept as the title that its lines take. `entries` goes by its name, marks and all, and
// `by_plain_name` by its name and each alias, without marks. `endings` has what each gender adds
// to the key of a name that isn't listed.
pub type Listing {
  entries: Map<Fragrance, Title> = Map(),
  by_plain_name: Map<Fragrance, List<Title>> = Map(),
  endings: Map<Text, Text> = Map(),
}

pub fn Listing.empty() -> Listing { Listing {} }

pub fn Listing.new(dictionary: Dictionary, vocabulary: Vocabulary) -> Listing {
  var listing = Listing {}
  for gender in vocabulary.genders {
    listing.endings[gender.name] = as_written(dictionary, gender.name, none).name
  }

  for listed in vocabulary.fragrances {
    entry = entry_of(dictionary, listed)
    names = plain_names(dictionary, listed, entry)
    if listing.entries.put(entry.fragrance, entry) is not none {
      fail BadPhrase.two_meanings(listed.name)
    }

    for plain, phrase in names {
      edit matches = listing.by_plain_name.get_or_insert(plain, [])
      if matches.any(other => other.gender == entry.gender) { fail BadPhrase.two_meanings(phrase) }
      matches.push(entry)
    }
  }

  listing
}

// A name is compared, marks and all, as it was before there were genders, so it keeps its family.
fn as_written(dictionary: Dictionary, name: Str, house: Text?) -> Fragrance {
  fragrance_called(dictionary, with_marks_as_words(scan(dictionary, name)), house)
}

fn entry_of(dictionary: Dictionary, listed: ListedFragrance) -> Title {
  unknown = BadPhrase.bad_fragrance(listed.name)
  some(:house(house)) = dictionary.meaning_of(listed.house) else fail unknown
  if key_of(house) != key_of(listed.house) { fail unknown }
  entry = Title { house, name: listed.name, fragrance: as_written(dictionary, listed.name, house) }

  given = listed.gender else return entry
  some(:gender(gender)) = dictionary.meaning_of(given) else fail unknown
  if key_of(gender) != key_of(given) { fail unknown }
  Title { ..entry, gender }
}

// The entry's name and aliases without their marks, each with a phrase that it came from.
fn plain_names(
  dictionary: Dictionary,
  listed: ListedFragrance,
  entry: Title,
) -> Map<Fragrance, Text> {
  var names = Map<Fragrance, Text>()
  for phrase in listed.aliases + [listed.name] {
    words = scan(dictionary, phrase)
    if words.all(word => word.sense is :punctuation) { fail BadPhrase.blank(phrase) }
    if genders_in(words).any(gender => entry.gender != gender) {
      fail BadPhrase.bad_fragrance(listed.name)
    }

    names[fragrance_called(dictionary, words, entry.house)] = phrase
  }

  names
}

// The entries that a line matches, given its house and its name without marks.
pub fn Listing.matches(self, plain: Fragrance) -> [Title] { @by_plain_name.get(plain) else [] }

// Whether two names without marks are the same, or are both names or aliases of one entry.
pub fn Listing.are_one_name(self, a: Fragrance, b: Fragrance) -> Bool {
  a == b or @matches(a).any(entry => @matches(b).has(entry))
}

// Which of its matches a line is, if any.
pub fn choose(matches: [Title], plain: Fragrance, mark: Text?) -> Title? {
  spec fits = matches.filter(entry => {
    if mark is none { matches.size == 1 or entry.fragrance == plain } else { entry.gender == mark }
  })

  claim (result is none) == fits.is_empty()
  claim if result is some(entry) { fits.has(entry) }

  if mark is not none { return matches.first_where(entry => entry.gender == mark) }
  if matches.size == 1 { return matches[0] }
  matches.first_where(entry => entry.fragrance == plain)
}

// The fragrance of a marked line that isn't listed. Spacing doesn't count, so "Two Men" would be
// "T Women". A key is therefore kept for one gender, and any other gets a key that no name has.
pub fn Listing.with_gender(self, plain: Fragrance, gender: Str) -> Fragrance {
  named = Fragrance { ..plain, name: plain.name + @endings[gender] }
  if @owner_of(named) == gender {
    named
  } else {
    Fragrance { ..named, name: "{named.name}#{gender}" }
  }
}

// The gender of the entry with this key, or else the one with the longest name that ends it.
fn Listing.owner_of(self, fragrance: Fragrance) -> Text? {
  if @entries.get(fragrance) is some(entry) { return entry.gender }
  fitting = @endings.filter_map((gender, ending) => {
    if fragrance.name.ends_with(ending) { some((copy gender, ending.size)) } else { none }
  })

  fitting.max_by(((_, size)) => size)?.0
}
