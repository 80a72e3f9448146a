// Settles the name and the gender of a bottle, a set or a piece, from its title and its marks.
import ./attributes { Title }
import ./fragrances
import ./terms { Term, genders_in, is_mark, with_marks_as_words }
import ./vocabulary { Dictionary }

// `plain` is the title without marks, and `terms` describe the bottle or the piece.
pub fn by_own_marks(dictionary: Dictionary, plain: Title, terms: [Term]) -> Title {
  genders = genders_in(terms)
  if genders.size <= 1 { return settle(dictionary, plain, genders.first()) }

  // Marks of two genders stay in the name, but don't replace one that comes from a house or a set.
  kept = if attributes.has_name_word(terms) or plain.name.is_empty() {
    attributes.title_of(dictionary, with_marks_as_words(terms), plain.house)
  } else {
    ending_with(plain, terms.filter(is_mark))
  }

  Title { ..kept, is_gender_unclear: true }
}

// Returns the title of the listed fragrance that this is, or else its own, with its gender.
pub fn settle(dictionary: Dictionary, plain: Title, mark: Text?) -> Title {
  // Whatever is listed, a marked line is never taken for a fragrance of another gender, or of none.
  claim mark is none or result.gender == mark

  matches = dictionary.listing.matches(plain.fragrance)
  if fragrances.choose(matches, plain.fragrance, mark) is some(entry) { return entry }

  unlisted = Title { ..plain, is_gender_unclear: not matches.is_empty() }
  gender = mark else return unlisted
  Title {
    ..unlisted,
    name: if plain.name.is_empty() { "" } else { "{plain.name} {gender}" },
    fragrance: dictionary.listing.with_gender(plain.fragrance, gender),
    gender,
  }
}

// The terms that may bear on a size. The number in a name that's listed, such as "Mukhallat 2000",
// is known not to, so that line gets the size that it would with any alias.
pub fn details(dictionary: Dictionary, plain: Title, terms: [Term]) -> List<Term> {
  is_known = not dictionary.listing.matches(plain.fragrance).is_empty()
  terms.filter(term => not (is_known and term.sense is :word))
}

fn ending_with(take title: Title, marks: [Term]) -> Title {
  for word in with_marks_as_words(marks) {
    if word.sense is :punctuation { continue }
    title.name += " {word.text}"
    title.fragrance.name += word.key
  }

  title
}
