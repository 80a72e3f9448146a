// Settles the name and the gender of a bottle, a set or a piece, from its title and its marks.
import ./attributes { Title }
import ./terms { Term, genders_in, is_mark, scan, with_marks_as_words }
import ./vocabulary { Dictionary }

// `plain` is the title without marks, and `terms` describe the bottle or the piece.
pub fn by_own_marks(dictionary: Dictionary, plain: Title, terms: [Term]) -> Title {
  genders = genders_in(terms)
  if genders.size <= 1 { return settle(dictionary, plain, genders.first()) }

  // Marks of two genders stay in the name, but don't replace one that comes from a house or a set.
  kept = if attributes.has_name_word(terms) or plain.name.is_empty() {
    attributes.title_of(dictionary, with_marks_as_words(terms), plain.house)
  } else {
    ending_with(plain, terms.filter(is_mark))
  }

  Title { ..kept, is_gender_unclear: true }
}

pub fn settle(dictionary: Dictionary, plain: Title, mark: Text?) -> Title {
  gender = mark else return plain
  ending = ending_with(plain, scan(dictionary, gender))
  Title { ..ending, name: if plain.name.is_empty() { "" } else { "{plain.name} {gender}" }, gender }
}

fn ending_with(take title: Title, marks: [Term]) -> Title {
  if title.name.is_empty() { return title }
  for word in with_marks_as_words(marks) {
    if word.sense is :punctuation { continue }
    title.name += " {word.text}"
    title.fragrance.name += word.key
  }

  title
}
