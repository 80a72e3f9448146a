// Works out one bottle's house, name, form, concentration and size from the terms that describe it.
import /src/choices { Bottle, Form, Fragrance, Volume }
import ./numbers
import ./sizes { Measure }
import ./terms { Term, is_mark, is_plus, is_size, is_sum, scan }
import ./vocabulary { Dictionary, key_of }

// A fragrance as it's shown, and as it's compared.
pub data Title {
  house: Text?,
  name: Text,
  fragrance: Fragrance,
  gender: Text? = none,
  is_gender_unclear: Bool = false,
}

// The title as it's written, without its marks. `usual_house` applies if the terms name none.
pub fn title_of(dictionary: Dictionary, terms: [Term], usual_house: Text? = none) -> Title {
  concentration = concentration_of(terms)

  // A house comes before the name, or else after it, as in "Miss Dior by Dior".
  opening = terms.find_where(term => is_part_of_name(term, concentration))
  house_at = if opening is some(at) and terms[at].house() is not none {
    opening
  } else {
    terms.find_last_where(term => term.house() is not none)
  }

  house = if house_at is some(at) { terms[at].house() } else { usual_house }

  var words = List<Term>(), is_in_name = false, is_unbroken = true
  for at, term in terms {
    // A line can't tell "Miss Dior" from "Sauvage Dior", so both keep their house.
    continues_name = is_in_name and term.follows_word
    is_own_house = house_at == at or repeats_house(dictionary, words, term, house)
    credits_house = (is_own_house and not continues_name) or is_by_house(terms, at)
    is_in_name = not credits_house and is_part_of_name(term, concentration)
    if not is_in_name { continue }
    if not words.is_empty() and not continues_name { is_unbroken = false }
    words.push(term)
  }

  // "Oud Al (Haramain)" is shown as "Oud Al Haramain", so it has to be compared as that is.
  name = words.map(word => word.text).join(" ")
  if not is_unbroken and house is not none { words = scan(dictionary, name) }
  fragrance = fragrance_of(words, house)
  Title { house, name: if name.is_empty() { house else "" } else { name }, fragrance }
}

// How a name in the vocabulary is compared, without its marks. It gives no details of a bottle, so
// the Parfum of "Le Parfum" is one of its words.
pub fn fragrance_called(dictionary: Dictionary, name: [Term], house: Text?) -> Fragrance {
  var words = List<Text>()
  for at, term in name {
    if term.sense is :punctuation | :phrase(:gender(_) | :ignored) { continue }
    if not is_by_house(name, at) { words.push(term.text) }
  }

  fragrance_of(scan(dictionary, words.join(" ")), house)
}

// "Dior Miss Dior" and "Miss Dior" have to get the same key.
fn fragrance_of(words: [Term], house: Text?) -> Fragrance {
  var key = ""
  for word in words {
    if house is none or word.house() != house { key += word.key }
  }

  Fragrance { house: key_of(house else ""), name: key }
}

// Whether `term` gives the whole house again after a name, as that of "Oud Al (Haramain)" doesn't.
fn repeats_house(dictionary: Dictionary, name: [Term], term: Term, house: Text?) -> Bool {
  last = name.last() else return false
  house is not none
    and term.house() == house
    and scan(dictionary, "{last.text} {term.text}").size > 1
}

// A house by itself is a name, as in "Chloé EDP".
pub fn has_name(terms: [Term]) -> Bool {
  concentration = concentration_of(terms)
  terms.any(term => is_part_of_name(term, concentration))
}

// A house doesn't count, since it may only be credited, as in "100ml by Dior".
pub fn has_name_word(terms: [Term]) -> Bool {
  for at, term in terms {
    if term.sense is :word | :phrase(:unit(_)) and not is_by_house(terms, at) { return true }
  }

  false
}

// The house of terms that credit one and have no name, as "by Chloé EDP" and "5ml - Chloé" do.
pub fn credited_house(terms: [Term]) -> Text? {
  if has_name_word(terms) { return none }
  at = try terms.find_where(term => term.house() is not none)
  before = terms[..at]

  // A mark sets a house off whether or not it ends in a bracket.
  is_apart = not terms[at].follows_word or before.last_items(1).any(is_mark)
  is_set_off = is_apart and (before.any(is_size) or states_kind(before))
  if is_set_off or before.last()?.key == "by" { terms[at].house() } else { none }
}

fn is_by_house(terms: [Term], at: Size) -> Bool {
  terms[at].key == "by" and terms.get(at + 1)?.house() is not none
}

fn is_part_of_name(term: Term, concentration: Text?) -> Bool {
  match term.sense {
    :word | :phrase(:house(_) | :unit(_)) => true
    :phrase(:concentration(name, _)) => concentration != name
    :phrase(:gender(_) | :form(_) | :tester | :gift_set | :ignored) | :punctuation | :size(_) =>
      false
  }
}

// Of two concentrations the first is part of the name, as in "Libre Le Parfum EDP".
fn concentration_term(terms: [Term]) -> read Term? {
  terms.last_where(term => term.sense is :phrase(:concentration(_, _)))
}

pub fn concentration_of(terms: [Term]) -> Text? { concentration_term(terms)?.concentration() }

pub fn bottle_of(terms: [Term]) -> Bottle {
  Bottle {
    form: form_of(terms),
    concentration: concentration_of(terms),
    volume: if has_stray_amount(terms) or has_sum(terms) {
      none
    } else {
      volume_of(terms.filter_map(term => term.measure()))
    },
  }
}

// In "Musk 1/4 CPO tola", the tola has no amount of its own, but it may well not mean one.
fn has_stray_amount(terms: [Term]) -> Bool {
  terms.any(term => term.measure()?.has_amount == false)
    and terms.any(term => term.sense is :word and numbers.is_amount_word(term.key))
}

// A bottle has no plus after its first size, so only its last plus can have a size after it.
fn has_sum(terms: [Term]) -> Bool {
  terms.find_last_where(is_plus) is some(at) and is_sum(terms[..at], terms[at + 1..])
}

// A word such as "oil", or a unit such as the tola, overrules the concentration's usual form.
fn form_of(terms: [Term]) -> Form? {
  stated = terms.filter_map(stated_form)
  if stated.first() is some(form) {
    return if stated.all(other => other == form) { form } else { none }
  }

  if concentration_term(terms)?.sense is some(:phrase(:concentration(_, usual))) {
    usual
  } else {
    none
  }
}

pub fn states_kind(terms: [Term]) -> Bool {
  concentration_of(terms) is not none or states_form(terms)
}

pub fn states_form(terms: [Term]) -> Bool { terms.any(term => stated_form(term) is not none) }

fn stated_form(term: Term) -> Form? {
  if term.sense is :phrase(:form(form)) { form } else { term.measure()?.form }
}

// A size may be given twice, as in "100ml / 3.4oz". The unit that the vocabulary lists first wins.
fn volume_of(measures: [Measure]) -> Volume? {
  main = try measures.min_by(measure => measure.unit)
  if measures.all(other => restates(other, main)) { main.volume } else { none }
}

// Labels round, so a size in another unit may be a tenth off.
pub fn restates(other: Measure, main: Measure) -> Bool {
  (some(a), some(b)) = (other.volume, main.volume) else return false
  if other.unit == main.unit {
    a == b
  } else {
    a.count == b.count and (a.ml - b.ml).abs() * 10 <= b.ml
  }
}
