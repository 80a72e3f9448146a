// Groups a description's tokens into terms, and says what each one is.
import ./sizes { Measure }
import ./tokens { Token }
import ./vocabulary { Dictionary, Meaning }

pub type Sense = word | punctuation | phrase(Meaning) | size(Measure)

// `text`, `key` and `follows_word` are as in a token.
pub data Term { sense: Sense, text: Text, key: Text, follows_word: Bool }

pub fn scan(dictionary: Dictionary, description: Str) -> List<Term> {
  line = tokens.split(description)
  var terms = List<Term>(), at = 0
  while at < line.size {
    (sense, length) = sense_at(dictionary, line, at)
    used = line[at..at + length]
    terms.push(Term {
      sense,
      text: used.map(token => token.text).join(" "),
      key: tokens.key_of(used),
      follows_word: line[at].follows_word,
    })

    at += length
  }

  terms
}

fn sense_at(dictionary: Dictionary, line: [Token], at: Size) -> (Sense, Size) {
  if sizes.measure_at(dictionary, line, at) is some((measure, length)) {
    return (:size(measure), length)
  }

  if dictionary.longest_phrase(line[at..]) is some((meaning, length)) {
    return (:phrase(meaning), length)
  }

  if line[at].kind is :symbol and line[at].key != "and" { (:punctuation, 1) } else { (:word, 1) }
}

pub fn is_plus(term: Term) -> Bool { term.key == "+" }
pub fn is_size(term: Term) -> Bool { term.sense is :size(_) }
pub fn is_tester_word(term: Term) -> Bool { term.sense is :phrase(:tester) }
pub fn first_size(terms: [Term]) -> Size { terms.find_where(is_size) else terms.size }

// Whether a plus between these makes a sum such as "100+10ml", whose size can't be settled. The
// number in "3ml Mukhallat 2000 + 6ml" only ends a name, since its piece has a size.
pub fn is_sum(before: [Term], after: [Term]) -> Bool {
  (some(number), some(size)) = (before.last(), after.first()) else return false
  number.sense is :word
    and number.key.bytes.any(byte => byte.is_digit())
    and is_size(size)
    and not before.any(is_size)
}

pub fn Term.house(self) -> Text? {
  if @sense is :phrase(:house(name)) { name } else { none }
}

pub fn Term.measure(self) -> Measure? {
  if @sense is :size(measure) { measure } else { none }
}

pub fn Term.concentration(self) -> Text? {
  if @sense is :phrase(:concentration(name, _)) { name } else { none }
}
