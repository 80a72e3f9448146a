// Groups a description's tokens into terms, and says what each one is.
import ./sizes { Measure }
import ./tokens { Token, has_key }
import ./vocabulary { Dictionary, Meaning }

pub type Sense = word | punctuation | phrase(Meaning) | size(Measure)

// `text`, `key` and `follows_word` are as in a token.
pub data Term { sense: Sense, text: Text, key: Text, follows_word: Bool }

pub fn scan(dictionary: Dictionary, description: Str) -> List<Term> {
  line = tokens.split(description)
  var terms = List<Term>(), at = 0
  while at < line.size {
    (sense, length) = sense_at(dictionary, line, at)
    used = line[at..at + length]
    terms.push(Term {
      sense,
      text: used.map(token => token.text).join(" "),
      key: tokens.key_of(used),
      follows_word: line[at].follows_word,
    })

    at += length
  }

  terms
}

fn sense_at(dictionary: Dictionary, line: [Token], at: Size) -> (Sense, Size) {
  if sizes.measure_at(dictionary, line, at) is some((measure, end)) {
    return (:size(measure), end - at)
  }

  if dictionary.longest_phrase(line[at..]) is some((meaning, length)) {
    return (:phrase(meaning), length)
  }

  // The brackets of "(Men)" belong to the mark, as those of "(M)" do.
  if line[at].key == "("
      and dictionary.longest_phrase(line[at + 1..]) is some((:gender(name), length))
      and has_key(line, at + 1 + length, ")") {
    return (:phrase(:gender(name)), length + 2)
  }

  (plain_sense(line[at]), 1)
}

fn plain_sense(token: Token) -> Sense {
  if token.kind is :symbol and token.key != "and" { :punctuation } else { :word }
}

// Turns each mark into words and punctuation, as if the vocabulary had no genders.
pub fn with_marks_as_words(terms: [Term]) -> List<Term> {
  var plain = List<Term>()
  for term in terms {
    if not is_mark(term) {
      plain.push(term)
      continue
    }

    for at, token in tokens.split(term.text) {
      follows_word = if at == 0 { term.follows_word } else { token.follows_word }
      plain.push(Term { sense: plain_sense(token), text: token.text, key: token.key, follows_word })
    }
  }

  plain
}

pub fn genders_in(terms: [Term]) -> List<Text> {
  Set.of(terms.filter_map(term => term.gender())).keys()
}

pub fn is_plus(term: Term) -> Bool { term.key == "+" }
pub fn is_size(term: Term) -> Bool { term.sense is :size(_) }
pub fn is_tester_word(term: Term) -> Bool { term.sense is :phrase(:tester) }
pub fn is_mark(term: Term) -> Bool { term.sense is :phrase(:gender(_)) }
pub fn first_size(terms: [Term]) -> Size { terms.find_where(is_size) else terms.size }

// Whether a plus between these makes a sum such as "100+10ml", whose size can't be settled. The
// number in "3ml Mukhallat 2000 + 6ml" only ends a name, since its piece has a size.
pub fn is_sum(before: [Term], after: [Term]) -> Bool {
  number = before.last_where(term => not is_mark(term)) else return false
  size = after.first_where(term => not is_mark(term)) else return false
  number.sense is :word
    and number.key.bytes.any(byte => byte.is_digit())
    and is_size(size)
    and not before.any(is_size)
}

pub fn Term.house(self) -> Text? {
  if @sense is :phrase(:house(name)) { name } else { none }
}

pub fn Term.gender(self) -> Text? {
  if @sense is :phrase(:gender(name)) { name } else { none }
}

pub fn Term.measure(self) -> Measure? {
  if @sense is :size(measure) { measure } else { none }
}

pub fn Term.concentration(self) -> Text? {
  if @sense is :phrase(:concentration(name, _)) { name } else { none }
}
