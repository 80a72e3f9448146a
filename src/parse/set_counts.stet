// Reads how many pieces a gift set says that it has.
import /src/choices { Count }
import ./numbers
import ./terms { Term, is_mark }

// Takes "3 pcs", or the "of 3" of "Set of 3", out of the line, so that it doesn't become part of a
// name. That "of" goes even if no count follows it.
pub fn take_out(line: [Term]) -> (List<Term>, Count?) {
  for at in 0..line.size {
    (count, end) = piece_count_at(line, at) else continue
    var rest = without_of(line[end..])
    if not rest.is_empty() { rest[0].follows_word = false }  // The count came between them.
    return (without_of(line[..at]) + rest, count)
  }

  (without_of(line), none)
}

// Returns the count, and the place of the term after it.
fn piece_count_at(line: [Term], at: Size) -> (Count, Size)? {
  has_noun = line.get(at + 1)?.key is some("pc" | "pcs" | "piece" | "pieces" | "قطع")
  number = if line[at].sense is :word and previous(line, at) is some(of) and is_set_of(line, of) {
    numbers.number_of(line[at].key)
  } else if has_noun {
    line[at].key.to_int()
  } else {
    return none
  }

  (try Count.of(try number), if has_noun { at + 2 } else { at + 1 })
}

fn without_of(terms: [Term]) -> List<Term> {
  var kept = List<Term>()
  for at, term in terms {
    if not is_set_of(terms, at) { kept.push(term) }
  }

  kept
}

// Whether this is an "of" straight after a word for a set.
fn is_set_of(terms: [Term], at: Size) -> Bool {
  terms[at].key == "of"
    and previous(terms, at) is some(word)
    and terms[word].sense is :phrase(:gift_set)
}

// The place of the term before this one. Marks don't count.
fn previous(terms: [Term], at: Size) -> Size? {
  terms[..at].find_last_where(term => not is_mark(term))
}
