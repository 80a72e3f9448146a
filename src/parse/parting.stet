// Finds where one piece of a gift set ends and the next begins.
import ./attributes { has_name_word }
import ./sizes { Measure }
import ./terms { Term, first_size, is_mark, is_plus, is_size }

// There's always a first part, though it may be empty. Words part pieces before punctuation does,
// so that the EDT of "100ml, EDT with Deo 75ml" stays with its bottle.
pub fn split_pieces(terms: [Term]) -> List<List<Term>> {
  by_words = with_marks_moved_back(split(terms, word_parts), rest => rest.all(is_separator))
  parts = by_words.flat_map(part => {
    cut = split(part, (before, rest) => {
      stands_between_sizes(before, rest) or separator_parts(before, rest)
    })

    with_marks_moved_back(cut, rest => up_to_joiner(rest).is_empty())
  })

  // The "with" of "100ml with 3.4oz" parts nothing, but it's no word of a name either.
  parts.map(part => without_joining_words(part, (before, _) => closing_size(before) is not none))
}

// A mark between two joiners, as in "100ml, (M), Deo 75ml", stands in the piece before it,
// whichever they are. `is_alone` is given the rest of a part that opens with marks.
fn with_marks_moved_back(
  take parts: List<List<Term>>,
  is_alone: fn([Term]) -> Bool,
) -> List<List<Term>> {
  for at in reverse 1..parts.size {
    count = parts[at].find_where(term => not is_mark(term)) else parts[at].size
    if count == 0 or not is_alone(parts[at][count..]) { continue }
    marks = copy parts[at][..count]
    parts[at].remove_range(0, count)
    parts[at - 1].append(marks)
  }

  parts
}

// Takes the "with" out of "Gift Set with EDT 100ml" and "EDT with gift box". After a size, it may
// part pieces.
pub fn without_joiners_at_set_word(line: [Term]) -> List<Term> {
  opening = line[..first_size(line)]
  kept = without_joining_words(opening, (before, rest) => {
    before.last_where(is_significant)?.sense is some(:phrase(:gift_set))
      or rest[1..].first_where(is_significant)?.sense is some(:phrase(:gift_set))
  })

  kept + line[opening.size..]
}

// `is_idle` is given the terms that were kept so far, and the rest, which starts with the word.
fn without_joining_words(terms: [Term], is_idle: fn([Term], [Term]) -> Bool) -> List<Term> {
  var kept = List<Term>()
  for at, term in terms {
    if not (starts_with_joining_word(terms[at..]) and is_idle(kept, terms[at..])) {
      kept.push(term)
    }
  }

  kept
}

// `is_cut` is given the piece so far, and the rest, which starts with the term to cut at.
fn split(terms: [Term], is_cut: fn([Term], [Term]) -> Bool) -> List<List<Term>> {
  var parts = List<List<Term>>(), start = 0
  for at in 0..terms.size {
    if at < start { continue }

    // The second word of "and with" belongs to the cut, and not to the next piece's name.
    continues_cut =
      0 < start and terms[start..at].all(is_mark) and starts_with_joining_word(terms[at..])
    if continues_cut or is_cut(terms[start..at], terms[at..]) {
      parts.push(terms[start..at])
      start = at + if terms[at].key == "w" { 2 } else { 1 }  // "w/" is two terms.
    }
  }

  parts.push(terms[start..])
  parts
}

// A plus always parts pieces. A word such as "with" does between a size and something more.
fn word_parts(before: [Term], rest: [Term]) -> Bool {
  if is_plus(rest[0]) { return true }
  if not starts_with_joining_word(rest) { return false }
  size = closing_size(before) else return false
  next = next_piece(rest)
  attributes.has_name(next)
    or next.any(term => is_new_size(term, size))
    or (next.any(is_size) and attributes.states_kind(next.filter(term => not is_size(term))))
}

// Punctuation also sets off one piece's details, as in "100ml / 3.4oz, spray, Dior".
fn separator_parts(before: [Term], rest: [Term]) -> Bool {
  if not is_separator(rest[0]) { return false }
  detail = up_to_joiner(rest[1..])
  if detail.is_empty() { return false }
  size = closing_size(before) else return false

  (had, given) = (attributes.concentration_of(before), attributes.concentration_of(detail))
  if had is not none and given is not none and had != given {
    return has_name_or_size(next_piece(rest))
  }

  if detail.any(term => is_new_size(term, size)) { return true }
  if has_name_word(detail[..first_size(detail)]) { return true }

  // The same size in another unit opens a piece in "EDT 100ml, 3.4oz Gel", but not in
  // "EDT 100ml / 3.4oz for Men", or where the piece opens with it, as in "100ml, 3.4oz Sauvage".
  rest[0].key != "/" and has_name_word(detail) and (had is not none or has_name_word(before))
}

// Even after a name, a comma or an "and" parts pieces if each side has its own size. It doesn't in
// "Rose & Oud 50ml" or in "100ml, (3.4oz)".
fn stands_between_sizes(before: [Term], rest: [Term]) -> Bool {
  if rest[0].key is not ("," | ";" | "and") { return false }
  size = before.last_where(is_size)?.measure() else return false
  next = past_joiners(rest)
  has_own_size(next, size) and not (rest[0].key == "and" and comma_parts_first(next, size))
}

// The "&" of "3ml Rose & Oud, 6ml Amber" is in a name, since the next size is past the comma.
fn comma_parts_first(next: [Term], earlier: Measure) -> Bool {
  next[..first_size(next)].find_where(term => term.key is "," | ";") is some(at)
    and has_own_size(past_joiners(next[at..]), earlier)
}

fn has_own_size(next: [Term], earlier: Measure) -> Bool {
  first = next.first() else return false
  if is_size(first) { is_new_size(first, earlier) } else { next.any(is_size) }
}

// Also skips other punctuation, and marks.
fn past_joiners(rest: [Term]) -> [Term] {
  for at, term in rest {
    if not (term.sense is :punctuation or is_mark(term) or starts_with_joining_word(rest[at..])) {
      return rest[at..]
    }
  }

  rest[rest.size..]
}

// The same size in another unit isn't new.
fn is_new_size(term: Term, earlier: Measure) -> Bool {
  size = term.measure() else return false
  size.unit == earlier.unit or not attributes.restates(size, earlier)
}

// The piece's last size, if no word of a name comes after it.
fn closing_size(piece: [Term]) -> Measure? {
  at = try piece.find_last_where(is_size)
  if has_name_word(piece[at..]) { none } else { piece[at].measure() }
}

// What follows a joiner, as far as the first joiner that comes after a name or a size.
fn next_piece(rest: [Term]) -> List<Term> {
  var piece = List<Term>(), at = 1
  while at < rest.size {
    detail = up_to_joiner(rest[at..])
    piece.extend(detail)
    at += detail.size
    if has_name_or_size(detail) or (at < rest.size and is_plus(rest[at])) { break }
    at += 1
  }

  piece
}

fn up_to_joiner(terms: [Term]) -> [Term] {
  for at, term in terms {
    if is_plus(term) or is_separator(term) or starts_with_joining_word(terms[at..]) {
      return terms[..at]
    }
  }

  terms
}

fn is_separator(term: Term) -> Bool { term.key is "," | ";" | "/" }
fn is_significant(term: Term) -> Bool { not is_separator(term) and not is_mark(term) }

// "w/" is two terms, unless the vocabulary lists it, and "w/o" means the opposite.
fn starts_with_joining_word(terms: [Term]) -> Bool {
  if terms[0].key != "w" { return terms[0].key is "with" | "w/" | "and" }
  terms.get(1)?.key == "/" and terms.get(2)?.key is not some("o" | "out")
}

fn has_name_or_size(terms: [Term]) -> Bool { has_name_word(terms) or terms.any(is_size) }
