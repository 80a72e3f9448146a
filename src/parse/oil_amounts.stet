// The further ways to write an amount of tolas, or of any other unit for oils.
import ./amounts { Amount }
import ./numbers {
  count_at, follows_no, is_parted, number_named, parts_named, whole_at, whole_before_and,
}
import ./tokens { Token, has_key }

// An amount, and the place of the token after it.
pub data Found { amount: Amount, end: Size }

// Reads what comes before the unit in "(1/4) tola", "one and a half tola" or "two tola".
pub fn leading_at(line: [Token], at: Size) -> Found? {
  var found = sum_at(line, at)
    else figures_at(line, at)
    else fraction_words_at(line, at)
    else return Found { amount: Amount(try number_named(try line.get(at)?.key), 1), end: at + 1 }

  for word in ["of", "a"] {
    if has_key(line, found.end, word) { found.end += 1 }
  }

  found
}

// Reads a fraction or a mixed number in digits, with or without brackets.
pub fn figures_at(line: [Token], at: Size) -> Found? {
  if not has_key(line, at, "(") { return mixed_number_at(line, at) else fraction_at(line, at) }
  Found { amount, end } = try (mixed_number_at(line, at + 1) else fraction_at(line, at + 1))
  if has_key(line, end, ")") { Found { amount, end: end + 1 } } else { none }
}

// Reads the "and a half" of "تولة ونصف", whose "and" may be a word by itself.
pub fn addition_at(line: [Token], at: Size) -> Found? {
  rest = try (try line.get(at)).key.strip_prefix("و")
  word = if rest.is_empty() { try line.get(at + 1)?.key } else { rest }
  parts = try parts_named(word, is_for_oils: true)
  Found { amount: Amount(1, parts), end: if rest.is_empty() { at + 2 } else { at + 1 } }
}

// Whether these three tokens look like a fraction, as "1 / 5" does, though no size comes in fifths.
pub fn is_spaced_fraction(line: [Token], at: Size) -> Bool {
  has_key(line, at + 1, "/")
    and (whole_at(line, at), count_at(line, at + 2)) is (some(taken), some(parts))
    and taken < parts
}

// Reads "1/4", "1 / 4" or "1/4th".
fn fraction_at(line: [Token], at: Size) -> Found? {
  first = try line.get(at)
  var found = if amounts.fraction(first.key) is some(amount) {
    Found { amount, end: at + 1 }
  } else if has_key(line, at + 1, "/") and not follows_no(line, at) {
    below = try line.get(at + 2)
    Found { amount: try amounts.fraction("{first.key}/{below.key}"), end: at + 3 }
  } else {
    return none
  }

  if line.get(found.end)?.key is some("th" | "ths" | "rd" | "rds" | "nd") { found.end += 1 }
  found
}

fn mixed_number_at(line: [Token], at: Size) -> Found? {
  if is_parted(line, at) { return none }
  whole = try whole_at(line, at)
  Found { amount, end } = try fraction_at(line, at + 1)
  Found { amount: amount.plus(whole), end }
}

// Reads "one and a half" or "1 and 1/2".
fn sum_at(line: [Token], at: Size) -> Found? {
  if not has_key(line, at + 1, "and") { return none }
  whole = try whole_before_and(line, at)
  next = if line.get(at + 2)?.key is some("a" | "one") { at + 3 } else { at + 2 }
  Found { amount, end } = try (fraction_at(line, next) else fraction_words_at(line, next))
  Found { amount: amount.plus(whole), end }
}

fn fraction_words_at(line: [Token], at: Size) -> Found? {
  first = try line.get(at)
  if first.key == "three"
      and line.get(at + 1)?.key is some("quarter" | "quarters" | "qtr")
      and not follows_no(line, at) {
    return Found { amount: Amount(3, 4), end: at + 2 }
  }

  Found { amount: Amount(1, try parts_named(first.key, is_for_oils: true)), end: at + 1 }
}
