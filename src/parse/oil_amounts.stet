// The further ways to write an amount of tolas, or of any other unit for oils.
import ./amounts { Amount, Found }
import ./numbers {
  count_at, follows_no, is_parted, number_named, parts_named, whole_at, whole_before_and,
}
import ./tokens { Token, has_key }

// Reads what comes before the unit in "(1/4) tola", "one and a half tola" or "two tola".
pub fn leading_at(line: [Token], at: Size) -> Found? {
  var found = sum_at(line, at)
    else figures_at(line, at)
    else fraction_words_at(line, at)
    else return number_word_at(line, at) else odd_fraction_at(line, at)

  for word in ["of", "a"] {
    if has_key(line, found.end, word) { found.end += 1 }
  }

  found
}

// The figures of "tola 1/4" are its amount, and the "and a half" of "تولة ونصف" adds to that.
pub data Trailing { found: Found, is_addition: Bool }

// Reads what comes after the unit.
pub fn trailing_at(line: [Token], at: Size) -> Trailing? {
  if addition_at(line, at) is some(found) { return Trailing { found, is_addition: true } }
  Trailing { found: try figures_at(line, at), is_addition: false }
}

// Reads "ونصف", whose "و" may be a word by itself.
fn addition_at(line: [Token], at: Size) -> Found? {
  rest = try (try line.get(at)).key.strip_prefix("و")
  word = if rest.is_empty() { try line.get(at + 1)?.key } else { rest }
  parts = try parts_named(word, is_for_oils: true)
  Found { amount: Amount(1, parts), end: if rest.is_empty() { at + 2 } else { at + 1 } }
}

// Reads "one and a half" or "1 and 1/2".
fn sum_at(line: [Token], at: Size) -> Found? {
  if not has_key(line, at + 1, "and") { return none }
  whole = try whole_before_and(line, at)
  next = if line.get(at + 2)?.key is some("a" | "one") { at + 3 } else { at + 2 }
  (loose_fraction_at(line, next) else fraction_words_at(line, next))?.plus(whole)
}

// Reads a fraction or a mixed number in digits, with or without brackets.
fn figures_at(line: [Token], at: Size) -> Found? {
  if not has_key(line, at, "(") { return bare_figures_at(line, at) }
  Found { amount, end } = try bare_figures_at(line, at + 1)
  if has_key(line, end, ")") { Found { amount, end: end + 1 } } else { none }
}

fn bare_figures_at(line: [Token], at: Size) -> Found? {
  if is_parted(line, at) { return loose_fraction_at(line, at) }
  amounts.mixed_number_at(line, at, loose_fraction_at) else loose_fraction_at(line, at)
}

// Reads "1/4", "1 / 4" or "1/4th".
fn loose_fraction_at(line: [Token], at: Size) -> Found? {
  var found = try (amounts.fraction_at(line, at) else spaced_fraction_at(line, at))
  if line.get(found.end)?.key is some("th" | "ths" | "rd" | "rds" | "nd") { found.end += 1 }
  found
}

fn spaced_fraction_at(line: [Token], at: Size) -> Found? {
  if not has_key(line, at + 1, "/") or follows_no(line, at) { return none }
  below = try line.get(at + 2)
  Found { amount: try amounts.fraction("{line[at].key}/{below.key}"), end: at + 3 }
}

// "1 / 5" looks like a fraction, but has no amount, since no size comes in fifths.
fn odd_fraction_at(line: [Token], at: Size) -> Found? {
  if not has_key(line, at + 1, "/") { return none }
  (taken, parts) = (try whole_at(line, at), try count_at(line, at + 2))
  if taken < parts { Found { amount: none, end: at + 3 } } else { none }
}

// Reads "half" or "three quarters".
fn fraction_words_at(line: [Token], at: Size) -> Found? {
  first = try line.get(at)
  if first.key == "three"
      and line.get(at + 1)?.key is some("quarter" | "quarters" | "qtr")
      and not follows_no(line, at) {
    return Found { amount: Amount(3, 4), end: at + 2 }
  }

  Found { amount: Amount(1, try parts_named(first.key, is_for_oils: true)), end: at + 1 }
}

fn number_word_at(line: [Token], at: Size) -> Found? {
  Found { amount: Amount(try number_named(try line.get(at)?.key), 1), end: at + 1 }
}
