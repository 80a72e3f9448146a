// The further ways to write an amount of tolas, or of any other unit for oils.
import /src/choices { Count }
import ./amounts { Amount, follows_no, whole_at }
import ./tokens { Token, has_key }

// An amount, and the place of the token after it.
pub data Found { amount: Amount, end: Size }

// Reads what comes before the unit in "(1/4) tola", "one and a half tola" or "two tola".
pub fn leading_at(line: [Token], at: Size) -> Found? {
  var found = sum_at(line, at)
    else figures_at(line, at)
    else fraction_words_at(line, at)
    else return Found { amount: Amount(try number_named(try line.get(at)?.key), 1), end: at + 1 }

  for word in ["of", "a"] {
    if has_key(line, found.end, word) { found.end += 1 }
  }

  found
}

// Reads a fraction or a mixed number in digits, with or without brackets.
pub fn figures_at(line: [Token], at: Size) -> Found? {
  if not has_key(line, at, "(") { return mixed_number_at(line, at) else fraction_at(line, at) }
  Found { amount, end } = try (mixed_number_at(line, at + 1) else fraction_at(line, at + 1))
  if has_key(line, end, ")") { Found { amount, end: end + 1 } } else { none }
}

// Reads the "and a half" of "تولة ونصف", whose "and" may be a word by itself.
pub fn addition_at(line: [Token], at: Size) -> Found? {
  rest = try (try line.get(at)).key.strip_prefix("و")
  parts = try parts_named(if rest.is_empty() { try line.get(at + 1)?.key } else { rest })
  Found { amount: Amount(1, parts), end: if rest.is_empty() { at + 2 } else { at + 1 } }
}

// Reads a whole number, in digits or as a word.
pub fn number_of(key: Str) -> Int? { key.to_int() else try number_named(key) }
pub fn number_at(line: [Token], at: Size) -> Int? { number_of(try line.get(at)?.key) }

// Whether a divider parts a whole number from what follows, as in "Grade 2 - 1/4 tola". An "and"
// still ties the two together.
pub fn is_number_apart(line: [Token], at: Size) -> Bool {
  next = line.get(at + 1) else return false
  if not next.follows_divider or next.key == "and" { return false }
  number_at(line, at) is not none or amounts.has_thousands(line[at].key)
}

// Whether these three tokens look like a fraction, as "1 / 5" does, though no size comes in fifths.
pub fn is_spaced_fraction(line: [Token], at: Size) -> Bool {
  has_key(line, at + 1, "/")
    and (whole_at(line, at), amounts.count_at(line, at + 2)) is (some(taken), some(parts))
    and taken < parts
}

// Whether a word that's left in a name may have been meant as an amount.
pub fn is_amount_word(key: Str) -> Bool {
  word = key.trim_prefix("و")
  word.bytes.any(byte => byte.is_digit())
    or number_named(word) is not none
    or parts_named(word) is not none
    or unread_amounts.has(word)
}

// Numbers and fractions that aren't read as amounts, spelled as a token's key is.
const unread_amounts: [Str] = [
  "eleven", "twelve", "thirteen", "fourteen", "fifteen", "sixteen", "seventeen", "eighteen",
  "nineteen", "twenty", "thirty", "forty", "fifty", "sixty", "seventy", "eighty", "ninety",
  "hundred", "third", "thirds", "quarters", "eighth", "eighths", "sixteenth", "sixteenths", "اثنان",
  "اثنين", "ثلاث", "ثلاثه", "اربع", "اربعه", "خمس", "خمسه", "ست", "سته", "سبع", "سبعه", "ثمان",
  "ثماني", "ثمانيه", "تسع", "تسعه", "عشر", "عشره", "ثلث", "ثلثا", "ثلثي", "ثلثين", "ارباع", "اثمان",
]

// Reads "1/4", "1 / 4" or "1/4th".
fn fraction_at(line: [Token], at: Size) -> Found? {
  first = try line.get(at)
  var found = if amounts.fraction(first.key) is some(amount) {
    Found { amount, end: at + 1 }
  } else if has_key(line, at + 1, "/") and not follows_no(line, at) {
    below = try line.get(at + 2)
    Found { amount: try amounts.fraction("{first.key}/{below.key}"), end: at + 3 }
  } else {
    return none
  }

  if line.get(found.end)?.key is some("th" | "ths" | "rd" | "rds" | "nd") { found.end += 1 }
  found
}

fn mixed_number_at(line: [Token], at: Size) -> Found? {
  if is_number_apart(line, at) { return none }
  whole = try whole_at(line, at)
  Found { amount, end } = try fraction_at(line, at + 1)
  Found { amount: amount.plus(whole), end }
}

// The whole number before "and a half". Any but 1 to 10, or one after "No", ends a name.
pub fn whole_before_and(line: [Token], at: Size) -> Count? {
  whole = try number_at(line, at)
  if 1 <= whole <= 10 and not follows_no(line, at) { whole } else { none }
}

// Reads "one and a half" or "1 and 1/2".
fn sum_at(line: [Token], at: Size) -> Found? {
  if not has_key(line, at + 1, "and") { return none }
  whole = try whole_before_and(line, at)
  next = if line.get(at + 2)?.key is some("a" | "one") { at + 3 } else { at + 2 }
  Found { amount, end } = try (fraction_at(line, next) else fraction_words_at(line, next))
  Found { amount: amount.plus(whole), end }
}

fn fraction_words_at(line: [Token], at: Size) -> Found? {
  first = try line.get(at)
  if first.key == "three"
      and line.get(at + 1)?.key is some("quarter" | "quarters" | "qtr")
      and not follows_no(line, at) {
    return Found { amount: Amount(3, 4), end: at + 2 }
  }

  Found { amount: Amount(1, try parts_named(first.key)), end: at + 1 }
}

fn parts_named(word: Str) -> Count? {
  if word == "ثمن" { 8 } else { amounts.parts_named(word) }
}

table number_named(word: Str) -> Count? {
  "one"   => 1
  "two"   => 2
  "three" => 3
  "four"  => 4
  "five"  => 5
  "six"   => 6
  "seven" => 7
  "eight" => 8
  "nine"  => 9
  "ten"   => 10
  else    => none
}
