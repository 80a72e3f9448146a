// Reads single numbers, in digits or as words, and tells when one ends a name instead.
import /src/choices { Count }
import ./tokens { Token, has_key }

// Reads a whole number, in digits or as a word.
pub fn number_of(key: Str) -> Int? { key.to_int() else try number_named(key) }
pub fn number_at(line: [Token], at: Size) -> Int? { number_of(try line.get(at)?.key) }

// Reads 1 to 1,000, in digits only.
pub fn count_at(line: [Token], at: Int) -> Count? { Count.of(try line.get(at)?.key.to_int()) }

// The comma of "1,000" marks thousands, and that of "3,4" or "0,125" is a decimal point.
pub fn has_thousands(number: Str) -> Bool {
  (whole, rest) = number.cut(',')
  rest?.size == 3 and whole != "0"
}

// The whole number before a fraction. A larger one, or one after "No", ends a name, as in
// "212 1/2 oz".
pub fn whole_at(line: [Token], at: Size) -> Count? {
  whole = try count_at(line, at)
  if whole > 4 or follows_no(line, at) { none } else { whole }
}

pub fn follows_no(line: [Token], at: Size) -> Bool { has_key(line, at - 1, "no") }

// The whole number before "and a half". Any but 1 to 10, or one after "No", ends a name.
pub fn whole_before_and(line: [Token], at: Size) -> Count? {
  whole = try number_at(line, at)
  if 1 <= whole <= 10 and not follows_no(line, at) { whole } else { none }
}

// Whether a divider parts a whole number from what follows, as in "Grade 2 - 1/4 tola". An "and"
// still ties the two together.
pub fn is_parted(line: [Token], at: Size) -> Bool {
  next = line.get(at + 1) else return false
  if not next.follows_divider or next.key == "and" { return false }
  number_at(line, at) is not none or has_thousands(line[at].key)
}

// Whether a word that's left in a name may have been meant as an amount.
pub fn is_amount_word(key: Str) -> Bool {
  word = key.trim_prefix("و")
  word.bytes.any(byte => byte.is_digit())
    or number_named(word) is not none
    or parts_named(word, is_for_oils: true) is not none
    or unread_amounts.has(word)
}

// Numbers and fractions that aren't read as amounts, spelled as a token's key is.
const unread_amounts: [Str] = [
  "eleven", "twelve", "thirteen", "fourteen", "fifteen", "sixteen", "seventeen", "eighteen",
  "nineteen", "twenty", "thirty", "forty", "fifty", "sixty", "seventy", "eighty", "ninety",
  "hundred", "third", "thirds", "quarters", "eighth", "eighths", "sixteenth", "sixteenths", "اثنان",
  "اثنين", "ثلاث", "ثلاثه", "اربع", "اربعه", "خمس", "خمسه", "ست", "سته", "سبع", "سبعه", "ثمان",
  "ثماني", "ثمانيه", "تسع", "تسعه", "عشر", "عشره", "ثلث", "ثلثا", "ثلثي", "ثلثين", "ارباع", "اثمان",
]

// How many parts a word for a fraction cuts its unit into.
pub table parts_named(word: Str, is_for_oils: Bool) -> Count? {
  "one"                       | _    => 1
  "half" or "نصف" or "نص"     | _    => 2
  "quarter" or "qtr" or "ربع" | _    => 4
  "ثمن"                       | true => 8
  _                           | _    => none
}

pub table number_named(word: Str) -> Count? {
  "one"   => 1
  "two"   => 2
  "three" => 3
  "four"  => 4
  "five"  => 5
  "six"   => 6
  "seven" => 7
  "eight" => 8
  "nine"  => 9
  "ten"   => 10
  else    => none
}
