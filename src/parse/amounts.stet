// Reads how many units a size has, in the ways that go for every unit.
import /src/choices { Count, Quantity }
import ./tokens { Token, has_key }

// An amount is `value / parts` units, so that a third of a tola is exact.
pub data Amount { value: Quantity, parts: Count = 1 }

pub fn Amount.new(taken: Count, parts: Count) -> Amount { Amount { value: one * taken, parts } }

pub fn Amount.plus(self, whole: Count) -> Amount {
  Amount { value: @value + one * (whole * @parts), parts: @parts }
}

pub fn count_at(line: [Token], at: Int) -> Count? { Count.of(try line.get(at)?.key.to_int()) }

// Returns the amount at `at` and how many tokens it has. With no tokens, the amount is 1.
pub fn amount_at(line: [Token], at: Size) -> (Amount?, Size) {
  token = line.get(at) else return (Amount { value: 1 }, 0)

  // The comma of "No 5,100ml" may end the name.
  if token.kind is :number and token.key.has(',') and follows_no(line, at) { return (none, 1) }
  if mixed_number_at(line, at) is some(mixed) { return (mixed, 2) }
  if token.kind is :number { return (fraction(token.key) else decimal(token.key), 1) }
  if parts_named(token.key) is some(parts) { return (Amount { value: 1, parts }, 1) }
  (Amount { value: 1 }, 0)
}

pub table parts_named(word: Str) -> Count? {
  "one"                       => 1
  "half" or "نصف" or "نص"     => 2
  "quarter" or "qtr" or "ربع" => 4
  else                        => none
}

// Reads "1 1/2".
fn mixed_number_at(line: [Token], at: Size) -> Amount? {
  whole = try whole_at(line, at)
  fraction(try line.get(at + 1)?.key)?.plus(whole)
}

// The whole number before a fraction. A larger one, or one after "No", ends a name, as in
// "212 1/2 oz".
pub fn whole_at(line: [Token], at: Size) -> Count? {
  whole = try count_at(line, at)
  if whole > 4 or follows_no(line, at) { none } else { whole }
}

pub fn follows_no(line: [Token], at: Size) -> Bool { has_key(line, at - 1, "no") }

pub const one: Quantity = 1

// Only takes the fractions that sizes come in, since "5/10 ml" is a choice of two sizes.
pub fn fraction(number: Str) -> Amount? {
  (above, below) = number.cut('/')
  (taken, parts) = (try above.to_int(), try below?.to_int())
  if parts is not (2 | 3 | 4 | 8 | 16) or not 0 < taken < parts or taken.gcd(parts) != 1 {
    return none
  }

  Amount { value: one * taken, parts }
}

// The comma of "1,000" marks thousands, and that of "3,4" or "0,125" is a decimal point.
pub fn has_thousands(number: Str) -> Bool {
  (whole, rest) = number.cut(',')
  rest?.size == 3 and whole != "0"
}

fn decimal(number: Str) -> Amount? {
  comma = if has_thousands(number) { "" } else { "." }
  Amount { value: try Quantity.read("0" + number.replace(",", comma)) }
}
