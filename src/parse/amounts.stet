// Reads how many units a size has, in the ways that go for every unit.
import /src/choices { Count, Quantity }
import ./numbers { follows_no, has_thousands, parts_named, whole_at }
import ./tokens { Token }

pub const one: Quantity = 1

// An amount is `value / parts` units, so that a third of a tola is exact.
pub data Amount { value: Quantity, parts: Count = 1 }

pub fn Amount.new(taken: Count, parts: Count) -> Amount { Amount { value: one * taken, parts } }

pub fn Amount.plus(self, whole: Count) -> Amount {
  Amount { value: @value + one * (whole * @parts), parts: @parts }
}

// An amount in a line, and the place of the token after it. `amount` is none if it makes no sense
// or can't be settled.
pub data Found { amount: Amount?, end: Size }

pub fn Found.plus(self, whole: Count) -> Found { Found { ..self, amount: @amount?.plus(whole) } }

// Reads "100", "3.4", "1/2", "1 1/2" or "half".
pub fn amount_at(line: [Token], at: Size) -> Found? {
  token = try line.get(at)
  end = at + 1
  if token.kind is not :number {
    return Found { amount: Amount(1, try parts_named(token.key, is_for_oils: false)), end }
  }

  // The comma of "No 5,100ml" may end the name.
  if token.key.has(',') and follows_no(line, at) { return Found { amount: none, end } }
  mixed_number_at(line, at, fraction_at)
    else fraction_at(line, at)
    else Found { amount: decimal(token.key), end }
}

// Reads a whole number and then a fraction, as in "1 1/2".
pub fn mixed_number_at(
  line: [Token],
  at: Size,
  read_fraction: fn([Token], Size) -> Found?,
) -> Found? {
  whole = try whole_at(line, at)
  read_fraction(line, at + 1)?.plus(whole)
}

// Reads "1/4" or "¼".
pub fn fraction_at(line: [Token], at: Size) -> Found? {
  Found { amount: try fraction(try line.get(at)?.key), end: at + 1 }
}

// Only takes the fractions that sizes come in, since "5/10 ml" is a choice of two sizes.
pub fn fraction(number: Str) -> Amount? {
  (above, below) = number.cut('/')
  (taken, parts) = (try above.to_int(), try below?.to_int())
  if parts is not (2 | 3 | 4 | 8 | 16) or not 0 < taken < parts or taken.gcd(parts) != 1 {
    return none
  }

  Amount { value: one * taken, parts }
}

fn decimal(number: Str) -> Amount? {
  comma = if has_thousands(number) { "" } else { "." }
  Amount { value: try Quantity.read("0" + number.replace(",", comma)) }
}
