// Reads how many units a size has, in the ways that go for every unit.
import /src/choices { Count, Quantity }
import ./numbers { follows_no, has_thousands, parts_named, whole_at }
import ./tokens { Token }

// An amount is `value / parts` units, so that a third of a tola is exact.
pub data Amount { value: Quantity, parts: Count = 1 }

pub fn Amount.new(taken: Count, parts: Count) -> Amount { Amount { value: one * taken, parts } }

pub fn Amount.plus(self, whole: Count) -> Amount {
  Amount { value: @value + one * (whole * @parts), parts: @parts }
}

// Returns the amount at `at` and how many tokens it has. With no tokens, the amount is 1.
pub fn amount_at(line: [Token], at: Size) -> (Amount?, Size) {
  token = line.get(at) else return (Amount { value: 1 }, 0)

  // The comma of "No 5,100ml" may end the name.
  if token.kind is :number and token.key.has(',') and follows_no(line, at) { return (none, 1) }
  if mixed_number_at(line, at) is some(mixed) { return (mixed, 2) }
  if token.kind is :number { return (fraction(token.key) else decimal(token.key), 1) }
  if parts_named(token.key, is_for_oils: false) is some(parts) {
    return (Amount { value: 1, parts }, 1)
  }

  (Amount { value: 1 }, 0)
}

// Reads "1 1/2".
fn mixed_number_at(line: [Token], at: Size) -> Amount? {
  whole = try whole_at(line, at)
  fraction(try line.get(at + 1)?.key)?.plus(whole)
}

pub const one: Quantity = 1

// Only takes the fractions that sizes come in, since "5/10 ml" is a choice of two sizes.
pub fn fraction(number: Str) -> Amount? {
  (above, below) = number.cut('/')
  (taken, parts) = (try above.to_int(), try below?.to_int())
  if parts is not (2 | 3 | 4 | 8 | 16) or not 0 < taken < parts or taken.gcd(parts) != 1 {
    return none
  }

  Amount { value: one * taken, parts }
}

fn decimal(number: Str) -> Amount? {
  comma = if has_thousands(number) { "" } else { "." }
  Amount { value: try Quantity.read("0" + number.replace(",", comma)) }
}
