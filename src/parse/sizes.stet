// Reads a size, such as "100ml", "3.4 fl oz", "quarter tola" or "3 x 20 ml".
import /src/choices { Count, Form, Milliliters, Quantity, Volume }
import ./tokens { Token }
import ./vocabulary { Dictionary, Unit }

// `volume` is none if the amount makes no sense, as in "0 ml" or "50/100 ml". `unit` is the unit's
// place in the vocabulary, and `form` is the form that it implies.
pub data Measure { volume: Volume?, unit: Size, form: Form? }

// Returns the size that starts at `start`, and how many tokens it has.
pub fn measure_at(dictionary: Dictionary, line: [Token], start: Size) -> (Measure, Size)? {
  var at = start, count: Count = 1
  if count_at(line, at) is some(leading) and has_key(line, at + 1, "x") {
    count = leading
    at += 2
  }

  (amount, amount_length) = amount_at(line, at)
  at += amount_length
  (:unit(place), unit_length) = try dictionary.longest_phrase(line[at..]) else return none
  at += unit_length

  // "Tola" by itself means one, but "ml" or "oz" by itself is no size.
  unit = dictionary.units[place]
  if amount_length == 0 and unit.form != :oil { return none }

  if count == 1 and has_key(line, at, "x") and count_at(line, at + 1) is some(trailing) {
    if dictionary.longest_phrase(line[at + 2..]) is not some((:unit(_), _)) {
      count = trailing
      at += 2
    }
  }

  volume = in_milliliters(amount, unit).map(ml => Volume { ml, count })
  (Measure { volume, unit: place, form: unit.form }, at - start)
}

pub fn count_at(line: [Token], at: Int) -> Count? { Count.of(try line.get(at)?.key.to_int()) }

fn has_key(line: [Token], at: Int, key: Str) -> Bool { line.get(at)?.key == key }

// An amount is `value / parts` units, so that a third of a tola is exact.
data Amount { value: Quantity, parts: Count = 1 }

// Returns the amount at `at` and how many tokens it has. With no tokens, the amount is 1.
fn amount_at(line: [Token], at: Size) -> (Amount?, Size) {
  token = line.get(at) else return (Amount { value: 1 }, 0)
  if mixed_number_at(line, at) is some(mixed) { return (mixed, 2) }
  if token.kind is :number { return (fraction(token.key) else decimal(token.key), 1) }
  if parts_named(token.key) is some(parts) { return (Amount { value: 1, parts }, 1) }
  (Amount { value: 1 }, 0)
}

table parts_named(word: Str) -> Count? {
  "one"                       => 1
  "half" or "نصف" or "نص"     => 2
  "quarter" or "qtr" or "ربع" => 4
  else                        => none
}

// Reads "1 1/2". A larger whole number, or one after "No", ends a name, as in "212 1/2 oz".
fn mixed_number_at(line: [Token], at: Size) -> Amount? {
  whole = try count_at(line, at)
  if whole > 4 or has_key(line, at - 1, "no") { return none }
  Amount { value, parts } = try fraction(try line.get(at + 1)?.key)
  Amount { value: value + one * (whole * parts), parts }
}

const one: Quantity = 1

// Only takes the fractions that sizes come in, since "5/10 ml" is a choice of two sizes.
fn fraction(number: Str) -> Amount? {
  (above, below) = number.cut('/')
  (taken, parts) = (try above.to_int(), try below?.to_int())
  if parts is not (2 | 3 | 4 | 8 | 16) or not 0 < taken < parts or taken.gcd(parts) != 1 {
    return none
  }

  Amount { value: one * taken, parts }
}

// The comma of "1,000" marks thousands, and that of "3,4" or "0,125" is a decimal point.
fn decimal(number: Str) -> Amount? {
  (whole, rest) = number.cut(',')
  comma = if rest?.size == 3 and whole != "0" { "" } else { "." }
  Amount { value: try Quantity.read("0" + number.replace(",", comma)) }
}

fn in_milliliters(amount: Amount?, unit: Unit) -> Milliliters? {
  Amount { value, parts } = try amount
  nominal = unit.nominal.first_where(size => size.amount == value.div(parts, :half_even))
  nominal?.ml
    else Milliliters.of(try value.mul_div_decimal(Quantity(unit.ml), one * parts, :half_even))
}
