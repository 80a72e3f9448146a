// Reads a size, such as "100ml", "3.4 fl oz", "quarter tola" or "3 x 20 ml".
import /src/choices { Count, Form, Milliliters, Quantity, Volume }
import ./amounts { Amount, Found, one }
import ./numbers { count_at }
import ./oil_amounts { Trailing }
import ./tokens { Token }
import ./vocabulary { Dictionary, Unit }

// `volume` is none if the amount makes no sense, as in "0 ml" or "50/100 ml". `unit` is the unit's
// place in the vocabulary, and `form` is the form that it implies. "Tola" by itself has no amount.
pub data Measure { volume: Volume?, unit: Size, form: Form?, has_amount: Bool }

// Returns the size that starts at `at`, and the place of the token after it.
pub fn measure_at(dictionary: Dictionary, line: [Token], at: Size) -> (Measure, Size)? {
  (leading, portion) = pack_at(dictionary, line, at) else (1, try portion_at(dictionary, line, at))
  Portion { total, place, has_amount } = portion
  trailing = if leading == 1 { trailing_count_at(dictionary, line, total.end) } else { none }
  (count, end) = trailing else (leading, total.end)

  unit = dictionary.units[place]
  volume = in_milliliters(total.amount, unit).map(ml => Volume { ml, count })
  (Measure { volume, unit: place, form: unit.form, has_amount }, end)
}

// Reads "3 x 20 ml" or "3*20ml".
fn pack_at(dictionary: Dictionary, line: [Token], at: Size) -> (Count, Portion)? {
  (try count_at(line, at), try portion_at(dictionary, line, try after_times(line, at + 1)))
}

// Reads the "x 3" of "20ml x 3", but not the "x 30" of "20ml x 30ml".
fn trailing_count_at(dictionary: Dictionary, line: [Token], at: Size) -> (Count, Size)? {
  next = try after_times(line, at)
  count = try count_at(line, next)
  if unit_at(dictionary, line, next + 1) is none { (count, next + 1) } else { none }
}

// The place of the token after the "x" at `at`, or after an asterisk just before `at`.
fn after_times(line: [Token], at: Size) -> Size? {
  token = try line.get(at)
  if token.key == "x" { at + 1 } else if token.follows_asterisk { at } else { none }
}

// An amount of the unit at `place` in the vocabulary. `total` ends after both of them.
data Portion { total: Found, place: Size, has_amount: Bool }

fn portion_at(dictionary: Dictionary, line: [Token], at: Size) -> Portion? {
  leading = oil_amount_at(dictionary, line, at) else amounts.amount_at(line, at)
  unit_start = leading?.end else at
  unit = try unit_at(dictionary, line, unit_start)

  // A number is parted from a tola or from the rest of an amount, but not from another unit, as in
  // "100 - ml".
  if (unit.is_for_oils or unit_start > at + 1) and numbers.is_parted(line, at) { return none }

  trailing = trailing_amount(dictionary, line, unit)
  total = match leading {
    some(found) => with_leading_amount(line, at, found, unit, trailing)
    none => without_leading_amount(unit, trailing)
  }

  has_amount = leading is not none or trailing is not none
  Portion { total: try total, place: unit.place, has_amount }
}

// Returns an amount that's only read before a unit for oils. Before another unit, a spaced fraction
// that an oil would take has no known amount, since "1 / 2 oz" may be a choice of sizes.
fn oil_amount_at(dictionary: Dictionary, line: [Token], at: Size) -> Found? {
  found = try oil_amounts.leading_at(line, at)
  unit = try unit_at(dictionary, line, found.end)
  if unit.is_for_oils { return found }
  is_spaced = found.amount is not none and line[at..found.end].any(token => token.key == "/")
  if is_spaced { Found { ..found, amount: none } } else { none }
}

// An amount may follow a unit for oils, unless it has a unit of its own, as in "tola 1/2 oz".
fn trailing_amount(dictionary: Dictionary, line: [Token], unit: FoundUnit) -> Trailing? {
  if not unit.is_for_oils { return none }
  trailing = try oil_amounts.trailing_at(line, unit.end)
  if unit_at(dictionary, line, trailing.found.end) is none { trailing } else { none }
}

// "Tola" by itself means one, but "ml" or "oz" by itself is no size.
fn without_leading_amount(unit: FoundUnit, trailing: Trailing?) -> Found? {
  if not unit.is_for_oils { return none }
  Trailing { found, is_addition } = trailing
    else return Found { amount: Amount { value: 1 }, end: unit.end }
  if is_addition { found.plus(1) } else { found }
}

// `leading` starts at `at`. Returns none if it turns out to be a number that ends a name.
fn with_leading_amount(
  line: [Token],
  at: Size,
  leading: Found,
  unit: FoundUnit,
  trailing: Trailing?,
) -> Found? {
  // What follows the unit only matters if a whole number stands alone before it.
  alone = Found { ..leading, end: unit.end }
  Trailing { found, is_addition } = trailing else return alone
  if leading.end > at + 1 or numbers.number_at(line, at) is none { return alone }

  if is_addition {
    // The number in "The One تولة ونصف" ends a name, and that in "2 تولة ونصف" doesn't.
    if line[at].kind is :word { none } else { found.plus(try numbers.whole_before_and(line, at)) }
  } else {
    // The number in "Mukhallat 2000 tola 1/4" ends a name, and that in "1 tola 1/4" doesn't.
    if numbers.whole_at(line, at) is none { none } else { alone }
  }
}

// `place` is the unit's place in the vocabulary, and `end` is the place of the token after it.
data FoundUnit { place: Size, is_for_oils: Bool, end: Size }

fn unit_at(dictionary: Dictionary, line: [Token], at: Size) -> FoundUnit? {
  (:unit(place), length) = try dictionary.longest_phrase(line[at..]) else return none
  FoundUnit { place, is_for_oils: dictionary.units[place].form == :oil, end: at + length }
}

fn in_milliliters(amount: Amount?, unit: Unit) -> Milliliters? {
  Amount { value, parts } = try amount
  nominal = unit.nominal.first_where(size => size.amount == value.div(parts, :half_even))
  nominal?.ml
    else Milliliters.of(try value.mul_div_decimal(Quantity(unit.ml), one * parts, :half_even))
}
