// Reads a size, such as "100ml", "3.4 fl oz", "quarter tola" or "3 x 20 ml".
import /src/choices { Count, Form, Milliliters, Quantity, Volume }
import ./amounts { Amount, one }
import ./numbers { count_at }
import ./oil_amounts
import ./tokens { Token }
import ./vocabulary { Dictionary, Unit }

// `volume` is none if the amount makes no sense, as in "0 ml" or "50/100 ml". `unit` is the unit's
// place in the vocabulary, and `form` is the form that it implies. "Tola" by itself has no amount.
pub data Measure { volume: Volume?, unit: Size, form: Form?, has_amount: Bool }

// Returns the size that starts at `start`, and how many tokens it has.
pub fn measure_at(dictionary: Dictionary, line: [Token], start: Size) -> (Measure, Size)? {
  (leading, portion) =
    pack_at(dictionary, line, start) else (1, try portion_at(dictionary, line, start))
  Portion { amount, has_amount, place, end } = portion
  unit = dictionary.units[place]
  var at = end, count: Count = leading

  if count == 1
      and after_times(line, end) is some(next)
      and count_at(line, next) is some(trailing) {
    if unit_at(dictionary, line, next + 1) is none {
      count = trailing
      at = next + 1
    }
  }

  volume = in_milliliters(amount, unit).map(ml => Volume { ml, count })
  (Measure { volume, unit: place, form: unit.form, has_amount }, at - start)
}

// Reads "3 x 20 ml" or "3*20ml".
fn pack_at(dictionary: Dictionary, line: [Token], at: Size) -> (Count, Portion)? {
  (try count_at(line, at), try portion_at(dictionary, line, try after_times(line, at + 1)))
}

// The place of the token after the "x" at `at`, or after an asterisk just before `at`.
fn after_times(line: [Token], at: Size) -> Size? {
  token = try line.get(at)
  if token.key == "x" { at + 1 } else if token.follows_asterisk { at } else { none }
}

// An amount of the unit at `place` in the vocabulary. `end` is the place of the token after both.
data Portion { amount: Amount?, has_amount: Bool = true, place: Size, end: Size }

fn portion_at(dictionary: Dictionary, line: [Token], at: Size) -> Portion? {
  (amount, length) = oil_amount_at(dictionary, line, at) else amounts.amount_at(line, at)
  (place, end) = try unit_at(dictionary, line, at + length)
  plain = Portion { amount, has_amount: length > 0, place, end }
  is_for_oils = dictionary.units[place].form == :oil

  // A number is parted from a fraction or a tola, but not from another unit, as in "100 - ml".
  if (is_for_oils or length > 1) and numbers.is_parted(line, at) { return none }

  // "Tola" by itself means one, but "ml" or "oz" by itself is no size.
  if not is_for_oils {
    return if length == 0 { none } else { plain }
  }

  // The amount may come after the unit, unless it has a unit of its own, as in "tola 1/2 oz".
  addition = oil_amounts.addition_at(line, end)
  trailing = addition else oil_amounts.figures_at(line, end) else return plain
  if unit_at(dictionary, line, trailing.end) is not none { return plain }
  if length == 0 {
    total = if addition is none { trailing.amount } else { trailing.amount.plus(1) }
    return Portion { amount: total, place, end: trailing.end }
  }

  // The number in "Mukhallat 2000 tola 1/4" ends a name, and that in "2 تولة ونصف" doesn't.
  if length > 1 or numbers.number_at(line, at) is none { return plain }
  if addition is none {
    return if numbers.whole_at(line, at) is none { none } else { plain }
  }

  if line[at].kind is :word { return none }  // as in "The One تولة ونصف"
  whole = try numbers.whole_before_and(line, at)
  Portion { amount: trailing.amount.plus(whole), place, end: trailing.end }
}

// Returns an amount that's only read before a unit for oils, and how many tokens it has. Before
// another unit, a spaced fraction has no known amount, since "1 / 2 oz" may be a choice of sizes.
fn oil_amount_at(dictionary: Dictionary, line: [Token], at: Size) -> (Amount?, Size)? {
  found = oil_amounts.leading_at(line, at)
  if found is none and not oil_amounts.is_spaced_fraction(line, at) { return none }
  end = found?.end else (at + 3)
  (place, _) = try unit_at(dictionary, line, end)
  if dictionary.units[place].form == :oil { return (found?.amount, end - at) }
  is_spaced = found is not none and line[at..end].any(token => token.key == "/")
  if is_spaced { (none, end - at) } else { none }
}

// Returns the unit's place in the vocabulary, and the place of the token after it.
fn unit_at(dictionary: Dictionary, line: [Token], at: Size) -> (Size, Size)? {
  (:unit(place), length) = try dictionary.longest_phrase(line[at..]) else return none
  (place, at + length)
}

fn in_milliliters(amount: Amount?, unit: Unit) -> Milliliters? {
  Amount { value, parts } = try amount
  nominal = unit.nominal.first_where(size => size.amount == value.div(parts, :half_even))
  nominal?.ml
    else Milliliters.of(try value.mul_div_decimal(Quantity(unit.ml), one * parts, :half_even))
}
