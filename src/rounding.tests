import ./parse/reading
import ./samples { gulf_dictionary }

test "a size is rounded to a tenth with a half going up, unless it's under 1 ml" {
  cases: List<(Milliliters, Milliliters)> = [
    (0.0001, 0.0001),
    (0.75, 0.75),
    (0.9999, 0.9999),
    (1, 1),
    (1.0499, 1),
    (1.05, 1.1),
    (1.25, 1.3),
    (34.98, 35),
    (99_999.95, 100_000),
    (100_000, 100_000),
  ]

  for (read, shown) in cases { expect rounded_ml(read) == shown }
}

// How each is shown, if they're the variants of one family.
fn sizings_of(descriptions: [Str]) -> List<Sizing> {
  dictionary = gulf_dictionary()
  sizings(descriptions.map(line => rounded_choices(reading.read(dictionary, "A1", line))))
}

test "just the bottles that rounding would make alike are shown as they were read" {
  lines = ["Musk Oil 2.85ml", "Musk Oil 2.95ml", "Musk Oil 2.9ml", "Musk Oil 2.9499ml"]
  expect sizings_of(lines) == [:as_read, :rounded, :as_read, :as_read]
  expect sizings_of([]) == []
}

test "bottles that differ in more than size are rounded" {
  other =
    each("EDP 2.9ml", "CPO 2.9ml", "2.9ml", "Oil 2.9ml tester", "Oil 3 x 2.9ml", "Oil 2.9ml set")
  expect sizings_of(["Musk Oil 2.915ml", "Musk {other}"]) == [:rounded, :rounded]
}

test "sets are alike once rounded, whatever the order of their pieces" {
  (first, second) = each(
    ("Musk 2.915ml + Oud 6ml", "Musk 2.9ml + Oud 6ml"),
    ("Musk 2.915ml + Oud 6ml", "Oud 6ml + Musk 2.9ml"),
    ("Musk 2.91ml tester + Musk 2.92ml", "Musk 2.92ml tester + Musk 2.91ml"),
  )

  expect sizings_of(["Eid Set: {first}", "Eid Set: {second}"]) == [:as_read, :as_read]
}

test "sets that differ in more than size are rounded" {
  other = each("Set: Musk 2.9ml + Rose 6ml", "Set: Musk 2.9ml", "3 pcs Set: Musk 2.9ml + Oud 6ml")
  expect sizings_of(["Eid Set: Musk 2.915ml + Oud 6ml", "Eid {other}"]) == [:rounded, :rounded]
}
