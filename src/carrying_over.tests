import ./parse/vocabulary { House, Vocabulary }
import ./review
import ./samples { families_in, family_of, gulf_vocabulary, import_rows }

// Each house is its name and then its aliases, as in "Dior=CD".
fn with_houses(houses: [Str]) -> Vocabulary {
  Vocabulary {
    ..gulf_vocabulary(),
    houses: houses.map(written => {
      phrases = written.split('=').list()
      var house = House { name: phrases[0] }
      for alias in phrases[1..] { house.aliases.push(alias) }
      house
    }),
  }
}

test "a house is the same just if its old name is an alias, for at least one upload" {
  var state = State {}
  _ = import_rows(edit state, [("A", "Old Oud Set 3ml"), ("B", "Old Oud Set 3ml")], with_houses([
    "Old",
  ]))
  ids = [family_of(state, "A"), family_of(state, "B")]
  renamed = each("New=Old", "New")
  _ = import_rows(edit state, [("C", "New Musk 3ml")], with_houses([renamed]))
  _ = import_rows(edit state, [("B", "New Oud Set 3ml"), ("A", "New Oud Set 3ml")], with_houses([
    "New",
  ]))
  for at, code in ["A", "B"] {
    expect ids.find(family_of(state, code)) == if renamed == "New" { none } else { some(at) }
  }
}

test "of a product's families, that under the new name is kept, or else the first in the draft" {
  rows: List<(Str, Str)> = [("A", "Alam Oud 3ml"), ("B", "al Zain Oud 6ml"), ("C", "Zahra Oud 9ml")]
  (merged, kept) =
    each(("Zahra=Alam=al Zain", "C"), ("Alam=Zahra=al Zain", "A"), ("New=Zahra=Alam=al Zain", "B"))
  apart = with_houses(["Alam", "al Zain", "Zahra"])
  var state = State {}
  _ = import_rows(edit state, rows, apart)
  id = family_of(state, kept)
  _ = import_rows(edit state, rows[..each(1, 3)], apart)
  _ = import_rows(edit state, rows + [("D", "Alam Oud 12ml")], with_houses([merged]))
  expect state.codes_in(id) == ["A", "B", "C", "D"]
}

test "a family that a join put under the new name is kept before one that sorts first" {
  rows: List<(Str, Str)> = [("A", "Alam Oud 3ml"), ("B", "Badr Oud 6ml"), ("C", "Zahra Oudh 9ml")]
  var state = State {}
  _ = import_rows(edit state, rows, with_houses(["Alam", "Badr", "Zahra"]))
  (kept, other) = (family_of(state, "C"), family_of(state, "B"))
  review.join(edit state, kept, [other])
  _ = import_rows(edit state, rows, with_houses(["Zahra=Alam=Badr"]))
  expect state.codes_in(kept) == ["A", "B", "C"]
}

test "pinned codes stay in the family that their product gives up, and aren't held" {
  rows: List<(Str, Str)> = [("A", "New Oud 3ml"), ("B", "Old Oud 6ml"), ("C", "Old Oudh 9ml")]
  var state = State {}
  _ = import_rows(edit state, rows, with_houses(["New", "Old"]))
  (kept, other) = (family_of(state, "B"), family_of(state, "C"))
  review.join(edit state, kept, [other])
  longer = rows + [("D", "Old Oud 1ml"), ("E", "New Oudh 2ml")]
  expect import_rows(edit state, longer, with_houses(["New=Old"])).held == []
  expect families_in(state) == "A D | B C E"
}

test "a code that has been set apart under both names keeps the family that it was last in" {
  var state = State {}
  for line in each(["New Oud 3ml", "Old Oud 3ml"], ["Old Oud 3ml", "New Oud 3ml"]) {
    _ = import_rows(edit state, [("A", line), ("B", line)], with_houses(["New", "Old"]))
  }

  own = family_of(state, "B")
  rows: List<(Str, Str)> = [("A", "New Oud 3ml"), ("B", "New Oud 3ml")]
  _ = import_rows(edit state, rows[..each(1, 2)], with_houses(["New=Old"]))
  _ = import_rows(edit state, rows, with_houses(["New=Old"]))
  expect family_of(state, "B") == own
}
