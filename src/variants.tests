import ./parse/reading
import ./samples { gulf_dictionary }

// Each line's code is its place in the list.
fn grouped(descriptions: [Str]) -> Text {
  dictionary = gulf_dictionary()
  members = List.filled_by(descriptions.size, at => {
    Member { code: "{at}", choices: reading.read(dictionary, "{at}", descriptions[at]).choices }
  })

  variants_of(members).map(variant => variant.codes.join("=")).join(" ")
}

test "lines for the same bottle share a variant" {
  expect grouped(["Oud CPO 1/4 tola", "Oud CPO 6ml", "OUD ATTAR 3 ML"]) == "0=2 1"
  expect grouped([]) == ""
}

test "an oil, a spray, their testers, a pack and a set of one size are all different" {
  lines = [
    "Oud Parfum oil 12ml",
    "Oud Parfum spray 12ml",
    "Oud Parfum oil 12ml tester",
    "Oud Parfum spray 12ml tester",
    "Oud Parfum oil 2x12ml",
    "Oud Parfum oil 12ml gift set",
  ]

  expect grouped(lines) == "0 1 2 3 4 5"
}

test "a set with a full-width plus isn't a duplicate of its bottle" {
  expect grouped(["Oud EDP 50ml", "Oud EDP 50ml＋50ml", "Oud EDP 50ml + 50ml"]) == "0 1=2"
}
