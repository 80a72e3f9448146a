import ./samples { families_in, import_rows }

test "a fragrance's bottles, oils and testers are one family, and its sets are another" {
  var state = State {}
  _ = import_rows(edit state, [
    ("A", "Ajmal Wisal EDP 50ml"),
    ("B", "WISAL 1/4 tola - Ajmal"),
    ("C", "Ajmal Wisal EDP 50ml tester"),
    ("D", "Ajmal Wisal set EDP 50ml + 1/4 tola"),
    ("E", "Ajmal Wisal Dhahab EDP 50ml"),
  ])

  expect families_in(state) == "A B C | D | E"
}

test "an import replaces the list, and a code that comes back finds its family" {
  var state = State {}
  _ = import_rows(edit state, [("A", "Oud 1 tola"), ("B", "Musk 1 tola"), ("C", "Rose 1 tola")])
  rose = state.items.get("C")
  report = import_rows(edit state, [("A", "Oud 1 tola"), ("B", "Oud 2 tola"), ("D", "Musk 3ml")])
  expect report == Report { added: ["D"], changed: ["B"], withdrawn: ["C"] }
  expect families_in(state) == "A B | D"

  _ = import_rows(edit state, [("C", "Rose 1 tola")])
  expect state.items.get("C") == rose
}

test "of two lines that may be an oil and a spray, the newer is set apart until it's made clear" {
  var state = State {}
  _ = import_rows(edit state, [("B", "Ajmal Oud 12ml"), ("C", "Ajmal Oud 6ml")])
  for _ in 0..2 {
    _ = import_rows(edit state, [
      ("A", "Ajmal Oud 12ml"),
      ("B", "Ajmal Oud 12ml"),
      ("C", "Ajmal Oud 6ml"),
    ])
    expect families_in(state) == "A | B C"
  }

  _ = import_rows(edit state, [("A", "Ajmal Oud oil 12ml"), ("B", "Ajmal Oud 12ml")])
  expect families_in(state) == "A B"
}
