import ./samples { families_in, family_of, import_rows, tx_for }
import ./state { Lookalikes }

const wisal: [(Str, Str)] = [
  ("A", "Ajmal Wisal EDP 50ml"),
  ("B", "Ajmal Wisal EDP 100ml"),
  ("C", "Ajmal Wisal 1 tola"),
]

fn state_with(rows: [(Str, Str)]) -> State {
  var state = State {}
  _ = import_rows(edit state, rows)
  state
}

fn split_off(edit state: State, codes: [Text]) {
  var tx = tx_for(state)
  _ = split(edit state, edit tx, family_of(state, codes[0]), codes, none)
}

test "a split survives an import, and a new code goes to the original family" {
  var state = state_with(wisal)
  split_off(edit state, ["C"])
  _ = import_rows(edit state, wisal + [("D", "Ajmal Wisal EDP 30ml")])
  expect families_in(state) == "A B D | C"
}

test "a split survives the withdrawal and return of either side" {
  var state = state_with(wisal)
  split_off(edit state, ["C"])
  _ = import_rows(edit state, [wisal[each(0, 2)]])
  _ = import_rows(edit state, wisal)
  expect families_in(state) == "A B | C"
}

test "a split survives rewording, and the report names the codes that it held in place" {
  var state = state_with(wisal)
  split_off(edit state, ["C"])
  report = import_rows(edit state, [("A", "Wesal EDP 50ml"), wisal[1], ("C", "Wesal 1 tola")])
  expect families_in(state) == "A B | C" and report.held == ["A", "C"]
}

test "an import that would make two pinned lines look alike is refused" {
  var state = state_with(wisal)
  split_off(edit state, ["B"])
  expect import_rows(edit state, [
    ("A", "Ajmal Wisal 12ml"),
    ("C", "Ajmal Wisal 12ml"),
  ]) fails Lookalikes { first: "A", second: "C" }
}

test "a split takes some of the family's own codes, and leaves some" {
  var state = state_with(wisal + [("M", "Ajmal Musk 1 tola")])
  expect split_off(edit state, ["A", "B", "C"]) fails :one_sided
  expect split_off(edit state, ["A", "M"]) fails :not_in_family("M")
  expect split_off(edit state, ["A", "Z"]) fails :not_in_family("Z")
  split_off(edit state, ["A", "A", "A"])
  expect families_in(state) == "A | B C | M"
}

fn join_families_of(edit state: State, code: Str, other: Str) {
  (family, other_family) = (family_of(state, code), family_of(state, other))
  join(edit state, family, [other_family])
}

const misspelled = ("W", "Ajmal Wesal EDP 30ml")
const also_misspelled = ("X", "Ajmal Wesal EDP 75ml")

test "a join survives an import, and takes in new lines with either spelling" {
  var state = state_with(wisal + [misspelled])
  join_families_of(edit state, "A", "W")
  _ = import_rows(edit state, wisal + [misspelled, also_misspelled, ("D", "Ajmal Wisal 2 tola")])
  expect families_in(state) == "A B C D W X"
}

test "a split undoes a join, for new lines too" {
  var state = state_with(wisal + [misspelled])
  join_families_of(edit state, "A", "W")
  split_off(edit state, ["W"])
  _ = import_rows(edit state, wisal + [misspelled, also_misspelled])
  expect families_in(state) == "A B C | W X"
}

test "a withdrawn code comes back to the family that its own was joined to" {
  var state = state_with(wisal)
  split_off(edit state, ["B", "C"])
  _ = import_rows(edit state, [wisal[0], wisal[1], misspelled])
  join_families_of(edit state, "W", "B")
  _ = import_rows(edit state, wisal + [misspelled])
  expect families_in(state) == "A | B C W"
}

test "lines that may be an oil and a spray can't be joined as duplicates" {
  var state = state_with([("A", "Ajmal Wisal 12ml"), ("B", "Ajmal Wisal 12ml")])
  expect join_families_of(edit state, "A", "B") fails :lookalikes(_)
  expect join_families_of(edit state, "A", "A") fails :nothing_to_join
}
