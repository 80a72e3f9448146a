import ./catalog
import ./importing
import ./parse/vocabulary { House }
import ./samples { families_in, family_of, gulf_vocabulary, import_rows, next_tx }
import ./state { Lookalikes }

const wisal: [(Str, Str)] = [
  ("A", "Ajmal Wisal EDP 50ml"),
  ("B", "Ajmal Wisal EDP 100ml"),
  ("C", "Ajmal Wisal 1 tola"),
]

fn state_with(rows: [(Str, Str)]) -> State {
  var state = State {}
  _ = import_rows(edit state, rows)
  state
}

fn split_off(edit state: State, codes: [Text]) {
  var tx = next_tx()
  _ = split(edit state, edit tx, family_of(state, codes[0]), codes, none)
}

test "a split survives an import, and a new code goes to the original family" {
  var state = state_with(wisal)
  split_off(edit state, ["C"])
  _ = import_rows(edit state, wisal + [("D", "Ajmal Wisal EDP 30ml")])
  expect families_in(state) == "A B D | C"
}

test "a split survives the withdrawal and return of either side" {
  var state = state_with(wisal)
  split_off(edit state, ["C"])
  _ = import_rows(edit state, [wisal[each(0, 2)]])
  _ = import_rows(edit state, wisal)
  expect families_in(state) == "A B | C"
}

test "a split survives rewording, and the report names the codes that it held in place" {
  var state = state_with(wisal)
  split_off(edit state, ["C"])
  report = import_rows(edit state, [("A", "Wesal EDP 50ml"), wisal[1], ("C", "Wesal 1 tola")])
  expect families_in(state) == "A B | C" and report.held == ["A", "C"]
}

test "an import that would make two pinned lines look alike is refused" {
  var state = state_with(wisal)
  split_off(edit state, ["B"])
  expect import_rows(edit state, [
    ("A", "Ajmal Wisal 12ml"),
    ("C", "Ajmal Wisal 12ml"),
  ]) fails Lookalikes { first: "A", second: "C" }
}

test "a new lookalike of a pinned line is set apart, and doesn't hold up the import" {
  vague = "Ajmal Wisal 12ml"
  var state = state_with([("B", vague), wisal[2]])
  split_off(edit state, ["C"])
  _ = import_rows(edit state, [("A", vague), ("B", vague), wisal[2], ("D", vague)])
  expect families_in(state) == "A | B | C | D"
}

test "a split takes some of the family's own codes, and leaves some" {
  var state = state_with(wisal + [("M", "Ajmal Musk 1 tola")])
  expect split_off(edit state, ["A", "B", "C"]) fails :one_sided
  expect split_off(edit state, ["A", "M"]) fails :not_in_family("M")
  expect split_off(edit state, ["A", "Z"]) fails :not_in_family("Z")
  split_off(edit state, ["A", "A", "A"])
  expect families_in(state) == "A | B C | M"
}

fn join_families_of(edit state: State, code: Str, other: Str) {
  (family, other_family) = (family_of(state, code), family_of(state, other))
  join(edit state, family, [other_family])
}

const misspelled = ("W", "Ajmal Wesal EDP 30ml")
const also_misspelled = ("X", "Ajmal Wesal EDP 75ml")

test "a join survives an import, and takes in new lines with either spelling" {
  var state = state_with(wisal + [misspelled])
  join_families_of(edit state, "A", "W")
  _ = import_rows(edit state, wisal + [misspelled, also_misspelled, ("D", "Ajmal Wisal 2 tola")])
  expect families_in(state) == "A B C D W X"
}

test "a split undoes a join, for new lines too" {
  var state = state_with(wisal + [misspelled])
  join_families_of(edit state, "A", "W")
  split_off(edit state, ["W"])
  _ = import_rows(edit state, wisal + [misspelled, also_misspelled])
  expect families_in(state) == "A B C | W X"
}

test "a withdrawn code comes back to the family that its own was joined to" {
  var state = state_with(wisal)
  split_off(edit state, ["B", "C"])
  _ = import_rows(edit state, [wisal[0], wisal[1], misspelled])
  join_families_of(edit state, "W", "B")
  _ = import_rows(edit state, wisal + [misspelled])
  expect families_in(state) == "A | B C W"
}

test "a returning code isn't held for its house's new name, even once the old one is dropped" {
  var state = state_with(wisal + [misspelled]), vocabulary = gulf_vocabulary()
  join_families_of(edit state, "A", "W")
  vocabulary.houses[0] = House { name: "Ajmal Perfumes", aliases: ["Ajmal"] }
  expect import_rows(edit state, wisal[..1], vocabulary).held == []
  vocabulary.houses[0].aliases.clear()
  rows: List<(Str, Str)> = [("B", "Ajmal Perfumes Musk 3ml"), ("W", "Ajmal Perfumes Wesal 6ml")]
  expect import_rows(edit state, rows, vocabulary).held == ["B"]
}

test "a pinned code that an earlier release withdrew returns to its family, and isn't held" {
  var state = state_with(wisal + [misspelled])
  join_families_of(edit state, "A", "W")
  _ = import_rows(edit state, wisal)
  state.former_places.clear()
  report = import_rows(edit state, wisal + [("W", "Chanel Allure EDT 100ml")])
  expect report == importing.Report { added: ["W"] } and families_in(state) == "A B C W"
}

test "lines that may be an oil and a spray can't be joined as duplicates" {
  var state = state_with([("A", "Ajmal Wisal 12ml"), ("B", "Ajmal Wisal 12ml")])
  expect join_families_of(edit state, "A", "B") fails :lookalikes(_)
  expect join_families_of(edit state, "A", "A") fails :nothing_to_join
}

test "a family takes a house just when all of its listed lines have it" {
  var state = state_with([("A", "Ajmal Oud 1 tola"), ("B", "Ajmal Musk 2 tola")])
  join_families_of(edit state, "A", "B")
  id = family_of(state, "A")
  houses = [each("", "Ajmal", "Chloé"), each("", "Ajmal", "Chloé")]
  listed = houses[..each(0..=2)]
  rows = List.filled_by(listed.size, at => (["A", "B"][at], "{listed[at]} Oud {at + 1} tola"))
  _ = import_rows(edit state, rows.map(row => (row.0, row.1[..])))
  is_chloe = not listed.is_empty() and listed.all(house => house == "Chloé")
  expect state.families.get(id)
    == Family { house: if is_chloe { "Chloé" } else { "Ajmal" }, name: "Oud" }
}

// Each row has a code, its description, and a wording that reads as an earlier release read that.
fn state_as_misread(rows: [(Str, Str, Str)]) -> State {
  var state = state_with(rows.map(((code, _, misread)) => (code, misread)))
  for (code, description, _) in rows {
    expect state.items.update(code, item => { item.description = description })
  }

  state
}

fn import_again(edit state: State, rows: [(Str, Str, Str)]) -> importing.Report {
  import_rows(edit state, rows.map(((code, description, _)) => (code, description)))
}

test "splits and joins survive an import that reads the same lines differently" {
  rows: List<(Str, Str, Str)> = [
    ("A", "Ajmal Musk 1/4th tola", "Ajmal Musk 1/4 th 1 tola"),
    ("B", "Ajmal Musk 1/4th tola", "Ajmal Musk 1/4 th 1 tola"),
    ("C", "Ajmal Rose half a tola", "Ajmal Rose half a 1 tola"),
    ("D", "Miss Dior EDP 50ml", "Dior Miss EDP 50ml"),
    ("E", "Dior Sauvage Set EDT 100ml / Deo 75ml", "Dior Sauvage Set EDT 100ml Deo 75ml"),
  ]

  var state = state_as_misread(rows)
  split_off(edit state, ["B"])
  for code in ["D", "E"] { join_families_of(edit state, "C", code) }
  report = import_again(edit state, rows)
  expect report.changed.size == 5 and report.held == ["A", "B", "C"]
  expect families_in(state) == "A | B | C D E"
}

test "joined lines that now read alike, and are too vague to be duplicates, hold up the import" {
  with_plus = "Dior Sauvage Set EDT 100ml + Deo 75ml"
  rows: List<(Str, Str, Str)> = [
    ("A", with_plus, with_plus),
    ("B", "Set Dior Sauvage EDT 100ml / Deo 75ml", "Set Dior Sauvage EDT 100ml Deo 75ml"),
  ]

  var state = state_as_misread(rows)
  join_families_of(edit state, "A", "B")
  expect import_again(edit state, rows) fails Lookalikes { first: "A", second: "B" }
}

// The rest of this file tries random histories of imports, splits and joins. Lines are written from
// known facts, so that the rules are judged by those, and not by what the parser made of them.

type Slot = Int where 0 <= it < 6

data Facts { is_musk: Bool, is_oil: Bool, is_tester: Bool, is_set: Bool, hides_form: Bool }

type Step = upload([Facts?; 6]) | split_codes(Slot, Slot) | join_codes(Slot, Slot)

fn Facts.product(self) -> (Bool, Bool) { (@is_musk, @is_set) }

fn Facts.description(self) -> Text {
  name = if @is_musk { "Musk" } else { "Rose" }
  bottle = if @hides_form {
    "12ml"
  } else if @is_oil {
    "Parfum 1 tola"
  } else {
    "Parfum spray 12ml"
  }

  "Ajmal {name} {bottle} {if @is_tester { "tester" } else { "" }} {if @is_set { "set" } else { "" }}"
}

// `decided` has, for each code that a split or a join was about, the family that it should be in.
// `last_listed` also has the codes that are withdrawn.
type History {
  state: State = State {},
  listed: Map<Text, Facts> = Map(),
  last_listed: Map<Text, Facts> = Map(),
  decided: Map<Text, Text> = Map(),
}

// A step that's refused changes nothing, as in the store.
fn History.take_step(edit self, step: Step) {
  var next = copy self
  match step {
    :upload(slots) => next.upload(slots) catch Lookalikes(pair) {
      // Only two codes that a merchandiser has put together can hold up an import.
      expect @decided[pair.first] == @decided[pair.second]
      return
    }
    :split_codes(a, b) => next.split_codes("{a}", "{b}") catch :one_sided | :not_in_family(_) {
      return
    }
    :join_codes(a, b) => next.join_codes("{a}", "{b}") catch :nothing_to_join | :lookalikes(_) {
      return
    }
  }

  self = next
}

fn History.upload(edit self, slots: [Facts?]) {
  @listed.clear()
  for slot, given in slots {
    if given is some(facts) { @listed["{slot}"] = facts }
  }

  rows = @listed.map((code, facts) => (copy code, facts.description()))
  report = import_rows(edit @state, rows.map(row => (row.0[..], row.1[..])))
  expect report.held == @listed.keys().filter(code => {
    @decided.has(code) and @last_listed[code].product() != @listed[code].product()
  })

  for code, facts in @listed { @last_listed[code] = facts }
}

fn History.split_codes(edit self, a: Str, b: Str) {
  if not @listed.has(a) { return }
  _ = @decide_family_of(a)
  split_off(edit @state, [a, b])
  moved = family_of(@state, a)
  expect not @decided.values().has(moved)
  for code in [a, b] { @decided[code] = moved }
}

fn History.join_codes(edit self, a: Str, b: Str) {
  if not @listed.has(a) or not @listed.has(b) { return }
  kept = @decide_family_of(a)
  ended = @decide_family_of(b)
  for code in @decided.keys() {
    if @decided[code] == ended { @decided[code] = kept }
  }

  join_families_of(edit @state, a, b)
}

// Marks all of a family's codes as decided, and returns its id.
fn History.decide_family_of(edit self, code: Str) -> Text {
  side = family_of(@state, code)
  for member in @state.codes_in(side) { @decided[member] = side }
  side
}

fn History.expect_rules_hold(self) {
  var codes = List<Text>()
  for family in catalog.snapshot(@state).families {
    expect Set.of(family.variants.map(variant => variant.choices)).size == family.variants.size
    for variant in family.variants {
      codes += variant.stock.map(line => line.code)
      kinds = variant.stock
        .map(line => @listed[line.code])
        .map(facts => (facts.is_oil, facts.is_tester, facts.is_set))
      expect Set.of(kinds).size == 1
    }
  }

  expect codes.sorted() == @listed.keys().sorted()
  decided = codes.filter(code => @decided.has(code))
  for a in decided {
    for b in decided {
      expect (family_of(@state, a) == family_of(@state, b)) == (@decided[a] == @decided[b])
    }
  }
}

test "the rules hold through any history" (first: [Facts; 6], steps: List<Step>) {
  var history = History {}
  history.upload(first.map(facts => some(facts)))
  for step in steps {
    history.take_step(step)
    history.expect_rules_hold()
  }
}
