import ./samples { families_in, family_of, import_rows }

test "a fragrance's bottles, oils and testers are one family, and its sets are another" {
  var state = State {}
  _ = import_rows(edit state, [
    ("A", "Ajmal Wisal EDP 50ml"),
    ("B", "WISAL 1/4 tola - Ajmal"),
    ("C", "Ajmal Wisal EDP 50ml tester"),
    ("D", "Ajmal Wisal set EDP 50ml + 1/4 tola"),
    ("E", "Ajmal Wisal Dhahab EDP 50ml"),
  ])

  expect families_in(state) == "A B C | D | E"
}

test "an import replaces the list, and a code that comes back finds its family" {
  var state = State {}
  _ = import_rows(edit state, [("A", "Oud 1 tola"), ("B", "Musk 1 tola"), ("C", "Rose 1 tola")])
  rose = state.items.get("C")
  report = import_rows(edit state, [("A", "Oud 1 tola"), ("B", "Oud 2 tola"), ("D", "Musk 3ml")])
  expect report == Report { added: ["D"], changed: ["B"], withdrawn: ["C"] }
  expect families_in(state) == "A B | D"

  _ = import_rows(edit state, [("C", "Rose 1 tola")])
  expect state.items.get("C") == rose
}

test "of two lines that may be an oil and a spray, the newer is set apart until it's made clear" {
  var state = State {}
  _ = import_rows(edit state, [("B", "Ajmal Oud 12ml"), ("C", "Ajmal Oud 6ml")])
  for _ in 0..2 {
    _ = import_rows(edit state, [
      ("A", "Ajmal Oud 12ml"),
      ("B", "Ajmal Oud 12ml"),
      ("C", "Ajmal Oud 6ml"),
    ])
    expect families_in(state) == "A | B C"
  }

  _ = import_rows(edit state, [("A", "Ajmal Oud oil 12ml"), ("B", "Ajmal Oud 12ml")])
  expect families_in(state) == "A B"
}

test "a code that an earlier release set apart keeps its family, even if it was withdrawn then" {
  rows: List<(Str, Str)> = [("A", "Ajmal Oud 12ml"), ("B", "Ajmal Oud 12ml")]
  var state = State {}
  _ = import_rows(edit state, rows)
  own = family_of(state, "B")
  _ = import_rows(edit state, rows[..each(1, 2)])
  state.former_places.clear()

  _ = import_rows(edit state, rows[..1])
  _ = import_rows(edit state, rows[1..])
  expect family_of(state, "B") == own
}

// The rest of this file compares histories of uploads with a plain model of where each code goes.

// Wordings with the same `fragrance` and `goods` read the same.
table Wording | written: Str         | fragrance: Str | goods: Str | is_vague: Bool {
  vague       | "Ajmal Oud 12ml"     | "oud"          | "12 ml"    | true
  respelled   | "OUD 12 ML by Ajmal" | "oud"          | "12 ml"    | true
  smaller     | "Ajmal Oud 6ml"      | "oud"          | "6 ml"     | true
  clear       | "Ajmal Oud Oil 12ml" | "oud"          | "oil"      | false
  musk        | "Ajmal Musk 12ml"    | "musk"         | "12 ml"    | true
}

fn Wording.reads_as(self, other: Wording) -> Bool {
  @fragrance == other.fragrance and @goods == other.goods
}

// `apart` has the codes that are set apart, even if they're withdrawn.
type Model { listed: Map<Text, Wording> = Map(), apart: Map<Text, Wording> = Map() }

fn Model.upload(edit self, lines: Map<Text, Wording>) {
  @apart.retain((code, was) => lines.get(code)?.reads_as(was) != false)
  var at_home = List<Wording>()
  for code in lines.keys().sorted_by(code => @listed.get(code)?.reads_as(lines[code]) != true) {
    if @apart.has(code) { continue }
    line = lines[code]
    if line.is_vague and at_home.any(other => other.reads_as(line)) {
      @apart[code] = line
    } else {
      at_home.push(line)
    }
  }

  @listed = lines
}

fn Model.place_of(self, code: Str) -> Text {
  "{@listed[code].fragrance} {if @apart.has(code) { code } else { "" }}"
}

type Slot = a | b | c
type Edit = withdraw_or_return(Slot) | reword(Slot, Wording)

test "a code that was set apart keeps its family just while its line reads the same" (
  steps: List<(Edit, Edit?)>,
) {
  var state = State {}, model = Model {}, ids = Map<Text, Text>()
  var wordings = [Wording.vague; 3], is_listed = [true; 3]
  for (first, second) in steps {
    for change in [some(first), second] {
      match change {
        some(:withdraw_or_return(slot)) => is_listed[Int(slot)] = not is_listed[Int(slot)]
        some(:reword(slot, wording)) => wordings[Int(slot)] = wording
        none => {}
      }
    }

    slots = Slot.all.filter(slot => is_listed[Int(slot)])
    model.upload(Map.of(slots, slot => (copy slot.name, wordings[Int(slot)])))
    _ = import_rows(edit state, slots.map(slot => (slot.name, wordings[Int(slot)].written)))
    for code, _ in model.listed {
      id = family_of(state, code)
      expect ids.get_or_insert(model.place_of(code), id) == id
    }

    expect Set.of(ids.values()).size == ids.size
  }
}
