import ./parse/vocabulary { NominalSize, Phrase, Vocabulary }
import ./review
import ./samples { families_in, family_of, gulf_vocabulary, import_rows, next_tx }
import ./state { Lookalikes }

test "a fragrance's bottles, oils and testers are one family, and its sets are another" {
  var state = State {}
  _ = import_rows(edit state, [
    ("A", "Ajmal Wisal EDP 50ml"),
    ("B", "WISAL 1/4 tola - Ajmal"),
    ("C", "Ajmal Wisal EDP 50ml tester"),
    ("D", "Ajmal Wisal set EDP 50ml + 1/4 tola"),
    ("E", "Ajmal Wisal Dhahab EDP 50ml"),
  ])

  expect families_in(state) == "A B C | D | E"
}

test "an import replaces the list, and a code that comes back finds its family" {
  var state = State {}
  _ = import_rows(edit state, [("A", "Oud 1 tola"), ("B", "Musk 1 tola"), ("C", "Rose 1 tola")])
  rose = state.items.get("C")
  report = import_rows(edit state, [("A", "Oud 1 tola"), ("B", "Oud 2 tola"), ("D", "Musk 3ml")])
  expect report == Report { added: ["D"], changed: ["B"], withdrawn: ["C"] }
  expect families_in(state) == "A B | D"

  _ = import_rows(edit state, [("C", "Rose 1 tola")])
  expect state.items.get("C") == rose
}

test "of two lines that may be an oil and a spray, the newer is set apart until it's made clear" {
  var state = State {}
  _ = import_rows(edit state, [("B", "Ajmal Oud 12ml"), ("C", "Ajmal Oud 6ml")])
  for _ in 0..2 {
    _ = import_rows(edit state, [
      ("A", "Ajmal Oud 12ml"),
      ("B", "Ajmal Oud 12ml"),
      ("C", "Ajmal Oud 6ml"),
    ])
    expect families_in(state) == "A | B C"
  }

  _ = import_rows(edit state, [("A", "Ajmal Oud oil 12ml"), ("B", "Ajmal Oud 12ml")])
  expect families_in(state) == "A B"
}

test "a code that an earlier release set apart keeps its family, even if it was withdrawn then" {
  rows: List<(Str, Str)> = [("A", "Ajmal Oud 12ml"), ("B", "Ajmal Oud 12ml")]
  var state = State {}
  _ = import_rows(edit state, rows)
  own = family_of(state, "B")
  _ = import_rows(edit state, rows[..each(1, 2)])
  state.former_places.clear()

  _ = import_rows(edit state, rows[..1])
  _ = import_rows(edit state, rows[1..])
  expect family_of(state, "B") == own
}

test "a set-apart code is compared by the description that it was last listed with" {
  var state = State {}, with_nominal = gulf_vocabulary()
  with_nominal.units[2].nominal.push(NominalSize { amount: 0.4, ml: 12 })
  _ = import_rows(edit state, [("A", "Ajmal Oud 12ml"), ("B", "Ajmal Oud 12ml")])
  own = family_of(state, "B")
  for vocabulary in [with_nominal, gulf_vocabulary()] {
    _ = import_rows(edit state, [("B", "Ajmal Oud 0.4oz")], vocabulary)
    expect family_of(state, "B") == own
  }
}

test "a set-apart code moves if the vocabulary makes a set of it, though its description is the same" {
  rows: List<(Str, Str)> = [("A", "Ajmal Oud Kit 12ml"), ("B", "Ajmal Oud Kit 12ml")]
  var state = State {}
  _ = import_rows(edit state, rows, Vocabulary { ..gulf_vocabulary(), ignored_words: ["kit"] })
  _ = import_rows(edit state, rows[1..], Vocabulary { ..gulf_vocabulary(), set_words: ["kit"] })
  expect state.families.get(family_of(state, "B"))?.name == "Oud Gift Set"
}

// The next test compares histories of uploads with a plain model of where each code goes.

// Wordings with the same `product` and `goods` read the same.
table Wording | written: Str         | product: Str | goods: Str | is_vague: Bool {
  vague       | "Ajmal Oud 12ml"     | "oud"        | "12 ml"    | true
  respelled   | "OUD 12 ML by Ajmal" | "oud"        | "12 ml"    | true
  in_ounces   | "Ajmal Oud 0.4oz"    | "oud"        | "0.4 oz"   | true
  smaller     | "Ajmal Oud 6ml"      | "oud"        | "6 ml"     | true
  clear       | "Ajmal Oud Oil 12ml" | "oud"        | "oil"      | false
  musk        | "Ajmal Musk 12ml"    | "musk"       | "12 ml"    | true
}

// A wording, and the goods that the vocabulary makes of it.
data ModelLine { wording: Wording, goods: Text }

fn Wording.read(self, has_nominal: Bool) -> ModelLine {
  ModelLine {
    wording: self,
    goods: if self is :in_ounces and has_nominal { "12 ml" } else { @goods },
  }
}

fn ModelLine.reads_as(self, other: ModelLine) -> Bool {
  @wording.product == other.wording.product and @goods == other.goods
}

fn ModelLine.is_same_as(self, other: ModelLine) -> Bool {
  @reads_as(other) or @wording == other.wording
}

// `apart` has the codes that are set apart, even if they're withdrawn.
type Model { listed: Map<Text, ModelLine> = Map(), apart: Map<Text, ModelLine> = Map() }

fn Model.upload(edit self, lines: Map<Text, ModelLine>) {
  @apart.retain((code, was) => lines.get(code)?.is_same_as(was) != false)
  oldest_first = lines.keys().sorted_by(code => {
    (was, line) = (@listed.get(code), lines[code])
    (was?.reads_as(line) != true, was?.is_same_as(line) != true)
  })

  var at_home = List<ModelLine>()
  for code in oldest_first {
    line = lines[code]
    if @apart.has(code) or (line.wording.is_vague and at_home.any(other => other.reads_as(line))) {
      @apart[code] = line
    } else {
      at_home.push(line)
    }
  }

  @listed = lines
}

fn Model.place_of(self, code: Str) -> Text {
  "{@listed[code].wording.product} {if @apart.has(code) { code } else { "" }}"
}

type Slot = a | b | c
type Edit = withdraw_or_return(Slot) | reword(Slot, Wording) | add_or_drop_nominal

test "a code that was set apart keeps its family just while its line is written or read the same" (
  opening: Wording,
  steps: List<(Edit, Edit?)>,
) {
  var state = State {}, model = Model {}, ids = Map<Text, Text>()
  var wordings = [opening; 3], is_listed = [true; 3], has_nominal = false
  for (first, second) in steps {
    for change in [some(first), second] {
      match change {
        some(:withdraw_or_return(slot)) => is_listed[Int(slot)] = not is_listed[Int(slot)]
        some(:reword(slot, wording)) => wordings[Int(slot)] = wording
        some(:add_or_drop_nominal) => has_nominal = not has_nominal
        none => {}
      }
    }

    var vocabulary = gulf_vocabulary()
    if has_nominal {
      vocabulary.units[2].nominal.push(NominalSize { amount: 0.4, ml: 12 })
    }

    slots = Slot.all.filter(slot => is_listed[Int(slot)])
    model.upload(Map.of(slots, slot => (copy slot.name, wordings[Int(slot)].read(has_nominal))))
    rows = slots.map(slot => (slot.name, wordings[Int(slot)].written))
    _ = import_rows(edit state, rows, vocabulary)
    for code, _ in model.listed {
      id = family_of(state, code)
      expect ids.get_or_insert(model.place_of(code), id) == id
    }

    expect Set.of(ids.values()).size == ids.size
  }
}

// The rest of this file takes two shops through one history. One of them keeps respelling the names
// in its vocabulary, and its codes have to go just where the other's do.

type Spelling = as_given | capitals | alias

fn Spelling.apply(self, edit name: Phrase, edit aliases: List<Phrase>) {
  match self {
    :as_given => {}
    :capitals => name = name.upper_ascii()
    :alias => swap(edit name, edit aliases[0])
  }
}

data Spellings { house: Spelling = :as_given, concentration: Spelling = :as_given }

fn Spellings.vocabulary(self) -> Vocabulary {
  var vocabulary = gulf_vocabulary()
  edit haramain = vocabulary.houses[1]
  @house.apply(edit haramain.name, edit haramain.aliases)
  edit parfum = vocabulary.concentrations[2]
  parfum.aliases.insert(0, "Absolu")  // It sorts before the other concentrations.
  @concentration.apply(edit parfum.name, edit parfum.aliases)
  vocabulary
}

// Each can be written in two ways that read the same.
table Goods | written: Str                   | respelled: Str {
  vague     | "Haramain Oud Parfum 12ml"     | "OUD Extrait 12 ML by Al Haramain"
  vague_set | "Haramain Oud Set Parfum 12ml + EDP 5ml + Chanel Coco 5ml" | "الحرمين Oud Set EDP 5ml + Chanel Coco 5ml + Extrait 12ml"
  clear     | "Haramain Oud Parfum Oil 12ml" | "Al Haramain Oud Extrait 1 tola"
  musk      | "Haramain Musk Parfum 6ml"     | "Al Haramain Musk Extrait 6ml"
}

type Step =
  | upload(Spellings)
  | withdraw_or_return(Slot)
  | respell(Slot)
  | reuse(Slot, Goods)
  | split_off(Slot)
  | join(Slot, Slot)

data Row { goods: Goods, is_listed: Bool = true, is_respelled: Bool = false }

fn Row.description(self) -> Str {
  if @is_respelled { @goods.respelled } else { @goods.written }
}

// `rows` is the list that the buyer will upload next, and `held` is from the last reply.
type Shop { rows: [Row; 3], state: State = State {}, held: List<Text> = [] }

// A step that's refused changes nothing, as in the store.
fn Shop.take_step(edit self, step: Step) {
  var state = copy @state, tx = next_tx()
  match step {
    :upload(spellings) => {
      slots = Slot.all.filter(slot => @rows[Int(slot)].is_listed)
      rows = slots.map(slot => (slot.name, @rows[Int(slot)].description()))
      report = import_rows(edit state, rows, spellings.vocabulary()) catch Lookalikes(_) { return }
      @held = report.held
    }
    :withdraw_or_return(slot) => @rows[Int(slot)].is_listed = not @rows[Int(slot)].is_listed
    :respell(slot) => @rows[Int(slot)].is_respelled = not @rows[Int(slot)].is_respelled
    :reuse(slot, goods) => @rows[Int(slot)].goods = goods
    :split_off(slot) => {
      item = state.items.get(slot.name) else return
      _ = review.split(edit state, edit tx, item.family, [slot.name], none) catch :one_sided {
        return
      }
    }
    :join(first, second) => {
      (some(kept), some(other)) =
        (state.items.get(first.name), state.items.get(second.name)) else return
      review.join(edit state, kept.family, [other.family]) catch :nothing_to_join | :lookalikes(_) {
        return
      }
    }
  }

  @state = state
}

test "respelling the vocabulary's names moves no code, in any history" (
  opening: Goods,
  steps: List<(Step, Spellings)>,
) {
  var steady = Shop { rows: [Row { goods: opening }; 3] }
  var respelling = copy steady, ids = Map<Text, Text>()
  for (first, spellings) in steps {
    for step in [first, :upload(spellings)] {
      respelling.take_step(step)
      steady.take_step(if step is :upload(_) { :upload(Spellings {}) } else { step })
      codes = steady.state.items.keys_in(:all)
      expect respelling.state.items.keys_in(:all) == codes and respelling.held == steady.held
      for code in codes {
        id = family_of(respelling.state, code)
        expect ids.get_or_insert(family_of(steady.state, code), id) == id
      }

      expect Set.of(ids.values()).size == ids.size
    }
  }
}
