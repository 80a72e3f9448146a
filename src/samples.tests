// Sample data that the tests share.
import json
import tasks
import server/saved_state
import ./importing { Report }
import ./parse/vocabulary { Dictionary, Gender, House, ListedFragrance, Phrase, Vocabulary }
import ./renames { Renames }
import ./state { State }
import ./stock_list { Line }

pub fn gulf_vocabulary() -> Vocabulary {
  json.decode_strict<Vocabulary>(vocabulary_json) catch e {
    panic("the example vocabulary is invalid: {e}")
  }
}

pub fn gulf_dictionary() -> Dictionary { Dictionary(gulf_vocabulary()) }

// The example, with a tola of 11.66 ml.
pub fn true_tola_vocabulary() -> Vocabulary {
  var vocabulary = gulf_vocabulary()
  vocabulary.units[1].ml = 11.66
  vocabulary
}

// The example, with one more house and the optional lists.
pub fn full_vocabulary() -> Vocabulary {
  var vocabulary = gulf_vocabulary()
  vocabulary.houses.push(House { name: "Rasasi" })
  vocabulary.genders = [
    Gender { name: "Men", aliases: ["(M)", "for Men", "for Him", "Pour Homme", "رجالي"] },
    Gender { name: "Women", aliases: ["(W)", "for Women", "for Her"] },
    Gender { name: "Unisex", aliases: ["(U)"] },
  ]

  vocabulary.fragrances = [
    listed("Dior", "Sauvage", "Men", ["Savage", "سوفاج"]),
    listed("Rasasi", "Hawas for Him", "Men"),
    listed("Rasasi", "Hawas for Her", "Women"),
    listed("Dolce & Gabbana", "Light Blue", "Women"),
    listed("Dolce & Gabbana", "Light Blue Pour Homme", "Men"),
    listed("Ajmal", "Dahn Al Oudh", none, ["Dehn Al Oud", "دهن العود"]),
  ]

  vocabulary
}

pub fn listed(house: Str, name: Str, gender: Text?, aliases: List<Phrase> = []) -> ListedFragrance {
  ListedFragrance { house, name, gender, aliases }
}

pub fn vocabulary_with(entries: [ListedFragrance]) -> Vocabulary {
  var vocabulary = full_vocabulary()
  vocabulary.fragrances.extend(entries)
  vocabulary
}

const vocabulary_json: [u8] = embed "../examples/vocabulary.json"

pub const sauvage: [(Str, Str)] = [
  ("S1", "Dior Sauvage EDT 100ml"),
  ("S2", "SAUVAGE by Christian Dior e.d.p. 60 ML"),
  ("S3", "CD Sauvage EDT 3.4oz (Tester)"),
]

pub const gift_set = ("G1", "Dior Sauvage Gift Set (EDT 100ml + Shower Gel 50ml)")

pub const stocked: [(Str, Str)] = [("B1", "Dior Sauvage EDT 100ml"), ("M1", "Ajmal Musk 1/4 tola")]

pub fn lines_of(rows: [(Str, Str)]) -> List<Line> {
  rows.map(((code, description)) => Line { code, description })
}

// Fake changes at the same moment make the same ids, so each gets a moment of its own.
pub fn next_tx() -> saved_state.Tx {
  _ = tasks.sleep(1s)
  saved_state.fake_tx("someone", Clock.now())
}

pub fn import_rows(
  edit state: State,
  rows: [(Str, Str)],
  vocabulary: Vocabulary = gulf_vocabulary(),
) -> Report {
  var tx = next_tx()
  stock = stock_list.read(Dictionary(vocabulary), lines_of(rows))
  importing.replace_stock(edit state, edit tx, stock, Renames(vocabulary))
}

pub fn family_of(state: State, code: Str) -> Text {
  state.items.get(code)?.family else panic("the code isn't on the list")
}

// The codes of each family, as in "A B | C".
pub fn families_in(state: State) -> Text {
  groups = state.items.keys_in(:all).group_by(code => family_of(state, code))
  groups.map((_, codes) => codes.join(" ")).join(" | ")
}
