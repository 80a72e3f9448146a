import sim
import ./parse/reading
import ./parse/vocabulary { Gender }
import ./samples { family_of, gulf_dictionary, import_rows, listed, vocabulary_with }

const bottles: [(Str, Str)] = [
  ("EDT", "Dior Sauvage EDT 100ml"),
  ("EDT again", "Dior Sauvage EDT 3.4oz"),
  ("EDP", "Dior Sauvage EDP 100ml"),
  ("mini", "Dior Sauvage EDT 10ml"),
  ("tester", "Dior Sauvage EDT 60ml tester"),
  ("refills", "Dior Sauvage EDT 3x20ml"),
  ("other set", "Dior Sauvage EDT 200ml gift box"),
  ("oil", "Ajmal Wisal CPO 1 tola"),
  ("spray", "Ajmal Wisal Parfum spray 12ml"),
  ("musk", "Ajmal Musk 3ml"),
  ("rose", "Ajmal Rose half tola"),
  ("Chloé", "Chloe EDP 50ml"),
  ("Chloé mini", "Chloe EDP 5ml"),
  ("Nomade", "Chloe Nomade EDP 50ml"),
  ("Nomade mini", "Chloe Nomade EDP 5ml"),
]

fn links_of(gift_set: Str) -> Text {
  var state = State {}
  _ = import_rows(edit state, bottles + [("set", gift_set)])
  links = state.item("set").reading.contents.map(content => find(state, content.piece()))
  links.map(link => if link is :linked(target) { target.code } else { "{link}" }).join(", ")
}

test "each piece links to its own bottle" {
  expect links_of("Dior Sauvage Set EDT 100ml + 2x10ml + EDP 100ml") == "EDT, mini, EDP"
  expect links_of("Ajmal Duo Set: Wisal oil 12ml + Wisal Parfum 12ml + Musk 3ml")
    == "oil, spray, musk"
}

test "a piece isn't linked to a tester, a pack, a set, or another form, concentration or house" {
  gift_set = each(
    "Dior Sauvage EDT 60ml set",
    "Dior Sauvage EDT 20ml set",
    "Dior Sauvage EDT 200ml set",
    "Dior Sauvage oil 10ml set",
    "Dior Sauvage EDP 10ml set",
    "Ajmal Musk spray 3ml set",
    "Ajmal Sauvage EDT 10ml set",
  )

  expect links_of(gift_set) == "not_stocked"
}

test "a piece that gives no form is linked to a bottle of any form, or of none" {
  expect links_of("Ajmal Musk 3ml set") == "musk"
  expect links_of("Dior Sauvage 10ml set") == "mini"
  expect links_of("Ajmal Rose 6ml set") == "rose"
}

test "a piece that could be several bottles isn't linked to any" {
  expect links_of(each("Ajmal Wisal 12ml set", "Dior Sauvage spray 100ml set")) == "ambiguous"
  expect links_of("Dior Sauvage EDT 10ml + pouch") == "mini, no_size"
}

test "a set that credits Chloé isn't linked to the fragrance called Chloé" {
  gift_set = each(
    "Nomade Gift Set by Chloe EDP 50ml + 5ml",
    "Nomade Gift Set EDP 50ml - Chloe + 5ml",
    "Nomade Gift Set EDP 50ml + 5ml - CHLOE",
  )

  expect links_of(gift_set) == "Nomade, Nomade mini"
}

test "a piece that says \"spray\" isn't linked to another concentration than its set's" {
  expect links_of("Dior Sauvage EDP 100ml + 10ml spray") == "EDP, not_stocked"
  expect links_of("Dior EDP Set: Sauvage spray 10ml") == "not_stocked"
}

test "a piece of a set of oils isn't linked to a spray" {
  expect links_of("Ajmal Oil Set: Wisal Parfum 12ml") == "not_stocked"
}

test "an Arabic semicolon parts pieces" {
  expect links_of("Dior Sauvage Set EDT 100ml؛ Deo 100ml") == "EDT, not_stocked"
}

test "a joining word that parts nothing doesn't cost a set its link" {
  gift_set = each(
    "Dior Sauvage Gift Set with EDT 100ml",
    "Dior Sauvage EDT 100ml with gift box",
    "Set Dior Sauvage EDT 100ml with 3.4oz",
  )

  expect links_of(gift_set) == "EDT"
}

test "a tester with no size is still a tester, even if nothing else is said of it" {
  expect links_of("Dior Sauvage EDT 100ml + {each("Deo tester", "tester EDP", "tester")}")
    == "EDT, tester"
  expect links_of("Dior Sauvage Set tester") == "tester"
}

test "a tester opens a line after punctuation or ignored words, but not after a house" {
  pieces = "Sauvage EDT 100ml + 10ml"
  expect links_of("{each("*Tester*", "New pack, tester")} Dior {pieces}") == "tester, tester"
  expect links_of("Dior Tester {pieces}") == "tester, mini"
}

// The rest of this file writes sets whose testers are known. A "#" stands for a word for a tester.

// `code` is the bottle that the piece is, if it isn't a tester.
table Spray | kind: Str | size: Str | code: Str {
  large     | "EDT"     | "100ml"   | "EDT"
  strong    | "EDP"     | "100ml"   | "EDP"
  small     | "EDT"     | "10ml"    | "mini"
}

table Mark | piece: Str {
  unmarked | "KIND SIZE"
  first    | "# KIND SIZE"
  within   | "KIND # SIZE"
  last     | "KIND SIZE #"
}

table Layout | line: Str                         | marks_all: Bool {
  set_first  | "Dior Sauvage Set PIECES"         | false
  set_last   | "Dior Sauvage PIECES, gift box"   | false
  opening    | "# Dior Sauvage PIECES, gift box" | true
  in_heading | "Dior # Sauvage Set PIECES"       | true
  at_colon   | "Dior Sauvage Set #: PIECES"      | true
  before_set | "Dior Sauvage PIECES # Gift Set"  | true
}

test "two sets are duplicates just when they have the same testers, and no tester is linked" (
  sprays: [Spray; 3],
  layouts: [Layout; 2],
  marks: [[Mark; 3]; 2],
) {
  word = sim.one_of(["tester", "(T)", "(Tester)", "تستر"])
  joiner = sim.one_of([" + ", " with ", " & ", ", ", " / "])
  var choices = List<Choices>(), goods = List<List<(Text, Bool)>>()
  for side, layout in layouts {
    var pieces = List<Text>(), held = List<(Text, Bool)>()
    for at, spray in if side == 0 { copy sprays[..] } else { sprays.reversed() } {
      mark = marks[side][at]
      pieces.push(mark.piece.replace("KIND", spray.kind).replace("SIZE", spray.size))
      held.push((spray.code, layout.marks_all or mark is not :unmarked))
    }

    line = layout.line.replace("PIECES", pieces.join(joiner)).replace("#", word)
    expect links_of(line)
      == held.map(((code, is_tester)) => if is_tester { "tester" } else { copy code }).join(", ")
    choices.push(reading.read(gulf_dictionary(), "set", line).choices)
    expect choices[side].is_tester == held.any(((_, is_tester)) => is_tester)
    goods.push(held.sorted())
  }

  expect (choices[0] == choices[1]) == (goods[0] == goods[1])
}

test "genders share no family and no link, even if their names run together alike" {
  var vocabulary =
    vocabulary_with([listed("Ajmal", "Gentlemen", "Women"), listed("Ajmal", "Catwomen", "Men")])

  vocabulary.genders.push(Gender { name: "(Men) Kids", aliases: ["(K)"] })
  vocabulary.genders.push(Gender { name: "Men Kids", aliases: ["(B)"] })
  var rows = List<(Text, Text)>()
  for name in ["", "T", "Two", "Wo", "Gentle", "Gentlemen", "Cat", "Catwo", "Catwomen"] {
    for mark in ["", "(M)", "(W)", "(U)", "(K)", "(B)"] {
      rows.push(("#{name}{mark}", "Ajmal {name} {mark} EDP 50ml"))
      rows.push(("#{name}{mark} set", "Ajmal {name} {mark} EDP 50ml set"))
    }
  }

  var state = State {}, genders = Map<Text, Text>()
  _ = import_rows(edit state, rows.map(row => (row.0[..], row.1[..])), vocabulary)
  for (code, _) in rows {
    line = state.item(code).reading
    gender = line.title.gender else continue
    expect genders.get_or_insert(family_of(state, code), gender) == gender
    for piece in line.contents {
      expect piece.title.gender == gender
      expect find(state, piece.piece()) is :linked(target)
        and target.family == family_of(state, code.trim_suffix(" set"))
    }
  }
}
