import ./samples { import_rows }

const bottles: [(Str, Str)] = [
  ("EDT", "Dior Sauvage EDT 100ml"),
  ("EDT again", "Dior Sauvage EDT 3.4oz"),
  ("EDP", "Dior Sauvage EDP 100ml"),
  ("mini", "Dior Sauvage EDT 10ml"),
  ("tester", "Dior Sauvage EDT 60ml tester"),
  ("refills", "Dior Sauvage EDT 3x20ml"),
  ("other set", "Dior Sauvage EDT 200ml gift box"),
  ("oil", "Ajmal Wisal CPO 1 tola"),
  ("spray", "Ajmal Wisal Parfum spray 12ml"),
  ("musk", "Ajmal Musk 3ml"),
  ("rose", "Ajmal Rose half tola"),
  ("Chloé", "Chloe EDP 50ml"),
  ("Chloé mini", "Chloe EDP 5ml"),
  ("Nomade", "Chloe Nomade EDP 50ml"),
  ("Nomade mini", "Chloe Nomade EDP 5ml"),
]

fn links_of(gift_set: Str) -> Text {
  var state = State {}
  _ = import_rows(edit state, bottles + [("set", gift_set)])
  links = state.item("set").reading.contents.map(content => find(state, content.piece()))
  links.map(link => if link is :linked(target) { target.code } else { "{link}" }).join(", ")
}

test "each piece links to its own bottle" {
  expect links_of("Dior Sauvage Set EDT 100ml + 2x10ml + EDP 100ml") == "EDT, mini, EDP"
  expect links_of("Ajmal Duo Set: Wisal oil 12ml + Wisal Parfum 12ml + Musk 3ml")
    == "oil, spray, musk"
}

test "a piece isn't linked to a tester, a pack, a set, or another form, concentration or house" {
  gift_set = each(
    "Dior Sauvage EDT 60ml set",
    "Dior Sauvage EDT 20ml set",
    "Dior Sauvage EDT 200ml set",
    "Dior Sauvage oil 10ml set",
    "Dior Sauvage EDP 10ml set",
    "Ajmal Musk spray 3ml set",
    "Ajmal Sauvage EDT 10ml set",
  )

  expect links_of(gift_set) == "not_stocked"
}

test "a piece that gives no form is linked to a bottle of any form, or of none" {
  expect links_of("Ajmal Musk 3ml set") == "musk"
  expect links_of("Dior Sauvage 10ml set") == "mini"
  expect links_of("Ajmal Rose 6ml set") == "rose"
}

test "a piece that could be several bottles isn't linked to any" {
  expect links_of(each("Ajmal Wisal 12ml set", "Dior Sauvage spray 100ml set")) == "ambiguous"
  expect links_of("Dior Sauvage EDT 10ml + pouch") == "mini, no_size"
}

test "a set that credits Chloé isn't linked to the fragrance called Chloé" {
  gift_set = each(
    "Nomade Gift Set by Chloe EDP 50ml + 5ml",
    "Nomade Gift Set EDP 50ml - Chloe + 5ml",
    "Nomade Gift Set EDP 50ml + 5ml - CHLOE",
  )

  expect links_of(gift_set) == "Nomade, Nomade mini"
}

test "a piece that says \"spray\" isn't linked to another concentration than its set's" {
  expect links_of("Dior Sauvage EDP 100ml + 10ml spray") == "EDP, not_stocked"
  expect links_of("Dior EDP Set: Sauvage spray 10ml") == "not_stocked"
}

test "a piece of a set of oils isn't linked to a spray" {
  expect links_of("Ajmal Oil Set: Wisal Parfum 12ml") == "not_stocked"
}

test "an Arabic semicolon parts pieces" {
  expect links_of("Dior Sauvage Set EDT 100ml؛ Deo 100ml") == "EDT, not_stocked"
}

test "a joining word that parts nothing doesn't cost a set its link" {
  gift_set = each(
    "Dior Sauvage Gift Set with EDT 100ml",
    "Dior Sauvage EDT 100ml with gift box",
    "Set Dior Sauvage EDT 100ml with 3.4oz",
  )

  expect links_of(gift_set) == "EDT"
}
