import /src/choices { Fragrance }
import /src/samples { gulf_dictionary }

fn scanned(description: Str) -> List<Term> { terms.scan(gulf_dictionary(), description) }
fn read_set(description: Str) -> SetReading { read(gulf_dictionary(), scanned(description)) }

fn summary(description: Str) -> Text {
  SetReading { title, contents, .. } = read_set(description)
  pieces = contents.map((Content { title: own, bottle, .. }) => {
    "{own.house else "?"} {own.name} {bottle.form?.name else "?"} {bottle.volume?.label() else "?"}"
  })

  "{title.house else "?"} {title.name}: {pieces.join(" + ")}"
}

test "a line is a set if it says so, or adds something to a bottle" {
  expect is_set(scanned(each("Sauvage Giftset", "طقم أجمل", "Sauvage EDT 100ml + pouch")))
  expect not is_set(scanned(each("Sunset EDT 100ml", "Rose + Oud EDP 50ml", "Chance EDT 3x20ml")))
}

test "a piece with no name is more of the first piece" {
  description = each(
    "Dior Sauvage Gift Set (EDT 100ml + Shower Gel 50ml + EDT 10ml)",
    "Dior Sauvage EDT 3pcs set 100ml, 3.4oz, Shower Gel 50ml & 10ml",
    "Gift set Dior Sauvage EDT 100ml/3.4oz + Shower Gel 50ml + 10ml",
    "Dior Sauvage EDT 100ml + Shower Gel 50ml + 10ml +",
  )

  expect summary(description)
    == "Dior Sauvage: Dior Sauvage spray 100 ml + Dior Shower Gel ? 50 ml + Dior Sauvage spray 10 ml"
}

test "a heading gives its house and form to the pieces that have none" {
  expect summary("Ajmal Eid Attar Set: Rose & Oud 3ml, Haramain Musk EDP 50ml")
    == "Ajmal Eid: Ajmal Rose & Oud oil 3 ml + Al Haramain Musk spray 50 ml"
}

test "a perfume that's listed after an extra takes the heading's name" {
  expect summary("Dior Sauvage Set: Shower Gel 50ml + EDT 100ml")
    == "Dior Sauvage: Dior Shower Gel ? 50 ml + Dior Sauvage spray 100 ml"
}

test "a first piece that has the heading's name is no extra" {
  expect summary("Sauvage Parfum Set: Dior Sauvage Spray 100ml + Parfum 10ml")
    == "Dior Sauvage: Dior Sauvage spray 100 ml + Dior Sauvage spray 10 ml"
}

test "a piece that gives only its concentration isn't dropped" {
  expect summary("Ajmal Wisal EDP 50ml + Attar")
    == "Ajmal Wisal: Ajmal Wisal spray 50 ml + Ajmal Wisal oil ?"
}

test "a set that lists nothing has one piece, of no known size" {
  expect summary("Dior Sauvage EDT Coffret") == "Dior Sauvage: Dior Sauvage spray ?"
}

test "sets differ by their pieces and their count, and not by their order" {
  plain = read_set("Ajmal Set: Oud 1 tola + Musk 1/2 tola").gift_set
  expect read_set("Ajmal Set: Musk oil 6ml + Oud oil 12ml").gift_set == plain
  other =
    each("Ajmal Set: Oud 1 tola + Musk spray 6ml", "Ajmal 3pc Set: Oud 1 tola + Musk 1/2 tola")
  expect read_set(other).gift_set != plain
}

test "a joiner parts nothing within a name, or before more about the same piece" {
  expect summary("Dior Sauvage Set EDT 100ml / 3.4oz + 10ml")
    == "Dior Sauvage: Dior Sauvage spray 100 ml + Dior Sauvage spray 10 ml"
  expect summary("Ajmal Eid Set: 3ml / 1/4 tola Rose") == "Ajmal Eid: Ajmal Rose oil 3 ml"
  expect summary("Ajmal Eid Set: 3ml Rose & Oud + 6ml Amber")
    == "Ajmal Eid: Ajmal Rose & Oud ? 3 ml + Ajmal Amber ? 6 ml"
  detail = each("/ (3.4oz)", "/ EDT 3.4oz", ", spray", ";", "/ tester", ",")
  expect summary("Set: Sauvage EDT 100ml {detail} by Dior")
    == "Dior Sauvage: Dior Sauvage spray 100 ml"
}

test "a name goes on after a size that's given in two units" {
  expect summary("Gift Set Dior Sauvage EDT 100ml / 3.4oz for Men + Deo 75ml")
    == "Dior Sauvage for Men: Dior Sauvage for Men spray 100 ml + Dior Deo ? 75 ml"
  expect summary("Dior Set: 100ml, 3.4oz Sauvage EDT") == "Dior Sauvage: Dior Sauvage spray 100 ml"
}

test "the same size in another unit is a new piece if it has a concentration of its own" {
  contents = read_set("Set Sauvage EDT 100ml with EDP 3.4oz").contents
  expect contents.map(piece => piece.bottle.concentration else "?")
    == ["Eau de Toilette", "Eau de Parfum"]
}

test "the slash of w/o parts nothing" {
  expect read_set("Set: Sauvage EDT 100ml {each("w/o", "w/out")} box").contents.size == 1
}

test "a comma between two sizes parts pieces, even after a name or before a concentration" {
  expect summary("Ajmal Eid Set: 3ml Rose{each(",", ";", " and", " &")} 6ml Amber")
    == "Ajmal Eid: Ajmal Rose ? 3 ml + Ajmal Amber ? 6 ml"
  expect summary("Set: Musk 6ml, Attar, 3ml") == summary("Set: Musk 6ml + Attar, 3ml")
}

test "a comma parts pieces before an ampersand in a name does" {
  pieces = each("3ml Rose & Oud# 6ml Amber", "3ml Rose and Oud & Musk# Amber & Iris 6ml")
  expect read_set("Ajmal Set: {pieces.replace("#", each(",", ";", ", and"))}")
    == read_set("Ajmal Set: {pieces.replace("#", " +")}")
  expect summary("Ajmal Set: 3ml Rose & Oud, 6ml Amber")
    == "Ajmal Rose & Oud: Ajmal Rose & Oud ? 3 ml + Ajmal Amber ? 6 ml"
}

// README.md gives this as a limit.
test "a later \"and\" doesn't part pieces before an ampersand in a name does" {
  expect summary("Ajmal Eid Set: 3ml Rose & Oud and 6ml Amber")
    == "Ajmal Eid: Ajmal Rose ? 3 ml + Ajmal Oud and Amber ? 6 ml"
}

test "an ampersand still parts pieces if a size comes before the comma, or the comma parts nothing" {
  expect summary("Ajmal Set: 3ml Rose & {each("3ml Oud", "Oud 3ml")}, 6ml Amber")
    == "Ajmal Rose: Ajmal Rose ? 3 ml + Ajmal Oud ? 3 ml + Ajmal Amber ? 6 ml"
  expect summary("Ajmal Set: 100ml Rose & Deo, 3.4oz")
    == "Ajmal Rose: Ajmal Rose ? 100 ml + Ajmal Deo ? 100 ml"
}

test "a concentration between two joiners opens a piece, unless a slash ties it to one that has none" {
  expect summary("Ajmal Wisal Set: EDP, 50ml{each(Joiner.all).written}Attar, 3ml")
    == "Ajmal Wisal: Ajmal Wisal spray 50 ml + Ajmal Wisal oil 3 ml"
  expect summary("Set: Musk 6ml with Attar, 3ml") == summary("Set: Musk 6ml + Attar, 3ml")
  expect summary("Set: Musk 6ml / Attar, 3ml") == summary("Set: Musk 6ml / Attar + 3ml")
}

test "a perfume keeps its details, and an extra may be of its size" {
  pieces = each(
    "100ml, EDT with Gel 100ml",
    "EDT 100ml with 3.4oz Gel",
    "EDT 100ml, 3.4oz Gel",
    "EDT 100ml / Gel 3.4oz",
    "EDT 100ml and with Gel 100ml",
    "EDT 100ml w/ and Gel 100ml",
  )

  expect summary("Dior Sauvage Set {pieces}")
    == "Dior Sauvage: Dior Sauvage spray 100 ml + Dior Gel ? 100 ml"
}

test "a set reads the same, wherever its house is credited" {
  words = each(
    ["Nomade", "Gift Set", "EDP", "50ml", "+ 5ml", "with Attar 3ml"],
    ["Nomade", "EDP", "Set:", "50ml", "+ 5ml", "+ 3ml"],
    ["Set Nomade", "EDP", "spray", "50ml", "& EDT", "5ml"],
  )

  plain = summary("Chloe {words.join(" ")}")
  for at in 1..=words.size {
    (before, after) = (words[..at].join(" "), words[at..].join(" "))
    for credit in ["by Chloe", "- CHLOE", "(Chloé)"] {
      // Where a piece starts, only "by" tells a credit from a piece that's called Chloé.
      if before.trim_suffix(":").ends_with("Set") and credit != "by Chloe" { continue }
      expect summary("{before} {credit} {after}") == plain
      expect summary("Chloe {before} {credit} {after}") == plain
    }
  }
}

test "a house names a piece if nothing sets it off, or if it isn't the set's house" {
  expect summary("Chloe Duo Set: Nomade EDP 50ml + {each("Chloe EDP 5ml", "5ml Chloe EDP")}")
    == "Chloé Duo: Chloé Nomade spray 50 ml + Chloé Chloé spray 5 ml"
  expect summary("Dior Sauvage Set EDT 100ml + EDP 5ml by Chloe")
    == "Dior Sauvage: Dior Sauvage spray 100 ml + Chloé Chloé spray 5 ml"
}

test "a piece is the same if it repeats some of what its set says" {
  (kind, repeats) = each(
    ("EDT", "EDT|spray|EDT vapo"),
    ("Parfum spray", "Parfum|spray|Parfum spray"),
    ("Parfum oil", "Parfum|Parfum oil"),
  )

  for repeat in repeats.split('|') {
    for opening in ["Oud {kind} 50ml +", "Oud {kind} Set 50ml with", "Eid {kind} Set: Oud"] {
      expect read_set("{opening} 10ml {repeat}") == read_set("{opening} 10ml")
    }
  }
}

test "a piece of another kind takes nothing from its set, and an oil takes no concentration" {
  (kind, own) = each(
    ("EDP", "oil"),
    ("EDP", "Parfum"),
    ("EDP", "oil spray"),
    ("Attar", "spray"),
    ("Attar", "oil"),
    ("oil", "Parfum"),
  )

  expect read_set("Oud {kind} 50ml + {own} 10ml").contents[1]
    == read_set("Set Oud {own} 10ml").contents[0]
}

test "a plus parts pieces as a comma does, if the number before it ends a piece that has a size" {
  first = each("3ml Mukhallat 2000", "3ml Oud No 5", "Oud 3ml x 2", "Oud tola 1/4")
  with_plus = read_set("Ajmal Set: {first} + 6ml Rose")
  expect with_plus == read_set("Ajmal Set: {first}, 6ml Rose")
  expect with_plus.contents[1].bottle.volume?.label() == "6 ml"
}

test "\"of\" after a word for a set changes nothing, and makes a count of a number" {
  (before, after) = each(
    ("Dior Sauvage", "EDT 100ml + Deo 75ml"),
    ("Dior Sauvage", "with EDT 100ml"),
    ("Dior Sauvage EDT", "100ml + 10ml"),
    ("Dior Sauvage EDT", "3 x 10ml"),
    ("Dior Sauvage EDT", "+ 10ml"),
    ("Ajmal Eid", ": Rose of Taif 3ml + Musk 3ml"),
    ("Ajmal Musk", "- 1/4 tola"),
    ("Ajmal Musk", "2 tola"),
    ("", "Miss Dior EDP 50ml"),
    ("Sauvage EDT 100ml + 10ml", "by Dior"),
    ("Dior Sauvage EDT 100ml + 10ml", ""),
  )

  for word in ["Set", "gift box", "Coffret -", "طقم"] {
    line = "{before} {word} # {after}"
    expect read_set(line.replace("#", "of")) == read_set(line.replace("#", ""))
    for (written, count) in [
      ("2", 2),
      ("12", 12),
      ("٣", 3),
      ("Two", 2),
      ("3 pieces", 3),
      ("two pcs", 2),
    ] {
      expect read_set(line.replace("#", "OF {written}"))
        == read_set(line.replace("#", "{count} pcs"))
    }
  }
}

test "a word for a spray in the first piece changes no later piece's fragrance" {
  heading = each("Dior Sauvage Set:", "Dior Sauvage EDT Set", "Sauvage Set:", "Dior Set:", "Dior")
  for first in [
    "Deo # 150ml",
    "# Deo 150ml",
    "Deo 150ml, #",
    "Deo #",
    "Musk Oil # 3ml",
    "Dune EDT # 50ml",
    "Dior Sauvage # 50ml",
    "Dior Deo # 75ml",
    "# 50ml",
  ] {
    for later in ["EDT 100ml", "10ml", "Spray 10ml", "1 tola", "tester", "Gel 50ml + Parfum 5ml"] {
      line = "{heading} {first} + {later}"
      for word in ["Spray", "vapo", "natural spray"] {
        expect later_fragrances(line.replace("#", word)) == later_fragrances(line.replace("#", ""))
      }
    }
  }
}

fn later_fragrances(description: Str) -> List<Fragrance> {
  read_set(description).contents[1..].map(piece => piece.title.fragrance)
}

const fragments: [Str] = [
  "Dior", "Oud", "set", ":", "+", ",", "&", "EDT", "3", "pcs", "x", "ml", "tola", "1/2", "with",
  "w", "/", "(", ")", "1", "half", "و", "of", "spray",
]

test "any jumble of a set's words can be read" (picks: List<u8>) {
  description = picks.map(pick => fragments[pick % fragments.size]).join(" ")
  expect not read_set(description).contents.is_empty()
}

// The rest of this file writes sets from known pieces, and expects to read those pieces back.

table Joiner | written: Str {
  plus       | " + "
  with_word  | " with "
  short_with | " W/"
  and_word   | " and "
  ampersand  | " & "
  slash      | " / "
  comma      | ", "
  semicolon  | "; "
  comma_and  | ", and "
  comma_with | ", with "
}

// The ways to open a set whose first piece is 100 ml of Sauvage EDT.
table Opening  | written: Str {
  size_last    | "Dior Sauvage Gift Set EDT 100ml"
  kind_last    | "Dior Sauvage Gift Set 100ml EDT spray"
  set_last     | "Dior Sauvage EDT (100ml) Gift Set"
  house_last   | "Gift Set Sauvage EDT 100ml by Dior"
  in_two_units | "Dior Sauvage EDT Set 100ml / 3.4oz"
  with_slashes | "Dior Sauvage Set 100ml / EDT / spray"
}

table Extra   | written: Str             | shown: Str {
  sized       | "Deo 75ml"               | "Dior Deo ? 75 ml"
  same_size   | "Shower Gel 3.4oz"       | "Dior Shower Gel ? 100 ml"
  nameless    | "10ml"                   | "Dior Sauvage spray 10 ml"
  other_kind  | "Attar 3ml"              | "Dior Sauvage oil 3 ml"
  joined_name | "Rose & Oud oil 6ml"     | "Dior Rose & Oud oil 6 ml"
  name_with   | "Balm with Aloe 50ml"    | "Dior Balm with Aloe ? 50 ml"
  other_house | "Ajmal Musk 12ml/1 tola" | "Ajmal Musk oil 12 ml"
}

test "a set's pieces are read back, whatever parts them" (
  opening: Opening,
  extras: List<(Joiner, Extra)>,
  before_pouch: Joiner?,
) {
  var description: Text = opening.written, expected = "Dior Sauvage: Dior Sauvage spray 100 ml"
  for (joiner, extra) in extras {
    description += joiner.written + extra.written
    expected += " + {extra.shown}"
  }

  if before_pouch is some(joiner) {
    description += "{joiner.written}Pouch"
    expected += " + Dior Pouch ? ?"
  }

  expect summary(description) == expected
}

test "a joiner changes nothing beside a word for a set, or between a size and no new piece" {
  (before, after) = each(
    ("Dior Sauvage Gift Set", "EDT 100ml + Deo 75ml"),
    ("Ajmal Eid 2 pcs Set", "Rose & Oud 3ml + Musk 3ml"),
    ("Dior Sauvage EDT", "gift box 100ml"),
    ("Dior Sauvage EDT 100ml", "gift box"),
    ("Set Dior Sauvage EDT 100ml", "3.4oz"),
    ("Set Dior Sauvage EDT 100ml", "(3.4oz)"),
    ("Set Dior Sauvage EDT 100ml", "spray + 10ml"),
    ("Set Dior Sauvage EDT 100ml + Deo 75ml", ""),
  )

  for joiner in Joiner.all {
    if joiner is :plus { continue }  // It always parts pieces.
    expect read_set("{before}{joiner.written}{after}") == read_set("{before} {after}")
  }
}
