import /src/samples { full_vocabulary, gulf_dictionary }
import /src/choices { Bottle, Fragrance }
import ./gift_sets { Content }
import ./reading { Reading }

fn read(description: Str) -> Reading {
  reading.read(Dictionary(full_vocabulary()), "A1", description)
}

fn read_without_lists(description: Str) -> Reading {
  reading.read(gulf_dictionary(), "A1", description)
}

// A question mark says that the gender is unclear.
fn Title.summary(self) -> Text {
  "{@name} ({@gender else "none"}{if @is_gender_unclear { "?" } else { "" }})"
}

fn summary(description: Str) -> Text {
  Reading { title, contents, .. } = read(description)
  if contents.is_empty() { return title.summary() }
  "{title.summary()}: {contents.map(piece => piece.title.summary()).join(" + ")}"
}

const marks_for_men: [Str] = ["Men", "(M)", "(MEN)", "for Him", "(for men)", "pour-homme", "رجالي"]

test "a mark, wherever it stands, puts its gender at the end of the name" {
  words = ["Ajmal", "Blue", "Oud", "EDP", "100ml", "tester"]
  at = each(0..=words.size)
  for mark in marks_for_men {
    line = read("{words[..at].join(" ")} {mark} {words[at..].join(" ")}")
    expect line.title.summary() == "Blue Oud Men (Men)"
    expect line == read("Ajmal Blue Oud EDP 100ml tester Men (M)") and line.gaps() == []
  }
}

test "a marked line is the fragrance that its new name is, and not the plain one" {
  marked = read("Ajmal Khamrah (U) EDP 100ml").title
  expect marked.summary() == "Khamrah Unisex (Unisex)"
  expect marked.fragrance == read_without_lists("Ajmal Khamrah Unisex").title.fragrance
  expect marked.fragrance != read("Ajmal Khamrah EDP 100ml").title.fragrance
}

test "part of a word is no mark" {
  line = "Ajmal {each("Oud Yemen", "Menthe", "M", "Men's Club")} EDP 100ml"
  expect read(line) == read_without_lists(line)
}

test "a bottle with marks of two genders reads as if they were words, and is unclear" {
  line = each("Dior Sauvage Men Women", "Dior (W) Sauvage for Men", "Sauvage Men & Women Dior")
  mixed = read("{line} EDT 100ml")
  expect mixed.title == Title { ..read_without_lists(line).title, is_gender_unclear: true }
  expect mixed.gaps() == [:gender]
}

test "a mark isn't a name by itself" {
  expect summary("Chloe (W) EDP 50ml") == "Chloé Women (Women)"
  expect summary("Chloe (W) (M) EDP 50ml") == "Chloé W M (none?)"
  expect summary("EDP 50ml Men Women") == "Men Women (none?)"
  expect summary("EDP 50ml (W)") == "A1 Women (Women)"
  expect read("EDP 50ml (W)").title.fragrance == read("EDP 50ml").title.fragrance
}

test "a mark doesn't settle a sum" {
  expect read("Ajmal Oud EDP {each("100 (M) + 10ml", "100 + for Men 10ml")}").gaps() == [:size]
}

test "a set's one gender goes to its name, and to each piece with that name or none" {
  line = each(
    "Ajmal Wisal (W) Set: Deo 75ml + Wisal EDP 50ml + EDP 10ml",
    "Ajmal Wisal Set for Her: Deo 75ml + Wisal EDP 50ml + EDP 10ml",
    "Ajmal Wisal Set: Deo 75ml + Wisal EDP 50ml + EDP 10ml Women",
    "Ajmal Wisal Set: Deo 75ml + Wisal EDP 50ml + (W) + EDP 10ml",
    "Ajmal Wisal Set: (W) + Deo 75ml + Wisal EDP 50ml + EDP 10ml",
  )

  expect summary(line)
    == "Wisal Women (Women): Deo (none) + Wisal Women (Women) + Wisal Women (Women)"
}

test "another piece takes the set's gender if it holds a mark" {
  expect summary("Ajmal Eid Set: Musk 3ml + Rose 3ml (W) + Oud 3ml")
    == "Eid Women (Women): Musk (none) + Rose Women (Women) + Oud (none)"
  expect summary("Ajmal Eid Set: Musk EDP 50ml + 10ml (W) + 5ml")
    == "Eid Women (Women): Musk (none) + Musk Women (Women) + Musk (none)"
}

test "more of the first piece, with no mark of its own, is the same fragrance" {
  (opening, first) = each(
    ("Ajmal Eid Set (W): Musk EDP 50ml", "Musk (none)"),
    ("Ajmal Eid Set: Musk (W) EDP 50ml", "Musk Women (Women)"),
    ("Ajmal Eid Set: Musk EDP 50ml#(W)", "Musk Women (Women)"),
    ("Ajmal Wisal Set (W): Hair Oil 50ml", "Hair (none)"),
    ("Dior Eid Set (W): Savage EDT 50ml", "Sauvage (Men)"),
    ("Rasasi Eid Set (W): Hawas EDP 50ml", "Hawas for Her (Women)"),
    ("Rasasi Eid Set (U): Hawas EDP 50ml", "Hawas (none?)"),
  )

  for joiner in [" + ", ", ", "; ", " / ", " with ", " w/ ", " & "] {
    pieces = read("{opening}#10ml#Rose 3ml#Parfum 5ml".replace("#", joiner)).contents
    expect pieces.map(piece => piece.title.summary()) == [first, first, "Rose (none)", first]
    expect pieces[1].title == pieces[0].title and pieces[3].title == pieces[0].title
  }
}

test "a piece that's the heading's fragrance takes the set's gender, and not the first piece's" {
  expect summary("Ajmal Wisal Set (W): Gel 75ml + EDP 50ml")
    == "Wisal Women (Women): Gel (none) + Wisal Women (Women)"
  line = "Ajmal Wisal Set (W): Deo Spray 50ml#10ml#Rose 3ml#Parfum 5ml"
  expect summary(line.replace("#", each(" + ", ", ", "; ", " / ", " with ", " w/ ", " & ")))
    == "Wisal Women (Women): Deo (none) + Deo (none) + Rose (none) + Wisal Women (Women)"
}

test "a piece that's listed just under another gender doesn't take its set's" {
  line = "Dior Eid Set (W): Savage EDT 100ml + Rasasi Hawas EDP 50ml"
  expect summary(line) == "Eid Women (Women): Sauvage (Men) + Hawas for Her (Women)"
}

test "a set is unclear if its name is, or any piece" {
  line = each(
    "Rasasi Hawas Set: Hawas (M) EDP 50ml + Hawas (W) EDP 50ml",
    "Rasasi Eid Set: Musk 3ml + Hawas EDP 50ml",
  )

  expect read(line).gaps() == [:gender]
}

test "if a set's name has several genders, it's unclear, and each mark goes just to its piece" {
  line = each(
    "Ajmal Wisal (M) Set EDP 50ml + 10ml + Wisal (W) 50ml",
    "Ajmal Wisal Set (U): (M) Wisal EDP 50ml, 10ml with 50ml for Her",
    "Ajmal Wisal Set for Him & for Her: EDP 50ml (M) + 10ml + 50ml (W)",
  )

  expect summary(line) == "Wisal (none?): Wisal Men (Men) + Wisal (none) + Wisal Women (Women)"
  expect read(line).gaps() == [:gender]
}

test "with several genders, a piece of another name goes by its own marks alone" {
  expect summary("D&G Eid Set (M): Musk (W) 50ml + 10ml + Light Blue EDT 100ml")
    == "Eid Men (Men): Musk Women (Women) + Musk (none) + Light Blue (Women)"
  expect summary("Ajmal Wisal Set EDP 50ml + Deo (M) 75ml + Unisex Pouch")
    == "Wisal (none): Wisal (none) + Deo Men (Men) + Pouch Unisex (Unisex)"
}

test "an extra of another gender changes neither its set's name nor the other pieces" {
  var vocabulary = full_vocabulary()
  for edit entry in vocabulary.fragrances {
    if entry.name.starts_with("Light Blue") { entry.aliases.push("LB") }
  }

  dictionary = Dictionary(vocabulary)
  (name, again) = each(
    ("D&G Light Blue", "Light Blue"),
    ("D&G Light Blue", "LB"),
    ("Rasasi Hawas", "HAWAS"),
    ("Dior Sauvage", "Savage"),
    ("Ajmal Wisal", "Wisal"),
  )

  // The set's own mark stands at one "#". The others are left out, with any "+" that they touch.
  for layout in [
    "# {name} # EDT 100ml # + 10ml #",
    "#+ {name} EDT 100ml + Deo 75ml + {again} 5ml #",
    "{name} # Set: Gel 50ml + EDT 100ml # + 10ml",
    "{name} Set: #+ Gel 50ml + {again} # EDT 100ml",
    "{name} Set #: {again} # EDT 100ml + 10ml # + Musk 3ml",
  ] {
    for at, byte in layout.bytes {
      if byte != '#' { continue }
      for (own, other) in [("(M)", "Unisex"), ("Pour Homme", "(W)"), ("for Her", "Men")] {
        line = "{layout[..at]}{own}{layout[at + 1..]}".replace("#+", "").replace("#", "")
        alone = reading.read(dictionary, "A1", line)
        with_extra = reading.read(dictionary, "A1", "{line} + {other} Pouch")
        expect with_extra.title == alone.title
        expect with_extra.contents[..alone.contents.size] == alone.contents
      }
    }
  }
}

test "a mark between two joiners stands in the piece before it, whichever they are" {
  line = "Rasasi Duo Set: Hawas EDP 100ml#(M)#Hawas EDP 100ml#for Her"
  expect summary(line.replace("#", each(" + ", ", ", "; ", " / ", " with ", " w/ ", " & ")))
    == "Duo (none): Hawas for Him (Men) + Hawas for Her (Women)"
}

test "a plus parts pieces before a comma does, on either side of a mark" {
  pieces = each("Hawas 100ml, (M) + Hawas 100ml, (W)", "(M), Hawas 100ml + (W), Hawas 100ml")
  expect summary("Rasasi Duo Set: {pieces}")
    == "Duo (none): Hawas for Him (Men) + Hawas for Her (Women)"
}

test "a mark before the first piece is no piece" {
  line = each("(W) + Ajmal Wisal EDP 50ml + Deo 75ml", "Ajmal Wisal EDP Set (W) + Deo 75ml")
  expect summary(line) == "Wisal Women (Women): Wisal Women (Women) + Deo (none)"
}

test "a piece with marks of two genders keeps them, and makes its set unclear" {
  line = "Ajmal Wisal Set EDP 50ml + {each("Wisal Men Women 10ml", "10ml Men Women")}"
  expect summary(line) == "Wisal (none?): Wisal (none) + Wisal Men Women (none?)"
  expect read(line).gaps() == [:gender]
}

test "the w/ that parts pieces is no mark" {
  var vocabulary = full_vocabulary()
  vocabulary.genders[1].aliases.push("W")
  line = "Ajmal Wisal {each("", "W", "Men")} Set EDP 50ml # Deo 75ml"
  expect reading.read(Dictionary(vocabulary), "A1", line.replace("#", "w/"))
    == reading.read(Dictionary(vocabulary), "A1", line.replace("#", "+"))
}

const fragments: [Str] = [
  "Oud", "Rose", "by Dior", "set", ":", "+", ",", "&", "/", "with", "w/", "(", ")", "EDT", "oil",
  "tester", "100ml", "3.4oz", "10ml", "212",
]

// All that's read of a set but its genders.
fn Reading.outline(self) -> List<(Text?, Text, Bottle, Bool)> {
  @contents.map((Content { title, bottle, is_tester, .. }) => {
    (title.house, title.name.trim_suffix(" Men"), bottle, is_tester)
  })
}

test "a mark, wherever it stands, changes nothing of a set but genders" (
  picks: List<u8>,
  place: u8,
) {
  words = picks.map(pick => fragments[pick % fragments.size])
  at = place % (words.size + 1)
  (before, after) = ("Ajmal {words[..at].join(" ")}", "{words[at..].join(" ")} set")

  // Without the mark, these would leave an empty first piece or empty brackets, where it leaves
  // none.
  if words.join(" ").contains(": +") or (before.ends_with("(") and after.starts_with(")")) {
    return
  }

  for mark in ["Men", "(M)", "(for Him)"] {
    marked = read("{before} {mark} {after}")
    expect marked.outline() == read("{before} - {after}").outline() and marked.title.gender == "Men"
  }
}

test "a mark doesn't come between words that are read together" {
  line = each(
    "# Tester Ajmal Oud EDP 50ml + 10ml",
    "Ajmal Oud EDP 50ml + 10ml Tester # Set",
    "Ajmal Oud Set # with EDP 50ml",
    "Ajmal Oud Set # of # 2 EDP 50ml",
    "Ajmal Oud EDP with # gift box 50ml",
    "Ajmal Oud EDP 50ml and # with Deo 75ml set",
    "Ajmal Oud Set EDP 100ml, # 3.4oz",
    "Chloe Nomade Set EDP 50ml + 5ml # Chloe",
  )

  for mark in marks_for_men {
    expect read(line.replace("#", mark)).outline() == read(line.replace("#", "-")).outline()
  }
}

// The proof that two sets are shown differently takes this for granted.
test "pieces that are shown with the same house, name and gender are the same fragrance" {
  words = ["", "Hawas", "Two", "T", "for", "Him", "Men", "(M)", "M", "(W)", "Rasasi"]
  dictionary = Dictionary(full_vocabulary())
  var seen = Map<(Text?, Text, Text?), Fragrance>()
  for first in words {
    for second in words {
      for last in words.flat_map(word => ["{word}", "({word}", "EDT {word}"]) {
        line = "Rasasi Set: Rose 1ml + {first} {second} {last} 5ml"
        for Content { title, .. } in reading.read(dictionary, "A1", line).contents {
          shown = (title.house, title.name, title.gender)
          expect seen.get_or_insert(shown, title.fragrance) == title.fragrance
        }
      }
    }
  }
}
