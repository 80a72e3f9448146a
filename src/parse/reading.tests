import /src/samples { gulf_dictionary }

fn reading(description: Str) -> Reading { read(gulf_dictionary(), "A1", description) }
fn fragrance(description: Str) -> Fragrance { reading(description).title.fragrance }

fn Bottle.summary(self) -> Text {
  "{@form?.name else "?"}, {@concentration else "?"}, {@volume?.label() else "?"}"
}

fn summary(description: Str) -> Text {
  Reading { title, choices, .. } = reading(description)
  "{title.house else "?"}, {title.name}, {choices.bottle()?.summary() else "a set"}"
}

test "a line's attributes are extracted" {
  expect summary("Dior Sauvage EDT 100ml") == "Dior, Sauvage, spray, Eau de Toilette, 100 ml"
  expect summary("1/4 tola Dahn Al Oudh CPO - AJMAL")
    == "Ajmal, Dahn Al Oudh, oil, Perfume Oil, 3 ml"
  expect summary("الحرمين مسك نصف تولة") == "Al Haramain, مسك, oil, ?, 6 ml"
}

test "one bottle reads the same however it's written" {
  plain = reading("Dior Sauvage EDT 100ml")
  other = reading(
    each(
      "SAUVAGE by Christian Dior e.d.t. 100 ML",
      "CD-Sauvage EDT100ml natural spray (new pack)",
      "Dior Sauvage Eau de Toilette (EDT), 3.3 fl.oz / 100ml",
    )
  )

  expect other.title.fragrance == plain.title.fragrance and other.choices == plain.choices
}

test "a house's words are still the house if something that isn't shown comes between them" {
  (plain, broken) = each(
    ("Haramain Oud Al Haramain 1 tola", "Haramain Oud Al (Haramain) 1 tola"),
    ("Dior Homme Christian Dior EDT 10ml", "Dior Homme Christian EDT Dior 10ml"),
    ("Dior Homme C D EDT 10ml", "Dior Homme C 10ml D EDT"),
  )

  expect reading(plain).title == reading(broken).title
}

// The proof that two sets are shown differently takes this for granted.
test "lines and pieces that are shown with the same house and name are the same fragrance" {
  words = ["Al", "Haramain", "Christian", "Dior", "C", "D", "&", "G", "Oud"]
  gaps = [" ", "-", " (", " by ", " EDT ", " 5ml ", " tester ", " 2 pcs "]
  (dictionary, house) = (gulf_dictionary(), each("", "Haramain", "Dior", "D&G"))
  var seen = Map<(Text?, Text), Fragrance>()
  for first in words {
    for second in words {
      for gap in gaps {
        line = "{house} {first}{gap}{second}"
        gift_set = read(dictionary, "A1", "Set: Rose 1ml + {line}")
        for title in gift_set.contents.map(piece => piece.title)
            + [read(dictionary, "A1", line).title] {
          expect seen.get_or_insert((title.house, title.name), title.fragrance) == title.fragrance
        }
      }
    }
  }
}

test "a name may hold its house, a number or a concentration" {
  expect summary("Miss Dior by Dior EDP 50ml") == "Dior, Miss Dior, spray, Eau de Parfum, 50 ml"
  expect fragrance("Dior Miss Dior EDP") == fragrance("Miss Dior EDT")
  expect summary("Chloe EDP 50ml") == "Chloé, Chloé, spray, Eau de Parfum, 50 ml"
  expect fragrance("Chloe by Chloe EDP") == fragrance("Chloé EDT")
  expect fragrance("Chanel No.5 50ml") == fragrance("CHANEL N°5 100ml")
  expect summary("Ajmal Attar Rose EDP 50ml") == "Ajmal, Attar Rose, spray, Eau de Parfum, 50 ml"
}

test "a house stays in the name that's shown just when only spaces come before it" {
  name = each("Miss", "Bleu de", "No 5", "مسك")
  (house, written) = each(("Dior", "Dior"), ("Dior", "Christian Dior"), ("Ajmal", "أجمل"))
  spaces: List<Str> = [" ", "   ", "\t", "\u{a0}", " \u{200f}"]
  breaks: List<Str> = [
    " by ", " - ", "-", " – ", " ـ ", ", ", ". ", " (", " / ", " | ", " 50ml ", " EDP ",
    " tester ",
  ]

  for gap in spaces + breaks {
    shown = if spaces.has(gap) { "{name} {written}" } else { "{name}" }
    expected = Title { house, name: shown, fragrance: fragrance("{house} {name}") }
    for opening in ["", house] {
      line = "{opening} {name}{gap}{written} EDP 50ml"
      expect reading(line).title == expected
      expect reading("{line} + pouch").title == expected
    }
  }
}

test "a line has the same house and name, whichever end its details are at" {
  words = ["", "Dior", "Chloe", "Rose", "- Ajmal", "by Dior"]
  (dictionary, detail) =
    (gulf_dictionary(), each("Tester", "(T)", "50ml", "EDP", "oil", "new pack"))
  for first in words {
    for second in words {
      for third in words {
        name = "{first} {second} {third}"
        for line in ["{detail} {name}", "{name} {detail}"] {
          expect read(dictionary, "A1", line).title == read(dictionary, "A1", name).title
        }
      }
    }
  }
}

test "an ampersand stays in a name, but a house after it doesn't" {
  expect reading("Miss & Dior EDP 50ml").title.name == "Miss &"
}

test "a set's heading keeps the house that ends its name, and not one after its count" {
  expect summary("Miss Dior 3 pcs Set EDP 50ml") == "Dior, Miss Dior, a set"
  expect summary("Sauvage 3 pcs Dior Set EDT 50ml") == "Dior, Sauvage, a set"
}

test "flankers, and namesakes from other houses, are other fragrances" {
  expect fragrance("Dior Sauvage EDT")
    != fragrance(each("Dior Eau Sauvage EDT", "Ajmal Sauvage EDT"))
  expect fragrance("Chanel No 5 50ml") != fragrance("Chanel No 19 50ml")
  expect fragrance("D&G The One (M)") != fragrance("D&G The One (W)")
}

test "every grade is shown, tells fragrances apart, and changes nothing else" {
  line = each(
    "Ajmal Oud # 1 tola",
    "Ajmal Oud 1 tola #",
    "Oud (#), 1 tola - Ajmal",
    "Ajmal Eid Set: Oud # 1 tola + Musk 3ml",
    "Ajmal Eid Set: 1 tola Oud # + Musk 3ml",
    "Ajmal Eid Set: 1 tola Oud #, Musk 3ml",
  )

  plain = reading(line.replace("#", "Royal"))
  var seen = Set<Fragrance>()
  for letters in ["A", "aa", "AAA", "b"] {
    for count in 0..=3 {
      grade = letters + "+".repeat(count)
      graded = reading(line.replace("#", grade))
      title = graded.contents.first()?.title else graded.title
      expect title.name == "Oud {grade}" and not seen.has(title.fragrance)
      seen.add(title.fragrance)
      expect graded.choices.bottle() == plain.choices.bottle()
      expect graded.contents.map(piece => piece.bottle) == plain.contents.map(piece => piece.bottle)
    }
  }
}

test "a plus is no grade after a space or another word, or before a letter or a digit" {
  pieces = each(
    "A + Musk",
    "C+ Musk",
    "AAAA+ Musk",
    "Ana+ Musk",
    "A+Musk",
    "A++Musk",
    "B+3ml",
    "A+½ tola",
    "A+مسك",
  )
  line = "Ajmal 1 tola Oud {pieces}"
  expect reading(line).contents.size == 2 and reading(line) == reading(line.replace("+", " + "))
}

test "what a line says of its form overrules its concentration" {
  expect reading(each("Oud EDP oil 12ml", "Oud EDP 1 tola", "Oud Parfum 1 tola")).choices
      .bottle()?.form
    == :oil
  expect reading("Oud Attar spray 12ml").choices.bottle()?.form == :spray
}

test "a tester is marked, and keeps its fragrance" {
  tester = reading(
    each(
      "TESTER Dior Sauvage EDT",
      "Dior Sauvage EDT (T)",
      "Dior Sauvage tstr",
      "Dior Sauvage تستر",
    )
  )
  expect tester.choices.is_tester and tester.title.fragrance == fragrance("Dior Sauvage")
  expect not reading("Dior Protester EDT").choices.is_tester
}

test "a joiner doesn't make a line a set" {
  choices = reading("Dior Sauvage EDT 100ml Tester with cap").choices
  expect choices.is_tester and not choices.is_set()
}

test "what's missing or contradictory is a gap, and isn't guessed" {
  expect reading("Ajmal Oud 1 tola").gaps() == []
  expect reading("Rasasi Hawas EDP 100ml").gaps() == [:house]
  expect reading(each("Ajmal Oud EDP spray 1 tola", "Ajmal Oud Parfum 12ml")).gaps() == [:form]
  expect reading("Ajmal Oud spray 50ml").gaps() == [:concentration]
  expect reading(each("Ajmal Oud EDP", "Ajmal Oud EDP 95ml 100ml", "Ajmal Oud EDP 50ml 3.4oz"))
      .gaps()
    == [:size]
}

test "lines with no name aren't taken for one fragrance" {
  expect fragrance("EDP 50ml") != read(gulf_dictionary(), "B2", "EDP 50ml").title.fragrance
}

test "any text can be read, and gets a name" (description: Text) {
  expect not reading(description).title.name.is_empty()
}

test "a backslash between digits reads as a slash" {
  line =
    each("Musk # tola", "Musk 2 #th tola", "Musk tola (#)", "Oud EDP # oz", "Set Oud 5ml x #ml")
  numbers = ["1", "2", "3", "4", "16", "50", "١", "٤"]
  for above in numbers {
    for below in numbers {
      for slash in ["/", " / "] {
        plain = line.replace("#", "{above}{slash}{below}")
        expect reading(plain.replace("/", `\`)) == reading(plain)
      }
    }
  }
}

fn has_pack(line: Reading) -> Bool {
  bottles = if line.choices.bottle() is some(bottle) {
    [bottle]
  } else {
    line.contents.map(piece => piece.bottle)
  }

  bottles.any(bottle => bottle.volume is some(volume) and volume.count > 1)
}

test "an asterisk makes a pack wherever an x does, and is otherwise like a dash" {
  sides = [
    "", "3", "No 5", "2000", "20ml", "ml", "3.4 fl oz", "1/4 tola", "tola 1/4", "half a tola",
    "Rose", "Dior", "tester",
  ]
  opening = each("Oud EDP", "Set: Musk 5ml + Oud")
  for before in sides {
    for after in sides {
      with_x = reading("{opening} {before} x {after}")
      expected = if has_pack(with_x) { with_x } else { reading("{opening} {before} - {after}") }
      for asterisk in ["*", " * ", "* ", "＊"] {
        expect reading("{opening} {before}{asterisk}{after}") == expected
      }
    }
  }
}

test "a pack's size may start with a point, and a row of asterisks makes no pack" {
  expect reading("Musk 3*.25 tola") == reading("Musk 3x.25 tola")
  expect reading("Oud 212 *** 100ml") == reading("Oud 212 100ml")
}

// The size is left out and listed as unclear, both in a bottle and in a set's last piece.
fn expect_unsettled(size: Str) {
  bottle = reading("Ajmal Oud EDP {size}")
  expect bottle.choices.bottle() is some(Bottle { volume: none, .. }) and bottle.gaps() == [:size]
  gift_set = reading("Ajmal Set: Musk 5ml + Oud EDP {size}")
  expect gift_set.contents.filter_map(piece => piece.bottle.volume?.label()) == ["5 ml"]
  expect gift_set.gaps() == [:size]
}

test "no size is settled after a number with no unit and a plus" {
  for number in ["100", "3.4", "1/4", "½", "١٠٠", "No 5", "100+50"] {
    for size in ["10ml", ".5 oz", "1/4 tola", "half tola", "3x10ml", "30ml / 1oz"] {
      for plus in ["+", " + "] { expect_unsettled("{number}{plus}{size}") }
    }
  }
}

test "no amount with a comma is settled straight after No" (number: u8, amount: u16) {
  for no in ["No ", "no.", "N°"] {
    for unit in ["ml", " oz", " tola", "ml x 3"] { expect_unsettled("{no}{number},{amount}{unit}") }
  }
}

test "a spaced fraction is unsettled before another unit just when it's read for tolas" {
  name = each("Oud", "Oud No")
  for taken in 1..=16 {
    for parts in 1..=16 {
      amount = "{name} {taken} / {parts}"
      in_tolas = reading("{amount} tola")
      is_fraction = in_tolas.title.name == name and not in_tolas.gaps().has(:size)
      for unit in ["oz", "ml"] {
        if is_fraction {
          expect_unsettled("{amount} {unit}")
        } else {
          expect reading("{amount} {unit}").choices == reading("{parts} {unit}").choices
        }
      }
    }
  }
}

table PieceSize | written: Str        | is_clear: Bool {
  missing       | ""                  | true
  single        | "50ml"              | true
  restated      | "100ml / 3.4oz"     | true
  two_sizes     | "100ml 75ml"        | false
  two_units     | "50ml (3.4oz)"      | false
  repeated      | "100ml Gel 100ml"   | false
  two_of_three  | "100ml 3.4oz 3.4oz" | false
  unreadable    | "50/100ml"          | false
}

test "a set's size is unclear just when a piece's is" (sizes: [PieceSize; 3], is_last_named: Bool) {
  [a, b, c] = sizes
  last = if is_last_named { "Oud" } else { "" }
  gaps = reading("Ajmal Set: Musk {a.written} + Rose {b.written} + {last} {c.written}").gaps()
  expect gaps.has(:size) == sizes.any(size => not size.is_clear)
}

// The rest of this file writes known amounts of tolas, in a bottle and in a set's piece.

const oil_names: [Str] = ["Musk", "Mukhallat 2000", "No 1", "The One", "مسك"]

fn expect_tolas(written: Str, taken: Int, parts: Int) {
  one_ml: choices.Quantity = 1
  volume = choices.Volume { ml: (one_ml * (12 * taken)).div(parts, :half_even) }
  oil = Bottle { form: :oil, concentration: none, volume }
  for name in oil_names {
    title = reading("Ajmal {name} 6ml").title
    single = reading("Ajmal {name} {written}")
    expect (single.title, single.choices.bottle()) == (title, some(oil))
    piece = Content { title, bottle: oil }
    expect reading("Ajmal Set: {name} {written} + {name} {written}").contents == [piece, piece]
  }
}

test "every fraction of a tola reads the same in every form, and leaves nothing in the name" {
  parts = each(2, 3, 4, 8, 16)
  taken = each(1..parts)
  if taken.gcd(parts) != 1 { return }
  for fraction in [
    "{taken}/{parts}",
    "{taken} / {parts}",
    "{taken}/{parts}th",
    "{taken}/{parts}rd",
  ] {
    for (digits, whole) in [(copy fraction, 0), ("2 {fraction}", 2)] {
      for written in ["{digits} tola", "({digits}) tola", "tola {digits}", "tola ({digits})"] {
        expect_tolas(written, whole * parts + taken, parts)
      }
    }

    expect_tolas("1 and {fraction} tola", parts + taken, parts)
  }
}

test "every amount of tolas in words is read, and leaves nothing in the name" {
  numbers = "one two three four five six seven eight nine ten".words().list()
  for (fraction, quarters) in [
    ("quarter", 1),
    ("half", 2),
    ("three quarter", 3),
    ("three quarters", 3),
  ] {
    for link in ["", "a", "of a"] { expect_tolas("{fraction} {link} tola", quarters, 4) }
    for at, number in numbers {
      expect_tolas("{number} tola", at + 1, 1)
      for link in ["and", "and a"] {
        expect_tolas("{number} {link} {fraction} tola", 4 * (at + 1) + quarters, 4)
      }
    }
  }

  expect_tolas("ثمن تولة", 1, 8)
  for half in ["ونصف", "و نصف"] {
    expect_tolas("تولة {half}", 3, 2)
    expect_tolas("٢ تولة {half}", 5, 2)
  }
}

test "a whole number before \"and\" is an amount up to ten" {
  expect_tolas("10 and 1/2 tola", 21, 2)
  expect reading("Ajmal Musk 11 and 1/2 tola").choices == reading("Ajmal Musk 1/2 tola").choices
}

test "any number before \"and a half\" is an amount just when it's 1 to 10" (far: u32) {
  for whole in List.filled_by(13, n => u32(n)) + [far] {
    for (rest, halves) in [("and 1/2 tola", 1), ("and a half tola", 1), ("تولة ونصف", 3)] {
      if 1 <= whole <= 10 {
        expect_tolas("{whole} {rest}", 2 * Int(whole) + 1, 2)
      } else {
        line = reading("Ajmal Musk {whole} {rest}")
        expect line.title.name.starts_with("Musk {whole}")
        expect line.choices.bottle()?.volume?.label() == "{6 * halves} ml"
      }
    }
  }
}

test "a tola isn't taken for one while an amount is left in the name" {
  stray =
    each("1/4", "1/5th", "2000", ".5", "one", "ten", "eleven", "half", "quarters", "ثمن", "ونصف")
  oil = each("Musk {stray} CPO tola", "{stray} Musk tola", "Musk tola CPO {stray}")
  expect reading("Ajmal {oil}").gaps() == [:size]
  expect reading("Ajmal Set: Rose tola + {oil}").contents.map(piece => piece.is_size_unclear)
    == [false, true]
}

test "no number or fraction in English or Arabic words is taken for one tola" {
  words = each(
    "two three four five six seven eight nine ten eleven twelve thirteen fourteen fifteen sixteen",
    "seventeen eighteen nineteen twenty thirty forty fifty sixty seventy eighty ninety hundred",
    "half third thirds quarter quarters eighth eighths sixteenth sixteenths",
    "اثنان اثنين ثلاث ثلاثة أربع أربعة خمس خمسة ست ستة سبع سبعة ثمان ثماني ثمانية تسع تسعة عشر عشرة",
    "نصف ثلث ثلثا ثلثي ثلثين ربع أرباع ثمن أثمان",
  )

  for word in words.words() {
    for size in ["{word} tola", "{word} تولة", "تولة و{word}"] {
      expect reading("Ajmal Musk {size}").choices.bottle()?.volume?.label() != "12 ml"
    }
  }
}

const dividers: [Str] = [
  " - ",
  "- ",
  " -",
  " – ",
  "— ",
  " − ",
  " ـ ",
  "\u{a0}-",
  " -- ",
  "|",
  " | ",
  "｜",
  "[",
  "] ",
  " \{",
  "}",
  " <",
  "> ",
  "【",
  " (",
  ") ",
]

test "a whole number before a divider stays in the name, and changes nothing of the size" {
  (dictionary, divider) = (gulf_dictionary(), each(dividers))
  sizes = [
    "1/4 tola", "¼ tola", "1 / 4 tola", "1/4th tola", "1 1/2 tola", "quarter tola", "half a tola",
    "tola", "a tola", "tola 1/4", "تولة ونصف", "1/2 oz", "1/4 tola x 3",
  ]

  for size in sizes {
    bottle =
      read(dictionary, "A1", "Ajmal Oud {size}").choices.bottle() else panic("it isn't a set")
    for number in ["1", "2", "4", "5", "2000", "1,000", "٢", "One", "Three"] {
      // A number that's left in the name makes a bare tola unclear.
      expected = if size is "tola" | "a tola" { Bottle { ..bottle, volume: none } } else { bottle }
      name = if size == "a tola" { "Oud {number} a" } else { "Oud {number}" }
      oil = "Oud {number}{divider}{size}"
      single = read(dictionary, "A1", "Ajmal {oil}")
      expect single.title.name == name and single.choices.bottle() == expected
      piece = read(dictionary, "A1", "Ajmal Set: Musk 3ml + {oil}").contents[1]
      expect piece.title.name == name and piece.bottle == expected
    }
  }
}

test "a divider parts no other amount, and a dash with no space beside it parts none" {
  divider = each(dividers.filter(it => not it.has('(') and not it.has(')')))
  for size in [
    "1/4#tola", "1 1/2#tola", "1 / 4#tola", "0.5#tola", "half#tola", "tola#1/4", "100#ml", "1#oz",
    "2#x 1/4 tola",
  ] {
    expect reading("Oud {size.replace("#", divider)}") == reading("Oud {size.replace("#", " ")}")
  }

  for size in ["1-1/2 tola", "1–½ oz", "2-tola", "three-quarter tola", "tola 1-1/2"] {
    expect reading("Oud - {size}") == reading("Oud {size.replace("-", " ").replace("–", " ")}")
  }
}
