fn keys(text: Str) -> Text { split(text).map(token => token.key).join(" ") }

test "numbers are parted from the letters around them" {
  expect keys("EDP100ML") == "edp 100 ml"
  expect keys("3×20ml+1/4tola") == "3 x 20 ml + 1/4 tola"
  expect keys("1½ tola") == "1 1/2 tola"
}

test "a point is a decimal point only where it's written as one" {
  expect keys("No.5 3.4fl.oz.") == "no 5 3.4 fl oz"
  expect keys("No.5 .25 oz") == "no 5 .25 oz"
}

test "a number's zero may be left out after any space, dash or joiner, or a pack's count" {
  spaces = List.filled_by(0x3001, code => Char.of(u32(code)) else 'a').filter(c => c.is_space())
  gaps = (spaces + "-–—+&,،;:/([×".char_list()).map(c => "{c}") + [" 3x", " 3 X"]
  for gap in gaps {
    for (zero, rest) in [("0", ".25"), ("٠", "٫٢٥")] {
      expect keys("Musk{gap}{rest} tola") == keys("Musk{gap}{zero}{rest} tola").replace("0.", ".")
    }
  }
}

test "a point that ends a word, a bracket or a row of points isn't a decimal point" {
  expect keys("{each("EDT", "Onyx", "X", "(T)", "[M]", "Oud..", "مسك")}.50ml").ends_with(" 50 ml")
}

test "case, accents, apostrophes and spacing don't count" {
  expect key_of(split("HERMÈS J’Adore E.D.P.")) == key_of(split("hermes j adore edp"))
  expect keys("D&G") == "d and g"
}

test "Arabic digits and spellings are evened out" {
  expect keys("\u{200f}تُـولة ١١٫٦٦مل") == "توله 11.66 مل"
  expect keys("أجمل") == keys("اجمل")
}

test "a character counts the same in its full-width, Arabic or mathematical form" {
  wide = List.filled_by(94, n => {
    (Char(u8(0x21 + n)), Char.of(u32(0xff01 + n)) else panic("it's a character"))
  })

  for (plain, other) in wide + [(';', '؛'), ('/', '\u{2215}'), ('/', '\u{2044}')] {
    for (before, after) in [("ml", "Deo"), ("1", "4"), ("1 ", " 4"), ("Musk ", "5")] {
      expect keys("{before}{other}{after}") == keys("{before}{plain}{after}")
    }
  }
}

test "any text can be split, and no token is empty" (text: Text) {
  expect split(text).all(token => not token.key.is_empty() and not token.text.is_empty())
}
