import /src/samples { gulf_dictionary }

// The first size in `text`.
fn size_in(text: Str) -> Text {
  (dictionary, line) = (gulf_dictionary(), tokens.split(text))
  for at in 0..line.size {
    (measure, _) = measure_at(dictionary, line, at) else continue
    return measure.volume?.label() else "unreadable"
  }

  "none"
}

test "every way of writing a quarter tola is 3 ml" {
  text = each("1/4 tola", "¼tola", "Quarter Tola", "0.25 tolah", "0,250 tola", "ربع تولة", "٣ مل")
  expect size_in(text) == "3 ml"
}

test "whole tolas, mixed numbers and thirds are exact" {
  expect size_in(each("tola", "one tola", "1 TOLA")) == "12 ml"
  expect size_in(each("1½ tola", "1 1/2 tolas", "1-1/2 tola")) == "18 ml"
  expect size_in("1/3 tola") == "4 ml"
}

test "a number that ends a name isn't part of the size" {
  expect size_in(each("Mukhallat 2000 1/2 tola", "Mukhallat No. 1 1/2 tola")) == "6 ml"
  expect size_in("No 5 100ml") == "100 ml"
}

test "a fraction after a tola isn't its amount if either has another" {
  expect size_in(each("tola 1/2 oz", "tola (1/2 oz)", "1 tola 1/4", "1 tola (1/4 x 4)")) == "12 ml"
  expect size_in("half tola 1/4") == "6 ml"
}

test "a slash with spaces makes a fraction, unless a name ends before it" {
  expect size_in(each("1 / 5 tola", "2 / 4 tola")) == "unreadable"
  expect size_in(each("No 1 / 2 tola", "Mukhallat 2000 / 2 tola")) == "24 ml"
}

test "the tola's own amounts go for its packs, and not for other units" {
  expect size_in(each("3 x 1/4th tola", "tola 1/4 x 3", "3 x quarter of a tola")) == "3 x 3 ml"
  expect size_in(each("two oz", "oz 1/2", "half a ml")) == "none"
}

test "ounces take their nominal size if they have one" {
  expect size_in(each("3.4oz", "3,40 FL. OZ.")) == "100 ml"
  expect size_in(each("1/2 oz", ".5 oz")) == "14.7868 ml"
}

test "a pack keeps its count" {
  expect size_in(each("3x20ml", "3 × 20 ml", "20ml x 3")) == "3 x 20 ml"
  expect size_in("20ml x 30ml") == "20 ml"
}

test "an amount that makes no sense isn't guessed at" {
  expect size_in("1,000 ml") == "1000 ml"
  text = each(
    "0ml",
    "50/100ml",
    "2/4 ml",
    "1/0 tola",
    "1.2.3 ml",
    "100001 ml",
    "99999999999999999999 ml",
    "900000000000000 tola",
  )
  expect size_in(text) == "unreadable"
  expect size_in(each("Wizard of Oz", "100", "3 x")) == "none"
}
