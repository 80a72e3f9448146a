import /src/samples { full_vocabulary, gulf_dictionary }
import ./reading { Reading }

fn read(description: Str) -> Reading {
  reading.read(Dictionary(full_vocabulary()), "A1", description)
}

fn read_without_lists(description: Str) -> Reading {
  reading.read(gulf_dictionary(), "A1", description)
}

// A question mark says that the gender is unclear.
fn Title.summary(self) -> Text {
  "{@name} ({@gender else "none"}{if @is_gender_unclear { "?" } else { "" }})"
}

fn summary(description: Str) -> Text { read(description).title.summary() }

const marks_for_men: [Str] = ["Men", "(M)", "(MEN)", "for Him", "(for men)", "pour-homme", "رجالي"]

test "a mark, wherever it stands, puts its gender at the end of the name" {
  words = ["Ajmal", "Blue", "Oud", "EDP", "100ml", "tester"]
  at = each(0..=words.size)
  for mark in marks_for_men {
    line = read("{words[..at].join(" ")} {mark} {words[at..].join(" ")}")
    expect line.title.summary() == "Blue Oud Men (Men)"
    expect line == read("Ajmal Blue Oud EDP 100ml tester Men (M)") and line.gaps() == []
  }
}

test "a marked line is the fragrance that its new name is, and not the plain one" {
  marked = read("Ajmal Khamrah (U) EDP 100ml").title
  expect marked.summary() == "Khamrah Unisex (Unisex)"
  expect marked.fragrance == read_without_lists("Ajmal Khamrah Unisex").title.fragrance
  expect marked.fragrance != read("Ajmal Khamrah EDP 100ml").title.fragrance
}

test "part of a word is no mark" {
  line = "Ajmal {each("Oud Yemen", "Menthe", "M", "Men's Club")} EDP 100ml"
  expect read(line) == read_without_lists(line)
}

test "a bottle with marks of two genders reads as if they were words, and is unclear" {
  line = each("Dior Sauvage Men Women", "Dior (W) Sauvage for Men", "Sauvage Men & Women Dior")
  mixed = read("{line} EDT 100ml")
  expect mixed.title == Title { ..read_without_lists(line).title, is_gender_unclear: true }
  expect mixed.gaps() == [:gender]
}

test "a mark isn't a name by itself" {
  expect summary("Chloe (W) EDP 50ml") == "Chloé Women (Women)"
  expect summary("Chloe (W) (M) EDP 50ml") == "Chloé W M (none?)"
  expect summary("EDP 50ml Men Women") == "Men Women (none?)"
  expect summary("EDP 50ml (W)") == "A1 Women (Women)"
  expect read("EDP 50ml (W)").title.fragrance == read("EDP 50ml").title.fragrance
}

test "a mark doesn't settle a sum" {
  expect read("Ajmal Oud EDP {each("100 (M) + 10ml", "100 + for Men 10ml")}").gaps() == [:size]
}
