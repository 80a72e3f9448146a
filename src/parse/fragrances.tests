import /src/samples { gulf_dictionary, listed, vocabulary_with }
import ./reading
import ./vocabulary { Phrase }

fn title(description: Str, entries: [ListedFragrance]) -> Title {
  reading.read(Dictionary(vocabulary_with(entries)), "A1", "{description} EDP 50ml").title
}

test "an entry is compared as a line's name is, and shown as it's written" {
  (house, name, line) = each(
    ("Dior", "Miss Dior", "MISS by Christian Dior"),
    ("Dior", "J'adore", "CD Jadore"),
    ("Dior", "Dune by Dior", "Dior Dune"),
    ("Dior", "Dune (new pack)", "Dior Dune"),
    ("Chanel", "N°5", "Chanel No. 5"),
    ("Chloé", "Chloé", "CHLOE"),
    ("Chloé", "Le Parfum", "Chloe le parfum"),
    ("Al Haramain", "Oud Al (Haramain)", "Haramain Oud"),
    ("Ajmal", "Rose & Oud, A+", "Ajmal Rose and Oud a+"),
    ("Dolce & Gabbana", "The One (W)", "D&G The One for Her"),
    ("Dolce & Gabbana", "Women", "D&G (W)"),
  )

  // It's the fragrance that a line with that name was before there were lists.
  was = reading.read(gulf_dictionary(), "A1", "{house} {name} EDP 50ml").title.fragrance
  expect title(line, [listed(house, name, "Women")])
    == Title { house, name, fragrance: was, gender: "Women" }
}

test "a line matches nothing by part of its name, or with another house or none" {
  line = each("Dior Eau Savage", "Dior Savage Elixir", "Dior Sav", "Chanel Savage", "Savage")
  expect title(line, []) == reading.read(gulf_dictionary(), "A1", line).title
}

test "an alias of several entries needs a mark" {
  entries = [listed("Dior", "Eau Sauvage", "Women", ["Savage"])]
  expect title("Dior Savage (W)", entries).name == "Eau Sauvage"
  expect title("Dior Savage (M)", entries).name == "Sauvage"
  expect title("Dior Savage", entries) is Title { name: "Savage", is_gender_unclear: true, .. }
}

test "a marked line isn't an entry that has no gender" {
  line = title("Ajmal Dehn Al Oud (U)", [])
  expect line.name == "Dehn Al Oud Unisex" and line.gender == "Unisex" and line.is_gender_unclear
}

test "an entry gives its house and its gender by name, in any spelling" {
  expect title("Chloe Nomade", [listed("CHLOE", "Nomade", "women")])
    is Title { house: some("Chloé"), gender: some("Women"), .. }
  (house, gender) = each(("CD", "Men"), ("Dior", "(M)"), ("Men", "Men"), ("Dior", "Dior"), ("", ""))
  expect title("", [listed(house, "Dune", gender)]) fails :bad_fragrance("Dune")
}

test "an entry's aliases may repeat it, but not be blank or have another gender's mark" {
  expect title("Dior Dune", [listed("Dior", "Dune", "Men", ["DUNE", "Dune (M)"])]).gender == "Men"
  expect title("", [listed("Dior", "Dune", "Men", ["(-)"])]) fails :blank("(-)")
  expect title("", [listed("Dior", "Dune", "Men", ["Dune (W)"])]) fails :bad_fragrance("Dune")
}

test "two entries with no gender can't share an alias" {
  expect title("", [listed("Ajmal", "Oud", none, ["dehn-al-oud"])]) fails :two_meanings(
    "dehn-al-oud"
  )
}

// Each way of writing one fragrance. A number in a name could be taken for part of a size.
const spellings: [Str] = [
  "Mukhallat 2000", "MUKHALLAT-2000 (W)", "for Her The One", "مخلط Women", "Rose & Oud (Women)",
  "Miss Ajmal",
]

test "which alias or mark led to an entry changes nothing that's read" {
  aliases: List<Phrase> = ["The One", "مخلط", "Rose and Oud", "Miss Ajmal for Women"]
  dictionary = Dictionary(vocabulary_with([listed("Ajmal", "Mukhallat 2000", "Women", aliases)]))
  line = each(
    "Ajmal # EDP 50ml",
    "EDP 50ml tester # by Ajmal",
    "Ajmal # CPO tola",
    "Ajmal # + 10ml",
    "Ajmal # Set CPO tola + 3ml",
    "Ajmal # Set: Deo 75ml + EDP 50ml",
    "Ajmal Set: # + 6ml Musk",
    "Ajmal Eid Set (W): 3ml #, 6ml Musk",
    "Ajmal Eid Set (W): Musk 3ml + # + 6ml Amber + # CPO tola",
  )

  expected = reading.read(dictionary, "A1", line.replace("#", "مخلط"))
  expect expected.title.gender == "Women"
  for spelling in spellings {
    expect reading.read(dictionary, "A1", line.replace("#", spelling)) == expected
  }
}
