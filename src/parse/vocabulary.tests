import /src/samples { full_vocabulary, gulf_dictionary, gulf_vocabulary }

fn phrase_at(text: Str) -> (Meaning, Size)? { gulf_dictionary().longest_phrase(tokens.split(text)) }

test "a phrase is found however it's spaced or dotted" {
  expect phrase_at("E.D.P. 50ml") == (:concentration("Eau de Parfum", :spray), 3)
  expect phrase_at("ALHARAMAIN Madinah") == (:house("Al Haramain"), 1)
  expect phrase_at("Dolce and Gabbana") == (:house("Dolce & Gabbana"), 3)
}

test "the longest phrase wins, and part of a word is no match" {
  expect phrase_at("Extrait de Parfum") == (:concentration("Parfum", none), 3)
  expect phrase_at("Extrait de Rose") == (:concentration("Parfum", none), 1)
  expect phrase_at(each("Settler", "Eau de Rose", "")) is none
}

test "a phrase with two meanings or no letters is refused" {
  var vocabulary = gulf_vocabulary()
  vocabulary.houses[0].aliases = ["e.d.t."]
  expect Dictionary(vocabulary) fails :two_meanings("EDT")
  vocabulary.houses[0].aliases = ["--"]
  expect Dictionary(vocabulary) fails :blank("--")
}

test "the word for a tester can't be ignored" {
  expect Dictionary(Vocabulary {
    ..gulf_vocabulary(),
    ignored_words: ["Tester"],
  }) fails :two_meanings("Tester")
}

test "a concentration may be spelled like one of the default words" {
  var vocabulary = gulf_vocabulary()
  vocabulary.concentrations.push(Concentration { name: "Oil", form: :oil })
  expect Dictionary(vocabulary).longest_phrase(tokens.split("oil"))
    == (:concentration("Oil", :oil), 1)
}

test "a gender's phrases clash as a house's do, and a default word gives way to one" {
  var vocabulary = full_vocabulary()
  for taken in ["EDT", "CD", "ml", "for her"] {
    vocabulary.genders[2].aliases = [taken]
    expect Dictionary(vocabulary) fails :two_meanings(_)
  }

  vocabulary.genders[2].aliases = ["(T)"]
  expect Dictionary(vocabulary).longest_phrase(tokens.split("(t)")) == (:gender("Unisex"), 3)
}
