// Houses and grades in a fragrance's name.
import server/scenarios
import /src/main { with_server }
import /src/samples { stocked }
import ./requests { family_of, upload }
import ./shown { each_family, family_beside, pieces_of, shown_line, stock_line, variants_beside }

with scenarios

test "a name keeps the house that ends it" {
  with_server(() => {
    _ = upload(
      stocked + [
        ("D1", "Miss Dior EDP 50ml"),
        ("D2", "Dior Miss Dior EDP 100ml"),
        ("C1", "Bleu de Chanel EDP 100ml"),
      ]
    )

    expect family_of("D1") == family_of("D2")
    (code, house, name) = each(("D1", "Dior", "Miss Dior"), ("C1", "Chanel", "Bleu de Chanel"))
    family = family_beside(code)
    expect family.text_at("house") == house and family.text_at("name") == name
  })
}

test "a house in a line's name changes neither its family nor that family's name" {
  with_server(() => {
    (description, name) =
      each(("Sauvage - Dior EDT 60ml", "Sauvage"), ("Sauvage Dior EDT 200ml", "Sauvage Dior"))
    expect shown_line(description).text_at("name") == name and family_of("X") == family_of("B1")
    _ = upload([("X", description)])
    expect family_beside("X").text_at("name") == "Sauvage"
  })
}

test "a house that's credited twice, or follows a word for a tester, isn't shown in the name" {
  with_server(() => {
    (description, house, name) = each(
      ("Dior Homme by Christian Dior EDT 100ml", "Dior", "Homme"),
      ("Tester Dior Miss Dior EDP 50ml", "Dior", "Miss Dior"),
      ("Tester Ajmal Chloe Rose EDP 50ml", "Ajmal", "Chloe Rose"),
    )

    line = shown_line(description)
    expect line.text_at("house") == house and line.text_at("name") == name
  })
}

test "each grade of an oud is a fragrance of its own" {
  with_server(() => {
    _ = upload([
      ("G1", "Ajmal Oud A 1 tola"),
      ("G2", "Ajmal Oud A+ 1 tola"),
      ("G3", "Ajmal Oud A++ 1 tola"),
      ("G4", "Ajmal Oud 1 tola a+"),
      ("M1", "Ajmal Musk 1/4 tola"),
      ("S1", "Ajmal Eid Set: Oud A+ 1 tola + Musk 1/4 tola"),
    ])

    expect each_family("/families", "name")
      == ["Eid Gift Set", "Musk", "Oud A", "Oud A+", "Oud A++"]
    expect variants_beside("G2") == ["G2=G4"]
    expect stock_line("G4").text_at("choices.bottle.size") == "12 ml"
    expect pieces_of(stock_line("S1"))
      == ["Oud A+, oil, null, 12 ml, G2", "Musk, oil, null, 3 ml, M1"]
  })
}
