// What becomes of the families when the vocabulary is corrected.
import server/scenarios { kill, start }
import /src/main { with_server }
import /src/parse/vocabulary { House, NominalSize }
import /src/samples { full_vocabulary, gulf_vocabulary, listed }
import ./requests {
  buyer, commit, family_of, join, merchandiser, rename_family_of, upload, upload_body,
}
import ./shown { each_family, families_at, placed, revision, variants_beside }

with scenarios

test "a corrected or added house reaches the draft, and then the catalog" {
  with_server(() => {
    body = upload_body([
      ("A", "Lattafa Khamrah EDP 100ml"),
      ("B", "Lattafa Khamrah CPO 20ml"),
      ("C", "Chloe Nomade EDP 50ml"),
    ])

    _ = buyer().put("/stock", body.replace("Chloé", "Chloe"))
    _ = merchandiser()
      .post("/families/{family_of("B")}/split", `{"codes":["B"],"name":"Khamrah Oil"}`)
    expect commit(revision()).status() == 201
    ids = [family_of("C"), family_of("B"), family_of("A")]

    _ = buyer().put("/stock", body.replace(`"houses":[`, `"houses":[{"name":"Lattafa"},`))
    expect each_family("/families", "id") == ids and ["C", "B", "A"].map(family_of) == ids
    expect each_family("/families", "house") == ["Chloé", "Lattafa", "Lattafa"]
    expect each_family("/families", "name") == ["Nomade", "Khamrah Oil", "Lattafa Khamrah"]
    expect each_family("/catalog", "house") == ["null", "null", "Chloe"]
    expect commit(revision()).status() == 201
    expect families_at("/catalog") == families_at("/families")
  })
}

test "a family of two houses keeps its own" {
  with_server(() => {
    rows: List<(Str, Str)> = [("A", "Dior Sauvage EDT 100ml"), ("B", "Chanel Sauvage EDT 60ml")]
    _ = upload(rows)
    expect join(family_of("A"), [family_of("B")]).status() == 200
    joined = revision()
    _ = upload(rows)
    expect each_family("/families", "house") == ["Dior"] and revision() == joined
  })
}

test "a renamed house keeps its families and joins, even those of withdrawn codes" {
  with_server(() => {
    rows: List<(Str, Str)> = [
      ("A", "Al Haramain Amber Oud EDP 60ml"),
      ("B", "Al Haramain Madinah EDP 100ml"),
      ("C", "Al Haramain Medina EDP 50ml"),
      ("E", "Al Haramain Noora EDP 50ml"),
      ("D", "Al Haramain Medina EDP 100ml"),
    ]

    var short = gulf_vocabulary()
    short.houses[1] = House { name: "Haramain", aliases: ["Al Haramain"] }
    _ = upload(rows[..4], short)
    ids = [
      rename_family_of("A", "Amber Oud Gold Edition"),
      family_of("B"),
      rename_family_of("E", "Noora Gold"),
    ]
    expect join(ids[1], [family_of("C")]).status() == 200
    expect upload(rows[..2]).json_at("held") == "[]"
    kill()
    start([])
    expect upload(rows).json_at("held") == "[]"
    expect each_family("/families", "id") == ids and variants_beside("B") == ["B=D", "C"]
    expect each_family("/families", "name") == ["Amber Oud Gold Edition", "Madinah", "Noora Gold"]
    expect each_family("/families", "house").all(house => house == "Al Haramain")

    draft = families_at("/families")
    expect upload(rows, short).json_at("held") == "[]"
    expect families_at("/families") == draft.replace(`"house":"Al Haramain"`, `"house":"Haramain"`)
  })
}

test "when two houses become one, a product goes to the family that's under the new name" {
  with_server(() => {
    rows: List<(Str, Str)> = [
      ("A", "Al Haramain Madinah EDP 100ml"),
      ("B", "Haramain Madinah EDP 50ml"),
      ("C", "Haramain Noora EDP 50ml"),
    ]

    var two_houses = gulf_vocabulary()
    two_houses.houses = [House { name: "Al Haramain" }, House { name: "Haramain" }]
    _ = upload(rows, two_houses)
    ids = [rename_family_of("A", "Madinah Classic"), rename_family_of("C", "Noora Gold")]
    _ = upload(rows)
    expect each_family("/families", "id") == ids and variants_beside("A") == ["A", "B"]
    expect each_family("/families", "name") == ["Madinah Classic", "Noora Gold"]
    expect each_family("/families", "house") == ["Al Haramain", "Al Haramain"]
  })
}

test "an oil and a spray keep their families when their concentration's capitals are corrected" {
  with_server(() => {
    a = ("A", "Ajmal Oud Parfum 12ml")
    b = ("B", "Ajmal Oud Parfum 12ml")
    var capitals = gulf_vocabulary()
    capitals.concentrations[2].name = "PARFUM"
    _ = upload([b], capitals)
    _ = upload([a, b], capitals)
    ids = [rename_family_of("A", "Oud Oil"), rename_family_of("B", "Oud Spray")]
    _ = upload([a, b])
    expect ["A", "B"].map(family_of) == ids

    _ = upload([b], capitals)
    expect family_of("B") == ids[1]
    kill()
    start([])
    _ = upload([a, b], capitals)
    expect ["A", "B"].map(family_of) == ids
    expect each_family("/families", "name") == ["Oud Oil", "Oud Spray"]

    capitals.concentrations[2].form = :spray
    _ = upload([a, b], capitals)
    expect family_of("A") == ids[1] and variants_beside("B") == ["A=B"]
  })
}

test "lookalikes keep their families when a nominal size is added, until one is reworded" {
  with_server(() => {
    a = ("A", "Ajmal Oud 3.3oz")
    b = ("B", "Ajmal Oud 3.3oz")
    _ = upload([b])
    _ = upload([a, b])
    ids = ["A", "B"].map(family_of)
    var vocabulary = gulf_vocabulary()
    vocabulary.units[2].nominal.push(NominalSize { amount: 3.3, ml: 100 })
    _ = upload([a, b], vocabulary)
    expect ["A", "B"].map(family_of) == ids
    expect each_family("/families", "sizes") == ["[100 ml]", "[100 ml]"]

    _ = upload([("A", "Ajmal Oud 6ml"), b], vocabulary)
    expect family_of("A") == ids[1] and variants_beside("B") == ["A", "B"]
  })
}

test "when the lists are added, a family under a listed name lasts, and so do pins and the catalog" {
  with_server(() => {
    rows: List<(Str, Str)> = [
      ("A", "Dior Sauvage EDT 100ml"),
      ("B", "Dior Savage EDT 100ml"),
      ("C", "Dior Sauvage (M) EDP 60ml"),
      ("D", "Dior Sauvage (M) CPO 10ml"),
    ]

    _ = upload(rows)
    id = rename_family_of("A", "Sauvage Classic")
    _ = merchandiser()
      .post("/families/{family_of("D")}/split", `{"codes":["D"],"name":"Sauvage Oil"}`)
    expect commit(revision()).status() == 201

    longer = rows + [("E", "Dior Savage EDP 100ml")]
    expect upload(longer, full_vocabulary()).json_at("held") == `["C","D"]`
    expect family_of("A") == id and variants_beside("A") == ["A=B", "E"]
    expect ["A", "C", "D"].map(placed)
      == ["Sauvage Classic, Men", "Sauvage M, Men", "Sauvage Oil, Men"]
    expect each_family("/catalog", "genders") == ["[]", "[]", "[]", "[]"]

    before = revision()
    kill()
    start([])
    expect upload(longer, full_vocabulary()).body
      == `{"added":[],"changed":[],"withdrawn":[],"held":[]}`
    expect revision() == before
  })
}
