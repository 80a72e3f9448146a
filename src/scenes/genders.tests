// Genders and listed fragrances, in bottles and then in sets.
import json
import server/scenarios
import /src/main { with_server }
import /src/parse/vocabulary { Gender }
import /src/samples { full_vocabulary, gulf_vocabulary, listed, sauvage, stocked, vocabulary_with }
import ./requests { buyer, commit, family_of, join, try_upload, upload, upload_body }
import ./shown {
  each_family, family_beside, name_and_gender, pieces_of, placed, revision, stock_line,
  unclear_lines, variants_beside,
}

with scenarios

test "a line shows its gender, and a family those of its lines, in the draft and the catalog" {
  with_server(() => {
    rows = [
      ("A", "Ajmal Wisal (W) EDP 50ml"),
      ("B", "Ajmal Wisal for Him EDP 50ml"),
      ("C", "Ajmal Wisal EDP 50ml"),
    ]

    _ = upload(rows, full_vocabulary())
    expect ["A", "B", "C"].map(code => stock_line(code).json_at("gender"))
      == [`"Women"`, `"Men"`, "null"]
    expect each_family("/families", "name") == ["Wisal", "Wisal Men", "Wisal Women"]
    expect each_family("/families", "genders") == ["[]", "[Men]", "[Women]"]

    expect join(family_of("A"), [family_of("B")]).json_at("genders") == `["Men","Women"]`
    expect variants_beside("A") == ["A=B"]
    expect commit(revision()).status() == 201
    expect each_family("/catalog", "genders") == ["[]", "[Men,Women]"]
  })
}

test "a bad entry is refused, and changes nothing" {
  with_server(() => {
    expect try_upload(sauvage, full_vocabulary()).status() == 200
    before = revision()
    for (entry, error, about) in [
      (listed("Lattafa", "Khamrah", none), "bad_fragrance", "Khamrah"),
      (listed("Dior", "Dune", "Kids"), "bad_fragrance", "Dune"),
      (listed("Dior", "Dune Pour Homme", "Women"), "bad_fragrance", "Dune Pour Homme"),
      (listed("Dior", "Dune Pour Homme", none), "bad_fragrance", "Dune Pour Homme"),
      (listed("Dior", "SAUVAGE", "Women"), "two_meanings", "SAUVAGE"),
      (listed("Dior", "Fahrenheit", "Men", ["Savage"]), "two_meanings", "Savage"),
      (listed("Rasasi", "Hawas", "Men"), "two_meanings", "Hawas"),
    ] {
      refused = try_upload(stocked, vocabulary_with([entry]))
      expect refused.status() == 400 and refused.text_at("error") == error
      expect refused.json_at("about") == json.encode([about])
    }

    clash = buyer().put("/stock", upload_body(stocked, full_vocabulary()).replace("(U)", "EDT"))
    expect clash.status() == 400 and clash.text_at("error") == "two_meanings"
    expect revision() == before

    namesake = vocabulary_with([listed("Chanel", "Savage", "Men")])
    expect try_upload(stocked, namesake).status() == 200
  })
}

test "a listed fragrance is one family, however its name and gender are written" {
  with_server(() => {
    rows = [
      ("A", "Dior Sauvage EDT 100ml"),
      ("B", "DIOR SAUVAGE (M) EDT 3.4oz"),
      ("C", "Savage for Men by Dior EDP 60ml"),
      ("D", "Dior سوفاج رجالي EDT 100ml tester"),
      ("E", "Dior Sauvage Elixir (M) EDP 60ml"),
      ("F", "Dior Sauvage Elixir EDP 100ml Pour Homme"),
      ("G", "Dior Sauvage Elixir EDP 60ml"),
      ("H", "Chanel Savage EDT 100ml"),
      ("I", "Savage EDT 100ml"),
    ]

    _ = upload(rows, full_vocabulary())
    expect each_family("/families", "name")
      == ["Savage", "Savage", "Sauvage", "Sauvage Elixir", "Sauvage Elixir Men"]
    expect each_family("/families", "genders") == ["[]", "[]", "[Men]", "[]", "[Men]"]
    expect variants_beside("A") == ["A=B", "C", "D"] and variants_beside("E") == ["E", "F"]
    expect ["D", "F", "G"].map(placed)
      == ["Sauvage, Men", "Sauvage Elixir Men, Men", "Sauvage Elixir, null"]
    expect unclear_lines() == ["I [house]"]
  })
}

test "a mark chooses among namesakes, and a line that's none of them is unclear" {
  with_server(() => {
    rows = [
      ("A", "Rasasi Hawas (M) EDP 100ml"),
      ("B", "Rasasi Hawas Pour Homme EDP 100ml"),
      ("C", "Rasasi Hawas EDP 100ml Women"),
      ("D", "Rasasi Hawas EDP 100ml"),
      ("E", "D&G Light Blue EDT 100ml"),
      ("F", "D&G Light Blue (M) EDT 100ml"),
      ("G", "Dior Sauvage (W) EDT 100ml"),
      ("H", "Dior Sauvage Men Women EDT 100ml"),
    ]

    _ = upload(rows, full_vocabulary())
    expect each_family("/families", "id").size == 7 and variants_beside("A") == ["A=B"]
    expect ["A", "C", "D", "E", "F", "G", "H"].map(placed) == [
      "Hawas for Him, Men",
      "Hawas for Her, Women",
      "Hawas, null",
      "Light Blue, Women",
      "Light Blue Pour Homme, Men",
      "Sauvage Women, Women",
      "Sauvage Men Women, null",
    ]
    expect unclear_lines() == ["D [gender]", "G [gender]", "H [gender]"]
    expect join(family_of("A"), [family_of("D")]).json_at("genders") == `["Men"]`
    expect variants_beside("A") == ["A=B=D"]
  })
}

test "aliases make duplicates of clear lines, and lookalikes of vague ones" {
  with_server(() => {
    rows = [
      ("A", "Ajmal Dahn Al Oudh 1/4 tola"),
      ("B", "أجمل دهن العود ربع تولة"),
      ("C", "Ajmal Dehn Al Oud EDP 3ml"),
      ("D", "Ajmal Dahn Al Oudh 12ml"),
      ("E", "Ajmal Dehn Al Oud 12ml"),
    ]

    _ = upload(rows, full_vocabulary())
    expect ["A", "B", "C", "D", "E"].all(code => placed(code) == "Dahn Al Oudh, null")
    expect variants_beside("A") == ["A=B", "C", "D"] and variants_beside("E") == ["E"]
  })
}

test "a set of a listed fragrance is one variant, wherever its mark stands" {
  with_server(() => {
    rows = [
      ("B1", "Dior Sauvage EDT 100ml"),
      ("B2", "Dior Sauvage EDP 10ml"),
      ("S1", "Dior Savage (M) Set EDT 100ml + EDP 10ml"),
      ("S2", "Dior Sauvage Set for Men EDT 100ml + EDP 10ml"),
      ("S3", "Dior Sauvage EDT 100ml + EDP 10ml Gift Set for Men"),
      ("S4", "Dior Sauvage EDT 100ml, (M), EDP 10ml Set"),
      ("S5", "Dior Sauvage EDT 100ml + EDP 10ml"),
    ]

    _ = upload(rows, full_vocabulary())
    expect variants_beside("S1") == ["S1=S2=S3=S4=S5"] and unclear_lines() == []
    for code in ["S1", "S2", "S3", "S4", "S5"] {
      expect placed(code) == "Sauvage Gift Set, Men"
      expect pieces_of(stock_line(code), name_and_gender)
        == ["Sauvage, Men, B1", "Sauvage, Men, B2"]
    }
  })
}

test "a set's marks choose which namesake a piece is linked to" {
  with_server(() => {
    rows = [
      ("H", "Rasasi Hawas (M) EDP 100ml"),
      ("W", "Rasasi Hawas (W) EDP 100ml"),
      ("M", "Rasasi Musk 1/4 tola"),
      ("S1", "Rasasi Hawas EDP 100ml + Deo 200ml (W)"),
      ("S2", "Rasasi Eid Set (W): Hawas EDP 100ml + Musk 1/4 tola"),
      ("S3", "Rasasi Duo Set: Hawas (M) EDP 100ml + Hawas (W) EDP 100ml"),
      ("S4", "Rasasi Hawas Set EDP 100ml + EDP 10ml"),
    ]

    _ = upload(rows, full_vocabulary())
    expect ["S1", "S2", "S3", "S4"].map(placed) == [
      "Hawas for Her Gift Set, Women",
      "Eid Women Gift Set, Women",
      "Duo Gift Set, null",
      "Hawas Gift Set, null",
    ]
    expect pieces_of(stock_line("S1"), name_and_gender)
      == ["Hawas for Her, Women, W", "Deo Women, Women, not_stocked"]
    expect pieces_of(stock_line("S2"), name_and_gender)
      == ["Hawas for Her, Women, W", "Musk, null, M"]
    expect pieces_of(stock_line("S3"), name_and_gender)
      == ["Hawas for Him, Men, H", "Hawas for Her, Women, W"]
    expect pieces_of(stock_line("S4"), name_and_gender)
      == ["Hawas, null, not_stocked", "Hawas, null, not_stocked"]
    expect unclear_lines() == ["S4 [gender]"]
  })
}

test "more of a set's first piece is linked as that piece is, unless it has a mark" {
  with_server(() => {
    var vocabulary = gulf_vocabulary()
    vocabulary.genders = [Gender { name: "Women", aliases: ["(W)"] }]
    rows: List<(Str, Str)> = [
      ("A", "Ajmal Musk EDP 50ml"),
      ("B", "Ajmal Musk EDP 10ml"),
      ("S", "Ajmal Eid Set (W): Musk EDP 50ml + 10ml"),
      ("T", "Ajmal Eid Set: Musk EDP 50ml + 10ml (W)"),
    ]

    _ = upload(rows, vocabulary)
    expect pieces_of(stock_line("S"), name_and_gender) == ["Musk, null, A", "Musk, null, B"]
    expect pieces_of(stock_line("T"), name_and_gender)
      == ["Musk, null, A", "Musk Women, Women, not_stocked"]
    expect placed("S") == "Eid Women Gift Set, Women" and variants_beside("S") == ["S", "T"]
  })
}

test "a men's set with a unisex extra is a men's set" {
  with_server(() => {
    rows = [
      ("W", "D&G Light Blue (W) EDT 100ml"),
      ("M", "D&G Light Blue (M) EDT 100ml"),
      ("S", "D&G Light Blue Pour Homme Set: Gel 50ml + EDT 100ml + Unisex Pouch"),
      ("T", "D&G Light Blue (M) EDT 100ml + Unisex Pouch"),
      ("U", "D&G Light Blue Set: EDT 100ml (M) + EDT 100ml (W)"),
      ("V", "D&G Duo Set: Light Blue (M) EDT 100ml + Light Blue (W) EDT 100ml"),
    ]

    _ = upload(rows, full_vocabulary())
    (his, hers) = ("Light Blue Pour Homme, Men, M", "Light Blue, Women, W")
    pouch = "Pouch Unisex, Unisex, no_size"
    expect placed("S") == "Light Blue Pour Homme Gift Set, Men"
    expect variants_beside("S") == ["S", "T"] and family_beside("S").json_at("genders") == `["Men"]`
    expect pieces_of(stock_line("S"), name_and_gender) == ["Gel, null, not_stocked", his, pouch]
    expect pieces_of(stock_line("T"), name_and_gender) == [his, pouch]
    expect pieces_of(stock_line("U"), name_and_gender) == [his, hers]
      and pieces_of(stock_line("V"), name_and_gender) == [his, hers]
    expect placed("V") == "Duo Gift Set, null" and unclear_lines() == ["U [gender]"]
  })
}
