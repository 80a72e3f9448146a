// These tests run the real server on a simulated network, disk and clock.
import json
import tasks
import server/access_test { Customer }
import server/request_search
import server/scenarios { kill, start }
import ./parse/vocabulary { Gender }
import ./samples {
  full_vocabulary, gift_set, gulf_vocabulary, listed, sauvage, stocked, vocabulary_with,
}
import ./scenes/requests {
  buyer, commit, family_of, join, merchandiser, try_upload, upload, upload_body,
}
import ./scenes/shown {
  each_family, family_beside, name_and_gender, pieces_of, placed, revision, shown_line, stock_line,
  unclear_lines, variants_beside,
}

with scenarios

pub fn with_server(scenario: fn()) {
  tokens = [
    "BUYER_TOKENS=badr:[REDACTED]", "MERCHANDISER_TOKENS=mona:[REDACTED]",
  ]
  scenarios.run(main, settings: tokens, scenario)
}

test "a gift set has a family of its own, and links to its contents while they're stocked" {
  with_server(() => {
    _ = upload(sauvage + [gift_set])
    expect family_of("G1") != family_of("S1")
    (path, contents) = ("/families/{family_of("G1")}", "variants.0.choices.gift_set.contents")
    family = buyer().get(path)
    expect family.text_at("name") == "Sauvage Gift Set"
    expect family.text_at("{contents}.0.link.code") == "S1"
    expect family.text_at("{contents}.0.link.family") == family_of("S1")
    expect family.text_at("{contents}.1.name") == "Shower Gel"
    expect family.text_at("{contents}.1.link.status") == "not_stocked"

    _ = upload(sauvage[1..] + [gift_set])
    expect buyer().get(path).text_at("{contents}.0.link.status") == "not_stocked"
  })
}

fn set_up_retailer(name: Str) -> Customer {
  _ = upload(sauvage + [gift_set, ("N1", "Ajmal {name} 1 tola"), ("N2", "Ajmal {name} 2 tola")])
  family = family_of("S1")
  _ = merchandiser().post("/families/{family}/split", `{"codes":["S2"]}`)
  _ = join(family, [family_of("S2")])
  _ = commit(revision())
  Customer {
    people: [merchandiser(), buyer()],
    refused: [(buyer(), "POST PATCH /families/*"), (buyer(), "POST /catalog")],
  }
}

// The service has one retailer, whose people share everything.
test "no route lets a stranger in, or a buyer do a merchandiser's job" {
  set_time_limit(5m)
  access_test.run(with_server, set_up_retailer, [:shared("/*")])
}

test "no sequence of requests breaks a rule" (seed: request_search.Seed) {
  set_time_limit(5m)
  request_search.run(with_server, seed, set_up_retailer)
}

test "a set's link follows a split, and is ambiguous once duplicates are split apart" {
  with_server(() => {
    _ = upload(sauvage + [gift_set, ("S4", "Dior Sauvage EDT 3.4oz")])
    link = "choices.gift_set.contents.0.link"
    moved = merchandiser().post("/families/{family_of("S1")}/split", `{"codes":["S1","S4"]}`)
    expect stock_line("G1").text_at("{link}.family") == moved.text_at("id")

    _ = merchandiser().post("/families/{family_of("S1")}/split", `{"codes":["S4"]}`)
    expect stock_line("G1").text_at("{link}.status") == "ambiguous"
  })
}

test "two sets that would be shown alike are one variant" {
  with_server(() => {
    _ = upload([
      ("A", "Ajmal Eid Set: Musk 1 tola + Haramain Oud Al Haramain 1 tola"),
      ("B", "Ajmal Eid Set: Musk 1 tola + Haramain Oud Al (Haramain) 1 tola"),
    ])

    family = family_beside("A")
    expect family.int_at("variants.size") == 1 and family.int_at("variants.0.stock.size") == 2
  })
}

test "a set keeps its perfume when a word or a slash parts its pieces" {
  with_server(() => {
    line = shown_line("Dior Sauvage Gift Set EDT 100ml {each("with", "w/", "/")} Deo 75ml")
    expect pieces_of(line)
      == ["Sauvage, spray, Eau de Toilette, 100 ml, B1", "Deo, null, null, 75 ml, not_stocked"]
  })
}

test "an extra with no size is a piece, and doesn't make its set unclear" {
  with_server(() => {
    (pieces, extra) =
      each(("100ml EDT & Pouch", "Pouch"), ("EDT 100ml, Deo Stick 75g", "Deo Stick 75 g"))
    line = shown_line("Dior Sauvage Gift Set {pieces}")
    expect pieces_of(line)
      == ["Sauvage, spray, Eau de Toilette, 100 ml, B1", "{extra}, null, null, null, no_size"]
    expect line.json_at("unclear") == "[]"
  })
}

test "a set with two sizes that nothing parts is listed as unclear" {
  with_server(() => {
    expect shown_line("Dior Sauvage Gift Set EDT 100ml Deo 75ml").json_at("unclear") == `["size"]`
    kill()
    start([])
    unclear = buyer().get("/stock?unclear=true")
    expect unclear.int_at("lines.size") == 1 and unclear.text_at("lines.0.code") == "X"
  })
}

test "each piece of a set is a tester or not, and a tester isn't linked" {
  with_server(() => {
    _ = upload([
      ("B1", "Dior Sauvage EDT 100ml"),
      ("B2", "Dior Sauvage EDP 10ml"),
      ("S1", "Dior Sauvage EDT 100ml tester + EDP 10ml"),
      ("S2", "Dior Sauvage EDT 100ml + tester EDP 10ml"),
      ("S3", "Dior Sauvage EDT 100ml + EDP 10ml tester"),
      ("S4", "Tester Dior Sauvage EDT 100ml + EDP 10ml"),
      ("S5", "Dior Sauvage Tester Set EDT 100ml + EDP 10ml"),
      ("S6", "Dior Sauvage EDT 100ml + EDP 10ml"),
    ])

    expect family_beside("S1").text_at("name") == "Sauvage Gift Set"
    expect variants_beside("S1") == ["S1", "S2=S3", "S4=S5", "S6"]
    for (code, links) in [
      ("S1", ["tester", "B2"]),
      ("S2", ["B1", "tester"]),
      ("S3", ["B1", "tester"]),
      ("S4", ["tester", "tester"]),
      ("S5", ["tester", "tester"]),
      ("S6", ["B1", "B2"]),
    ] {
      line = stock_line(code)
      expect line.json_at("choices.is_tester") == "{code != "S6"}"
      for at, link in links {
        expect pieces_of(line)[at].ends_with(", {link}")
        expect line.json_at("choices.gift_set.contents.{at}.is_tester") == "{link == "tester"}"
      }
    }
  })
}

test "a line shows its gender, and a family those of its lines, in the draft and the catalog" {
  with_server(() => {
    rows = [
      ("A", "Ajmal Wisal (W) EDP 50ml"),
      ("B", "Ajmal Wisal for Him EDP 50ml"),
      ("C", "Ajmal Wisal EDP 50ml"),
    ]

    _ = upload(rows, full_vocabulary())
    expect ["A", "B", "C"].map(code => stock_line(code).json_at("gender"))
      == [`"Women"`, `"Men"`, "null"]
    expect each_family("/families", "name") == ["Wisal", "Wisal Men", "Wisal Women"]
    expect each_family("/families", "genders") == ["[]", "[Men]", "[Women]"]

    expect join(family_of("A"), [family_of("B")]).json_at("genders") == `["Men","Women"]`
    expect variants_beside("A") == ["A=B"]
    expect commit(revision()).status() == 201
    expect each_family("/catalog", "genders") == ["[]", "[Men,Women]"]
  })
}

test "a bad entry is refused, and changes nothing" {
  with_server(() => {
    expect try_upload(sauvage, full_vocabulary()).status() == 200
    before = revision()
    for (entry, error, about) in [
      (listed("Lattafa", "Khamrah", none), "bad_fragrance", "Khamrah"),
      (listed("Dior", "Dune", "Kids"), "bad_fragrance", "Dune"),
      (listed("Dior", "Dune Pour Homme", "Women"), "bad_fragrance", "Dune Pour Homme"),
      (listed("Dior", "Dune Pour Homme", none), "bad_fragrance", "Dune Pour Homme"),
      (listed("Dior", "SAUVAGE", "Women"), "two_meanings", "SAUVAGE"),
      (listed("Dior", "Fahrenheit", "Men", ["Savage"]), "two_meanings", "Savage"),
      (listed("Rasasi", "Hawas", "Men"), "two_meanings", "Hawas"),
    ] {
      refused = try_upload(stocked, vocabulary_with([entry]))
      expect refused.status() == 400 and refused.text_at("error") == error
      expect refused.json_at("about") == json.encode([about])
    }

    clash = buyer().put("/stock", upload_body(stocked, full_vocabulary()).replace("(U)", "EDT"))
    expect clash.status() == 400 and clash.text_at("error") == "two_meanings"
    expect revision() == before

    namesake = vocabulary_with([listed("Chanel", "Savage", "Men")])
    expect try_upload(stocked, namesake).status() == 200
  })
}

test "a listed fragrance is one family, however its name and gender are written" {
  with_server(() => {
    rows = [
      ("A", "Dior Sauvage EDT 100ml"),
      ("B", "DIOR SAUVAGE (M) EDT 3.4oz"),
      ("C", "Savage for Men by Dior EDP 60ml"),
      ("D", "Dior سوفاج رجالي EDT 100ml tester"),
      ("E", "Dior Sauvage Elixir (M) EDP 60ml"),
      ("F", "Dior Sauvage Elixir EDP 100ml Pour Homme"),
      ("G", "Dior Sauvage Elixir EDP 60ml"),
      ("H", "Chanel Savage EDT 100ml"),
      ("I", "Savage EDT 100ml"),
    ]

    _ = upload(rows, full_vocabulary())
    expect each_family("/families", "name")
      == ["Savage", "Savage", "Sauvage", "Sauvage Elixir", "Sauvage Elixir Men"]
    expect each_family("/families", "genders") == ["[]", "[]", "[Men]", "[]", "[Men]"]
    expect variants_beside("A") == ["A=B", "C", "D"] and variants_beside("E") == ["E", "F"]
    expect ["D", "F", "G"].map(placed)
      == ["Sauvage, Men", "Sauvage Elixir Men, Men", "Sauvage Elixir, null"]
    expect unclear_lines() == ["I [house]"]
  })
}

test "a mark chooses among namesakes, and a line that's none of them is unclear" {
  with_server(() => {
    rows = [
      ("A", "Rasasi Hawas (M) EDP 100ml"),
      ("B", "Rasasi Hawas Pour Homme EDP 100ml"),
      ("C", "Rasasi Hawas EDP 100ml Women"),
      ("D", "Rasasi Hawas EDP 100ml"),
      ("E", "D&G Light Blue EDT 100ml"),
      ("F", "D&G Light Blue (M) EDT 100ml"),
      ("G", "Dior Sauvage (W) EDT 100ml"),
      ("H", "Dior Sauvage Men Women EDT 100ml"),
    ]

    _ = upload(rows, full_vocabulary())
    expect each_family("/families", "id").size == 7 and variants_beside("A") == ["A=B"]
    expect ["A", "C", "D", "E", "F", "G", "H"].map(placed) == [
      "Hawas for Him, Men",
      "Hawas for Her, Women",
      "Hawas, null",
      "Light Blue, Women",
      "Light Blue Pour Homme, Men",
      "Sauvage Women, Women",
      "Sauvage Men Women, null",
    ]
    expect unclear_lines() == ["D [gender]", "G [gender]", "H [gender]"]
    expect join(family_of("A"), [family_of("D")]).json_at("genders") == `["Men"]`
    expect variants_beside("A") == ["A=B=D"]
  })
}

test "aliases make duplicates of clear lines, and lookalikes of vague ones" {
  with_server(() => {
    rows = [
      ("A", "Ajmal Dahn Al Oudh 1/4 tola"),
      ("B", "أجمل دهن العود ربع تولة"),
      ("C", "Ajmal Dehn Al Oud EDP 3ml"),
      ("D", "Ajmal Dahn Al Oudh 12ml"),
      ("E", "Ajmal Dehn Al Oud 12ml"),
    ]

    _ = upload(rows, full_vocabulary())
    expect ["A", "B", "C", "D", "E"].all(code => placed(code) == "Dahn Al Oudh, null")
    expect variants_beside("A") == ["A=B", "C", "D"] and variants_beside("E") == ["E"]
  })
}

test "a set of a listed fragrance is one variant, wherever its mark stands" {
  with_server(() => {
    rows = [
      ("B1", "Dior Sauvage EDT 100ml"),
      ("B2", "Dior Sauvage EDP 10ml"),
      ("S1", "Dior Savage (M) Set EDT 100ml + EDP 10ml"),
      ("S2", "Dior Sauvage Set for Men EDT 100ml + EDP 10ml"),
      ("S3", "Dior Sauvage EDT 100ml + EDP 10ml Gift Set for Men"),
      ("S4", "Dior Sauvage EDT 100ml, (M), EDP 10ml Set"),
      ("S5", "Dior Sauvage EDT 100ml + EDP 10ml"),
    ]

    _ = upload(rows, full_vocabulary())
    expect variants_beside("S1") == ["S1=S2=S3=S4=S5"] and unclear_lines() == []
    for code in ["S1", "S2", "S3", "S4", "S5"] {
      expect placed(code) == "Sauvage Gift Set, Men"
      expect pieces_of(stock_line(code), name_and_gender)
        == ["Sauvage, Men, B1", "Sauvage, Men, B2"]
    }
  })
}

test "a set's marks choose which namesake a piece is linked to" {
  with_server(() => {
    rows = [
      ("H", "Rasasi Hawas (M) EDP 100ml"),
      ("W", "Rasasi Hawas (W) EDP 100ml"),
      ("M", "Rasasi Musk 1/4 tola"),
      ("S1", "Rasasi Hawas EDP 100ml + Deo 200ml (W)"),
      ("S2", "Rasasi Eid Set (W): Hawas EDP 100ml + Musk 1/4 tola"),
      ("S3", "Rasasi Duo Set: Hawas (M) EDP 100ml + Hawas (W) EDP 100ml"),
      ("S4", "Rasasi Hawas Set EDP 100ml + EDP 10ml"),
    ]

    _ = upload(rows, full_vocabulary())
    expect ["S1", "S2", "S3", "S4"].map(placed) == [
      "Hawas for Her Gift Set, Women",
      "Eid Women Gift Set, Women",
      "Duo Gift Set, null",
      "Hawas Gift Set, null",
    ]
    expect pieces_of(stock_line("S1"), name_and_gender)
      == ["Hawas for Her, Women, W", "Deo Women, Women, not_stocked"]
    expect pieces_of(stock_line("S2"), name_and_gender)
      == ["Hawas for Her, Women, W", "Musk, null, M"]
    expect pieces_of(stock_line("S3"), name_and_gender)
      == ["Hawas for Him, Men, H", "Hawas for Her, Women, W"]
    expect pieces_of(stock_line("S4"), name_and_gender)
      == ["Hawas, null, not_stocked", "Hawas, null, not_stocked"]
    expect unclear_lines() == ["S4 [gender]"]
  })
}

test "more of a set's first piece is linked as that piece is, unless it has a mark" {
  with_server(() => {
    var vocabulary = gulf_vocabulary()
    vocabulary.genders = [Gender { name: "Women", aliases: ["(W)"] }]
    rows: List<(Str, Str)> = [
      ("A", "Ajmal Musk EDP 50ml"),
      ("B", "Ajmal Musk EDP 10ml"),
      ("S", "Ajmal Eid Set (W): Musk EDP 50ml + 10ml"),
      ("T", "Ajmal Eid Set: Musk EDP 50ml + 10ml (W)"),
    ]

    _ = upload(rows, vocabulary)
    expect pieces_of(stock_line("S"), name_and_gender) == ["Musk, null, A", "Musk, null, B"]
    expect pieces_of(stock_line("T"), name_and_gender)
      == ["Musk, null, A", "Musk Women, Women, not_stocked"]
    expect placed("S") == "Eid Women Gift Set, Women" and variants_beside("S") == ["S", "T"]
  })
}

test "a men's set with a unisex extra is a men's set" {
  with_server(() => {
    rows = [
      ("W", "D&G Light Blue (W) EDT 100ml"),
      ("M", "D&G Light Blue (M) EDT 100ml"),
      ("S", "D&G Light Blue Pour Homme Set: Gel 50ml + EDT 100ml + Unisex Pouch"),
      ("T", "D&G Light Blue (M) EDT 100ml + Unisex Pouch"),
      ("U", "D&G Light Blue Set: EDT 100ml (M) + EDT 100ml (W)"),
      ("V", "D&G Duo Set: Light Blue (M) EDT 100ml + Light Blue (W) EDT 100ml"),
    ]

    _ = upload(rows, full_vocabulary())
    (his, hers) = ("Light Blue Pour Homme, Men, M", "Light Blue, Women, W")
    pouch = "Pouch Unisex, Unisex, no_size"
    expect placed("S") == "Light Blue Pour Homme Gift Set, Men"
    expect variants_beside("S") == ["S", "T"] and family_beside("S").json_at("genders") == `["Men"]`
    expect pieces_of(stock_line("S"), name_and_gender) == ["Gel, null, not_stocked", his, pouch]
    expect pieces_of(stock_line("T"), name_and_gender) == [his, pouch]
    expect pieces_of(stock_line("U"), name_and_gender) == [his, hers]
      and pieces_of(stock_line("V"), name_and_gender) == [his, hers]
    expect placed("V") == "Duo Gift Set, null" and unclear_lines() == ["U [gender]"]
  })
}

test "a set's perfume is named for neither its count nor a spray that comes first" {
  with_server(() => {
    _ = upload([
      ("B", "Dior Sauvage EDT 100ml"),
      ("C", "Dior Sauvage EDT 10ml"),
      ("S1", "Dior Sauvage Set of 2 EDT 100ml + 10ml"),
      ("S2", "Dior Sauvage Set of 2: EDT 100ml + 10ml"),
      ("S3", "Dior Sauvage Set of 2 pcs EDT 100ml + 10ml"),
      ("S4", "Dior Sauvage Set 2 pcs EDT 100ml + 10ml"),
      ("S5", "Dior Sauvage EDT Set of 3 x 10ml"),
      ("S6", "Dior Sauvage Set: Deo Spray 150ml + EDT 100ml"),
    ])

    edt = "Sauvage, spray, Eau de Toilette"
    expect pieces_of(stock_line("S6"))
      == ["Deo, spray, null, 150 ml, not_stocked", "{edt}, 100 ml, B"]
    for code in ["S1", "S2", "S3", "S4"] {
      line = stock_line(code)
      expect pieces_of(line) == ["{edt}, 100 ml, B", "{edt}, 10 ml, C"]
      expect line.int_at("choices.gift_set.stated_count") == 2
    }

    pack = stock_line("S5")
    expect pieces_of(pack) == ["{edt}, 3 x 10 ml, C"]
    expect not pack.contains("stated_count")
    expect placed("S1") == "Sauvage Gift Set, null" and unclear_lines() == []
    expect variants_beside("S1") == ["S1=S2=S3=S4", "S5", "S6"]
  })
}
