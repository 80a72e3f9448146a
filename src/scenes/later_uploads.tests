// What a later upload does to lookalikes and to pinned codes.
import server/scenarios { kill, start }
import /src/main { with_server }
import /src/samples { sauvage }
import ./requests {
  buyer, commit, family_of, join, rename_family_of, split_off, try_upload, upload,
}
import ./shown { family_beside, revision, variants_beside }

with scenarios

test "a lookalike keeps its own family, whichever of the two is withdrawn or returns" {
  with_server(() => {
    a = ("A", "Ajmal Oud 12ml")
    b = ("B", "Ajmal Oud 12ml")
    _ = upload([a, b])
    expected = Map.of_pairs([("A", (family_of("A"), "Oud")), ("B", (family_of("B"), "Oud Oil"))])
    _ = rename_family_of("B", "Oud Oil")
    lists: List<List<(Str, Str)>> = [[b], [a, b], [a], [b], [a, b]]
    for at, rows in lists {
      if at == 3 {
        kill()
        start([])
      }

      expect upload(rows).int_at("changed.size") == 0
      for (code, _) in rows {
        id = family_of(code)
        expect id == expected[code].0
          and buyer().get("/families/{id}").text_at("name") == expected[code].1
      }
    }

    _ = upload([a, ("B", "Ajmal Oud Oil 12ml")])
    expect family_of("B") == expected["A"].0 and variants_beside("A") == ["A", "B"]
  })
}

test "an import that's refused partway leaves the draft as it was" {
  with_server(() => {
    _ = upload(sauvage + [("A", "Ajmal Wisal 12ml"), ("B", "Ajmal Wesal 6ml")])
    expect join(family_of("A"), [family_of("B")]).status() == 200
    draft = buyer().get("/families").body
    refused = try_upload([("A", "Ajmal Wisal 12ml"), ("B", "Ajmal Wesal 12ml")])
    expect refused.status() == 409 and refused.json_at("about") == `["A","B"]`
    expect buyer().get("/families").body == draft
  })
}

test "an import never overrules a pin for a returning lookalike, but a rewording and a split get past it" {
  with_server(() => {
    a = ("A", "Ajmal Oud 12ml")
    b = ("B", "Ajmal Oud 12ml")
    c = ("C", "Ajmal Oud EDP 50ml")
    d = ("D", "Ajmal Oud EDP 100ml")
    _ = upload([a, c])
    _ = split_off(family_of("C"), "C")
    _ = upload([b, c, d])
    _ = split_off(family_of("D"), "D")
    draft = buyer().get("/families").body
    refused = try_upload([a, b, c, d])
    expect refused.status() == 409 and refused.text_at("error") == "lookalikes"
    expect refused.json_at("about") == `["A","B"]` and buyer().get("/families").body == draft

    expect try_upload([("A", "Ajmal Oud Oil 12ml"), b, c, d]).status() == 200
    expect family_of("A") == family_of("B")
    expect split_off(family_of("A"), "A").status() == 201
    expect try_upload([a, b, c, d]).status() == 200 and family_of("A") != family_of("B")
  })
}

test "a pinned code is held only by the upload that changes its product, and can be committed" {
  with_server(() => {
    a = ("A", "Dior Sauvage EDT 100ml")
    _ = upload([a, ("B", "Dior Savage EDP 60ml")])
    expect join(family_of("A"), [family_of("B")]).status() == 200
    reused = [a, ("B", "Chanel Allure EDT 50ml")]
    expect upload(reused).body == `{"added":[],"changed":["B"],"withdrawn":[],"held":["B"]}`
    expect upload(reused).body == `{"added":[],"changed":[],"withdrawn":[],"held":[]}`
    expect revision() == 3
    made = commit(3)
    expect made.status() == 201
    expect made.int_at("family_count") == 1 and made.int_at("code_count") == 2
  })
}

test "a pinned code that returns as another product is held, as well as added" {
  with_server(() => {
    a = ("A", "Dior Sauvage EDT 100ml")
    _ = upload([
      a,
      ("B", "Dior Savage EDP 60ml"),
      ("C", "Dior Savage EDP 100ml"),
      ("D", "Dior Dune EDT 50ml"),
    ])
    expect join(family_of("A"), [family_of("B")]).status() == 200
    _ = upload([a])
    kill()
    start([])
    report = upload([
      a,
      ("B", "Chanel Allure EDT 100ml"),
      ("C", "Dior Savage EDP 200ml"),
      ("D", "Chanel Chance EDT 50ml"),
    ])
    expect report.body == `{"added":["B","C","D"],"changed":[],"withdrawn":[],"held":["B"]}`
    expect family_of("B") == family_of("A") and family_of("C") == family_of("A")
    chance = family_beside("D")
    expect chance.text_at("house") == "Chanel" and chance.text_at("name") == "Chance"
  })
}
