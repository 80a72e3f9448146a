// The families that are proposed, and a merchandiser's splits, joins and renames.
import tasks
import server/scenarios { kill, power_loss, start }
import /src/main { with_server }
import /src/samples { sauvage }
import ./requests {
  buyer, commit, family_of, join, merchandiser, split_off, try_upload, upload, upload_body,
}
import ./shown { family_beside, pieces_of, revision, stock_line }

with scenarios

test "a proposed family shows its choices, and survives a crash" {
  with_server(() => {
    _ = upload(sauvage + [("S4", "Dior Sauvage Eau de Toilette 100 ml")])
    kill()
    start([])
    family = family_beside("S1")
    expect family.text_at("house") == "Dior" and family.text_at("name") == "Sauvage"
    expect family.json_at("sizes") == `["60 ml","100 ml"]`
    expect family.json_at("concentrations") == `["Eau de Parfum","Eau de Toilette"]`
    expect family.int_at("variants.size") == 3
    expect family.text_at("variants.1.stock.0.code") == "S1"
      and family.text_at("variants.1.stock.1.code") == "S4"
    expect family.json_at("variants.2.choices")
      == `{"is_tester":true,"bottle":{"form":"spray","concentration":"Eau de Toilette","size":"100 ml","ml":100.0000}}`
  })
}

test "families come in pages, by house and name, without those that were withdrawn" {
  with_server(() => {
    _ = upload([("N5", "Chanel No 5 EDP 50ml")])
    withdrawn = family_of("N5")
    _ = upload(sauvage + [("W1", "Ajmal Wisal 1 tola")])
    first = buyer().get("/families?limit=1")
    second = buyer().get("/families?limit=1&from={first.text_at("next")}")
    expect first.text_at("families.0.name") == "Wisal"
      and second.text_at("families.0.name") == "Sauvage"
    expect second.json_at("next") == "null"
    expect buyer().get("/families/{withdrawn}").status() == 404 and stock_line("N5").status() == 404
  })
}

test "a merchandiser's split outlasts a power failure and an import with another vocabulary" {
  with_server(() => {
    _ = upload(sauvage)
    original = family_of("S1")
    body = `{"codes":["S2"],"name":"Sauvage Intense"}`
    expect buyer().post("/families/{original}/split", body).status() == 403
    split = merchandiser().post("/families/{original}/split", body)
    expect split.status() == 201 and split.text_at("name") == "Sauvage Intense"

    power_loss()
    start([])
    renamed = upload_body(sauvage).replace(`"Dior","aliases":[`, `"Maison Dior","aliases":["Dior",`)
    another_house = renamed.replace("Maison Dior", "Parfums Dior")
    for (list, held) in [(renamed, 0), (another_house, 3)] {
      expect buyer().put("/stock", list).int_at("held.size") == held
      expect family_of("S2") == split.text_at("id")
      expect family_of("S1") == original and family_of("S3") == original
    }
  })
}

test "a blank name is refused, and a split with no name is named for its first code" {
  with_server(() => {
    _ = upload([
      ("A", "Dior Sauvage EDT 100ml"),
      ("B", "Dior Dune EDT 50ml"),
      ("C", "Dior Dune Set: EDT 50ml + EDT 10ml"),
    ])

    joined = join(family_of("A"), ["B", "C"].map(family_of))
    path = "/families/{joined.text_at("id")}"
    for refused in [
      merchandiser().post("{path}/split", `{"codes":["C","B"],"name":"  "}`),
      merchandiser().patch(path, `{"name":"  "}`),
    ] {
      expect refused.status() == 400 and refused.text_at("field") == "name"
    }

    split = merchandiser().post("{path}/split", `{"codes":["C","B"]}`)
    expect split.status() == 201
    expect split.text_at("house") == "Dior" and split.text_at("name") == "Dune Gift Set"
  })
}

test "a merchandiser joins two families, and renames the result" {
  with_server(() => {
    _ = upload(sauvage + [("S4", "Dior Savage EDT 200ml")])
    (family, other) = (family_of("S4"), family_of("S1"))
    expect buyer().post("/families/{family}/join", `{"families":[]}`).status() == 403
    expect join(family, [other]).int_at("variants.size") == 4
    expect join(family, [other]).status() == 404
      and buyer().get("/families/{other}").status() == 404

    expect buyer().patch("/families/{family}", `{"name":"Sauvage"}`).status() == 403
    expect merchandiser().patch("/families/{family}", `{"name":"Sauvage"}`).status() == 200
    _ = upload(sauvage)
    expect buyer().get("/families/{family}").text_at("name") == "Sauvage"
  })
}

test "a joined family has its bottles, packs, testers and sets in that order" {
  with_server(() => {
    _ = upload([
      ("A", "Dior Sauvage EDT 100ml Tester"),
      ("B", "Dior Sauvage Set: EDT 100ml + EDT 10ml"),
      ("C", "Dior Savage EDT 3 x 20ml"),
      ("D", "Dior Savage EDT 200ml"),
    ])

    family = join(family_of("A"), ["B", "C"].map(family_of))
    expect family.text_at("name") == "Sauvage" and family.int_at("variants.size") == 4
    expect List.filled_by(4, at => family.text_at("variants.{at}.stock.0.code"))
      == ["D", "C", "A", "B"]
    expect family.json_at("sizes") == `["100 ml","200 ml","3 x 20 ml"]`
    edt = "Sauvage, spray, Eau de Toilette"
    expect pieces_of(family, choices: "variants.3.choices")
      == ["{edt}, 100 ml, not_stocked", "{edt}, 10 ml, not_stocked"]
  })
}

test "a split, a join or a rename that's refused says why, and changes nothing" {
  with_server(() => {
    vague = [("A", "Ajmal Wisal 12ml"), ("B", "Ajmal Wisal 12ml")]
    _ = upload([("N5", "Chanel No 5 EDP 50ml")])
    withdrawn = family_of("N5")
    _ = upload(sauvage + vague)
    (family, draft) = (family_of("S1"), buyer().get("/families").body)
    (refused, status, error) = match each(0..6) {
      0 => (split_off(family, "A"), 409, "not_in_family")
      1 => (split_off(family_of("A"), "A"), 409, "one_sided")
      2 => (join(family, [family]), 400, "nothing_to_join")
      3 => (join(family_of("A"), [family_of("B")]), 409, "lookalikes")
      4 => (join(family, [withdrawn]), 404, "not_found")
      else => (merchandiser().patch("/families/{withdrawn}", `{"name":"Five"}`), 404, "not_found")
    }

    expect refused.status() == status and refused.text_at("error") == error
    expect buyer().get("/families").body == draft
  })
}

test "when two families are joined to each other at once, one join wins" {
  with_server(() => {
    _ = upload([("A", "Ajmal Wisal 1 tola"), ("B", "Ajmal Wesal 2 tola")])
    ids = [family_of("A"), family_of("B")]
    statuses =
      simulate(only: [], () => tasks.map_index(2, i => join(ids[i], [ids[1 - i]]).status()))
    expect statuses.has(200) and statuses.has(404)
    expect family_beside("A").int_at("variants.size") == 2
  })
}

test "two splits that race an import both last, and no code is lost" {
  with_server(() => {
    _ = upload(sauvage)
    (family, longer) = (family_of("S1"), sauvage + [("S4", "Dior Sauvage EDT 200ml")])
    replies = simulate(only: [], () => tasks.map_index(3, i => match i {
      0 => split_off(family, "S2")
      1 => split_off(family, "S3")
      else => upload(longer)
    }))

    expect replies.map(reply => reply.status()) == [201, 201, 200]
    expect upload(longer.reversed()).int_at("changed.size") == 0
    expect ["S1", "S2", "S3", "S4"].map(family_of)
      == [family, replies[0].text_at("id"), replies[1].text_at("id"), family]
    expect commit(revision()).int_at("family_count") == 3
  })
}

test "whatever fails, a split that was confirmed survives the next import, and none is half made" {
  with_server(() => {
    _ = upload(sauvage)
    family = family_of("S1")
    (split, _) = simulate(() => (split_off(family, "S2"), try_upload(sauvage[..2])))

    expect try_upload(sauvage).status() == 200
    expect family_of("S1") == family and family_of("S3") == family
    is_split = family_of("S2") != family
    expect buyer().get("/families").int_at("families.size") == 1 + Int(is_split)
    if split.end is :status(201) { expect family_of("S2") == split.text_at("id") }
  })
}
