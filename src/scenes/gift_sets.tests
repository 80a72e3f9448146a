// A gift set's pieces, and their links.
import server/scenarios { kill, start }
import /src/main { with_server }
import /src/samples { gift_set, listed, sauvage, stocked }
import ./requests { buyer, family_of, merchandiser, upload }
import ./shown {
  family_beside, pieces_of, placed, shown_line, stock_line, unclear_lines, variants_beside,
}

with scenarios

test "a gift set has a family of its own, and links to its contents while they're stocked" {
  with_server(() => {
    _ = upload(sauvage + [gift_set])
    expect family_of("G1") != family_of("S1")
    (path, contents) = ("/families/{family_of("G1")}", "variants.0.choices.gift_set.contents")
    family = buyer().get(path)
    expect family.text_at("name") == "Sauvage Gift Set"
    expect family.text_at("{contents}.0.link.code") == "S1"
    expect family.text_at("{contents}.0.link.family") == family_of("S1")
    expect family.text_at("{contents}.1.name") == "Shower Gel"
    expect family.text_at("{contents}.1.link.status") == "not_stocked"

    _ = upload(sauvage[1..] + [gift_set])
    expect buyer().get(path).text_at("{contents}.0.link.status") == "not_stocked"
  })
}

test "a set's link follows a split, and is ambiguous once duplicates are split apart" {
  with_server(() => {
    _ = upload(sauvage + [gift_set, ("S4", "Dior Sauvage EDT 3.4oz")])
    link = "choices.gift_set.contents.0.link"
    moved = merchandiser().post("/families/{family_of("S1")}/split", `{"codes":["S1","S4"]}`)
    expect stock_line("G1").text_at("{link}.family") == moved.text_at("id")

    _ = merchandiser().post("/families/{family_of("S1")}/split", `{"codes":["S4"]}`)
    expect stock_line("G1").text_at("{link}.status") == "ambiguous"
  })
}

test "two sets that would be shown alike are one variant" {
  with_server(() => {
    _ = upload([
      ("A", "Ajmal Eid Set: Musk 1 tola + Haramain Oud Al Haramain 1 tola"),
      ("B", "Ajmal Eid Set: Musk 1 tola + Haramain Oud Al (Haramain) 1 tola"),
    ])

    family = family_beside("A")
    expect family.int_at("variants.size") == 1 and family.int_at("variants.0.stock.size") == 2
  })
}

test "a set keeps its perfume when a word or a slash parts its pieces" {
  with_server(() => {
    line = shown_line("Dior Sauvage Gift Set EDT 100ml {each("with", "w/", "/")} Deo 75ml")
    expect pieces_of(line)
      == ["Sauvage, spray, Eau de Toilette, 100 ml, B1", "Deo, null, null, 75 ml, not_stocked"]
  })
}

test "an extra with no size is a piece, and doesn't make its set unclear" {
  with_server(() => {
    (pieces, extra) =
      each(("100ml EDT & Pouch", "Pouch"), ("EDT 100ml, Deo Stick 75g", "Deo Stick 75 g"))
    line = shown_line("Dior Sauvage Gift Set {pieces}")
    expect pieces_of(line)
      == ["Sauvage, spray, Eau de Toilette, 100 ml, B1", "{extra}, null, null, null, no_size"]
    expect line.json_at("unclear") == "[]"
  })
}

test "a set with two sizes that nothing parts is listed as unclear" {
  with_server(() => {
    expect shown_line("Dior Sauvage Gift Set EDT 100ml Deo 75ml").json_at("unclear") == `["size"]`
    kill()
    start([])
    unclear = buyer().get("/stock?unclear=true")
    expect unclear.int_at("lines.size") == 1 and unclear.text_at("lines.0.code") == "X"
  })
}

test "a set's perfume is named for neither its count nor a spray that comes first" {
  with_server(() => {
    _ = upload([
      ("B", "Dior Sauvage EDT 100ml"),
      ("C", "Dior Sauvage EDT 10ml"),
      ("S1", "Dior Sauvage Set of 2 EDT 100ml + 10ml"),
      ("S2", "Dior Sauvage Set of 2: EDT 100ml + 10ml"),
      ("S3", "Dior Sauvage Set of 2 pcs EDT 100ml + 10ml"),
      ("S4", "Dior Sauvage Set 2 pcs EDT 100ml + 10ml"),
      ("S5", "Dior Sauvage EDT Set of 3 x 10ml"),
      ("S6", "Dior Sauvage Set: Deo Spray 150ml + EDT 100ml"),
    ])

    edt = "Sauvage, spray, Eau de Toilette"
    expect pieces_of(stock_line("S6"))
      == ["Deo, spray, null, 150 ml, not_stocked", "{edt}, 100 ml, B"]
    for code in ["S1", "S2", "S3", "S4"] {
      line = stock_line(code)
      expect pieces_of(line) == ["{edt}, 100 ml, B", "{edt}, 10 ml, C"]
      expect line.int_at("choices.gift_set.stated_count") == 2
    }

    pack = stock_line("S5")
    expect pieces_of(pack) == ["{edt}, 3 x 10 ml, C"]
    expect not pack.contains("stated_count")
    expect placed("S1") == "Sauvage Gift Set, null" and unclear_lines() == []
    expect variants_beside("S1") == ["S1=S2=S3=S4", "S5", "S6"]
  })
}

test "each piece of a set is a tester or not, and a tester isn't linked" {
  with_server(() => {
    _ = upload([
      ("B1", "Dior Sauvage EDT 100ml"),
      ("B2", "Dior Sauvage EDP 10ml"),
      ("S1", "Dior Sauvage EDT 100ml tester + EDP 10ml"),
      ("S2", "Dior Sauvage EDT 100ml + tester EDP 10ml"),
      ("S3", "Dior Sauvage EDT 100ml + EDP 10ml tester"),
      ("S4", "Tester Dior Sauvage EDT 100ml + EDP 10ml"),
      ("S5", "Dior Sauvage Tester Set EDT 100ml + EDP 10ml"),
      ("S6", "Dior Sauvage EDT 100ml + EDP 10ml"),
    ])

    expect family_beside("S1").text_at("name") == "Sauvage Gift Set"
    expect variants_beside("S1") == ["S1", "S2=S3", "S4=S5", "S6"]
    for (code, links) in [
      ("S1", ["tester", "B2"]),
      ("S2", ["B1", "tester"]),
      ("S3", ["B1", "tester"]),
      ("S4", ["tester", "tester"]),
      ("S5", ["tester", "tester"]),
      ("S6", ["B1", "B2"]),
    ] {
      line = stock_line(code)
      expect line.json_at("choices.is_tester") == "{code != "S6"}"
      for at, link in links {
        expect pieces_of(line)[at].ends_with(", {link}")
        expect line.json_at("choices.gift_set.contents.{at}.is_tester") == "{link == "tester"}"
      }
    }
  })
}
