// Uploading a stock list with its vocabulary, and looking up its lines.
import json
import server/scenarios { anonymous }
import /src/main { with_server }
import /src/parse/vocabulary { Vocabulary }
import /src/samples { gulf_vocabulary, listed, sauvage }
import ./requests { buyer, try_upload, upload, upload_body }
import ./shown { family_beside, stock_line, variants_beside }

with scenarios

test "a buyer uploads a stock list, and a stranger can't" {
  with_server(() => {
    expect anonymous().put("/stock", upload_body(sauvage)).status() == 401
    expect upload(sauvage).int_at("added.size") == 3
    expect try_upload([]).status() == 400
  })
}

test "a bad upload is refused whole, and the reply says what's wrong" {
  with_server(() => {
    repeated = try_upload(sauvage + [("S2", "Dior Sauvage EDT 200ml")])
    expect repeated.status() == 400 and repeated.text_at("error") == "repeated_code"
    expect repeated.json_at("about") == `["S2"]`

    ambiguous = buyer().put("/stock", upload_body(sauvage).replace(`"CPO"`, `"C.D."`))
    expect ambiguous.status() == 400 and ambiguous.json_at("about") == `["C.D."]`
    blank = buyer().put("/stock", upload_body(sauvage).replace(`"CPO"`, `"--"`))
    expect blank.status() == 400 and blank.text_at("error") == "blank_phrase"
    expect buyer().put("/stock", upload_body(sauvage).replace("S2", "S2 ")).text_at("field")
      == "lines[1].code"
    expect upload(sauvage).int_at("added.size") == 3
  })
}

test "a code has up to 64 bytes and is compared exactly, and a description has up to 400" {
  with_server(() => {
    (line, longest) = ("Dior Sauvage EDT 100ml", "X".repeat(64))
    report = upload([("a", line), ("A", line), (longest, line.pad_end(400))])
    expect report.json_at("added") == json.encode(["a", "A", longest])
    expect variants_beside("A") == ["A={longest}=a"]

    long_code = try_upload([("X".repeat(65), line)])
    expect long_code.status() == 400 and long_code.text_at("field") == "lines[0].code"
    long_line = try_upload([("A", line.pad_end(401))])
    expect long_line.status() == 400 and long_line.text_at("field") == "lines[0].description"
  })
}

test "the vocabulary's words for a tester replace the usual ones" {
  with_server(() => {
    _ = upload(
      [
        ("A", "Dior Sauvage EDT 100ml"),
        ("B", "Dior Sauvage EDT 100ml Demo"),
        ("C", "Dior Sauvage EDT 100ml Tester"),
      ],
      Vocabulary { ..gulf_vocabulary(), tester_words: ["demo"] },
    )

    expect family_beside("A").text_at("name") == "Sauvage" and variants_beside("A") == ["A", "B"]
    expect family_beside("C").text_at("name") == "Sauvage Tester"
    expect ["A", "B", "C"].map(code => stock_line(code).json_at("choices.is_tester"))
      == ["false", "true", "false"]
  })
}

test "the lines that weren't understood can be listed" {
  with_server(() => {
    _ = upload(sauvage + [("R/1", "Rasasi Hawas EDP")])
    expect buyer().get("/stock").int_at("lines.size") == 4
    expect buyer().get("/stock?unclear=true").int_at("lines.size") == 1
    expect buyer().get("/stock/R%2F1").json_at("unclear") == `["house","size"]`
  })
}

test "unclear lines come in pages of 1 to 1,000, by their codes" {
  with_server(() => {
    _ = upload([
      ("D", "Dior Dune EDT"),
      ("C", "Dior Sauvage EDT 100ml"),
      ("B", "Hawas EDP 100ml"),
      ("A", "Dior Sauvage EDP 60ml"),
    ])

    path = "/stock?unclear=true"
    first = buyer().get("{path}&limit=1")
    expect first.int_at("lines.size") == 1 and first.text_at("lines.0.code") == "B"
    expect first.json_at("lines.0.unclear") == `["house"]`
    second = buyer().get("{path}&limit=1&from={first.text_at("next")}")
    expect second.int_at("lines.size") == 1 and second.text_at("lines.0.code") == "D"
    expect second.json_at("lines.0.unclear") == `["size"]` and second.json_at("next") == "null"
    expect [1000, 0, 1001].map(limit => buyer().get("{path}&limit={limit}").status())
      == [200, 400, 400]
  })
}
