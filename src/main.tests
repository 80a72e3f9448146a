// These tests run the real server on a simulated network, disk and clock.
import json
import server/scenarios { Reply, TestClient, anonymous, as_user }
import ./samples { gulf_vocabulary, lines_of }

with scenarios

fn with_server(scenario: fn()) {
  tokens = [
    "BUYER_TOKENS=badr:[REDACTED]", "MERCHANDISER_TOKENS=mona:[REDACTED]",
  ]
  scenarios.run(main, settings: tokens, scenario)
}

fn buyer() -> TestClient {
  as_user("badr").with_header("authorization", "Bearer [REDACTED]")
}

fn upload_body(rows: [(Str, Str)]) -> Text {
  json.object().put("vocabulary", gulf_vocabulary()).put("lines", lines_of(rows)).finish()
}

fn upload(rows: [(Str, Str)]) -> Reply { buyer().put("/stock", upload_body(rows)) }

const sauvage: [(Str, Str)] = [
  ("S1", "Dior Sauvage EDT 100ml"),
  ("S2", "SAUVAGE by Christian Dior e.d.p. 60 ML"),
  ("S3", "CD Sauvage EDT 3.4oz (Tester)"),
]

test "a buyer uploads a stock list, and a stranger can't" {
  with_server(() => {
    expect anonymous().put("/stock", upload_body(sauvage)).status() == 401
    expect upload(sauvage).int_at("added.size") == 3
    expect upload([]).status() == 400
  })
}

test "a bad upload is refused whole, and the reply says what's wrong" {
  with_server(() => {
    repeated = upload(sauvage + [("S2", "Dior Sauvage EDT 200ml")])
    expect repeated.status() == 400 and repeated.text_at("error") == "repeated_code"
    expect repeated.json_at("about") == `["S2"]`

    ambiguous = buyer().put("/stock", upload_body(sauvage).replace(`"CPO"`, `"C.D."`))
    expect ambiguous.status() == 400 and ambiguous.json_at("about") == `["C.D."]`
    expect buyer().put("/stock", upload_body(sauvage).replace("S2", "S2 ")).text_at("field")
      == "lines[1].code"
    expect upload(sauvage).int_at("added.size") == 3
  })
}
