// These tests run the real server on a simulated network, disk and clock.
import json
import server/scenarios { Reply, TestClient, anonymous, as_user }
import ./stock_list { Line }

with scenarios

fn with_server(scenario: fn()) {
  tokens = [
    "BUYER_TOKENS=badr:[REDACTED]", "MERCHANDISER_TOKENS=mona:[REDACTED]",
  ]
  scenarios.run(main, settings: tokens, scenario)
}

fn buyer() -> TestClient {
  as_user("badr").with_header("authorization", "Bearer [REDACTED]")
}

fn upload_body(rows: [(Str, Str)]) -> Text {
  lines = rows.map(((code, description)) => Line { code, description })
  json.object().put("lines", lines).finish()
}

fn upload(rows: [(Str, Str)]) -> Reply { buyer().put("/stock", upload_body(rows)) }

const sauvage: [(Str, Str)] = [
  ("S1", "Dior Sauvage EDT 100ml"),
  ("S2", "SAUVAGE by Christian Dior e.d.p. 60 ML"),
  ("S3", "CD Sauvage EDT 3.4oz (Tester)"),
]

test "a buyer uploads a stock list, and a stranger can't" {
  with_server(() => {
    expect anonymous().put("/stock", upload_body(sauvage)).status() == 401
    expect upload(sauvage).int_at("lines") == 3
    expect upload([]).status() == 400
  })
}
