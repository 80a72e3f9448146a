// A scene runs the real server on a simulated network, disk and clock. This file has those that try
// every route, and scenes/ has the rest, by subject.
import server/access_test { Customer }
import server/request_search
import server/scenarios
import ./samples { gift_set, sauvage }
import ./scenes/requests { buyer, commit, family_of, join, merchandiser, upload }
import ./scenes/shown { revision }

with scenarios

pub fn with_server(scenario: fn()) {
  tokens = [
    "BUYER_TOKENS=badr:[REDACTED]", "MERCHANDISER_TOKENS=mona:[REDACTED]",
  ]
  scenarios.run(main, settings: tokens, scenario)
}

fn set_up_retailer(name: Str) -> Customer {
  _ = upload(sauvage + [gift_set, ("N1", "Ajmal {name} 1 tola"), ("N2", "Ajmal {name} 2 tola")])
  family = family_of("S1")
  _ = merchandiser().post("/families/{family}/split", `{"codes":["S2"]}`)
  _ = join(family, [family_of("S2")])
  _ = commit(revision())
  Customer {
    people: [merchandiser(), buyer()],
    refused: [(buyer(), "POST PATCH /families/*"), (buyer(), "POST /catalog")],
  }
}

// The service has one retailer, whose people share everything.
test "no route lets a stranger in, or a buyer do a merchandiser's job" {
  set_time_limit(5m)
  access_test.run(with_server, set_up_retailer, [:shared("/*")])
}

test "no sequence of requests breaks a rule" (seed: request_search.Seed) {
  set_time_limit(5m)
  request_search.run(with_server, seed, set_up_retailer)
}
