// The routes for the stock list.
import json { Json }
import server/http { Request, Response, SignedIn }
import server/verbs { Verbs }
import /src/state { database }
import /src/stock_list { Lines }

pub fn add_routes(edit router: http.Router<Text>) {
  router.with(http.Options { max_body: 16 << 20 }, group => group.write("PUT /stock", upload))
}

data Upload is Json { lines: Lines }
data Imported is Json { lines: Int }

fn upload(caller: SignedIn<Text>, request: Request, sent: Upload) -> Response {
  database.write(request, caller, (state, _) => {
    state.items.clear()
    for line in sent.lines { state.items.put(line.code, line.description) }
    http.json_of(200, Imported { lines: state.items.size() })
  })
}
