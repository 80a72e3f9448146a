// The routes for the stock list.
import json { Json }
import server/http { Request, Response, SignedIn }
import server/verbs { Verbs }
import ./refusals
import /src/importing
import /src/parse/vocabulary { Dictionary, Vocabulary }
import /src/state { database }
import /src/stock_list { Lines }

pub fn add_routes(edit router: http.Router<Text>) {
  router.with(http.Options { max_body: 16 << 20 }, group => group.write("PUT /stock", upload))
}

data Upload is Json { vocabulary: Vocabulary, lines: Lines }

fn upload(caller: SignedIn<Text>, request: Request, sent: Upload) -> Response {
  // Reading needs nothing that's stored, so other writers don't have to wait for it.
  stock = request.compute(() => {
    dictionary = Dictionary(sent.vocabulary) catch problem { fail refusals.of_phrase(problem) }
    Frozen.of(stock_list.read(dictionary, sent.lines) catch problem {
      fail refusals.of_list(problem)
    })
  })

  database.write(request, caller, (state, tx) => {
    http.json_of(200, importing.replace_stock(edit state, edit tx, stock))
  })
}
