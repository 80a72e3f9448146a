// The routes for the stock list.
import error
import json { Json }
import server/http { Request, Response, SignedIn }
import server/verbs { Verbs }
import ./refusals
import /src/importing
import /src/parse/vocabulary { Dictionary, Vocabulary }
import /src/renames { Renames }
import ./paging { Paging }
import /src/views { LineView }
import /src/state { database }
import /src/stock_list { Lines }

pub fn add_routes(edit router: http.Router<Text>) {
  router.read("GET /stock", list)
  router.read("GET /stock/:code*", show)
  router.write("PUT /stock", upload)
}

data Filter is http.Query { unclear: Bool = false }

data StockLines { lines: List<LineView>, next: Text? }
StockLines is Json { writes_null = true }

fn list(_: SignedIn<Text>, request: Request, paging: Paging, filter: Filter) -> StockLines {
  database.read(request, state => {
    page = state.items.all().page(paging.from, paging.limit, (code, item) => {
      if filter.unclear and item.reading.gaps().is_empty() { return none }
      some(views.of_line(state, code, item))
    })

    StockLines { lines: page.items, next: page.next }
  })
}

fn show(_: SignedIn<Text>, request: Request, code: http.WithSlashes) -> LineView {
  database.read(
    request,
    state => views.of_line(state, code.text, error.found(state.items.get(code.text))),
  )
}

data Upload is Json { vocabulary: Vocabulary, lines: Lines }

fn upload(caller: SignedIn<Text>, request: Request, sent: Upload) -> Response {
  // Reading needs nothing that's stored, so other writers don't have to wait for it.
  (stock, renames) = request.compute(() => {
    dictionary = Dictionary(sent.vocabulary) catch problem { fail refusals.of_phrase(problem) }
    entries = stock_list.read(dictionary, sent.lines) catch problem {
      fail refusals.of_list(problem)
    }

    (Frozen.of(entries), Frozen.of(Renames(sent.vocabulary)))
  })

  database.write(request, caller, (state, tx) => {
    report = importing.replace_stock(edit state, edit tx, stock, renames) catch pair {
      fail refusals.of_lookalikes(pair)
    }

    http.json_of(200, report)
  })
}
