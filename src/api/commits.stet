// The routes for the committed catalog.
import error
import json { Json }
import server/http { Created, Reply, Request, Response, SignedIn, Staff }
import server/verbs { Verbs }
import /src/catalog { Commit }
import /src/state { database }
import /src/views { FamilyView }
import ./paging { Paging }
import ./refusals

pub fn add_routes(edit router: http.Router<Text>) {
  router.read("GET /catalog", show)
  router.write("POST /catalog", commit)
}

data Catalog { commit: Commit, families: List<FamilyView>, next: Text? }
Catalog is Json { writes_null = true }

fn show(_: SignedIn<Text>, request: Request, paging: Paging) -> Catalog {
  database.read(request, state => {
    page = state.catalog.all().page(paging.from, paging.limit, (_, family) => some(copy family))
    Catalog { commit: error.found(state.last_commit), families: page.items, next: page.next }
  })
}

data Reviewed is Json { revision: Int }

fn commit(caller: Staff<Text>, request: Request, sent: Reviewed) -> Response {
  // Other writers don't wait for this. If one gets in first, the commit is refused.
  draft = database.read(request, state => Frozen.of(catalog.snapshot(state)))
  database.write(request, caller, (state, tx) => {
    made = catalog.commit(edit state, draft, sent.revision, tx.user_id, tx.now) catch problem {
      fail refusals.of_commit(problem)
    }

    Created(made).respond()
  })
}
