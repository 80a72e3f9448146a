// The routes for the draft's families.
import error
import json { Json }
import server/http { Request, SignedIn }
import server/verbs { Verbs }
import /src/state { database, State }
import /src/views { FamilyView }
import ./paging { Paging }

pub fn add_routes(edit router: http.Router<Text>) {
  router.read("GET /families", list)
  router.read("GET /families/:id", show)
}

data Families { families: List<FamilyView>, next: Text? }
Families is Json { writes_null = true }

fn list(_: SignedIn<Text>, request: Request, paging: Paging) -> Families {
  database.read(request, state => {
    rows = state.families.all_by(it => it.name)
    page = rows.page(paging.from, paging.limit, (id, family) => views.of_family(state, id, family))
    Families { families: page.items, next: page.next }
  })
}

fn show(_: SignedIn<Text>, request: Request, id: Str) -> FamilyView {
  database.read(request, state => view(state, id))
}

fn view(state: State, id: Str) -> FamilyView {
  error.found(views.of_family(state, id, error.found(state.families.get(id))))
}
