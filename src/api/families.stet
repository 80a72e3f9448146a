// The routes for the draft's families.
import error
import json { Json }
import server/http { Created, Reply, Request, Response, SignedIn, Staff }
import server/verbs { Verbs }
import /src/review
import /src/state { database, State }
import /src/views { FamilyView }
import ./paging { Paging }
import ./refusals

pub fn add_routes(edit router: http.Router<Text>) {
  router.read("GET /families", list)
  router.read("GET /families/:id", show)
  router.write("POST /families/:id/split", split)
  router.write("POST /families/:id/join", join)
  router.write("PATCH /families/:id", rename)
}

// `revision` is the draft's, which a commit has to name.
data Families { revision: Int, families: List<FamilyView>, next: Text? }
Families is Json { writes_null = true }

fn list(_: SignedIn<Text>, request: Request, paging: Paging) -> Families {
  database.read(request, state => {
    rows = state.families.all_by(it => it.name)
    page = rows.page(paging.from, paging.limit, (id, family) => views.of_family(state, id, family))
    Families { revision: state.revision, families: page.items, next: page.next }
  })
}

fn show(_: SignedIn<Text>, request: Request, id: Str) -> FamilyView {
  database.read(request, state => view(state, id))
}

type Name = Text where not it.is_blank() and it.size <= 400

data Split is Json { codes: List<Text>, name: Name? }

fn split(caller: Staff<Text>, request: Request, id: Str, sent: Split) -> Response {
  database.write(request, caller, (state, tx) => {
    new_id = review.split(edit state, edit tx, id, sent.codes, sent.name) catch problem {
      fail refusals.of_review(problem)
    }

    Created(view(state, new_id)).respond()
  })
}

data Join is Json { families: List<Text> }

fn join(caller: Staff<Text>, request: Request, id: Str, sent: Join) -> Response {
  database.write(request, caller, (state, _) => {
    review.join(edit state, id, sent.families) catch problem { fail refusals.of_review(problem) }
    http.json_of(200, view(state, id))
  })
}

data Rename is Json { name: Name }

fn rename(caller: Staff<Text>, request: Request, id: Str, sent: Rename) -> Response {
  database.write(request, caller, (state, _) => {
    review.rename(edit state, id, sent.name) catch problem { fail refusals.of_review(problem) }
    http.json_of(200, view(state, id))
  })
}

fn view(state: State, id: Str) -> FamilyView {
  error.found(views.of_family(state, id, error.found(state.families.get(id))))
}
