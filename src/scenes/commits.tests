// Committing the draft as the catalog.
import tasks
import server/scenarios
import /src/main { with_server }
import /src/samples { gift_set, sauvage }
import ./requests { buyer, commit, family_of, join, merchandiser, try_upload, upload }
import ./shown { families_at, revision }

with scenarios

test "the catalog is the committed draft, until the next commit" {
  with_server(() => {
    expect commit(0).text_at("error") == "no_stock" and buyer().get("/catalog").status() == 404
    _ = upload(sauvage + [gift_set])
    reviewed = families_at("/families")
    expect buyer().post("/catalog", `{"revision":1}`).status() == 403
    made = commit(revision())
    expect made.status() == 201 and made.text_at("by") == "mona"
    expect made.int_at("family_count") == 2 and made.int_at("code_count") == 4

    _ = upload(sauvage[1..])
    expect families_at("/catalog") == reviewed
    expect commit(revision()).status() == 201
    expect families_at("/catalog") == families_at("/families")
  })
}

test "the catalog comes in pages, and keeps its links when the draft loses their bottles" {
  with_server(() => {
    _ = upload(sauvage + [gift_set])
    _ = commit(revision())
    _ = upload([gift_set])
    first = buyer().get("/catalog?limit=1")
    second = buyer().get("/catalog?limit=1&from={first.text_at("next")}")
    link = "families.0.variants.0.choices.gift_set.contents.0.link"
    expect first.int_at("families.size") == 1 and second.json_at("next") == "null"
    expect second.text_at("{link}.code") == "S1"
    expect second.text_at("{link}.family") == first.text_at("families.0.id")
  })
}

test "a draft that changed after it was reviewed isn't committed" {
  with_server(() => {
    _ = upload(sauvage + [gift_set])
    (reviewed, family) = (revision(), family_of("S1"))
    _ = match each("import", "split", "join", "rename") {
      "import" => upload(sauvage)
      "split" => merchandiser().post("/families/{family}/split", `{"codes":["S2"]}`)
      "join" => join(family, [family_of("G1")])
      else => merchandiser().patch("/families/{family}", `{"name":"Wild"}`)
    }

    expect commit(reviewed).text_at("error") == "draft_changed"
  })
}

test "uploading the same list again doesn't spoil a review" {
  with_server(() => {
    _ = upload(sauvage)
    reviewed = revision()
    _ = upload(sauvage.reversed())
    expect commit(reviewed).status() == 201
  })
}

test "a commit that races an import never publishes the unreviewed lines" {
  with_server(() => {
    _ = upload(sauvage)
    reviewed = families_at("/families")
    replies = simulate(only: [], () => tasks.map_index(2, i => if i == 0 {
      commit(1)
    } else {
      upload([gift_set])
    }))

    expect replies[1].status() == 200
    if replies[0].status() == 201 {
      expect families_at("/catalog") == reviewed
    } else {
      expect replies[0].text_at("error") == "draft_changed"
        and buyer().get("/catalog").status() == 404
    }
  })
}

test "whatever fails, an import and a commit are each saved whole or not at all" {
  with_server(() => {
    _ = upload(sauvage)
    _ = commit(1)
    earlier = families_at("/catalog")
    (imported, committed) = simulate(() => (try_upload([sauvage[0], gift_set]), commit(2)))

    (draft, published) = (families_at("/families"), families_at("/catalog"))
    is_imported = buyer().get("/stock").int_at("lines.size") == 2 and draft.contains("G1")
    expect is_imported or (draft == earlier and imported.end is not :status(200))
    expect published == draft or (published == earlier and committed.end is not :status(201))
  })
}
