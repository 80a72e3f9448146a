// Commits the draft as the catalog.
import json { Json }
import ./faithful { lists_sizes_of, shows_variants }
import ./state { State }
import ./validity { is_valid }
import ./views { FamilyView }

pub data Commit { revision: Int, by: Text, at: Moment, family_count: Int, code_count: Int }
pub Commit is Json

// The draft's families as they were at one revision.
pub type Snapshot { revision: Int, pub readonly families: List<FamilyView> }

// Every code on the list is in one variant of one family, once, and there's no other code.
spec fn lists_each_code_once(families: [FamilyView], state: State) -> Bool {
  every code: Text {
    families.sum(family => family.times_listed(code)) == Int(state.items.row(code) is not none)
  }
}

pub fn snapshot(state: State) -> Snapshot {
  claim result.revision == state.revision
  claim if is_valid(state) { lists_each_code_once(result.families, state) }
  claim every family in result.families { shows_variants(state, family.variants) }
  claim every family in result.families { lists_sizes_of(family.sizes, family.variants) }
  claim every family in result.families {
    state.families.row(family.id) is some(row)
      and row.house == family.house
      and row.name == family.name
  }

  var families = List<FamilyView>()
  ids = ids_by_name(state)
  for at, id in ids {
    invariant every code: Text {
      families.sum(family => family.times_listed(code))
        == Int(state.family_of(code) is some(home) and ids[..at].has(home))
    }

    family = state.families.get(id) else panic("the id came from this table")
    if views.of_family(state, id, family) is some(view) { families.push(view) }
  }

  Snapshot { revision: state.revision, families }
}

fn ids_by_name(state: State) -> List<Text> {
  claim every id: Text { result.has(id) == (state.families.row(id) is not none) }
  claim result.all_distinct(it => it)

  // A walk by an index gives a row once for each of its keys, so a proof can't rule out a repeat.
  Set.of(state.families.all_by(it => it.name).keys()).keys()
}

pub type Refusal = draft_changed | no_stock

// `reviewed` is the revision that the merchandiser has seen.
pub fn commit(edit state: State, draft: Snapshot, reviewed: Int, by: Str, at: Moment) -> Commit {
  // A commit goes through just when there's stock, and the draft is still the one that was
  // reviewed.
  claim succeeds
    == (old state.items.size() > 0
      and old state.revision == reviewed
      and draft.revision == reviewed)

  // The catalog is then the snapshot's families, in their order, and nothing of the one before.
  claim if succeeds {
    every place: Int { state.catalog.row(place) == draft.families.get(place) }
  }

  claim if succeeds and lists_each_code_once(draft.families, old state) {
    every code: Text {
      state.catalog.sum(family => family.times_listed(code))
        == Int(state.items.row(code) is not none)
    }
  }

  claim if succeeds {
    state.last_commit == result
      and result == Commit {
        revision: reviewed,
        by,
        at,
        family_count: state.catalog.size(),
        code_count: state.items.size(),
      }
  }

  // A commit leaves the draft alone, and one that's refused changes nothing.
  claim identical(state, State {
    ..old state,
    catalog: state.catalog,
    last_commit: state.last_commit,
  })

  claim if fails { identical(state, old state) }

  if state.revision != reviewed or draft.revision != reviewed { fail Refusal.draft_changed }
  code_count = state.items.size()
  if code_count == 0 { fail Refusal.no_stock }

  state.catalog.clear()
  for place, family in draft.families {
    invariant every other: Int {
      state.catalog.row(other) == draft.families[..place].get(other)
    }

    invariant state.catalog.size() == place
    invariant every code: Text {
      state.catalog.sum(view => view.times_listed(code))
        == draft.families[..place].sum(view => view.times_listed(code))
    }

    state.catalog.put(place, family)
  }

  made = Commit { revision: reviewed, by, at, family_count: draft.families.size, code_count }
  state.last_commit = made
  made
}
