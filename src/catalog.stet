// Commits the draft as the catalog.
import json { Json }
import ./state { State }
import ./views { FamilyView }

pub data Commit { revision: Int, by: Text, at: Moment, family_count: Int, code_count: Int }
pub Commit is Json

// The draft's families as they were at one revision.
pub type Snapshot { revision: Int, pub readonly families: List<FamilyView> }

pub fn snapshot(state: State) -> Snapshot {
  var families = List<FamilyView>()
  for row in state.families.all_by(it => it.name) {
    if views.of_family(state, row.key(), row.value()) is some(family) { families.push(family) }
  }

  Snapshot { revision: state.revision, families }
}

pub type Refusal = draft_changed | no_stock

// `reviewed` is the revision that the merchandiser has seen.
pub fn commit(edit state: State, draft: Snapshot, reviewed: Int, by: Str, at: Moment) -> Commit {
  // A commit goes through just when there's stock, and the draft is still the one that was
  // reviewed.
  claim succeeds
    == (old state.items.size() > 0
      and old state.revision == reviewed
      and draft.revision == reviewed)

  if state.revision != reviewed or draft.revision != reviewed { fail Refusal.draft_changed }
  code_count = state.items.size()
  if code_count == 0 { fail Refusal.no_stock }

  state.catalog.clear()
  for place, family in draft.families { state.catalog.put(place, family) }
  made = Commit { revision: reviewed, by, at, family_count: draft.families.size, code_count }
  state.last_commit = made
  made
}
