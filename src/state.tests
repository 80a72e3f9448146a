// These tests break each rule in `State.rules` on purpose. The routes never do, so nothing else
// would notice if a rule were weakened.
import ./roles
import ./samples { family_of, import_rows }

// A is pinned to its family, and B isn't.
fn two_families() -> State {
  var state = State {}
  _ = import_rows(edit state, [("A", "Oud 1 tola"), ("B", "Musk 1 tola")])
  state.pins.put("A", family_of(state, "A"))
  state
}

fn is_allowed(role: Int, make_edit: fn(edit State)) -> Bool {
  is_allowed_after(two_families(), role, make_edit)
}

fn is_allowed_after(before: State, role: Int, make_edit: fn(edit State)) -> Bool {
  var after = copy before, tx = saved_state.fake_tx("someone", Moment.epoch(), role)
  make_edit(edit after)
  saved_state.run_rules(before, after, edit tx)
  tx.broken_rule is none
}

fn move(edit state: State, code: Str, family: Str) {
  expect state.items.update(code, item => { item.family = family })
}

test "every stock code has a family" {
  expect is_allowed(roles.buyer, state => move(edit state, "B", family_of(state, "A")))
  expect not is_allowed(roles.buyer, state => move(edit state, "B", "no such family"))
  expect not is_allowed(roles.merchandiser, state => state.families.remove(family_of(state, "B")))
}

test "only a merchandiser changes a pin" {
  expect is_allowed(roles.merchandiser, state => state.pins.remove("A"))
  expect not is_allowed(roles.buyer, state => state.pins.remove("A"))
}

test "a pinned code is in the family that it's pinned to" {
  expect is_allowed(roles.buyer, state => state.items.remove("A"))
  expect not is_allowed(roles.merchandiser, state => move(edit state, "A", family_of(state, "B")))
  expect not is_allowed(roles.merchandiser, state => state.pins.put("A", family_of(state, "B")))
}

fn commit(edit state: State, by: Str = "someone") {
  _ = catalog.commit(edit state, catalog.snapshot(state), 0, by, Moment.epoch())
}

test "the catalog changes only when a merchandiser commits the draft" {
  role = each(roles.buyer, roles.merchandiser)
  expect is_allowed(role, state => commit(edit state)) == (role == roles.merchandiser)
  stray = FamilyView { id: "", house: none, name: "", sizes: [], concentrations: [], variants: [] }
  expect not is_allowed(role, state => state.catalog.put(0, stray))
}

test "an earlier commit doesn't let a merchandiser edit the catalog" {
  var committed = two_families()
  commit(edit committed, by: "someone else")
  expect is_allowed_after(committed, roles.merchandiser, state => commit(edit state))
  expect not is_allowed_after(committed, roles.merchandiser, state => {
    expect state.catalog.update(0, family => { family.name = "Not reviewed" })
  })
}

type Slip = lost | repeated | unlisted | misplaced

test "a commit has each code once, in its family" {
  slip = each(Slip.all)
  expect not is_allowed(roles.merchandiser, state => {
    commit(edit state)
    var family = state.catalog.get(0) else panic("there are two families")
    match slip {
      :lost => family.variants.clear()
      :repeated => family.variants.push(family.variants[0])
      :unlisted => family.variants[0].stock[0].code = "Z"
      :misplaced => family.id = "another family"
    }

    state.catalog.put(0, family)
  })
}

test "lookalikes can't be stored in one family" {
  var state = State {}
  _ = import_rows(edit state, [("A", "Oud 12ml"), ("B", "Oud oil 12ml")])
  expect state.items.has_conflict("C", state.item("A"))
  expect not state.items.has_conflict("C", state.item("B"))
  expect not state.items.has_conflict("C", Item { ..state.item("A"), family: "another family" })
}
