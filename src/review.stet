// A merchandiser's changes to the proposed families. Each pins the codes that it's about, so that
// no import can undo it.
part proofs/review

import server/saved_state { Tx }
import server/store
import ./choices { Choices }
import ./state { Family, Item, Lookalikes, Product, State, family_named_for, product_of }
import ./validity { has_sound_routing, is_valid, keeps_lookalikes_apart, places_each_code }

pub type Refusal =
  | no_such_family(Text)
  | not_in_family(Text)
  | one_sided
  | nothing_to_join
  | lookalikes(Lookalikes)

// The code is pinned to the family, and is in it if it's listed. Its line is as it was.
spec fn is_put_in(before: State, after: State, code: Text, family: Text) -> Bool {
  after.pins.row(code) == family and match before.items.row(code) {
    some(item) => after.items.row(code) == Item { ..item, family }
    none => after.items.row(code) is none
  }
}

spec fn is_left_alone(before: State, after: State, code: Text) -> Bool {
  after.pins.row(code) == before.pins.row(code) and after.items.row(code) == before.items.row(code)
}

spec fn are_pinned_apart(state: State, a: Text, b: Text) -> Bool {
  state.pins.row(a) is some(first) and state.pins.row(b) is some(second) and first != second
}

spec fn is_line_of(state: State, code: Text, product: Product) -> Bool {
  state.items.row(code) is some(item) and product_of(item.reading) == product
}

spec fn moves_whole(state: State, family: Text, moving: [Text], product: Product) -> Bool {
  any code in moving { is_line_of(state, code, product) } and every code: Text {
    if state.family_of(code) == family and is_line_of(state, code, product) { moving.has(code) }
  }
}

// Moves `codes` to a new family, and returns its id. Without a `name`, it's named as the first
// code's line is.
pub fn split(edit state: State, edit tx: Tx, family: Str, codes: [Text], name: Text?) -> Text {
  spec before = old state

  // A split goes through just when it names some of the family's codes, and leaves some.
  claim succeeds
    == (codes.size > 0
      and every code in codes { before.family_of(code) == family }
      and any code: Text { before.family_of(code) == family and not codes.has(code) })

  // The codes that were named are pinned to a new family, and the rest to the old one. No other
  // code is moved, and no other pin changes.
  claim if succeeds { before.families.row(result) is none }
  claim if succeeds {
    every code: Text {
      if codes.has(code) {
        is_put_in(before, state, code, result)
      } else if before.family_of(code) == family {
        is_put_in(before, state, code, family)
      } else {
        is_left_alone(before, state, code)
      }
    }
  }

  // A product's new lines will go to the new family just when all of its lines here have moved.
  claim if succeeds {
    every product: Product {
      if before.homes.row(product) == family and moves_whole(before, family, codes, product) {
        state.homes.row(product) == result
      } else {
        state.homes.row(product) == before.homes.row(product)
      }
    }
  }

  // No earlier split is undone.
  claim if succeeds and is_valid(before) {
    every a: Text {
      every b: Text {
        if are_pinned_apart(before, a, b) { are_pinned_apart(state, a, b) }
      }
    }
  }

  claim if succeeds and is_valid(before) { is_valid(state) }
  claim state.is_edit_of(before)

  members = listed_codes(state, family)
  for code in codes {
    if state.items.get(code)?.family != family { fail Refusal.not_in_family(code) }
  }

  moving = Set.of(codes)
  staying = members.filter(code => not moving.has(code))
  if codes.is_empty() or staying.is_empty() { fail Refusal.one_sided }

  id = tx.new_id()
  proposed = family_named_for(state.item(codes[0]).reading)
  state.families.insert(id, Family { ..proposed, name: name else proposed.name })

  moved = products_of(state, codes).difference(products_of(state, staying))
  prove every product: Product {
    moved.has(product) == moves_whole(before, family, codes, product)
  }

  rehome(edit state, moved.keys().filter(product => state.homes.get(product) == family), id)
  pin_all(edit state, staying, family)
  pin_all(edit state, codes, id)
  prove if is_valid(before) { has_sound_routing(state) }
  prove if is_valid(before) { places_each_code(state) }
  prove if is_valid(before) { keeps_lookalikes_apart(state) }
  id
}

// The family that a listed code is in, or that a withdrawn one is pinned to.
spec fn place_of(state: State, code: Text) -> Text? {
  state.family_of(code) else state.pins.row(code)
}

spec fn has_codes(state: State, family: Text) -> Bool {
  any code: Text { state.family_of(code) == family }
}

spec fn is_in_any(state: State, code: Text, families: [Text]) -> Bool {
  state.family_of(code) is some(family) and families.has(family)
}

spec fn is_pinned_to_any(state: State, code: Text, families: [Text]) -> Bool {
  state.pins.row(code) is some(family) and families.has(family)
}

// The codes of `all` the families are pinned to the one that's kept, even if they're withdrawn. No
// other code is moved, and no other pin changes. The new lines of their products will follow, and
// the other families are gone.
spec fn is_joined(before: State, after: State, kept: Text, all: [Text]) -> Bool {
  every code: Text {
    if place_of(before, code) is some(place) and all.has(place) {
      is_put_in(before, after, code, kept)
    } else {
      is_left_alone(before, after, code)
    }
  }
    and every product: Product {
      if before.homes.row(product) is some(home) and all.has(home) {
        after.homes.row(product) == kept
      } else {
        after.homes.row(product) == before.homes.row(product)
      }
    }
    and every id: Text {
      after.families.row(id)
        == if id != kept and all.has(id) { none } else { before.families.row(id) }
    }
}

spec fn has_lookalikes(state: State, families: [Text]) -> Bool {
  any a: Text {
    any b: Text {
      is_in_any(state, a, families) and is_in_any(state, b, families) and state.look_alike(a, b)
    }
  }
}

// Moves everything in the `others` to `family`, and removes them.
pub fn join(edit state: State, family: Str, others: [Text]) {
  spec before = old state
  spec all = [family] + others

  // A join goes through just when it has two or more families, each with a listed code, and there
  // are no lookalikes among them.
  claim succeeds
    == (any other in others { other != family }
      and every id in all { has_codes(before, id) }
      and not has_lookalikes(before, all))

  claim if succeeds { is_joined(before, state, family, all) }

  // No earlier split is undone, unless both of its sides are named.
  claim if succeeds and is_valid(before) {
    every a: Text {
      every b: Text {
        if are_pinned_apart(before, a, b) {
          are_pinned_apart(state, a, b)
            or (is_pinned_to_any(before, a, all) and is_pinned_to_any(before, b, all))
        }
      }
    }
  }

  claim if succeeds and is_valid(before) { is_valid(state) }
  claim state.is_edit_of(before)

  joined = Set.of(others.filter(other => other != family))
  prove every id: Text { all.has(id) == (id == family or joined.has(id)) }
  listed = listed_in_any(state, [family] + joined.keys())
  if joined.is_empty() { fail Refusal.nothing_to_join }
  prove every id in all { has_codes(before, id) }
  prove every code: Text { listed.has(code) == is_in_any(before, code, all) }
  prove listed.all_distinct(it => it)
  if lookalikes_among(state, listed) is some(pair) {
    prove is_in_any(before, pair.first, all)
      and is_in_any(before, pair.second, all)
      and before.look_alike(pair.first, pair.second)
    fail Refusal.lookalikes(pair)
  }

  prove not has_lookalikes(before, all)

  // Withdrawn codes that are pinned there come along, as do their products' future lines.
  withdrawn = keys_leading_to(state.pins, joined).filter(code => not state.items.has(code))
  rehome(edit state, keys_leading_to(state.homes, joined), family)
  for other in joined { state.families.remove(other) }
  prove state.is_edit_of(before)
  prove every code: Text {
    withdrawn.has(code)
      == (before.items.row(code) is none and before.pins.row(code) is some(pin) and joined.has(pin))
  }

  prove every code: Text { is_left_alone(before, state, code) }
  prove every id: Text {
    state.families.row(id) == if joined.has(id) { none } else { before.families.row(id) }
  }

  pin_all(edit state, listed + withdrawn, family)
  prove is_joined(before, state, family, all)
  prove if is_valid(before) { is_valid(state) } by {
    joining_keeps_validity(before, state, family, all)
  }
}

fn listed_in_any(state: State, families: [Text]) -> List<Text> {
  claim succeeds == every family in families { has_codes(state, family) }
  claim if succeeds {
    every code: Text { result.has(code) == is_in_any(state, code, families) }
  }

  claim if succeeds and families.all_distinct(it => it) { result.all_distinct(it => it) }

  var codes = List<Text>()
  for family in families { codes += listed_codes(state, family) }
  codes
}

fn keys_leading_to<K: store.SavedKey>(rows: store.Table<K, Text>, families: Set<Text>) -> List<K> {
  claim every key: K {
    result.has(key) == (rows.row(key) is some(family) and families.has(family))
  }

  var keys = List<K>()
  for row in rows.all() {
    if families.has(row.value()) { keys.push(row.key()) }
  }

  keys
}

pub fn rename(edit state: State, family: Str, name: Str) {
  if not state.families.update(family, row => { row.name = name }) {
    fail Refusal.no_such_family(family)
  }
}

fn lookalikes_among(state: State, codes: [Text]) -> Lookalikes? {
  claim if result is some(Lookalikes { first, second }) and codes.all_distinct(it => it) {
    codes.has(first) and codes.has(second) and state.look_alike(first, second)
  }

  claim if result is none {
    every a in codes {
      every b in codes { not state.look_alike(a, b) }
    }
  }

  var seen = Map<Choices, Text>()
  for at, code in codes {
    invariant every choices, first in seen {
      codes[..at].has(first) and state.items.row(first)?.reading.choices == choices
    }

    invariant every done in codes[..at] {
      state.items.row(done) is some(item)
        and (item.reading.choices.is_definite() or seen.get(item.reading.choices) == done)
    }

    choices = state.item(code).reading.choices
    if not choices.is_definite() and seen.put(choices, code) is some(first) {
      return Lookalikes { first, second: code }
    }
  }

  none
}

fn listed_codes(state: State, family: Str) -> List<Text> {
  claim succeeds == has_codes(state, family)
  claim if succeeds { result.all_distinct(it => it) }
  claim if succeeds {
    every code: Text { result.has(code) == (state.family_of(code) == family) }
  }

  codes = state.codes_in(family)
  if codes.is_empty() { fail Refusal.no_such_family(family) }
  codes
}

fn products_of(state: State, codes: [Text]) -> Set<Product> {
  claim every product: Product {
    result.has(product) == any code in codes { is_line_of(state, code, product) }
  }

  Set.of(codes.map(code => product_of(state.item(code).reading)))
}

fn rehome(edit state: State, products: [Product], family: Str) {
  claim every product: Product {
    state.homes.row(product)
      == if products.has(product) { some(family) } else { (old state).homes.row(product) }
  }

  for product in products { state.homes.put(product, family) }
}

fn pin_all(edit state: State, codes: [Text], family: Str) {
  claim state.is_edit_of(old state)
  claim every code: Text {
    if codes.has(code) {
      is_put_in(old state, state, code, family)
    } else {
      is_left_alone(old state, state, code)
    }
  }

  for code in codes {
    state.pins.put(code, family)
    _ = state.items.update(code, item => { item.family = family })
  }
}
