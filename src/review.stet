// A merchandiser's changes to the proposed families. Each pins the codes that it's about, so that
// no import can undo it.
import server/saved_state { Tx }
import server/store
import ./choices { Choices }
import ./state { Family, Lookalikes, Product, State, family_named_for, product_of }

pub type Refusal =
  | no_such_family(Text)
  | not_in_family(Text)
  | one_sided
  | nothing_to_join
  | lookalikes(Lookalikes)

// Moves `codes` to a new family, and returns its id. Without a `name`, it's named as the first
// code's line is.
pub fn split(edit state: State, edit tx: Tx, family: Str, codes: [Text], name: Text?) -> Text {
  // The codes that were named are pinned to a new family, and the rest to the old one.
  claim if succeeds { (old state).families.row(result) is none }
  claim if succeeds {
    every code in codes { state.pins.row(code) == result }
  }

  claim if succeeds {
    every code in (old state).codes_in(family) { codes.has(code) or state.pins.row(code) == family }
  }

  members = listed_codes(state, family)
  for code in codes {
    if state.items.get(code)?.family != family { fail Refusal.not_in_family(code) }
  }

  moving = Set.of(codes)
  staying = members.filter(code => not moving.has(code))
  if codes.is_empty() or staying.is_empty() { fail Refusal.one_sided }

  id = tx.new_id()
  proposed = family_named_for(state.item(codes[0]).reading)
  state.families.insert(id, Family { ..proposed, name: name else proposed.name })

  // A product's new lines follow its old ones, if those all move.
  for product in products_of(state, codes).difference(products_of(state, staying)) {
    if state.homes.get(product) == family { state.homes.put(product, id) }
  }

  pin_all(edit state, staying, family)
  pin_all(edit state, codes, id)
  id
}

// Moves everything in the `others` to `family`, and removes them.
pub fn join(edit state: State, family: Str, others: [Text]) {
  // The listed codes of all these families are pinned to the one that's kept.
  claim if succeeds {
    every code: Text {
      if (old state).items.row(code) is some(item)
          and (item.family == family or others.has(item.family)) {
        state.pins.row(code) == family
      }
    }
  }

  joined = Set.of(others.filter(other => other != family))
  listed = listed_in_any(state, [family] + joined.keys())
  if joined.is_empty() { fail Refusal.nothing_to_join }
  if lookalikes_among(state, listed) is some(pair) { fail Refusal.lookalikes(pair) }

  // Withdrawn codes that are pinned there come along, as do their products' future lines.
  withdrawn = keys_leading_to(state.pins, joined).filter(code => not state.items.has(code))
  for product in keys_leading_to(state.homes, joined) { state.homes.put(product, family) }
  for other in joined { state.families.remove(other) }
  pin_all(edit state, listed + withdrawn, family)
}

fn listed_in_any(state: State, families: [Text]) -> List<Text> {
  claim if succeeds {
    every code: Text {
      if state.items.row(code) is some(item) and families.has(item.family) { result.has(code) }
    }
  }

  var codes = List<Text>()
  for family in families { codes += listed_codes(state, family) }
  codes
}

fn keys_leading_to<K: store.SavedKey>(rows: store.Table<K, Text>, families: Set<Text>) -> List<K> {
  var keys = List<K>()
  for row in rows.all() {
    if families.has(row.value()) { keys.push(row.key()) }
  }

  keys
}

pub fn rename(edit state: State, family: Str, name: Str) {
  if not state.families.update(family, row => { row.name = name }) {
    fail Refusal.no_such_family(family)
  }
}

fn lookalikes_among(state: State, codes: [Text]) -> Lookalikes? {
  var seen = Map<Choices, Text>()
  for code in codes {
    choices = state.item(code).reading.choices
    if not choices.is_definite() and seen.put(choices, code) is some(first) {
      return Lookalikes { first, second: code }
    }
  }

  none
}

fn listed_codes(state: State, family: Str) -> List<Text> {
  claim if succeeds {
    every code: Text {
      result.has(code) == (state.items.row(code)?.family == family)
    }
  }

  codes = state.codes_in(family)
  if codes.is_empty() { fail Refusal.no_such_family(family) }
  codes
}

fn products_of(state: State, codes: [Text]) -> Set<Product> {
  Set.of(codes.map(code => product_of(state.item(code).reading)))
}

fn pin_all(edit state: State, codes: [Text], family: Str) {
  claim every code: Text {
    state.pins.row(code) == if codes.has(code) { some(family) } else { (old state).pins.row(code) }
  }

  for code in codes {
    state.pins.put(code, family)
    _ = state.items.update(code, item => { item.family = family })
  }
}
