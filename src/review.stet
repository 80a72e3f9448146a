// A merchandiser's changes to the proposed families. Each pins the codes that it's about, so that
// no import can undo it.
import server/saved_state { Tx }
import ./state { Family, Product, State, product_of }

pub type Refusal = no_such_family(Text) | not_in_family(Text) | one_sided

// Moves `codes` to a new family, and returns its id. Without a `name`, it's named as the first
// code's line is.
pub fn split(edit state: State, edit tx: Tx, family: Str, codes: [Text], name: Text?) -> Text {
  members = listed_codes(state, family)
  for code in codes {
    if state.items.get(code)?.family != family { fail Refusal.not_in_family(code) }
  }

  moving = Set.of(codes)
  staying = members.filter(code => not moving.has(code))
  if codes.is_empty() or staying.is_empty() { fail Refusal.one_sided }

  id = tx.new_id()
  title = state.item(codes[0]).reading.title
  state.families.insert(id, Family { house: title.house, name: name else title.name })

  // A product's new lines follow its old ones, if those all move.
  for product in products_of(state, codes).difference(products_of(state, staying)) {
    if state.homes.get(product) == family { state.homes.put(product, id) }
  }

  pin_all(edit state, staying, family)
  pin_all(edit state, codes, id)
  id
}

fn listed_codes(state: State, family: Str) -> List<Text> {
  codes = state.codes_in(family)
  if codes.is_empty() { fail Refusal.no_such_family(family) }
  codes
}

fn products_of(state: State, codes: [Text]) -> Set<Product> {
  Set.of(codes.map(code => product_of(state.item(code).reading)))
}

fn pin_all(edit state: State, codes: [Text], family: Str) {
  for code in codes {
    state.pins.put(code, family)
    _ = state.items.update(code, item => { item.family = family })
  }
}
