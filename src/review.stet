// A merchandiser's changes to the proposed families. Each pins the codes that it's about, so that
// no import can undo it.
import server/saved_state { Tx }
import ./choices { Choices }
import ./state { Family, Lookalikes, Product, State, product_of }

pub type Refusal =
  | no_such_family(Text)
  | not_in_family(Text)
  | one_sided
  | nothing_to_join
  | lookalikes(Lookalikes)

// Moves `codes` to a new family, and returns its id. Without a `name`, it's named as the first
// code's line is.
pub fn split(edit state: State, edit tx: Tx, family: Str, codes: [Text], name: Text?) -> Text {
  members = listed_codes(state, family)
  for code in codes {
    if state.items.get(code)?.family != family { fail Refusal.not_in_family(code) }
  }

  moving = Set.of(codes)
  staying = members.filter(code => not moving.has(code))
  if codes.is_empty() or staying.is_empty() { fail Refusal.one_sided }

  id = tx.new_id()
  title = state.item(codes[0]).reading.title
  state.families.insert(id, Family { house: title.house, name: name else title.name })

  // A product's new lines follow its old ones, if those all move.
  for product in products_of(state, codes).difference(products_of(state, staying)) {
    if state.homes.get(product) == family { state.homes.put(product, id) }
  }

  pin_all(edit state, staying, family)
  pin_all(edit state, codes, id)
  id
}

// Moves everything in the `others` to `family`, and removes them.
pub fn join(edit state: State, family: Str, others: [Text]) {
  joined = Set.of(others.filter(other => other != family))
  var codes = listed_codes(state, family)
  for other in joined { codes += listed_codes(state, other) }
  if joined.is_empty() { fail Refusal.nothing_to_join }
  if lookalikes_among(state, codes) is some(pair) { fail Refusal.lookalikes(pair) }

  // Withdrawn codes that are pinned there come along, as do their products' future lines.
  for pin in state.pins.all() {
    if joined.has(pin.value()) and not state.items.has(pin.key()) { codes.push(pin.key()) }
  }

  var products = List<Product>()
  for home in state.homes.all() {
    if joined.has(home.value()) { products.push(home.key()) }
  }

  for product in products { state.homes.put(product, family) }
  pin_all(edit state, codes, family)
  for other in joined { state.families.remove(other) }
}

pub fn rename(edit state: State, family: Str, name: Str) {
  if not state.families.update(family, row => { row.name = name }) {
    fail Refusal.no_such_family(family)
  }
}

fn lookalikes_among(state: State, codes: [Text]) -> Lookalikes? {
  var seen = Map<Choices, Text>()
  for code in codes {
    choices = state.item(code).reading.choices
    if not choices.is_definite() and seen.put(choices, code) is some(first) {
      return Lookalikes { first, second: code }
    }
  }

  none
}

fn listed_codes(state: State, family: Str) -> List<Text> {
  codes = state.codes_in(family)
  if codes.is_empty() { fail Refusal.no_such_family(family) }
  codes
}

fn products_of(state: State, codes: [Text]) -> Set<Product> {
  Set.of(codes.map(code => product_of(state.item(code).reading)))
}

fn pin_all(edit state: State, codes: [Text], family: Str) {
  for code in codes {
    state.pins.put(code, family)
    _ = state.items.update(code, item => { item.family = family })
  }
}
