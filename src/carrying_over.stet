// Brings what earlier uploads left behind under the names that the vocabulary has now.
import ./parse/vocabulary { key_of }
import ./renames { Renames }
import ./state { Product, State }

// If that gives a product two families, it keeps the one that it has, or else gets the first in
// order. A code that was set apart keeps the one that it was last in.
pub fn move_homes(edit state: State, renames: Renames) {
  for product in moving_products(state, renames) {
    family = home_of(state, product)
    renamed = renames.product(product)
    is_in_use = product.only_code() is some(code) and state.last_place(code)?.family == family
    state.homes.remove(product)
    if is_in_use or not state.homes.has(renamed) { state.homes.put(renamed, family) }
  }
}

fn moving_products(state: State, renames: Renames) -> List<Product> {
  var moving = List<Product>()
  for row in state.homes.all() {
    if renames.moves(row.key()) { moving.push(row.key()) }
  }

  moving.sorted_by(product => rank(state, renames, product))
}

// A family that a join has put under the new name comes first, and the rest are as in the draft.
fn rank(state: State, renames: Renames, product: Product) -> (Bool, (Text, Text), Text) {
  id = home_of(state, product)
  family = state.families.get(id) else panic("a product's family exists")
  (key_of(family.house else "") != renames.product(product).house, family.sort_key(), id)
}

fn home_of(state: State, product: Product) -> Text {
  state.homes.get(product) else panic("the product came from this table")
}

// This can't wait for a code to return, since the old name may no longer be an alias by then.
pub fn update_former_places(edit state: State, renames: Renames) {
  claim every code: Text {
    state.former_places.row(code)
      == (old state).former_places.row(code).map(place => renames.place(place))
  }

  for code in state.former_places.keys_in(:all) {
    place = state.former_places.get(code) else panic("the code came from this table")
    renamed = renames.place(place)
    if renamed != place { state.former_places.put(code, renamed) }
  }
}
