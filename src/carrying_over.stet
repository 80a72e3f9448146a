// Brings what earlier uploads left behind under the names that the vocabulary has now.
import ./choices { Fragrance }
import ./former_places { last_place }
import ./parse/vocabulary { key_of }
import ./renames { Renames }
import ./setting_apart { is_apart_family }
import ./state { Product, State }
import ./validity { has_sound_routing }

// The product had this family, under its house's present name or an old one.
pub spec fn was_home_of(before: State, renames: Renames, product: Product, family: Text) -> Bool {
  any was: Product {
    renames.product(was) == product and before.homes.row(was) == family
  }
}

// Each product still has a family that it had. If it had one under its house's present name it's
// that one, unless the product is that of a code that was set apart.
pub spec fn carries_homes_over(before: State, after: State, renames: Renames) -> Bool {
  every product: Product {
    if before.homes.row(product) is not none {
      after.homes.row(renames.product(product)) is some(family)
        and was_home_of(before, renames, renames.product(product), family)
    }
  }
    and every product: Product {
      if before.homes.row(product) is some(family)
          and not renames.moves(product)
          and product.apart_code() is none {
        after.homes.row(product) == family
      }
    }
}

// It's the product of a code that was set apart, and that code was last in its family.
spec fn has_its_code(state: State, apart: Product) -> Bool {
  apart.apart_code() is some(code)
    and last_place(state, code) is some(last)
    and state.homes.row(apart) == last.family
}

// If its house's new name gives a product two families, it keeps the one that it has, or else gets
// the first in order. A code that was set apart keeps the one that it was last in.
pub fn move_homes(edit state: State, renames: Renames) {
  spec before = old state
  claim carries_homes_over(before, state, renames)
  claim every product: Product {
    if state.homes.row(product) is some(family) { was_home_of(before, renames, product, family) }
  }

  claim every code: Text {
    every fragrance: Fragrance {
      if last_place(before, code) is some(last)
          and is_apart_family(before, code, fragrance, last.family) {
        is_apart_family(state, code, renames.fragrance(fragrance), last.family)
      }
    }
  }

  claim if has_sound_routing(before) { has_sound_routing(state) }

  moving = moving_products(state, renames)
  for at, product in moving {
    invariant every other: Product {
      if state.homes.row(other) is some(id) {
        if renames.moves(other) {
          before.homes.row(other) == id and not moving[..at].has(other)
        } else {
          was_home_of(before, renames, other, id)
        }
      }
    }

    invariant every other: Product {
      if before.homes.row(other) is some(id)
          and (not renames.moves(other) or moving[..at].has(other)) {
        state.homes.row(renames.product(other)) is some(kept)
          and if has_its_code(before, other)
              or (not renames.moves(other) and other.apart_code() is none) {
                kept == id
              }
      }
    }

    family = existing_home(state, product)
    renamed = renames.product(product)
    is_in_use = product.apart_code() is some(code) and state.last_place(code)?.family == family
    state.homes.remove(product)
    if is_in_use or not state.homes.has(renamed) { state.homes.put(renamed, family) }
  }
}

fn moving_products(state: State, renames: Renames) -> List<Product> {
  claim every product: Product {
    result.has(product) == (state.homes.row(product) is not none and renames.moves(product))
  }

  var moving = List<Product>()
  for row in state.homes.all() {
    if renames.moves(row.key()) { moving.push(row.key()) }
  }

  moving.sorted_by(product => rank(state, renames, product))
}

// A family that a join has put under the new name comes first, and the rest are as in the draft.
fn rank(state: State, renames: Renames, product: Product) -> (Bool, (Text, Text), Text) {
  id = existing_home(state, product)
  family = state.families.get(id) else panic("a product's family exists")
  (key_of(family.house else "") != renames.product(product).house, family.sort_key(), id)
}

fn existing_home(state: State, product: Product) -> Text {
  state.homes.get(product) else panic("the product came from this table")
}
