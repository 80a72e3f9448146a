// What's true of the stored data between any two changes.
import ./parse/reading { Reading }
import ./state { Product, State, product_of }

pub spec fn is_valid(state: State) -> Bool {
  has_sound_routing(state)
    and places_each_code(state)
    and keeps_lookalikes_apart(state)
    and every code: Text { state.items.row(code)?.reading.is_coherent() != false }
}

// The pins and the homes lead to families that exist. A family that was made to set a code apart is
// kept for that code until it's pinned, so an import always has room for a code with no pin.
pub spec fn has_sound_routing(state: State) -> Bool {
  every code: Text {
    if state.pins.row(code) is some(id) { state.families.row(id) is not none }
  }
    and every product: Product {
      if state.homes.row(product) is some(id) { state.families.row(id) is not none }
    }
    and every apart: Product {
      every code: Text {
        if apart.is_apart_for(code)
            and state.pins.row(code) is none
            and state.homes.row(apart) is some(id) {
          every other: Text { state.pins.row(other) != id }
            and every product: Product { product == apart or state.homes.row(product) != id }
        }
      }
    }
}

pub spec fn places_each_code(state: State) -> Bool {
  every code: Text {
    if state.items.row(code) is some(item) { belongs_in(state, code, item.reading, item.family) }
  }
}

// The family is the one that the code is pinned to, or else its product's or one that sets it
// apart.
pub spec fn belongs_in(state: State, code: Text, reading: Reading, family: Text) -> Bool {
  if state.pins.row(code) is some(pin) { return family == pin }
  state.homes.row(product_of(reading)) == family or any apart: Product {
    apart.is_apart_for(code) and state.homes.row(apart) == family
  }
}

pub spec fn keeps_lookalikes_apart(state: State) -> Bool {
  every a: Text {
    every b: Text {
      if state.look_alike(a, b) { state.family_of(a) != state.family_of(b) }
    }
  }
}

pub proof fn new_state_is_valid() { claim is_valid(State {}) }
