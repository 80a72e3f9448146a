// Remembers where a code was, and with what line, for when it returns to the list. Two rules ask
// for that, through `State.last_place`:
// - `held`, in importing.stet, compares a pinned code's product with the one that it last had.
// - setting_apart.stet gives a code back the family that it was set apart in, if it was last there
//   with the same goods.
import ./renames { Renames }
import ./setting_apart { is_apart_family }
import ./state { Item, Place, State, apart_product }
import ./stock_list { Entry }

pub spec fn last_place(state: State, code: Text) -> Place? {
  state.items.row(code)?.place() else state.former_places.row(code)
}

// Saves the places of the codes that this list withdraws or reads differently.
pub fn record(edit state: State, stock: Map<Text, Entry>) {
  claim every code: Text {
    state.items.row(code) is not none
      or state.former_places.row(code) == (old state).former_places.row(code)
  }

  claim every code: Text {
    if state.items.row(code) is some(item)
        and not stock.has(code)
        and (state.pins.row(code) is not none
          or is_apart_family(state, code, item.reading.title.fragrance, item.family)) {
      state.former_places.row(code) == item.place()
    }
  }

  for row in state.items.all() {
    (code, item) = (row.key(), row.value())
    if stock.get(code)?.reading == item.reading { continue }
    if needs_place(state, code, item) { state.former_places.put(code, item.place()) }
  }
}

// Any other code goes to its product's family whatever it was before, so nothing is saved for it.
fn needs_place(state: State, code: Str, item: Item) -> Bool {
  // A pinned code is `held` if it returns as another product.
  if state.pins.has(code) { return true }

  // A place that's saved has to be kept up to date. If a code was set apart, and then reworded as
  // another product, a stale one would let it go back to being apart.
  if state.former_places.has(code) { return true }

  // A code that has been set apart needs a place even if it has since left that family. With none,
  // it would be taken for one that an earlier release withdrew, and get the family back.
  state.homes.has(apart_product(code, item.reading))
}

spec fn is_renamed(was: Place?, now: Place?, renames: Renames) -> Bool {
  place = was else return now is none
  renames.place(place) returns _ and now == renames.place(place)
}

// Brings each place under the vocabulary's present names. This can't wait for a code to return,
// since the old name may no longer be an alias by then.
pub fn respell(edit state: State, renames: Renames) {
  claim every code: Text {
    is_renamed((old state).former_places.row(code), state.former_places.row(code), renames)
  }

  codes = state.former_places.keys_in(:all)
  for at, code in codes {
    invariant every other: Text {
      (was, now) = ((old state).former_places.row(other), state.former_places.row(other))
      if codes[..at].has(other) { is_renamed(was, now, renames) } else { now == was }
    }

    place = state.former_places.get(code) else panic("the code came from this table")
    renamed = renames.place(place)
    if renamed != place { state.former_places.put(code, renamed) }
  }
}
