// Finds each code of a stock list a family.
import server/saved_state { Tx }
import ./choices { Choices }
import ./parse/reading { Reading }
import ./renames { Renames }
import ./setting_apart { has_same_goods, may_stay_apart_in, staying_apart }
import ./state { Lookalikes, Place, Product, State, family_named_for, apart_product, product_of }
import ./stock_list { Entry }
import ./validity { belongs_in, has_sound_routing }

// The code that has each indefinite set of choices in each family.
type Taken = Map<(Text, Choices), Text>

pub spec fn look_alike(stock: Map<Text, Entry>, a: Text, b: Text) -> Bool {
  (some(first), some(second)) = (stock.get(a), stock.get(b)) else return false
  a != b
    and first.reading.choices == second.reading.choices
    and not first.reading.choices.is_definite()
}

pub spec fn are_pinned_together(state: State, a: Text, b: Text) -> Bool {
  state.pins.row(a) is not none and state.pins.row(a) == state.pins.row(b)
}

// No family is removed or changed, and no product changes its family. A product that's new gets a
// family that's new, and that no other product has.
pub spec fn only_adds_families(before: State, after: State) -> Bool {
  after.is_edit_of(before)
    and keeps_families(before, after)
    and every product: Product {
      before.homes.row(product) is none or after.homes.row(product) == before.homes.row(product)
    }
    and every product: Product {
      if before.homes.row(product) is none and after.homes.row(product) is some(id) {
        before.families.row(id) is none
          and after.families.row(id) is not none
          and every other: Product {
            other == product or before.homes.row(other) is not none or after.homes.row(other) != id
          }
      }
    }
}

pub spec fn keeps_families(before: State, after: State) -> Bool {
  every id: Text {
    before.families.row(id) is none or after.families.row(id) == before.families.row(id)
  }
}

// The code's family is one where it belongs. If it has no pin, it's only out of its product's
// family if it stays apart, or a lookalike is there.
spec fn is_chosen_well(
  before: State,
  state: State,
  stock: Map<Text, Entry>,
  renames: Renames,
  chosen: Map<Text, Text>,
  code: Text,
) -> Bool {
  (some(entry), some(family)) = (stock.get(code), chosen.get(code)) else return false
  home = state.homes.row(product_of(entry.reading))
  belongs_in(state, code, entry.reading, family)
    and (state.pins.row(code) is not none
      or family == home
      or may_stay_apart_in(before, renames, code, entry, family)
      or (home is not none
        and any other: Text { look_alike(stock, code, other) and chosen.get(other) == home }))
}

// Returns each code's family, and adds the families that are new.
pub fn choose_families(
  edit state: State,
  edit tx: Tx,
  stock: Map<Text, Entry>,
  renames: Renames,
) -> Map<Text, Text> {
  spec before = old state
  claim if succeeds {
    every code: Text { result.has(code) == stock.has(code) }
  }

  claim if succeeds {
    every code, _ in result { is_chosen_well(before, state, stock, renames, result, code) }
  }

  claim if succeeds {
    every a: Text {
      every b: Text {
        if look_alike(stock, a, b) { result.get(a) != result.get(b) }
      }
    }
  }

  claim if succeeds {
    every code, entry in stock {
      every family: Text {
        if before.pins.row(code) is none
            and may_stay_apart_in(before, renames, code, entry, family) {
          result.get(code) == family
        }
      }
    }
  }

  claim if fails and has_sound_routing(before) {
    any a: Text {
      any b: Text {
        look_alike(stock, a, b) and are_pinned_together(before, a, b)
      }
    }
  }

  claim only_adds_families(before, state)
  claim if has_sound_routing(before) { has_sound_routing(state) }

  var chosen = Map<Text, Text>(), taken = Taken()
  codes = placing_order(state, stock, renames)
  staying = staying_apart(state, stock, renames)
  for at, code in codes {
    invariant only_adds_families(before, state)
    invariant if has_sound_routing(before) { has_sound_routing(state) }
    invariant every done: Text { chosen.has(done) == codes[..at].has(done) }
    invariant every done, _ in chosen {
      is_chosen_well(before, state, stock, renames, chosen, done)
    }

    invariant every done, family in chosen {
      if state.pins.row(done) is none and staying.get(done) is some(kept) { family == kept }
    }

    invariant every key, done in taken {
      chosen.get(done) == key.0
        and stock.get(done)?.reading.choices == key.1
        and not key.1.is_definite()
    }

    invariant every done, family in chosen {
      stock.get(done) is some(entry)
        and (entry.reading.choices.is_definite()
          or taken.get((family, entry.reading.choices)) == done)
    }

    reading = stock[code].reading
    prove not chosen.has(code)
    family = state.pins.get(code)
      else staying.get(code)
      else propose(edit state, edit tx, taken, code, reading)
    prove every done, _ in chosen { is_chosen_well(before, state, stock, renames, chosen, done) }
    if not reading.choices.is_definite()
        and taken.put((family, reading.choices), code) is some(first) {
      prove look_alike(stock, first, code)
      prove is_chosen_well(before, state, stock, renames, chosen, first)
      prove if has_sound_routing(before) { state.pins.row(code) is not none }
      prove if has_sound_routing(before) { are_pinned_together(before, first, code) }
      fail Lookalikes { first, second: code }
    }

    chosen[code] = family
    prove is_chosen_well(before, state, stock, renames, chosen, code)
  }

  chosen
}

// Pinned and settled codes come first, so that a new lookalike can't push one out of its family.
// If the vocabulary makes lookalikes of two settled codes, the one whose choices it changed gives
// way.
fn placing_order(state: State, stock: Map<Text, Entry>, renames: Renames) -> List<Text> {
  claim every code: Text { result.has(code) == stock.has(code) }
  claim result.all_distinct(it => it)
  claim every j in 0..result.size {
    every i in 0..j {
      state.pins.row(result[i]) is not none or state.pins.row(result[j]) is none
    }
  }

  var pinned = List<Text>(), unchanged = List<Text>(), reread = List<Text>(), others = List<Text>()
  for code, entry in stock {
    if state.pins.has(code) {
      pinned.push(code)
      continue
    }

    match place_at_home(state, code, entry.reading) {
      some(last) if last.choices == entry.reading.choices => unchanged.push(code)
      some(last) if has_same_goods(last, entry, renames) => reread.push(code)
      else => others.push(code)
    }
  }

  pinned + unchanged + reread + others
}

// The code's place, if it's already in its product's family.
fn place_at_home(state: State, code: Str, reading: Reading) -> Place? {
  item = try state.items.get(code)
  if state.homes.get(product_of(reading)) == item.family { item.place() } else { none }
}

// A line goes to its product's family. If a lookalike is there already, it's set apart.
fn propose(edit state: State, edit tx: Tx, taken: Taken, code: Str, reading: Reading) -> Text {
  claim only_adds_families(old state, state)
  claim if has_sound_routing(old state) { has_sound_routing(state) }
  claim state.homes.row(product_of(reading)) is some(home)
    and if taken.has((home, reading.choices)) {
      any apart: Product {
        apart.is_apart_for(code) and state.homes.row(apart) == result
      }
    } else {
      result == home
    }

  home = find_or_add_home(edit state, edit tx, product_of(reading), reading)
  if not taken.has((home, reading.choices)) { return home }
  find_or_add_home(edit state, edit tx, apart_product(code, reading), reading)
}

// A product that has no family yet gets a new one, named for this line.
fn find_or_add_home(edit state: State, edit tx: Tx, product: Product, reading: Reading) -> Text {
  claim only_adds_families(old state, state)
  claim if has_sound_routing(old state) { has_sound_routing(state) }
  claim state.homes.row(product) == result

  if state.homes.get(product) is some(home) { return home }
  id = tx.new_id()
  state.families.insert(id, family_named_for(reading))
  state.homes.insert(product, id)
  id
}
