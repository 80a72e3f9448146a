// Replaces the stock list.
import json { Json }
import server/saved_state { Tx }
import ./carrying_over { carries_homes_over, was_home_of }
import ./choices { Fragrance }
import ./former_places { last_place }
import ./houses { houses_follow_lines }
import ./placing { are_pinned_together, keeps_families, look_alike }
import ./renames { Renames }
import ./setting_apart {
  fits_last_place, is_apart_family, is_apart_in, is_same_vague_line, may_stay_apart_in,
}
import ./state { Item, Product, State, product_of }
import ./stock_list { Entry }
import ./validity { belongs_in, is_valid, places_each_code }

// The codes that an import made a difference to. Those in `held` now read as another product, but
// stay where a merchandiser put them.
pub data Report {
  added: List<Text> = [],
  changed: List<Text> = [],
  withdrawn: List<Text> = [],
  held: List<Text> = [],
}

pub Report is Json

// The code is stored as it was read, in the family where it belongs. If it has no pin, it's only
// out of its product's family if it stays apart, or a lookalike is there.
spec fn is_placed(before: State, state: State, renames: Renames, code: Text, entry: Entry) -> Bool {
  item = state.items.row(code) else return false
  home = state.homes.row(product_of(entry.reading))
  item.description == entry.description
    and item.reading == entry.reading
    and belongs_in(state, code, entry.reading, item.family)
    and (state.pins.row(code) is not none
      or item.family == home
      or stays_apart(before, renames, code, entry, item.family)
      or any other: Text {
        state.look_alike(code, other) and state.family_of(other) == home
      })
}

spec fn stays_apart(
  before: State,
  renames: Renames,
  code: Text,
  entry: Entry,
  family: Text,
) -> Bool {
  fits_last_place(last_place(before, code), entry, renames, family) and any apart: Product {
    apart.is_apart_for(code)
      and apart.house == entry.reading.title.fragrance.house
      and apart.name == entry.reading.title.fragrance.name
      and was_home_of(before, renames, apart, family)
  }
}

// No family is removed or renamed, and each product keeps a family that it had. A product that's
// new gets a family that's new, and that no other product has.
spec fn keeps_names_and_homes(before: State, after: State, renames: Renames) -> Bool {
  every id: Text {
    before.families.row(id) is none or after.families.row(id)?.name == before.families.row(id)?.name
  }
    and carries_homes_over(before, after, renames)
    and every product: Product {
      if after.homes.row(product) is some(id) and not was_home_of(before, renames, product, id) {
        before.families.row(id) is none
          and after.families.row(id) is not none
          and every other: Product {
            other == product
              or was_home_of(before, renames, other, id)
              or after.homes.row(other) != id
          }
      }
    }
}

// A code that was set apart stays so, in the same family, unless the list has it as other goods.
// That holds whatever else is listed, and even while it's withdrawn.
spec fn keeps_apart_families(
  before: State,
  after: State,
  stock: Map<Text, Entry>,
  renames: Renames,
) -> Bool {
  every code: Text {
    every fragrance: Fragrance {
      if last_place(before, code) is some(last) and is_apart_in(before, code, fragrance, last) {
        match stock.get(code) {
          none => is_apart_in(after, code, renames.fragrance(fragrance), renames.place(last))
          some(entry) => if entry.reading.title.fragrance == renames.fragrance(fragrance)
              and is_same_vague_line(last, entry, renames) {
            after.family_of(code) == last.family
              and is_apart_family(after, code, renames.fragrance(fragrance), last.family)
          }
        }
      }
    }
  }
}

// The report names just the codes that are new, and just those that are gone.
spec fn is_report_of(before: State, stock: Map<Text, Entry>, report: Report) -> Bool {
  every code: Text {
    report.added.has(code) == (stock.has(code) and before.items.row(code) is none)
  }
    and every code: Text {
      report.withdrawn.has(code) == (not stock.has(code) and before.items.row(code) is not none)
    }
}

// The code is pinned, and the list has it as another product than it was last listed as.
spec fn is_held(before: State, stock: Map<Text, Entry>, renames: Renames, code: Text) -> Bool {
  (some(entry), some(was)) = (stock.get(code), last_place(before, code)?.product) else return false
  before.pins.row(code) is not none and product_of(entry.reading) != renames.product(was)
}

// A pinned code's product is never forgotten, however long it's withdrawn.
spec fn remembers_products(before: State, after: State, renames: Renames) -> Bool {
  every code: Text {
    if before.pins.row(code) is not none
        and after.items.row(code) is none
        and last_place(before, code)?.product is some(was) {
      last_place(after, code)?.product == renames.product(was)
    }
  }
}

pub fn replace_stock(
  edit state: State,
  edit tx: Tx,
  stock: Map<Text, Entry>,
  renames: Renames,
) -> Report {
  // Every code on the list is placed, no other code is left, and no pin changes.
  claim if succeeds {
    every code, entry in stock { is_placed(old state, state, renames, code, entry) }
  }

  claim if succeeds {
    every code: Text { stock.has(code) or state.items.row(code) is none }
  }

  claim identical(state.pins, old state.pins)
  claim keeps_names_and_homes(old state, state, renames)
  claim if fails { keeps_families(old state, state) }

  claim if succeeds { keeps_apart_families(old state, state, stock, renames) }
  claim if succeeds { houses_follow_lines(old state, state) }
  claim if succeeds { is_report_of(old state, stock, result) }
  claim if succeeds {
    every code: Text {
      result.held.has(code) == is_held(old state, stock, renames, code)
    }
  }

  claim if succeeds { remembers_products(old state, state, renames) }

  // A list is refused just when a merchandiser has put two of its lookalikes together.
  claim if is_valid(old state) {
    fails == any a: Text {
      any b: Text {
        look_alike(stock, a, b) and are_pinned_together(old state, a, b)
      }
    }
  }

  claim if succeeds and is_valid(old state) { is_valid(state) }
  claim state.is_edit_of(old state)

  // The steps before `store_lines` compare the new list with the last one, which that overwrites.
  held = held_codes(state, stock, renames)

  // The last list's lines have their houses' old names, so look up their homes before those move.
  former_places.record(edit state, stock)
  prove every code: Text { last_place(state, code) == last_place(old state, code) }

  // The new lines have the new names, so the homes have to move before those lines are placed.
  carrying_over.move_homes(edit state, renames)
  spec carried = state
  prove every code, entry in stock {
    every family: Text {
      if may_stay_apart_in(carried, renames, code, entry, family) {
        stays_apart(old state, renames, code, entry, family)
      }
    }
  }

  families = placing.choose_families(edit state, edit tx, stock, renames)

  // Placing accepts a code's last choices under their old names too, so only now can those go.
  former_places.respell(edit state, renames)
  report = store_lines(edit state, stock, families)

  // A family's house goes by the lines that are now stored in it.
  houses.update(edit state)
  prove every code: Text { state.family_of(code) == families.get(code) }
  prove every code, entry in stock { is_placed(old state, state, renames, code, entry) }
  prove places_each_code(state)
  prove every code: Text {
    if not stock.has(code) and carried.former_places.row(code) is some(was) {
      renames.place(was) returns _
        and last_place(state, code) is some(now)
        and now == renames.place(was)
        and now.family == was.family
        and if was.product is some(product) { now.product == renames.product(product) }
    }
  }

  Report { ..report, held }
}

// An earlier release saved no product for a code that it withdrew, so such a code isn't held.
fn held_codes(state: State, stock: Map<Text, Entry>, renames: Renames) -> List<Text> {
  claim every code: Text { result.has(code) == is_held(state, stock, renames, code) }

  var held = List<Text>()
  for code, entry in stock {
    if state.pins.has(code)
        and state.last_place(code)?.product is some(last)
        and renames.product(last) != product_of(entry.reading) {
      held.push(code)
    }
  }

  held
}

fn store_lines(edit state: State, stock: Map<Text, Entry>, families: Map<Text, Text>) -> Report {
  proved require every code: Text { families.has(code) == stock.has(code) }
  claim state.is_edit_of(old state)
  claim every code: Text {
    if stock.get(code) is some(Entry { description, reading }) {
      state.items.row(code) == Item { description, reading, family: families[code] }
    } else {
      state.items.row(code) is none
    }
  }

  claim is_report_of(old state, stock, result)

  var report = Report { withdrawn: withdraw_unlisted(edit state, stock) }
  for code, family in families {
    Entry { description, reading } = stock[code]
    (was, item) = (state.items.get(code), Item { description, reading, family })
    if was == item { continue }
    if was is none { report.added.push(code) } else { report.changed.push(code) }
    state.items.put(code, item)
  }

  report
}

fn withdraw_unlisted(edit state: State, stock: Map<Text, Entry>) -> List<Text> {
  claim state.is_edit_of(old state)
  claim every code: Text {
    state.items.row(code) == if stock.has(code) { (old state).items.row(code) } else { none }
  }

  claim every code: Text {
    result.has(code) == (not stock.has(code) and (old state).items.row(code) is not none)
  }

  unlisted = state.items.keys_in(:all).filter(code => not stock.has(code))
  for at, code in unlisted {
    invariant every other: Text {
      state.items.row(other)
        == if unlisted[..at].has(other) { none } else { (old state).items.row(other) }
    }

    state.items.remove(code)
  }

  unlisted
}
