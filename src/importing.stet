// Replaces the stock list, and finds each of its codes a family.
import json { Json }
import server/saved_state { Tx }
import ./choices { Choices }
import ./parse/reading { Reading }
import ./state { Item, Lookalikes, Product, State, family_named_for, product_of }
import ./stock_list { Entry }

// The codes that an import made a difference to. Those in `held` now read as another product, but
// stay where a merchandiser put them.
pub data Report {
  added: List<Text> = [],
  changed: List<Text> = [],
  withdrawn: List<Text> = [],
  held: List<Text> = [],
}

pub Report is Json

// The code that has each indefinite set of choices in each family.
type Taken = Map<(Text, Choices), Text>

// The code is stored as it was read, and if it's pinned to a family, it's in that one.
spec fn is_placed(state: State, code: Text, entry: Entry) -> Bool {
  item = state.items.row(code) else return false
  item.reading == entry.reading
    and (state.pins.row(code) is none or state.pins.row(code) == item.family)
}

pub fn replace_stock(edit state: State, edit tx: Tx, stock: Map<Text, Entry>) -> Report {
  // Every code on the list is placed, no other code is left, and no pin changes.
  claim if succeeds {
    every code, entry in stock { is_placed(state, code, entry) }
  }

  claim if succeeds {
    every code: Text { stock.has(code) or state.items.row(code) is none }
  }

  claim identical(state.pins, old state.pins)

  var report = Report { withdrawn: withdraw_unlisted(edit state, stock) }, taken = Taken()
  codes = placing_order(state, stock)
  for at, code in codes {
    invariant every done in codes[..at] { is_placed(state, done, stock[done]) }

    Entry { description, reading } = stock[code]
    family = state.pins.get(code) else propose(edit state, edit tx, taken, code, reading)
    if not reading.choices.is_definite()
        and taken.put((family, reading.choices), code) is some(first) {
      fail Lookalikes { first, second: code }
    }

    (was, item) = (state.items.get(code), Item { description, reading, family })
    if was == item { continue }
    report.record(code, was, item, state.pins.has(code))
    state.items.put(code, item)
  }

  report
}

fn withdraw_unlisted(edit state: State, stock: Map<Text, Entry>) -> List<Text> {
  claim every code: Text { stock.has(code) or state.items.row(code) is none }

  unlisted = state.items.keys_in(:all).filter(code => not stock.has(code))
  for code in unlisted { state.items.remove(code) }
  unlisted
}

fn Report.record(edit self, code: Str, was: Item?, item: Item, is_pinned: Bool) {
  earlier = was else return @added.push(code)
  @changed.push(code)
  if is_pinned and product_of(earlier.reading) != product_of(item.reading) { @held.push(code) }
}

// Pinned and settled codes come first, so that a new lookalike can't push one out of its family.
fn placing_order(state: State, stock: Map<Text, Entry>) -> List<Text> {
  claim every code: Text { result.has(code) == stock.has(code) }

  var pinned = List<Text>(), settled = List<Text>(), others = List<Text>()
  for code, entry in stock {
    if state.pins.has(code) {
      pinned.push(code)
    } else if is_settled(state, code, entry.reading) {
      settled.push(code)
    } else {
      others.push(code)
    }
  }

  pinned + settled + others
}

// Whether the code is already in its product's family, with the same choices.
fn is_settled(state: State, code: Str, reading: Reading) -> Bool {
  item = state.items.get(code) else return false
  item.reading.choices == reading.choices and state.homes.get(product_of(reading)) == item.family
}

// A line goes to its product's family. If a lookalike is there already, it gets one to itself.
fn propose(edit state: State, edit tx: Tx, taken: Taken, code: Str, reading: Reading) -> Text {
  product = product_of(reading)
  home = home_of(edit state, edit tx, product, reading)
  if not taken.has((home, reading.choices)) { return home }
  home_of(edit state, edit tx, Product { ..product, kind: "only {code}" }, reading)
}

fn home_of(edit state: State, edit tx: Tx, product: Product, reading: Reading) -> Text {
  if state.homes.get(product) is some(home) { return home }
  id = tx.new_id()
  state.families.insert(id, family_named_for(reading))
  state.homes.insert(product, id)
  id
}
