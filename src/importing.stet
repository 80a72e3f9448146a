// Replaces the stock list, and finds each of its codes a family.
import json { Json }
import server/saved_state { Tx }
import ./choices { Choices }
import ./parse/attributes { Title }
import ./state { Family, Item, Product, State, product_of }
import ./stock_list { Entry }

// The codes that an import made a difference to.
pub data Report { added: List<Text>, changed: List<Text>, withdrawn: List<Text> }
pub Report is Json

// The code that has each indefinite set of choices in each family.
type Taken = Map<(Text, Choices), Text>

pub fn replace_stock(edit state: State, edit tx: Tx, stock: Map<Text, Entry>) -> Report {
  withdrawn = state.items.keys_in(:all).filter(code => not stock.has(code))
  for code in withdrawn { state.items.remove(code) }

  var taken = Taken(), added = List<Text>(), changed = List<Text>()
  codes = stock.keys().sorted_by(code => not is_settled(state, code, stock[code]))
  for code in codes {
    Entry { description, reading } = stock[code]
    family = family_for(edit state, edit tx, taken, code, stock[code])
    if not reading.choices.is_definite() { taken[(family, reading.choices)] = code }

    item = Item { description, reading, family }
    match state.items.get(code) {
      none => added.push(code)
      some(was) => if was == item { continue } else { changed.push(code) }
    }

    state.items.put(code, item)
  }

  Report { added: added.sorted(), changed: changed.sorted(), withdrawn }
}

// Settled codes are placed first, so that a new lookalike can't push one out of its family.
fn is_settled(state: State, code: Str, entry: Entry) -> Bool {
  item = state.items.get(code) else return false
  item.reading.choices == entry.reading.choices
    and state.homes.get(product_of(entry.reading)) == item.family
}

// A line goes to its product's family. If a lookalike is there already, it gets one to itself.
fn family_for(edit state: State, edit tx: Tx, taken: Taken, code: Str, entry: Entry) -> Text {
  (product, title) = (product_of(entry.reading), entry.reading.title)
  home = home_of(edit state, edit tx, product, title)
  if not taken.has((home, entry.reading.choices)) { return home }
  home_of(edit state, edit tx, Product { ..product, kind: "only {code}" }, title)
}

fn home_of(edit state: State, edit tx: Tx, product: Product, title: Title) -> Text {
  if state.homes.get(product) is some(home) { return home }
  id = tx.new_id()
  state.families.insert(id, Family { house: title.house, name: title.name })
  state.homes.insert(product, id)
  id
}
