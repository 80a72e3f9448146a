// Decides which codes stay set apart. Two lookalikes can't share a family, so placing.stet sets the
// newer one apart, in the family of its `apart_product`. It stays there for as long as its line
// stands for the same vague goods, even if the other has gone.
import ./choices { Fragrance }
import ./former_places { last_place }
import ./renames { Renames }
import ./state { Place, Product, State, apart_product }
import ./stock_list { Entry }

// The family was made to set this code apart from the others of its fragrance.
pub spec fn is_apart_family(state: State, code: Text, fragrance: Fragrance, family: Text) -> Bool {
  any apart: Product {
    apart.is_apart_for(code)
      and apart.house == fragrance.house
      and apart.name == fragrance.name
      and state.homes.row(apart) == family
  }
}

// The code is set apart in this place with a line of this fragrance, or was when it was withdrawn.
pub spec fn is_apart_in(state: State, code: Text, fragrance: Fragrance, place: Place) -> Bool {
  state.pins.row(code) is none
    and last_place(state, code) == place
    and is_apart_family(state, code, fragrance, place.family)
    and if state.items.row(code) is some(item) { item.reading.title.fragrance == fragrance }
}

// The line is still too vague to be a duplicate. It has the choices that it had, under their old
// names or their new ones, or else it has the same description, and is still a set or a bottle.
pub spec fn is_same_vague_line(last: Place, entry: Entry, renames: Renames) -> Bool {
  choices = entry.reading.choices
  not choices.is_definite()
    and (choices == last.choices
      or (last.description == entry.description and last.choices.is_set() == choices.is_set())
      or choices == renames.choices(last.choices))
}

// The code was set apart in this family, and isn't known to have left it or to have stood for other
// goods.
pub spec fn may_stay_apart_in(
  state: State,
  renames: Renames,
  code: Text,
  entry: Entry,
  family: Text,
) -> Bool {
  is_apart_family(state, code, entry.reading.title.fragrance, family)
    and fits_last_place(last_place(state, code), entry, renames, family)
}

pub spec fn fits_last_place(last: Place?, entry: Entry, renames: Renames, family: Text) -> Bool {
  place = last else return not entry.reading.choices.is_definite()
  place.family == family and is_same_vague_line(place, entry, renames)
}

// The codes that were set apart and stay so, with their families.
pub fn staying_apart(state: State, stock: Map<Text, Entry>, renames: Renames) -> Map<Text, Text> {
  claim every code: Text {
    every family: Text {
      (result.get(code) == family)
        == (stock.get(code) is some(entry)
          and may_stay_apart_in(state, renames, code, entry, family))
    }
  }

  var staying = Map<Text, Text>()
  for code, entry in stock {
    if kept_apart_family(state, renames, code, entry) is some(family) { staying[code] = family }
  }

  staying
}

fn kept_apart_family(state: State, renames: Renames, code: Str, entry: Entry) -> Text? {
  claim every family: Text {
    (result == family) == may_stay_apart_in(state, renames, code, entry, family)
  }

  if entry.reading.choices.is_definite() { return none }
  family = try state.homes.get(apart_product(code, entry.reading))

  // Earlier releases saved no place for a code that they withdrew.
  last = state.last_place(code) else return family
  if last.family == family and has_same_goods(last, entry, renames) { family } else { none }
}

// Whether a line of the same fragrance stands for the goods that it last did. If its description is
// the same, any change to its choices came from the vocabulary or from a new release.
pub fn has_same_goods(last: Place, entry: Entry, renames: Renames) -> Bool {
  choices = entry.reading.choices
  is_reread = last.description == entry.description and last.choices.is_set() == choices.is_set()
  is_reread or last.choices == choices or renames.choices(last.choices) == choices
}
