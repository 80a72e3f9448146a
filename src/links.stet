// Links a gift set's pieces to the bottles that are sold by themselves. Links aren't stored with
// the draft, so they can't go stale.
import json { Json }
import server/store
import ./choices { Choices, Form, Piece, Volume }
import ./state { ShelfKey, State, concentration_key }

// `code` is one of the codes of the variant that the piece is.
pub data Target { family: Text, code: Text }

pub type Link = linked(Target) | not_stocked | ambiguous | no_size | tester
pub Link is Json { tag = :member("status") }

// The code is a listed bottle that the piece describes. A piece of "2 x 10ml" is two of the 10 ml
// bottle.
spec fn matches(state: State, piece: Piece, code: Text) -> Bool {
  (some(item), some(volume)) = (state.items.row(code), piece.bottle.volume) else return false
  :bottle(bottle) = item.reading.choices.packaging else return false
  not item.reading.choices.is_tester
    and item.reading.title.fragrance == piece.fragrance
    and bottle.volume == Volume { ml: volume.ml }
    and (piece.bottle.form is none or piece.bottle.form == bottle.form)
    and (piece.bottle.concentration is none or piece.bottle.concentration == bottle.concentration)
}

spec fn variant_of(state: State, code: Text) -> (Text, Choices)? {
  state.items.row(code).map(item => (item.family, item.reading.choices))
}

pub fn find(state: State, piece: Piece) -> Link {
  claim (result is :tester) == piece.is_tester
  claim (result is :no_size) == (piece.bottle.volume is none and not piece.is_tester)

  // A piece is said not to be stocked only if no listed line matches it.
  claim if result is :not_stocked {
    every code: Text { not matches(state, piece, code) }
  }

  // A link leads to a listed bottle that matches, in the family that it's in now. Every other line
  // that matches is of the same variant.
  claim if result is :linked(Target { family, code }) {
    matches(state, piece, code) and state.family_of(code) == family and every other: Text {
      if matches(state, piece, other) { variant_of(state, other) == variant_of(state, code) }
    }
  }

  // A piece is said to be ambiguous only if two variants match it.
  claim if result is :ambiguous {
    any a: Text {
      any b: Text {
        matches(state, piece, a)
          and matches(state, piece, b)
          and variant_of(state, a) != variant_of(state, b)
      }
    }
  }

  // A set never holds a tester or another set, and its oil is never taken for a spray.
  claim if result is :linked(target) {
    state.items.row(target.code)?.reading.choices is some(choices)
      and not choices.is_tester
      and not choices.is_set()
      and (piece.bottle.form is none or choices.bottle()?.form == piece.bottle.form)
  }

  if piece.is_tester { return :tester }
  volume = piece.bottle.volume else return :no_size
  ends = candidates(state, piece, volume)
  first = ends.first() else return :not_stocked
  item = state.item(first)
  for code in ends {
    other = state.item(code)
    if other.family != item.family or other.reading.choices != item.reading.choices {
      return :ambiguous
    }
  }

  // Any match lies between two of the ends, which have the same key, so it has that key too.
  prove every code: Text {
    if matches(state, piece, code) { key_of(state, code) == key_of(state, first) }
  }

  :linked(Target { family: item.family, code: first })
}

// Returns the codes at both ends of each stretch of the shelf that the piece describes. A variant's
// codes are next to each other there, so if the ends are one variant, so is everything between.
fn candidates(state: State, piece: Piece, volume: Volume) -> List<Text> {
  proved require piece.bottle.volume == volume
  claim every code in result { matches(state, piece, code) }
  claim every code: Text {
    if matches(state, piece, code) { is_between(state, result, code) }
  }

  forms: List<Form?> = if piece.bottle.form is none {
    [none, :oil, :spray]
  } else {
    [piece.bottle.form]
  }

  var codes = List<Text>()
  for at, form in forms {
    invariant every code: Text {
      if matches(state, piece, code) and forms[..at].has(form_of(state, code)) {
        is_between(state, codes, code)
      }
    }

    codes += ends_in_form(state, piece, volume, form)
  }

  codes
}

fn ends_in_form(state: State, piece: Piece, volume: Volume, form: Form?) -> List<Text> {
  proved require piece.bottle.volume == volume
  proved require piece.bottle.form is none or piece.bottle.form == form
  claim every code in result { matches(state, piece, code) }
  claim every code: Text {
    if matches(state, piece, code) and form_of(state, code) == form {
      is_between(state, result, code)
    }
  }

  (house, name, ml) = (piece.fragrance.house, piece.fragrance.name, volume.ml.units)
  (form_name, concentration) = (form?.name else "", piece.bottle.concentration)
  if concentration is none {
    ends_under(state, (house, name, ml, form_name))
  } else {
    ends_under(state, (house, name, ml, form_name, concentration_key(concentration)))
  }
}

fn ends_under(state: State, prefix: store.Prefix<ShelfKey>) -> List<Text> {
  claim every code in result { is_under(state, prefix, code) }
  claim every code: Text {
    if is_under(state, prefix, code) { is_between(state, result, code) }
  }

  first_under(state, prefix) + last_under(state, prefix)
}

fn first_under(state: State, prefix: store.Prefix<ShelfKey>) -> List<Text> {
  claim every code in result { is_under(state, prefix, code) }
  claim every code: Text {
    if is_under(state, prefix, code) { result.size == 1 }
  }

  claim every code: Text {
    if is_under(state, prefix, code) and result.size == 1 { is_in_order(state, result[0], code) }
  }

  state.items.all_by(it => it.shelf).under(prefix).limit(1).keys()
}

fn last_under(state: State, prefix: store.Prefix<ShelfKey>) -> List<Text> {
  claim every code in result { is_under(state, prefix, code) }
  claim every code: Text {
    if is_under(state, prefix, code) { result.size == 1 }
  }

  claim every code: Text {
    if is_under(state, prefix, code) and result.size == 1 { is_in_order(state, code, result[0]) }
  }

  state.items.all_by(it => it.shelf).under(prefix).reversed().limit(1).keys()
}

spec fn form_of(state: State, code: Text) -> Form? {
  state.items.row(code)?.reading.choices.bottle()?.form
}

spec fn key_of(state: State, code: Text) -> ShelfKey? { state.items.row(code)?.shelf_key() }

spec fn is_under(state: State, prefix: store.Prefix<ShelfKey>, code: Text) -> Bool {
  key_of(state, code) is some(key) and prefix.covers(key)
}

spec fn is_in_order(state: State, a: Text, b: Text) -> Bool {
  key_of(state, a) is some(first) and key_of(state, b) is some(second) and first <= second
}

spec fn is_between(state: State, ends: [Text], code: Text) -> Bool {
  any first in ends { is_in_order(state, first, code) }
    and any last in ends { is_in_order(state, code, last) }
}
