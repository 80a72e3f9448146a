// Links a gift set's pieces to the bottles that are sold by themselves. Links aren't stored with
// the draft, so they can't go stale.
import json { Json }
import ./choices { Choices, Form, Piece, Volume }
import ./state { Item, State }

// `code` is one of the codes of the variant that the piece is.
pub data Target { family: Text, code: Text }

pub type Link = linked(Target) | not_stocked | ambiguous | no_size
pub Link is Json { tag = :member("status") }

pub fn find(state: State, piece: Piece) -> Link {
  // A link leads to a listed bottle that the piece describes, in the family that it's in now.
  claim if result is :linked(Target { family, code }) {
    state.items.row(code) is some(item) and item.family == family and describes(piece, item)
  }

  volume = piece.bottle.volume else return :no_size
  var link: Link = :not_stocked, variant: (Text, Choices)? = none
  for code in candidates(state, piece, volume) {
    item = state.item(code)
    if not describes(piece, item) { panic("the shelf index gave a bottle that doesn't match") }
    if variant is none {
      variant = (item.family, item.reading.choices)
      link = :linked(Target { family: item.family, code })
    } else if variant != (item.family, item.reading.choices) {
      return :ambiguous
    }
  }

  link
}

// A piece of "2 x 10ml" is two of the 10 ml bottle.
fn describes(piece: Piece, item: Item) -> Bool {
  // A set never holds a tester or another set, and its oil is never taken for a spray.
  claim if result {
    not item.reading.choices.is_tester and not item.reading.choices.is_set()
  }

  claim if result and piece.bottle.form is some(form) {
    item.reading.choices.bottle()?.form == form
  }

  (wanted, bottle) = (piece.bottle, item.reading.choices.bottle() else return false)
  volume = wanted.volume else return false
  not item.reading.choices.is_tester
    and item.reading.title.fragrance == piece.fragrance
    and bottle.volume == Volume { ml: volume.ml }
    and (wanted.form is none or wanted.form == bottle.form)
    and (wanted.concentration is none or wanted.concentration == bottle.concentration)
}

// Returns the codes at both ends of each stretch of the shelf that the piece describes. A variant's
// codes are next to each other there, so if the ends are one variant, so is everything between.
fn candidates(state: State, piece: Piece, volume: Volume) -> List<Text> {
  (house, name, ml) = (piece.fragrance.house, piece.fragrance.name, volume.ml.units)
  forms: List<Form?> = if piece.bottle.form is none {
    [none, :oil, :spray]
  } else {
    [piece.bottle.form]
  }

  var codes = List<Text>()
  for form in forms {
    for is_last in [false, true] {
      shelf = state.items.all_by(it => it.shelf)
      stretch = match piece.bottle.concentration {
        some(concentration) => shelf.under((house, name, ml, form?.name else "", concentration))
        none => shelf.under((house, name, ml, form?.name else ""))
      }

      codes += (if is_last { stretch.reversed() } else { stretch }).limit(1).keys()
    }
  }

  codes
}
