// What it means for a family's view to be true to the draft, and what follows from that.
import ./choices { Bottle, Choices }
import ./links
import ./parse/gift_sets { Content }
import ./parse/reading { Reading }
import ./state { Item, State }
import ./validity { is_valid }
import ./views { BottleView, ChoicesView, PieceView, StockView, VariantView }

// Each variant shows its own lines, and no two have lines with the same choices.
pub spec fn shows_variants(state: State, variants: [VariantView]) -> Bool {
  every variant in variants { shows_variant(state, variant) } and every j in 0..variants.size {
    every i in 0..j {
      choices_of(state, variants[i]) != choices_of(state, variants[j])
    }
  }
}

spec fn first_item(state: State, variant: VariantView) -> Item? {
  if variant.stock.first() is some(line) { state.items.row(line.code) } else { none }
}

pub spec fn choices_of(state: State, variant: VariantView) -> Choices? {
  first_item(state, variant)?.reading.choices
}

// Its lines all have the same choices, which are shown as the first line gives them.
pub spec fn shows_variant(state: State, variant: VariantView) -> Bool {
  first = first_item(state, variant) else return false
  shows_choices(state, variant.choices, first.reading) and every line in variant.stock {
    state.items.row(line.code) is some(item)
      and item.description == line.description
      and item.reading.choices == first.reading.choices
  }
}

pub spec fn shows_choices(state: State, view: ChoicesView, reading: Reading) -> Bool {
  view.is_tester == reading.choices.is_tester
    and match (reading.choices.packaging, view.bottle, view.gift_set) {
      (:bottle(bottle), some(shown), none) => shows_bottle(shown, bottle)
      (:gift_set(gift_set), none, some(shown)) => shown.stated_count == gift_set.stated_count
        and shown.contents.size == reading.contents.size
        and every at, content in reading.contents {
          shows_piece(state, shown.contents[at], content)
        }
      else => false
    }
}

pub spec fn shows_piece(state: State, view: PieceView, content: Content) -> Bool {
  view.house == content.title.house
    and view.name == content.title.name
    and view.gender == content.title.gender
    and view.is_tester == content.is_tester
    and shows_bottle(view.bottle, content.bottle)
    and view.link == links.find(state, content.piece())
}

pub spec fn shows_bottle(view: BottleView, bottle: Bottle) -> Bool {
  view.form == bottle.form
    and view.concentration == bottle.concentration
    and view.ml == bottle.volume?.ml
    and match (bottle.volume, view.size) {
      (some(volume), some(size)) => volume.is_labeled(size)
      (none, none) => true
      else => false
    }
}

// Pieces that are shown with the same house, name and gender were read as the same fragrance.
// That's up to the parser, and is only tested.
pub spec fn names_tell_fragrance(a: Reading, b: Reading) -> Bool {
  every one in a.contents {
    every other in b.contents {
      if one.title.house == other.title.house
          and one.title.name == other.title.name
          and one.title.gender == other.title.gender {
        one.title.fragrance == other.title.fragrance
      }
    }
  }
}

// No two variants of a family are shown with the same choices.
pub proof fn variants_are_shown_differently(
  state: State,
  variants: [VariantView],
  i: Size,
  j: Size,
) {
  require is_valid(state), shows_variants(state, variants), i < j < variants.size
  claim if first_item(state, variants[i]) is some(a)
      and first_item(state, variants[j]) is some(b)
      and names_tell_fragrance(a.reading, b.reading) {
    variants[i].choices != variants[j].choices
  }
}

// Two codes share a variant only if they're both testers or neither, and both sets or neither, and
// each bottle or piece of theirs is known to be an oil or known to be a spray.
pub proof fn duplicates_are_known_alike(
  state: State,
  variant: VariantView,
  a: StockView,
  b: StockView,
) {
  require is_valid(state), shows_variant(state, variant)
  require variant.stock.has(a),
    variant.stock.has(b),
    a.code != b.code,
    state.family_of(a.code) == state.family_of(b.code)
  claim state.items.row(a.code)?.reading.choices is some(choices)
    and state.items.row(b.code)?.reading.choices == choices
    and match choices.packaging {
      :bottle(bottle) => bottle.form is not none
      :gift_set(gift_set) => every piece in gift_set.pieces { piece.bottle.form is not none }
    }
}
