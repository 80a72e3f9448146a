// What it means for a family's view to be true to the draft, and what follows from that.
import ./choices { Bottle, Choices }
import ./links
import ./parse/gift_sets { Content }
import ./parse/reading { Reading }
import ./rounding { Sizing, rounded_choices, rounded_piece, sized }
import ./state { Item, State }
import ./validity { is_valid }
import ./views { BottleView, ChoicesView, PieceView, StockView, VariantView }

// Each variant shows its own lines, and no two have lines with the same choices.
pub spec fn shows_variants(state: State, variants: [VariantView]) -> Bool {
  every at, variant in variants {
    shows_variant(state, variant, sizing_at(state, variants, at))
  }
    and every j in 0..variants.size {
      every i in 0..j {
        choices_of(state, variants[i]) != choices_of(state, variants[j])
      }
    }
}

// A variant's sizes are rounded, unless another's choices would then be the same.
pub spec fn sizing_at(state: State, variants: [VariantView], at: Int) -> Sizing {
  is_alike = any other in 0..variants.size {
    other != at
      and 0 <= at < variants.size
      and rounded_choices_of(state, variants[other]) == rounded_choices_of(state, variants[at])
  }

  if is_alike { :as_read } else { :rounded }
}

pub spec fn rounded_choices_of(state: State, variant: VariantView) -> Choices? {
  first_item(state, variant).map(item => rounded_choices(item.reading))
}

pub spec fn lists_sizes_of(sizes: [Text], variants: [VariantView]) -> Bool {
  every size: Text {
    sizes.has(size) == any variant in variants { variant.choices.bottle?.size == size }
  }
}

spec fn first_item(state: State, variant: VariantView) -> Item? {
  if variant.stock.first() is some(line) { state.items.row(line.code) } else { none }
}

pub spec fn choices_of(state: State, variant: VariantView) -> Choices? {
  first_item(state, variant)?.reading.choices
}

// Its lines all have the same choices, which are shown as the first line gives them.
pub spec fn shows_variant(state: State, variant: VariantView, sizing: Sizing) -> Bool {
  first = first_item(state, variant) else return false
  shows_choices(state, variant.choices, first.reading, sizing) and every line in variant.stock {
    state.items.row(line.code) is some(item)
      and item.description == line.description
      and item.reading.choices == first.reading.choices
  }
}

pub spec fn shows_choices(
  state: State,
  view: ChoicesView,
  reading: Reading,
  sizing: Sizing,
) -> Bool {
  view.is_tester == reading.choices.is_tester
    and match (reading.choices.packaging, view.bottle, view.gift_set) {
      (:bottle(bottle), some(shown), none) => shows_bottle(shown, sized(bottle, sizing))
      (:gift_set(gift_set), none, some(shown)) => shown.stated_count == gift_set.stated_count
        and shown.contents.size == reading.contents.size
        and every at, content in reading.contents {
          shows_piece(state, shown.contents[at], content, sizing)
        }
      else => false
    }
}

pub spec fn shows_piece(state: State, view: PieceView, content: Content, sizing: Sizing) -> Bool {
  view.house == content.title.house
    and view.name == content.title.name
    and view.gender == content.title.gender
    and view.is_tester == content.is_tester
    and shows_bottle(view.bottle, sized(content.bottle, sizing))
    and view.link == links.find(state, content.piece())
}

pub spec fn shows_bottle(view: BottleView, bottle: Bottle) -> Bool {
  view.form == bottle.form
    and view.concentration == bottle.concentration
    and view.ml == bottle.volume?.ml
    and match (bottle.volume, view.size) {
      (some(volume), some(size)) => volume.is_labeled(size)
      (none, none) => true
      else => false
    }
}

// Pieces that are shown with the same house, name and gender were read as the same fragrance.
// That's up to the parser, and is only tested.
pub spec fn names_tell_fragrance(a: Reading, b: Reading) -> Bool {
  every one in a.contents {
    every other in b.contents {
      if one.title.house == other.title.house
          and one.title.name == other.title.name
          and one.title.gender == other.title.gender {
        one.title.fragrance == other.title.fragrance
      }
    }
  }
}

// No two variants of a family are shown with the same choices.
pub proof fn variants_are_shown_differently(
  state: State,
  variants: [VariantView],
  i: Size,
  j: Size,
) {
  require is_valid(state), shows_variants(state, variants), i < j < variants.size
  claim if first_item(state, variants[i]) is some(a)
      and first_item(state, variants[j]) is some(b)
      and names_tell_fragrance(a.reading, b.reading) {
    variants[i].choices != variants[j].choices
  }

  a = first_item(state, variants[i]) else return
  b = first_item(state, variants[j]) else return
  view = variants[i].choices
  if view == variants[j].choices and names_tell_fragrance(a.reading, b.reading) {
    shown_alike(
      state,
      view,
      a.reading,
      sizing_at(state, variants, i),
      b.reading,
      sizing_at(state, variants, j),
    )
    prove sizing_at(state, variants, i) is :as_read and sizing_at(state, variants, j) is :as_read
  }
}

// Two lines that are shown alike are alike once rounded, and the same if neither was rounded.
proof fn shown_alike(
  state: State,
  view: ChoicesView,
  a: Reading,
  a_sizing: Sizing,
  b: Reading,
  b_sizing: Sizing,
) {
  require shows_choices(state, view, a, a_sizing), shows_choices(state, view, b, b_sizing)
  require a.is_coherent(), b.is_coherent(), names_tell_fragrance(a, b)
  claim rounded_choices(a) == rounded_choices(b)
  claim if a_sizing is :as_read and b_sizing is :as_read { a.choices == b.choices }

  if view.gift_set is none { return }
  prove a.contents.size == b.contents.size
  prove every at in 0..a.contents.size {
    a.contents[at].title.fragrance == b.contents[at].title.fragrance
      and a.contents[at].is_tester == b.contents[at].is_tester
      and sized(a.contents[at].bottle, a_sizing) == sized(b.contents[at].bottle, b_sizing)
  }

  prove every at in 0..a.contents.size {
    rounded_piece(a.contents[at]) == rounded_piece(b.contents[at])
  }
}

spec fn is_near(view: BottleView, bottle: Bottle) -> Bool {
  match (view.ml, bottle.volume) {
    (some(ml), some(volume)) => -0.05 <= ml - volume.ml <= 0.05
    (none, none) => true
    else => false
  }
}

// No size that a variant shows is over 0.05 ml from what was read from any of its lines. Duplicate
// sets may list their pieces in different orders.
pub proof fn sizes_are_near_those_read(
  state: State,
  variant: VariantView,
  sizing: Sizing,
  line: StockView,
) {
  require is_valid(state), shows_variant(state, variant, sizing), variant.stock.has(line)
  claim state.items.row(line.code)?.reading.choices is some(choices)
    and match (choices.packaging, variant.choices.bottle, variant.choices.gift_set) {
      (:bottle(bottle), some(shown), none) => is_near(shown, bottle)
      (:gift_set(gift_set), none, some(shown)) => first_item(state, variant) is some(first)
        and is_permutation(gift_set.pieces, first.reading.contents.map(content => content.piece()))
        and shown.contents.size == first.reading.contents.size
        and every at, content in first.reading.contents {
          is_near(shown.contents[at].bottle, content.bottle)
        }
      else => false
    }
}

// Two codes share a variant only if they're both testers or neither, and both sets or neither, and
// each bottle or piece of theirs is known to be an oil or known to be a spray.
pub proof fn duplicates_are_known_alike(
  state: State,
  variant: VariantView,
  sizing: Sizing,
  a: StockView,
  b: StockView,
) {
  require is_valid(state), shows_variant(state, variant, sizing)
  require variant.stock.has(a),
    variant.stock.has(b),
    a.code != b.code,
    state.family_of(a.code) == state.family_of(b.code)
  claim state.items.row(a.code)?.reading.choices is some(choices)
    and state.items.row(b.code)?.reading.choices == choices
    and match choices.packaging {
      :bottle(bottle) => bottle.form is not none
      :gift_set(gift_set) => every piece in gift_set.pieces { piece.bottle.form is not none }
    }
}
