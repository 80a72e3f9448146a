// Rounds the sizes that a family shows, as a label would. Lines are stored, compared and linked by
// the sizes that were read.
import ./choices { Bottle, Choices, GiftSet, Milliliters, Piece, Volume, in_order }
import ./parse/gift_sets { Content }
import ./parse/reading { Reading }

pub type Sizing = as_read | rounded

// `shown` is the nearest tenth, and a half goes up. A size under 1 ml is left alone, since samples
// come in 0.75 ml.
spec fn rounds_to(ml: Milliliters, shown: Milliliters) -> Bool {
  if ml < 1 { shown == ml } else { shown % 0.1 == 0 and -0.05 < shown - ml <= 0.05 }
}

fn rounded_ml(ml: Milliliters) -> Milliliters {
  claim rounds_to(ml, result)

  if ml < 1 { return ml }
  ml.round(1, :half_up) else panic("a size is far below the largest Decimal")
}

pub fn sized(bottle: Bottle, sizing: Sizing) -> Bottle {
  claim result.form == bottle.form and result.concentration == bottle.concentration
  claim result.volume?.count == bottle.volume?.count
  claim if (bottle.volume, result.volume) is (some(was), some(shown)) {
    if sizing is :as_read { shown.ml == was.ml } else { rounds_to(was.ml, shown.ml) }
  }

  if sizing is :as_read { return bottle }
  Bottle {
    ..bottle,
    volume: bottle.volume.map(volume => Volume { ..volume, ml: rounded_ml(volume.ml) }),
  }
}

pub fn rounded_piece(content: Content) -> Piece {
  Piece { ..content.piece(), bottle: sized(content.bottle, :rounded) }
}

// The choices that a line would have if it gave its sizes rounded. Rounding can change the order of
// a set's pieces, so they're sorted afresh.
pub fn rounded_choices(reading: Reading) -> Choices {
  Choices {
    ..reading.choices,
    packaging: match reading.choices.packaging {
      :bottle(bottle) => :bottle(sized(bottle, :rounded))
      :gift_set(GiftSet { stated_count, .. }) => {
        pieces = reading.contents.map(content => rounded_piece(content))
        :gift_set(GiftSet { pieces: in_order(pieces), stated_count })
      }
    },
  }
}

// How to show each of a family's variants, given their rounded choices. No two may be shown alike,
// so those that rounding would make alike are shown as they were read.
pub fn sizings(rounded: [Choices]) -> List<Sizing> {
  claim result.size == rounded.size
  claim every at in 0..rounded.size {
    (result[at] is :as_read)
      == any other in 0..rounded.size { other != at and rounded[other] == rounded[at] }
  }

  var sizings = List.filled(rounded.size, Sizing.rounded), firsts = Map<Choices, Size>()
  for at, choices in rounded {
    invariant every seen, first in firsts { first < at and rounded[first] == seen }
    invariant every done in 0..at {
      firsts.get(rounded[done]) is some(first)
        and (first == done or (sizings[first] is :as_read and sizings[done] is :as_read))
    }

    invariant every one in 0..rounded.size {
      sizings[one] is :rounded
        or any other in 0..rounded.size { other != one and rounded[other] == rounded[one] }
    }

    first = firsts.get_or_insert(choices, at)
    if first != at {
      sizings[first] = :as_read
      sizings[at] = :as_read
    }
  }

  sizings
}
