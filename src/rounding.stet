// Rounds the sizes that a family shows, as a label would. Lines are stored, compared and linked by
// the sizes that were read.
import ./choices { Bottle, Choices, GiftSet, Milliliters, Piece, Volume }
import ./parse/gift_sets
import ./parse/reading { Reading }

pub type Sizing = as_read | rounded

// A size under 1 ml is left alone, since samples come in 0.75 ml.
fn rounded_ml(ml: Milliliters) -> Milliliters {
  if ml < 1 { return ml }
  ml.round(1, :half_up) else panic("a size is far below the largest Decimal")
}

pub fn sized(bottle: Bottle, sizing: Sizing) -> Bottle {
  if sizing is :as_read { return bottle }
  Bottle {
    ..bottle,
    volume: bottle.volume.map(volume => Volume { ..volume, ml: rounded_ml(volume.ml) }),
  }
}

// The choices that a line would have if it gave its sizes rounded. Rounding can change the order of
// a set's pieces, so they're sorted afresh.
pub fn rounded_choices(reading: Reading) -> Choices {
  Choices {
    ..reading.choices,
    packaging: match reading.choices.packaging {
      :bottle(bottle) => :bottle(sized(bottle, :rounded))
      :gift_set(GiftSet { stated_count, .. }) => {
        pieces = reading.contents.map(content => {
          Piece { ..content.piece(), bottle: sized(content.bottle, :rounded) }
        })

        :gift_set(GiftSet { pieces: gift_sets.in_order(pieces), stated_count })
      }
    },
  }
}

// How to show each of a family's variants, given their rounded choices. No two may be shown alike,
// so those that rounding would make alike are shown as they were read.
pub fn sizings(rounded: [Choices]) -> List<Sizing> {
  var counts = Map<Choices, Int>()
  for choices in rounded { counts.increment(choices) }
  rounded.map(choices => if counts[choices] > 1 { Sizing.as_read } else { Sizing.rounded })
}
