// What tells one variant of a product from another.
import bytes { Bytes }
import json { Json }

pub type Form = oil | spray
pub Form is Json

pub type Quantity = Decimal(4)
pub type Milliliters = Quantity where 0 < it <= 100_000

pub type Count = Int where 1 <= it <= 1_000

// `count` is more than 1 for a pack of refills, such as 3 x 20 ml.
pub data Volume { ml: Milliliters, count: Count = 1 }

fn ml_label(ml: Milliliters) -> Text { "{ml.text().without_trailing_zeros()} ml" }

pub spec fn Volume.is_labeled(self, label: Text) -> Bool {
  if @count == 1 { label == ml_label(@ml) } else { label == "{@count} x {ml_label(@ml)}" }
}

pub fn Volume.label(self) -> Text {
  claim @is_labeled(result)

  bottle = ml_label(@ml)
  if @count == 1 { bottle } else { "{@count} x {bottle}" }
}

// Each field is none if the line doesn't say, or contradicts itself.
pub data Bottle { form: Form?, concentration: Text?, volume: Volume? }

// Whether enough is known to say that another bottle with the same fields is the same product.
pub fn Bottle.is_definite(self) -> Bool {
  @volume is not none and (@form == :oil or (@form == :spray and @concentration is not none))
}

pub type BottleOrder = (Text, Text, Int, Int)

// Orders by form, concentration and size, with what's unknown first.
pub fn Bottle.sort_key(self) -> BottleOrder {
  (@form?.name else "", @concentration else "", @volume?.count else 0, @volume?.ml.units else 0)
}

// A house and a name, both with their spelling evened out. An unknown house is "".
pub data Fragrance { house: Text, name: Text }

pub data Piece { fragrance: Fragrance, bottle: Bottle, is_tester: Bool = false }

fn Piece.sort_key(self) -> (Text, Text, BottleOrder, Bool) {
  (@fragrance.house, @fragrance.name, @bottle.sort_key(), @is_tester)
}

// A set's pieces are sorted, so that the order they were written in isn't a choice.
pub fn in_order(pieces: [Piece]) -> List<Piece> { pieces.sorted_by(piece => piece.sort_key()) }

// `stated_count` is the 3 of "3 pcs", which may count pieces that the line doesn't list.
pub data GiftSet { pieces: List<Piece>, stated_count: Count? }

pub type Packaging = bottle(Bottle) | gift_set(GiftSet)

// A set is a tester if any of its pieces is.
pub data Choices { is_tester: Bool, packaging: Packaging }
pub Choices is Bytes

// Whether two lines with these choices are known to be duplicates. If two only say "Oud 12ml", one
// may be an oil and the other a spray.
pub fn Choices.is_definite(self) -> Bool {
  match @packaging {
    :bottle(bottle) => bottle.is_definite()
    :gift_set(gift_set) => gift_set.pieces.all(piece => piece.bottle.is_definite())
  }
}

pub fn Choices.is_set(self) -> Bool { @packaging is :gift_set(_) }

pub fn Choices.bottle(self) -> Bottle? {
  if @packaging is :bottle(bottle) { bottle } else { none }
}
