// What tells one variant of a product from another.
import json { Json }

pub type Form = oil | spray
pub Form is Json

pub type Quantity = Decimal(4)
pub type Milliliters = Quantity where 0 < it <= 100_000

pub type Count = Int where 1 <= it <= 1_000

// `count` is more than 1 for a pack of refills, such as 3 x 20 ml.
pub data Volume { ml: Milliliters, count: Count = 1 }

pub fn Volume.label(self) -> Text {
  bottle = "{@ml.text().without_trailing_zeros()} ml"
  if @count == 1 { bottle } else { "{@count} x {bottle}" }
}

// Each field is none if the line doesn't say, or contradicts itself.
pub data Bottle { form: Form?, concentration: Text?, volume: Volume? }

// Whether enough is known to say that another bottle with the same fields is the same product.
pub fn Bottle.is_definite(self) -> Bool {
  @volume is not none and (@form == :oil or (@form == :spray and @concentration is not none))
}

// A house and a name, both with their spelling evened out. An unknown house is "".
pub data Fragrance { house: Text, name: Text }

pub data Choices { is_tester: Bool, bottle: Bottle }
