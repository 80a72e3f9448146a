// What tells one variant of a product from another.
import json { Json }

pub type Form = oil | spray
pub Form is Json

pub type Quantity = Decimal(4)
pub type Milliliters = Quantity where 0 < it <= 100_000

pub type Count = Int where 1 <= it <= 1_000

// `count` is more than 1 for a pack of refills, such as 3 x 20 ml.
pub data Volume { ml: Milliliters, count: Count = 1 }

pub fn Volume.label(self) -> Text {
  bottle = "{@ml.text().without_trailing_zeros()} ml"
  if @count == 1 { bottle } else { "{@count} x {bottle}" }
}
