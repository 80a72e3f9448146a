// What tells one variant of a product from another.
import json { Json }

pub type Form = oil | spray
pub Form is Json

pub type Quantity = Decimal(4)
pub type Milliliters = Quantity where 0 < it <= 100_000
