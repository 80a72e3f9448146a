// What a vocabulary now calls the things that earlier uploads knew by other names.
import ./choices { Bottle, Choices, Fragrance, GiftSet, Piece, in_order }
import ./parse/vocabulary { Vocabulary, key_of }
import ./state { Place, Product }

// `houses` has the key of each house's name, by that of each of its aliases. `concentrations` has
// each one's name, by the key of each of its phrases.
pub type Renames { houses: Map<Text, Text>, concentrations: Map<Text, Text> }
  claim every _, name in @houses { not @houses.has(name) }

pub fn Renames.new(vocabulary: Vocabulary) -> Renames {
  var names = Set<Text>(), houses = Map<Text, Text>()
  for house in vocabulary.houses {
    invariant every _, name in houses { names.has(name) }

    key = key_of(house.name)
    names.add(key)
    for alias in house.aliases { houses[key_of(alias)] = key }
  }

  // An alias such as "Alharamain" has the same key as its house's name.
  houses.retain((alias, _) => not names.has(alias))

  var concentrations = Map<Text, Text>()
  for concentration in vocabulary.concentrations {
    for phrase in concentration.aliases + [concentration.name] {
      concentrations[key_of(phrase)] = concentration.name
    }
  }

  Renames { houses, concentrations }
}

// Whether the name of the product's house is now an alias.
pub fn Renames.moves(self, product: Product) -> Bool { @houses.has(product.house) }

pub fn Renames.product(self, product: Product) -> Product {
  Product { ..product, house: @house(product.house) }
}

pub fn Renames.fragrance(self, fragrance: Fragrance) -> Fragrance {
  Fragrance { ..fragrance, house: @house(fragrance.house) }
}

pub fn Renames.place(self, place: Place) -> Place {
  claim result.family == place.family and result.description == place.description
  claim if place.product is some(product) { result.product == @product(product) }

  Place {
    ..place,
    choices: @choices(place.choices),
    product: place.product.map(product => @product(product)),
  }
}

pub fn Renames.choices(self, choices: Choices) -> Choices {
  match choices.packaging {
    :bottle(bottle) => Choices { ..choices, packaging: :bottle(@bottle(bottle)) }
    :gift_set(gift_set) => {
      pieces = in_order(gift_set.pieces.map(piece => @piece(piece)))
      Choices { ..choices, packaging: :gift_set(GiftSet { ..gift_set, pieces }) }
    }
  }
}

fn Renames.house(self, key: Str) -> Text { @houses.get(key) else key }
fn Renames.concentration(self, phrase: Str) -> Text? { @concentrations.get(key_of(phrase)) }

fn Renames.piece(self, piece: Piece) -> Piece {
  Piece { ..piece, fragrance: @fragrance(piece.fragrance), bottle: @bottle(piece.bottle) }
}

fn Renames.bottle(self, bottle: Bottle) -> Bottle {
  name = bottle.concentration else return bottle
  Bottle { ..bottle, concentration: @concentration(name) else name }
}
