// What a vocabulary now calls the things that earlier uploads knew by other names.
import ./choices { Bottle, Choices, GiftSet, Piece }
import ./parse/gift_sets
import ./parse/vocabulary { Vocabulary, key_of }
import ./state { Place }

// `concentrations` has each one's name, by the key of each of its phrases.
pub type Renames { concentrations: Map<Text, Text> }

pub fn Renames.new(vocabulary: Vocabulary) -> Renames {
  var concentrations = Map<Text, Text>()
  for concentration in vocabulary.concentrations {
    for phrase in concentration.aliases + [concentration.name] {
      concentrations[key_of(phrase)] = concentration.name
    }
  }

  Renames { concentrations }
}

pub fn Renames.place(self, place: Place) -> Place {
  Place { ..place, choices: @choices(place.choices) }
}

pub fn Renames.choices(self, choices: Choices) -> Choices {
  match choices.packaging {
    :bottle(bottle) => Choices { ..choices, packaging: :bottle(@bottle(bottle)) }
    :gift_set(gift_set) => {
      pieces = gift_sets.in_order(gift_set.pieces.map(piece => @piece(piece)))
      Choices { ..choices, packaging: :gift_set(GiftSet { ..gift_set, pieces }) }
    }
  }
}

fn Renames.piece(self, piece: Piece) -> Piece { Piece { ..piece, bottle: @bottle(piece.bottle) } }

fn Renames.bottle(self, bottle: Bottle) -> Bottle {
  name = bottle.concentration else return bottle
  Bottle { ..bottle, concentration: @concentrations.get(key_of(name)) else name }
}
