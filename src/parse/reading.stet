// Reads a stock line's description.
import json { Json }
import /src/choices { Bottle, Choices, Fragrance }
import ./attributes { Title }
import ./terms
import ./vocabulary { Dictionary }

// What a line doesn't make clear, for a person to look into.
pub type Gap = house | form | concentration | size
pub Gap is Json

pub data Reading { title: Title, choices: Choices }

pub fn read(dictionary: Dictionary, code: Str, description: Str) -> Reading {
  line = terms.scan(dictionary, description)
  is_tester = line.any(term => term.sense is :phrase(:tester))
  choices = Choices { is_tester, bottle: attributes.bottle_of(line) }
  Reading { title: title_or_code(attributes.title_of(line), code), choices }
}

// Lines with neither a house nor a name aren't known to be related, so each is named by its code.
fn title_or_code(take title: Title, code: Str) -> Title {
  if not title.name.is_empty() { return title }
  Title { house: none, name: code, fragrance: Fragrance { house: "", name: "#{code}" } }
}

pub fn Reading.gaps(self) -> List<Gap> {
  var gaps = List<Gap>()
  bottle = @choices.bottle
  if @title.house is none { gaps.push(:house) }
  if bottle.form is none { gaps.push(:form) }
  if bottle.concentration is none and bottle.form != :oil { gaps.push(:concentration) }
  if bottle.volume is none { gaps.push(:size) }
  gaps
}
