// Reads a stock line's description.
import json { Json }
import /src/choices { Bottle, Choices, Fragrance, in_order }
import ./attributes { Title }
import ./gift_sets { Content, SetReading }
import ./naming
import ./terms { is_tester_word }
import ./vocabulary { Dictionary }

// What a line doesn't make clear, for a person to look into.
pub type Gap = house | form | concentration | size | gender
pub Gap is Json

// `contents` has a gift set's pieces, in the order that they were written.
pub data Reading { title: Title, choices: Choices, contents: List<Content> = [] }

// A set is compared by just the pieces that it's shown with.
pub spec fn Reading.is_coherent(self) -> Bool {
  :gift_set(gift_set) = @choices.packaging else return true
  gift_set.pieces == in_order(@contents.map(content => content.piece()))
}

pub fn read(dictionary: Dictionary, code: Str, description: Str) -> Reading {
  claim result.is_coherent()
  claim if result.choices.is_set() {
    result.choices.is_tester == any content in result.contents { content.is_tester }
  }

  line = terms.scan(dictionary, description)
  if gift_sets.is_set(line) {
    SetReading { title, contents, gift_set } = gift_sets.read(dictionary, line)
    is_tester = contents.any(content => content.is_tester)
    choices = Choices { is_tester, packaging: :gift_set(gift_set) }
    return Reading { title: title_or_code(title, code), choices, contents }
  }

  is_tester = line.any(is_tester_word)
  plain = attributes.title_of(dictionary, line)
  bottle = attributes.bottle_of(naming.details(dictionary, plain, line))
  choices = Choices { is_tester, packaging: :bottle(bottle) }
  Reading { title: title_or_code(naming.by_own_marks(dictionary, plain, line), code), choices }
}

// Lines with neither a house nor a name aren't known to be related, so each is named by its code.
fn title_or_code(take title: Title, code: Str) -> Title {
  if not title.name.is_empty() { return title }
  name = if title.gender is some(gender) { "{code} {gender}" } else { code }
  Title { ..title, name, fragrance: Fragrance { house: "", name: "#{code}" } }
}

pub fn Reading.gaps(self) -> List<Gap> {
  var gaps = List<Gap>()
  if @title.house is none { gaps.push(:house) }
  if @contents.any(content => content.is_size_unclear) { gaps.push(:size) }
  if @choices.bottle() is some(bottle) {
    if bottle.form is none { gaps.push(:form) }
    if bottle.concentration is none and bottle.form != :oil { gaps.push(:concentration) }
    if bottle.volume is none { gaps.push(:size) }
  }

  if @title.is_gender_unclear or @contents.any(content => content.title.is_gender_unclear) {
    gaps.push(:gender)
  }

  gaps
}
