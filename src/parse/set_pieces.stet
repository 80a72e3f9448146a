// Works out what a gift set and each of its pieces are called, and what a piece takes from the
// heading or from the first piece. Marks are left for set_genders.stet.
import /src/choices { Bottle }
import ./attributes { Title, credited_house, has_name, states_kind, title_of }
import ./gift_sets { Content }
import ./naming
import ./terms { Term, first_size, is_mark, is_size, is_sum, is_tester_word }
import ./vocabulary { Dictionary }

pub type NameSource = itself | heading | first_piece

// A piece before its gender is settled, with the terms that its marks stand in.
pub data PlainPiece { content: Content, terms: List<Term>, named_by: NameSource }

// Its names are as they're written, without marks. There's always a first piece.
pub data PlainSet { title: Title, pieces: List<PlainPiece> }

// In "Sauvage EDT Set 100ml + 10ml", the heading `describes_first`, since that piece has no name of
// its own. Any other heading describes them all, and `usual` has its form and concentration.
data Heading { terms: [Term], title: Title, describes_first: Bool, usual: Bottle }

pub fn read(dictionary: Dictionary, heading_terms: [Term], parts: [List<Term>]) -> PlainSet {
  heading_title = title_of(dictionary, heading_terms)
  house = house_of(heading_title, parts)
  heading = Heading(heading_terms, heading_title, not has_own_name(parts[0], house))
  first = first_piece(dictionary, heading, parts[0], house)
  title = set_title(dictionary, heading, first.content)
  is_first_extra = is_extra(dictionary, parts[0], first.content.title, title)

  var pieces: List<PlainPiece> = [first]
  for at in 1..parts.size {
    // The plus of "100+10ml" parts two pieces, and neither has a known size.
    before = naming.details(dictionary, pieces[pieces.size - 1].content.title, parts[at - 1])
    part = if is_sum(before, parts[at]) { with_first_size_unknown(parts[at]) } else { parts[at] }
    named_by = name_source(part, pieces[0].content, is_first_extra) else continue
    content = later_content(dictionary, heading, pieces[0].content, part, named_by)
    pieces.push(PlainPiece { content, terms: part, named_by })
  }

  PlainSet { title, pieces }
}

fn Heading.new(terms: [Term], take title: Title, describes_first: Bool) -> Heading {
  usual = attributes.bottle_of(if describes_first { terms[..0] } else { terms })
  Heading { terms, title, describes_first, usual }
}

// The heading's house, or else the first that a piece credits.
fn house_of(heading: Title, parts: [List<Term>]) -> Text? {
  heading.house else parts.filter_map(part => credited_house(part)).first()
}

// The last piece of "Nomade Set 50ml + 5ml by Chloé" is Nomade, and not the fragrance called Chloé.
fn has_own_name(part: [Term], house: Text?) -> Bool {
  has_name(part) and (house is none or credited_house(part) != house)
}

fn first_piece(dictionary: Dictionary, heading: Heading, part: [Term], house: Text?) -> PlainPiece {
  terms: List<Term> = if heading.describes_first { heading.terms + part } else { part }
  PlainPiece {
    content: content_of(dictionary, terms, title_of(dictionary, terms, house), heading.usual),

    // The heading's marks give way to the piece's own.
    terms: if part.any(is_mark) { part } else { terms },
    named_by: if heading.describes_first { :heading } else { :itself },
  }
}

// A set is named for its first piece, unless the heading has a name apart from that piece's.
fn set_title(dictionary: Dictionary, heading: Heading, first: Content) -> Title {
  if heading.describes_first or heading.title.fragrance.name.is_empty() { return first.title }
  title_of(dictionary, heading.terms, first.title.house)
}

// The deodorant of "Sauvage Set: Deo Spray 150ml + EDT 100ml" is an extra, so the EDT is Sauvage
// and not more of it.
fn is_extra(dictionary: Dictionary, part: [Term], piece: Title, gift_set: Title) -> Bool {
  not dictionary.listing.are_one_name(piece.fragrance, gift_set.fragrance)
    and not states_kind(part.filter(term => term.sense is not :phrase(:form(:spray))))
}

fn with_first_size_unknown(take part: List<Term>) -> List<Term> {
  at = first_size(part)
  if edit part[at].sense is :size(measure) { measure.volume = none }
  part
}

// Where a later part gets its name from. It's none if the part says too little to be a piece.
fn name_source(part: [Term], first: Content, is_first_extra: Bool) -> NameSource? {
  if has_own_name(part, first.title.house) { return :itself }
  if is_first_extra and states_kind(part) { return :heading }
  if part.any(is_size) or states_kind(part) or part.any(is_tester_word) { return :first_piece }
  none
}

// A later piece takes what it leaves out from the heading, or from the first piece if it's more of
// that.
fn later_content(
  dictionary: Dictionary,
  heading: Heading,
  first: Content,
  part: [Term],
  named_by: NameSource,
) -> Content {
  match named_by {
    :itself => {
      title = title_of(dictionary, part, heading.title.house else first.title.house)
      content_of(dictionary, part, title, heading.usual)
    }
    :heading => content_of(dictionary, part, heading.title, heading.usual)
    :first_piece => {
      // The Parfum of "Oud 1 tola + Parfum 50ml" needn't be an oil.
      given = attributes.concentration_of(part)
      is_like_first = given is none or given == first.bottle.concentration
      like = if is_like_first { first.bottle } else { heading.usual }
      content_of(dictionary, part, first.title, like)
    }
  }
}

fn content_of(dictionary: Dictionary, terms: [Term], take title: Title, usual: Bottle) -> Content {
  var bottle = bottle_like(naming.details(dictionary, title, terms), usual)
  if repeats_unit(terms) { bottle.volume = none }
  Content {
    title,
    bottle,
    is_size_unclear: bottle.volume is none and terms.any(is_size),
    is_tester: terms.any(is_tester_word),
  }
}

// "EDT 100ml Gel 100ml" may be two pieces that nothing parts.
fn repeats_unit(piece: [Term]) -> Bool {
  units = piece.filter_map(term => term.measure()?.unit)
  Set.of(units).size < units.size
}

// A piece takes what it leaves out from `usual`, unless it's of another kind. One that's said to be
// an oil takes no concentration, since its bottle may well give none.
fn bottle_like(terms: [Term], usual: Bottle) -> Bottle {
  own = attributes.bottle_of(terms)
  concentration = own.concentration else usual.concentration
  if usual.concentration is not none and usual.concentration != concentration { return own }
  if not attributes.states_form(terms) {
    return Bottle { ..own, form: own.form else usual.form, concentration }
  }

  if own.form == :spray and usual.form != :oil { Bottle { ..own, concentration } } else { own }
}
