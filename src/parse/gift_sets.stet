// Reads a gift set, such as "Ajmal Eid Set: Dahn Al Oudh 1/4 tola + Wisal EDP 50ml". That has a
// heading, up to the colon, and then its pieces.
import /src/choices { Bottle, GiftSet, Piece, in_order }
import ./attributes { Title, credited_house, has_name, states_kind }
import ./naming
import ./parting
import ./set_counts
import ./terms { Term, first_size, genders_in, is_mark, is_plus, is_size, is_sum, is_tester_word }
import ./vocabulary { Dictionary }

// A piece, with its house and name as they're shown. Its size is unclear if it gives sizes that
// can't be read or settled, and not if it gives none.
pub data Content {
  title: Title,
  bottle: Bottle,
  is_size_unclear: Bool = false,
  is_tester: Bool = false,
}

pub fn Content.piece(self) -> Piece {
  Piece { fragrance: @title.fragrance, bottle: @bottle, is_tester: @is_tester }
}

pub data SetReading { title: Title, contents: List<Content>, gift_set: GiftSet }

// A line is a set if it says so, or if it adds something to a bottle, as in "100ml + pouch".
pub fn is_set(line: [Term]) -> Bool {
  line.any(term => term.sense is :phrase(:gift_set)) or line[first_size(line)..].any(is_plus)
}

type NameSource = itself | heading | first_piece

// A piece before its gender is settled, with the terms that its marks stand in.
data PlainPiece { content: Content, terms: List<Term>, named_by: NameSource }

pub fn read(dictionary: Dictionary, line: [Term]) -> SetReading {
  claim result.gift_set.pieces == in_order(result.contents.map(content => content.piece()))

  (uncounted, stated_count) = set_counts.take_out(line)
  terms = parting.without_joiners_at_set_word(uncounted)
  heading = terms[..heading_length(terms)]
  parts = parting.split_pieces(terms[heading.size..])
  (plain, found) = read_plainly(dictionary, heading, parts[first_piece(heading, parts)..])

  // A "w/" that parts pieces is in none of these, so it's no mark even if "W" is one.
  written = heading + parts.join([])

  // With several genders, a piece of another name neither gives the set its gender nor takes that.
  has_several = genders_in(written).size > 1
  aside = found.filter(piece => has_several and not has_set_name(dictionary, piece, plain))
  genders = genders_besides(written, aside.flat_map(piece => piece.terms))
  gender = if genders.size == 1 { genders.first() } else { none }
  var contents = found.map(piece => {
    offered = if has_several and not has_set_name(dictionary, piece, plain) { none } else { gender }

    // The 10 ml of "Eid Set (W): Musk EDP 50ml + 10ml" is whichever Musk the 50 ml is.
    follows_first =
      offered is not none and piece.named_by is :first_piece and not piece.terms.any(is_mark)
    title = piece_title(dictionary, if follows_first { found[0] } else { piece }, plain, offered)
    Content { ..piece.content, title }
  })

  if is_all_testers(line, heading) {
    for edit content in contents { content.is_tester = true }
  }

  pieces = in_order(contents.map(content => content.piece()))
  var title = naming.settle(dictionary, plain, gender)
  if genders.size > 1 { title.is_gender_unclear = true }
  SetReading { title, contents, gift_set: GiftSet { pieces, stated_count } }
}

fn has_set_name(dictionary: Dictionary, piece: PlainPiece, set_title: Title) -> Bool {
  piece.named_by is :heading
    or dictionary.listing.are_one_name(piece.content.title.fragrance, set_title.fragrance)
}

// The genders that still have a mark in `terms` once those of `aside` are taken out.
fn genders_besides(terms: [Term], aside: [Term]) -> List<Text> {
  genders_in(terms).filter(gender => {
    terms.count(term => term.gender() == gender) > aside.count(term => term.gender() == gender)
  })
}

// Returns the set's title and its pieces, with their names as they're written, without marks.
fn read_plainly(
  dictionary: Dictionary,
  heading: [Term],
  parts: [List<Term>],
) -> (Title, List<PlainPiece>) {
  heading_title = attributes.title_of(dictionary, heading)
  house = heading_title.house else parts.filter_map(part => credited_house(part)).first()

  // In "Sauvage EDT Set 100ml + 10ml", the heading describes the first piece and not all of them.
  is_heading_apart = has_own_name(parts[0], house)
  is_heading_named = is_heading_apart and not heading_title.fragrance.name.is_empty()
  usual = attributes.bottle_of(if is_heading_apart { heading } else { heading[..0] })
  opening = if is_heading_apart { parts[0] } else { heading + parts[0] }
  first = content_of(dictionary, opening, attributes.title_of(dictionary, opening, house), usual)

  title = if is_heading_named {
    attributes.title_of(dictionary, heading, first.title.house)
  } else {
    first.title
  }

  // In "Sauvage Set: Deo Spray 150ml + EDT 100ml", the EDT is Sauvage and not more deodorant.
  leads_with_extra = not dictionary.listing.are_one_name(first.title.fragrance, title.fragrance)
    and not states_kind(parts[0].filter(term => term.sense is not :phrase(:form(:spray))))

  // The heading's marks give way to the first piece's own.
  marks = if parts[0].any(is_mark) { parts[0] } else { opening }
  var found: List<PlainPiece> = [
    PlainPiece {
      content: first,
      terms: marks,
      named_by: if is_heading_apart { :itself } else { :heading },
    },
  ]

  for at in 1..parts.size {
    before = naming.details(dictionary, found[found.size - 1].content.title, parts[at - 1])
    part = without_sum(before, parts[at])
    (content, named_by) = if has_own_name(part, first.title.house) {
      own_title = attributes.title_of(dictionary, part, heading_title.house else first.title.house)
      (content_of(dictionary, part, own_title, usual), NameSource.itself)
    } else if leads_with_extra and states_kind(part) {
      (content_of(dictionary, part, heading_title, usual), NameSource.heading)
    } else if part.any(is_size) or states_kind(part) or part.any(is_tester_word) {
      // The Parfum of "Oud 1 tola + Parfum 50ml" needn't be an oil.
      given = attributes.concentration_of(part)
      is_like_first = given is none or given == first.bottle.concentration
      like = if is_like_first { first.bottle } else { usual }
      (content_of(dictionary, part, first.title, like), NameSource.first_piece)
    } else {
      continue
    }

    found.push(PlainPiece { content, terms: part, named_by })
  }

  (title, found)
}

// `set_title` has no marks, and `gender` is the set's, if it has one for this piece.
fn piece_title(
  dictionary: Dictionary,
  piece: PlainPiece,
  set_title: Title,
  gender: Text?,
) -> Title {
  plain = piece.content.title
  takes_gender = piece.named_by is not :itself
    or plain.fragrance == set_title.fragrance
    or dictionary.listing.matches(plain.fragrance).any(entry => entry.gender == gender)

  if gender is not none and takes_gender {
    naming.settle(dictionary, plain, gender)
  } else {
    naming.by_own_marks(dictionary, plain, piece.terms)
  }
}

// A word for a tester marks every piece if it opens the line, stands in the heading, or comes
// straight before a word for a set. It may be in brackets, and marks don't count.
fn is_all_testers(line: [Term], heading: [Term]) -> Bool {
  opening =
    line.find_where(term => term.sense is not (:punctuation | :phrase(:ignored | :gender(_))))
  for at, term in line {
    if not is_tester_word(term) { continue }
    next = line[at + 1..].first_where(later => later.key != ")" and not is_mark(later))
    if opening == at or next?.sense is some(:phrase(:gift_set)) { return true }
  }

  heading.any(is_tester_word)
}

// The last piece of "Nomade Set 50ml + 5ml by Chloé" is Nomade, and not the fragrance called Chloé.
fn has_own_name(part: [Term], house: Text?) -> Bool {
  has_name(part) and (house is none or credited_house(part) != house)
}

// The heading ends with the last colon, or word for a set, before the first size or plus.
fn heading_length(terms: [Term]) -> Size {
  opening = terms[..terms.find_where(term => is_size(term) or is_plus(term)) else terms.size]
  last = opening.find_last_where(term => term.key == ":" or term.sense is :phrase(:gift_set))
  if last is some(at) { at + 1 } else { 0 }
}

// The mark of "Eid Set: (W) + Musk 3ml" is no piece. In "Wisal EDP Set (W) + Musk 3ml" it's just
// all that follows the heading, which describes one.
fn first_piece(heading: [Term], parts: [List<Term>]) -> Size {
  ends_with_set_word = heading.last()?.sense is some(:phrase(:gift_set))
  if ends_with_set_word or parts[0].is_empty() { return 0 }
  parts.find_where(part => not part.all(is_mark)) else 0
}

// The plus of "100+10ml" parts two pieces, and neither has a known size.
fn without_sum(before: [Term], take part: List<Term>) -> List<Term> {
  if not is_sum(before, part) { return part }
  at = first_size(part)
  if edit part[at].sense is :size(measure) { measure.volume = none }
  part
}

// "EDT 100ml Gel 100ml" may be two pieces that nothing parts.
fn repeats_unit(piece: [Term]) -> Bool {
  units = piece.filter_map(term => term.measure()?.unit)
  Set.of(units).size < units.size
}

fn content_of(dictionary: Dictionary, terms: [Term], title: Title, usual: Bottle) -> Content {
  var bottle = bottle_like(naming.details(dictionary, title, terms), usual)
  if repeats_unit(terms) { bottle.volume = none }
  Content {
    title,
    bottle,
    is_size_unclear: bottle.volume is none and terms.any(is_size),
    is_tester: terms.any(is_tester_word),
  }
}

// A piece takes what it leaves out from `usual`, unless it's of another kind. One that's said to be
// an oil takes no concentration, since its bottle may well give none.
fn bottle_like(terms: [Term], usual: Bottle) -> Bottle {
  own = attributes.bottle_of(terms)
  concentration = own.concentration else usual.concentration
  if usual.concentration is not none and usual.concentration != concentration { return own }
  if not attributes.states_form(terms) {
    return Bottle { ..own, form: own.form else usual.form, concentration }
  }

  if own.form == :spray and usual.form != :oil { Bottle { ..own, concentration } } else { own }
}
