// Reads a gift set, such as "Ajmal Eid Set: Dahn Al Oudh 1/4 tola + Wisal EDP 50ml". That has a
// heading, up to the colon, and then its pieces.
import /src/choices { Bottle, GiftSet, Piece, in_order }
import ./attributes { Title, credited_house, has_name, states_kind }
import ./naming
import ./parting
import ./set_counts
import ./set_pieces { PlainPiece, PlainSet }
import ./terms { Term, first_size, genders_in, is_mark, is_plus, is_size, is_sum, is_tester_word }
import ./vocabulary { Dictionary }

// A piece, with its house and name as they're shown. Its size is unclear if it gives sizes that
// can't be read or settled, and not if it gives none.
pub data Content {
  title: Title,
  bottle: Bottle,
  is_size_unclear: Bool = false,
  is_tester: Bool = false,
}

pub fn Content.piece(self) -> Piece {
  Piece { fragrance: @title.fragrance, bottle: @bottle, is_tester: @is_tester }
}

pub data SetReading { title: Title, contents: List<Content>, gift_set: GiftSet }

// A line is a set if it says so, or if it adds something to a bottle, as in "100ml + pouch".
pub fn is_set(line: [Term]) -> Bool {
  line.any(term => term.sense is :phrase(:gift_set)) or line[first_size(line)..].any(is_plus)
}

pub fn read(dictionary: Dictionary, line: [Term]) -> SetReading {
  claim result.gift_set.pieces == in_order(result.contents.map(content => content.piece()))

  (uncounted, stated_count) = set_counts.take_out(line)
  terms = parting.without_joiners_at_set_word(uncounted)
  heading = terms[..heading_length(terms)]
  parts = parting.split_pieces(terms[heading.size..])
  PlainSet { title: plain, pieces: found } =
    set_pieces.read(dictionary, heading, parts[first_piece_at(heading, parts)..])

  // A "w/" that parts pieces is in none of these, so it's no mark even if "W" is one.
  written = heading + parts.join([])

  // With several genders, a piece of another name neither gives the set its gender nor takes that.
  has_several = genders_in(written).size > 1
  aside = found.filter(piece => has_several and not has_set_name(dictionary, piece, plain))
  genders = genders_besides(written, aside.flat_map(piece => piece.terms))
  gender = if genders.size == 1 { genders.first() } else { none }
  var contents = found.map(piece => {
    offered = if has_several and not has_set_name(dictionary, piece, plain) { none } else { gender }

    // The 10 ml of "Eid Set (W): Musk EDP 50ml + 10ml" is whichever Musk the 50 ml is.
    follows_first =
      offered is not none and piece.named_by is :first_piece and not piece.terms.any(is_mark)
    title = piece_title(dictionary, if follows_first { found[0] } else { piece }, plain, offered)
    Content { ..piece.content, title }
  })

  if is_all_testers(line, heading) {
    for edit content in contents { content.is_tester = true }
  }

  pieces = in_order(contents.map(content => content.piece()))
  var title = naming.settle(dictionary, plain, gender)
  if genders.size > 1 { title.is_gender_unclear = true }
  SetReading { title, contents, gift_set: GiftSet { pieces, stated_count } }
}

fn has_set_name(dictionary: Dictionary, piece: PlainPiece, set_title: Title) -> Bool {
  piece.named_by is :heading
    or dictionary.listing.are_one_name(piece.content.title.fragrance, set_title.fragrance)
}

// The genders that still have a mark in `terms` once those of `aside` are taken out.
fn genders_besides(terms: [Term], aside: [Term]) -> List<Text> {
  genders_in(terms).filter(gender => {
    terms.count(term => term.gender() == gender) > aside.count(term => term.gender() == gender)
  })
}

// `set_title` has no marks, and `gender` is the set's, if it has one for this piece.
fn piece_title(
  dictionary: Dictionary,
  piece: PlainPiece,
  set_title: Title,
  gender: Text?,
) -> Title {
  plain = piece.content.title
  takes_gender = piece.named_by is not :itself
    or plain.fragrance == set_title.fragrance
    or dictionary.listing.matches(plain.fragrance).any(entry => entry.gender == gender)

  if gender is not none and takes_gender {
    naming.settle(dictionary, plain, gender)
  } else {
    naming.by_own_marks(dictionary, plain, piece.terms)
  }
}

// A word for a tester marks every piece if it opens the line, stands in the heading, or comes
// straight before a word for a set. It may be in brackets, and marks don't count.
fn is_all_testers(line: [Term], heading: [Term]) -> Bool {
  opening =
    line.find_where(term => term.sense is not (:punctuation | :phrase(:ignored | :gender(_))))
  for at, term in line {
    if not is_tester_word(term) { continue }
    next = line[at + 1..].first_where(later => later.key != ")" and not is_mark(later))
    if opening == at or next?.sense is some(:phrase(:gift_set)) { return true }
  }

  heading.any(is_tester_word)
}

// The heading ends with the last colon, or word for a set, before the first size or plus.
fn heading_length(terms: [Term]) -> Size {
  opening = terms[..terms.find_where(term => is_size(term) or is_plus(term)) else terms.size]
  last = opening.find_last_where(term => term.key == ":" or term.sense is :phrase(:gift_set))
  if last is some(at) { at + 1 } else { 0 }
}

// The mark of "Eid Set: (W) + Musk 3ml" is no piece. In "Wisal EDP Set (W) + Musk 3ml" it's just
// all that follows the heading, which describes one.
fn first_piece_at(heading: [Term], parts: [List<Term>]) -> Size {
  ends_with_set_word = heading.last()?.sense is some(:phrase(:gift_set))
  if ends_with_set_word or parts[0].is_empty() { return 0 }
  parts.find_where(part => not part.all(is_mark)) else 0
}
