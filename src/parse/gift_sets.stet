// Reads a gift set, such as "Ajmal Eid Set: Dahn Al Oudh 1/4 tola + Wisal EDP 50ml". That has a
// heading, up to the colon, and then its pieces.
import /src/choices { Bottle, GiftSet, Piece, in_order }
import ./attributes { Title }
import ./parting
import ./set_counts
import ./set_genders
import ./set_pieces
import ./terms { Term, first_size, is_mark, is_plus, is_size, is_tester_word }
import ./vocabulary { Dictionary }

// A piece, with its house and name as they're shown. Its size is unclear if it gives sizes that
// can't be read or settled, and not if it gives none.
pub data Content {
  title: Title,
  bottle: Bottle,
  is_size_unclear: Bool = false,
  is_tester: Bool = false,
}

pub fn Content.piece(self) -> Piece {
  Piece { fragrance: @title.fragrance, bottle: @bottle, is_tester: @is_tester }
}

pub data SetReading { title: Title, contents: List<Content>, gift_set: GiftSet }

// A line is a set if it says so, or if it adds something to a bottle, as in "100ml + pouch".
pub fn is_set(line: [Term]) -> Bool {
  line.any(term => term.sense is :phrase(:gift_set)) or line[first_size(line)..].any(is_plus)
}

pub fn read(dictionary: Dictionary, line: [Term]) -> SetReading {
  claim result.gift_set.pieces == in_order(result.contents.map(content => content.piece()))

  (uncounted, stated_count) = set_counts.take_out(line)
  terms = parting.without_joiners_at_set_word(uncounted)
  heading = terms[..heading_length(terms)]
  parts = parting.split_pieces(terms[heading.size..])
  plain = set_pieces.read(dictionary, heading, parts[first_piece_at(heading, parts)..])

  // A "w/" that parts pieces is in none of these, so it's no mark even if "W" is one.
  (title, named) = set_genders.settle(dictionary, plain, heading + parts.join([]))
  contents = if is_all_testers(line, heading) { as_testers(named) } else { named }
  pieces = in_order(contents.map(content => content.piece()))
  SetReading { title, contents, gift_set: GiftSet { pieces, stated_count } }
}

fn as_testers(take contents: List<Content>) -> List<Content> {
  for edit content in contents { content.is_tester = true }
  contents
}

// A word for a tester marks every piece if it opens the line, stands in the heading, or comes
// straight before a word for a set. It may be in brackets, and marks don't count.
fn is_all_testers(line: [Term], heading: [Term]) -> Bool {
  opening =
    line.find_where(term => term.sense is not (:punctuation | :phrase(:ignored | :gender(_))))
  for at, term in line {
    if not is_tester_word(term) { continue }
    next = line[at + 1..].first_where(later => later.key != ")" and not is_mark(later))
    if opening == at or next?.sense is some(:phrase(:gift_set)) { return true }
  }

  heading.any(is_tester_word)
}

// The heading ends with the last colon, or word for a set, before the first size or plus.
fn heading_length(terms: [Term]) -> Size {
  opening = terms[..terms.find_where(term => is_size(term) or is_plus(term)) else terms.size]
  last = opening.find_last_where(term => term.key == ":" or term.sense is :phrase(:gift_set))
  if last is some(at) { at + 1 } else { 0 }
}

// The mark of "Eid Set: (W) + Musk 3ml" is no piece. In "Wisal EDP Set (W) + Musk 3ml" it's just
// all that follows the heading, which describes one.
fn first_piece_at(heading: [Term], parts: [List<Term>]) -> Size {
  ends_with_set_word = heading.last()?.sense is some(:phrase(:gift_set))
  if ends_with_set_word or parts[0].is_empty() { return 0 }
  parts.find_where(part => not part.all(is_mark)) else 0
}
