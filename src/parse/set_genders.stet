// Settles the genders of a gift set and its pieces, from the marks in its line.
import ./attributes { Title }
import ./gift_sets { Content }
import ./naming
import ./set_pieces { PlainPiece, PlainSet }
import ./terms { Term, genders_in, is_mark }
import ./vocabulary { Dictionary }

// Returns the set's title and its pieces. `written` has the terms of its heading and every part.
pub fn settle(dictionary: Dictionary, plain: PlainSet, written: [Term]) -> (Title, List<Content>) {
  is_mixed = genders_in(written).size > 1
  aside = plain.pieces.filter(piece => is_left_aside(dictionary, plain, piece, is_mixed))
  genders = genders_besides(written, aside.flat_map(piece => piece.terms))
  gender = if genders.size == 1 { genders.first() } else { none }

  contents = plain.pieces.map(piece => {
    title = if gender is some(offered) and not is_left_aside(dictionary, plain, piece, is_mixed) {
      piece_title(dictionary, plain, piece, offered)
    } else {
      naming.by_own_marks(dictionary, piece.content.title, piece.terms)
    }

    Content { ..piece.content, title }
  })

  var title = naming.settle(dictionary, plain.title, gender)
  if genders.size > 1 { title.is_gender_unclear = true }
  (title, contents)
}

// If the marks are of several genders, a piece of another name neither gives the set its gender nor
// takes that, as with the pouch of "Light Blue (M) EDT 100ml + Unisex Pouch". An alias of the set's
// name isn't another name, since its mark is about the same perfume.
fn is_left_aside(
  dictionary: Dictionary,
  plain: PlainSet,
  piece: PlainPiece,
  is_mixed: Bool,
) -> Bool {
  is_mixed
    and piece.named_by is not :heading
    and not dictionary.listing.are_one_name(piece.content.title.fragrance, plain.title.fragrance)
}

// The genders that still have a mark in `terms` once those of `aside` are taken out.
fn genders_besides(terms: [Term], aside: [Term]) -> List<Text> {
  genders_in(terms).filter(gender => {
    terms.count(term => term.gender() == gender) > aside.count(term => term.gender() == gender)
  })
}

// The title of a piece whose set has this gender.
fn piece_title(dictionary: Dictionary, plain: PlainSet, piece: PlainPiece, gender: Text) -> Title {
  // The 10 ml of "Eid Set (W): Musk EDP 50ml + 10ml" is whichever Musk the 50 ml is.
  follows_first = piece.named_by is :first_piece and not piece.terms.any(is_mark)
  source = if follows_first { plain.pieces[0] } else { piece }
  if takes_gender(dictionary, plain, source, gender) {
    naming.settle(dictionary, source.content.title, gender)
  } else {
    naming.by_own_marks(dictionary, source.content.title, source.terms)
  }
}

// Whether a piece takes its set's gender even without a mark. Unlike in `is_left_aside`, an alias
// doesn't count as the set's name here. It names a listed fragrance, and like any other such piece
// takes only a gender that it's listed with. So a men's Savage stays so in "Sauvage Set (W)".
fn takes_gender(dictionary: Dictionary, plain: PlainSet, piece: PlainPiece, gender: Text) -> Bool {
  fragrance = piece.content.title.fragrance
  piece.named_by is not :itself
    or fragrance == plain.title.fragrance
    or dictionary.listing.matches(fragrance).any(entry => entry.gender == gender)
}
