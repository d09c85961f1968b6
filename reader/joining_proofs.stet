// What joining asks of all the pieces that a carton has had, which aren't stored.

part of joining

// Whatever pieces are kept, and in whatever order they come.
pub fn only_one_whole_label_is_joined(all: [Piece]) -> Bool {
  claim if result { show_one_whole_label(all) }

  var pieces = Pieces.new()
  for at, piece in all {
    invariant pieces.are_made_of(all[..at])

    pieces.add(piece)

    // A piece that isn't kept changes nothing, so leaving it out of `all` gives the same answer.
    if pieces.count() == at { return false }
  }

  pieces.joined() is not none
}

// Whether the pieces show both guards and every digit, overlap, and don't clearly disagree.
pub spec fn show_one_whole_label(pieces: [Piece]) -> Bool {
  (every place in 0..digit_count {
    any piece in pieces { piece.views[place] is some(view) and view.is_intact }
  })
    and (any one in 0..digit_count {
      any other in 0..one {
        is_shown_from_both_ends(pieces, one) and is_shown_from_both_ends(pieces, other)
      }
    })
    and every place in 0..digit_count {
      any digit in 0..10 { all_allow(pieces, place, digit) }
    }
}

spec fn is_shown_from_both_ends(pieces: [Piece], place: Place) -> Bool {
  any a in pieces {
    any b in pieces {
      a.end is :start and b.end is :stop and is_shared(a.views[place], b.views[place])
    }
  }
}

spec fn Pieces.are_made_of(self, pieces: [Piece]) -> Bool {
  @count() == pieces.size and every place in 0..digit_count {
    (if @from_start[place] is some(view) { has_view(pieces, :start, place, view) })
      and (if @from_stop[place] is some(view) { has_view(pieces, :stop, place, view) })
      and every digit in 0..10 { @may_be[place][digit] == all_allow(pieces, place, digit) }
  }
}

type Place = Int where 0 <= it < digit_count

spec fn has_view(pieces: [Piece], end: End, place: Place, view: View) -> Bool {
  any piece in pieces { piece.end == end and piece.views[place] == view }
}

spec fn all_allow(pieces: [Piece], place: Place, digit: Int) -> Bool {
  require 0 <= digit < 10

  every piece in pieces {
    if piece.views[place] is some(view) { view.allows(digit) }
  }
}
