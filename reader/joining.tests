import ../label { End }
import ../number { Digit, Number }

const pi_digits = Number.from_serial(31_415_926_535).digits

// The digit costs `cost`, and each of the others `lead` more.
fn view_of(digit: Digit, is_clear: Bool = true, cost: u16 = 100, lead: u16 = 400) -> View {
  var view = View { costs: [cost + lead; 10], is_intact: true, is_clear, is_sure: is_clear }
  view.costs[digit] = cost
  view
}

// As in a real piece, the last digit isn't intact.
fn piece_of(end: End, count: Size, fingerprint: u64 = 0, digits: [Digit] = pi_digits) -> Piece {
  var views: Views = [none; digit_count]
  for at in 0..count {
    place = if end is :start { at } else { 11 - at }
    views[place] = View { ..view_of(digits[place]), is_intact: at < count - 1 }
  }

  Piece {
    end,
    views,
    runs_into_print: false,
    fingerprint: fingerprint * 100 + u64(2 * count + Int(end)),
  }
}

fn pieces_of(all: [Piece]) -> Pieces {
  var pieces = Pieces.new()
  for piece in all { pieces.add(piece) }
  pieces
}

fn margin_of(pieces: Pieces) -> Int? {
  ranking = try pieces.joined()
  expect ranking.best.digits == pi_digits
  ranking.runner_up_cost - ranking.cost
}

test "pieces are joined exactly when two from opposite ends share two digits" {
  (first, second) = (each(4..13), each(4..13))
  end = each(End.all)
  pieces = pieces_of([piece_of(:start, first), piece_of(end, second, 1)])
  expect margin_of(pieces) == if end is :stop and first + second >= 14 { 800 } else { none }
}

test "a digit counts once, however many pieces show it" {
  pieces = pieces_of(List.filled_by(40, at => piece_of(End.all[at % 2], 12, u64(at))))
  expect pieces.count() == 40
  expect margin_of(pieces) == 800
}

test "a repeat of any of the last 32 pieces is left out" {
  all = List.filled_by(33, at => piece_of(:start, 8, u64(at)))
  expect pieces_of(all + all[1..]) == pieces_of(all)
}

test "the view that fits best is used, in any order" {
  var blurred = piece_of(:start, 8, 1)
  blurred.views[each(1, 5)] = view_of(7, is_clear: false, cost: 300, lead: 50)
  var all: List<Piece> = [blurred, piece_of(:start, 8), piece_of(:stop, 8)]
  if each(false, true) { all.reverse() }
  expect margin_of(pieces_of(all)) == 800
}

test "a digit that may be glared or cut short is never used, however well it fits" {
  var glared = piece_of(:start, 8, 1)
  glared.views[1] = View { ..view_of(0, is_clear: false, cost: 0), is_intact: false }
  expect margin_of(pieces_of([glared, piece_of(:stop, 8)])) is none
  expect margin_of(pieces_of([glared, piece_of(:stop, 8), piece_of(:start, 4)])) == 800
}

test "a digit that looks different from the two ends isn't shared" {
  var cut = piece_of(:start, 7)
  cut.views[6] = View { ..view_of(0, is_clear: false), is_intact: false }
  expect margin_of(pieces_of([cut, piece_of(:stop, 7)])) is none
  expect margin_of(pieces_of([cut, piece_of(:stop, 8)])) == 800
}

test "two clear digits that differ are a disagreement, from either end, for good" {
  var other = piece_of(each(End.all), 12, 1)
  other.views[5] = view_of(0)
  pieces = pieces_of([piece_of(:start, 8), other, piece_of(:stop, 8), piece_of(:start, 9)])
  expect pieces.are_mixed()
  expect pieces.joined() is none
}

test "beside print, pieces aren't joined if they would also agree a few places out" {
  (serial, is_pinned) =
    each((1, false), (12_121_212_121, false), (6813, true), (31_415_926_535, true))
  digits = Number.from_serial(serial).digits
  var first = piece_of(:start, 9, digits: digits)
  first.runs_into_print = each(false, true)
  pieces = pieces_of([first, piece_of(:stop, 9, digits: digits)])
  expect (pieces.joined() is not none) == (is_pinned or not first.runs_into_print)
}

// The same piece, if its guard were doubtful.
fn unsure(take piece: Piece) -> Piece {
  for edit view in piece.views { view = view.map(shown => View { ..shown, is_sure: false }) }

  piece
}

test "a piece that isn't sure only holds up the pieces that differ from it, until it's bettered" {
  var digits = copy pi_digits
  digits[5] = 7
  var all: List<Piece> = [unsure(piece_of(:start, 8, 1, digits)), piece_of(:stop, 8)]
  expect not pieces_of(all).are_mixed() and pieces_of(all).joined() is none

  all.insert(each(0..3), piece_of(:start, 8))
  expect margin_of(pieces_of(all)) == 800
}

test "a piece that isn't sure fills a gap only if no piece has differed" {
  var digits = copy pi_digits
  digits[1] = each(u8(1), 7)
  all = [unsure(piece_of(:start, 9, 1, digits)), piece_of(:start, 4), piece_of(:stop, 6)]
  expect margin_of(pieces_of(all)) == if digits == pi_digits { 800 } else { none }
}

test "pieces that mirror each other are joined only if one is certain to be from the start" {
  digits = Number.from_serial(62_664_264_226).digits
  var first = piece_of(:start, 8, digits: digits)
  first.is_end_certain = each(false, true)
  last = Piece { ..piece_of(:stop, 8, digits: digits), is_end_certain: true }
  expect (pieces_of([first, last]).joined() is not none) == first.is_end_certain
}
