// Joins the pieces of a carton's label.
//
// Each place keeps only its best view from each end. Adding up the pieces' costs would count a
// digit as often as it's shown, and enough sweeps over one doubtful digit would then reach any
// margin.

part joining_proofs

import ../label { End, backward_twin, may_be_a_glared_one }
import ../number { Digit, digit_count }
import ./fits { DigitCosts, cheapest_digit, least_cost }
import ./pieces { Piece, Views }
import ./repeats { History, max_kept_count }
import ./trellis {
  Costs, Ranking, Row, band_size, best_path, cost_of, is_cost_of_another, is_valid,
  no_number_is_cheaper, no_other_is_cheaper, search, width_count,
}
import ./views { View }

pub type Pieces {
  from_start: Views = [none; digit_count],
  from_stop: Views = [none; digit_count],
  // For each place, the digits that no piece has ruled out.
  may_be: [[Bool; 10]; digit_count] = [[true; 10]; digit_count],
  // And those that some piece has clearly shown.
  shown: [[Bool; 10]; digit_count] = [[false; 10]; digit_count],
  // Whether any of them runs into print.
  has_print: Bool = false,
  has_certain_start: Bool = false,
  // Whether two from one end have clearly differed. One of those views is no longer kept.
  have_differed: Bool = false,
  history: History = History.new(),
}
  claim @history.count <= max_kept_count

pub fn Pieces.new() -> Pieces {
  claim result.count() == 0 and not result.are_mixed() and result.joined() is none

  Pieces {}
}

pub fn Pieces.count(self) -> Int { @history.count }

pub spec fn Pieces.remembers(self, piece: Piece) -> Bool { @history.has(piece.fingerprint) }

pub fn Pieces.add(edit self, piece: Piece) {
  claim if (old self).remembers(piece) or (old self).count() == max_kept_count {
    identical(self, old self)
  } else {
    @history.has_added(piece.fingerprint, old @history) and @have_added(piece, old self)
  }

  claim if (old self).are_mixed() { @are_mixed() }

  if not @history.admits(piece.fingerprint) { return }
  @history.add(piece.fingerprint)
  if piece.runs_into_print { @has_print = true }
  if piece.end is :start and piece.is_end_certain { @has_certain_start = true }
  kept = if piece.end is :start { @from_start } else { @from_stop }
  if differ(kept, piece.views) { @have_differed = true }
  if piece.end is :start {
    @from_start = best_of(@from_start, piece.views)
  } else {
    @from_stop = best_of(@from_stop, piece.views)
  }

  rule_out(piece.views, edit @may_be)
  mark_shown(piece.views, edit @shown)
}

spec fn Pieces.have_added(self, piece: Piece, before: Pieces) -> Bool {
  @from_start
      == (if piece.end is :start {
        best_of(before.from_start, piece.views)
      } else {
        before.from_start
      })
    and @from_stop
      == (if piece.end is :stop {
        best_of(before.from_stop, piece.views)
      } else {
        before.from_stop
      })
    and every place in 0..digit_count {
      every digit in 0..10 {
        @may_be[place][digit]
          == (before.may_be[place][digit]
            and if piece.views[place] is some(view) { view.allows(digit) })
      }
    }
}

// What `add` makes of the pieces, for claims.
pub fn Pieces.plus(self, piece: Piece) -> Pieces {
  var pieces = self
  pieces.add(piece)
  pieces
}

fn rule_out(views: Views, edit may_be: [[Bool; 10]; digit_count]) {
  claim every place in 0..digit_count {
    every digit in 0..10 {
      may_be[place][digit]
        == ((old may_be)[place][digit] and if views[place] is some(view) { view.allows(digit) })
    }
  }

  for place in 0..digit_count {
    if views[place] is some(view) { may_be[place] = allowed_by(view, may_be[place]) }
  }
}

fn allowed_by(view: View, digits: [Bool; 10]) -> [Bool; 10] {
  claim every digit in 0..10 { result[digit] == (digits[digit] and view.allows(digit)) }

  var allowed = digits
  for digit in 0..10 { allowed[digit] = digits[digit] and view.allows(digit) }
  allowed
}

fn mark_shown(views: Views, edit shown: [[Bool; 10]; digit_count]) {
  for place, view in views {
    if clear_digit(view) is some(digit) { shown[place][digit] = true }
  }
}

fn best_of(a: Views, b: Views) -> Views {
  claim every place in 0..digit_count { result[place] == better_of(a[place], b[place]) }

  var best = a
  for place in 0..digit_count { best[place] = better_of(a[place], b[place]) }
  best
}

// The view that can be trusted further wins, and then the one that fits better.
fn better_of(kept: View?, other: View?) -> View? {
  a = kept else return other
  b = other else return kept
  is_better = if rank_of(a) == rank_of(b) {
    least_cost(b.costs) < least_cost(a.costs)
  } else {
    rank_of(b) > rank_of(a)
  }

  if is_better { other } else { kept }
}

// What counts for most comes first. A clear 1 is kept, since a 0 or a 2 in its place may be glared.
fn rank_of(view: View) -> (Bool, Bool, Bool, Bool) {
  (view.is_intact, clear_digit(view) == 1, view.is_sure, view.is_clear)
}

// Whether two pieces surely show different digits in one place.
pub fn Pieces.are_mixed(self) -> Bool { @may_be.any(digits => not digits.has(true)) }

// Returns the best numbers for the pieces together, or none if they can't be joined.
pub fn Pieces.joined(self) -> Ranking? {
  claim (result is not none) == @can_be_joined()
  claim if result is some(ranking) { @are_ranked_by(ranking) }

  if not @can_be_joined() { return none }
  search(trellis_costs(best_of(@from_start, @from_stop)))
}

pub fn Pieces.can_be_joined(self) -> Bool {
  best_of(@from_start, @from_stop).all(each => each is some(view) and view.is_intact)
    and overlap(@from_start, @from_stop)
    and not @are_mixed()
    and not @are_in_doubt()
    and @shown.count(has_lookalikes) <= 1
    and (@has_certain_start or not could_be_one_end(@from_start, @from_stop))
    and not (@has_print and could_be_misplaced(@from_start, @from_stop))
}

// Whether the best views differ in a way that a flaw could explain, but so could a second label.
// Better views can settle it.
fn Pieces.are_in_doubt(self) -> Bool {
  for place in 0..digit_count {
    (a, b) = (@from_start[place], @from_stop[place])
    shown = clear_digit(a) else clear_digit(b)
    if shown is some(digit) and not @may_be[place][digit] { return true }

    // A piece that was wrong in one place mustn't fill a gap in another.
    if @have_differed and better_of(a, b) is some(view) and not view.is_sure { return true }
  }

  differ(@from_start, @from_stop)
}

// The 1 is then the one that's kept, but it may be a speck's. The checksum catches that in one
// place, and not in two.
fn has_lookalikes(shown: [Bool; 10]) -> Bool {
  for digit, is_shown in shown {
    if is_shown and may_be_a_glared_one(u8(digit)) { return shown[1] }
  }

  false
}

// Whether they clearly show different digits in some place.
fn differ(a: Views, b: Views) -> Bool {
  for place in 0..digit_count {
    one = clear_digit(a[place]) else continue
    if clear_digit(b[place]) is some(other) and other != one { return true }
  }

  false
}

fn clear_digit(view: View?) -> Digit? {
  if view is some(shown) and shown.is_clear { cheapest_digit(shown.costs) } else { none }
}

// Whether it has the cheapest valid number, and the cost of the next cheapest, when each place
// costs what its best view says.
pub spec fn Pieces.are_ranked_by(self, ranking: Ranking) -> Bool {
  costs = trellis_costs(best_of(@from_start, @from_stop))
  is_valid(best_path(ranking))
    and cost_of(best_path(ranking), costs) == ranking.cost
    and no_number_is_cheaper(ranking.cost, costs)
    and is_cost_of_another(ranking.runner_up_cost, ranking.best, costs)
    and no_other_is_cheaper(ranking.runner_up_cost, ranking.best, costs)
}

// Whether the two ends share at least two digits.
fn overlap(from_start: Views, from_stop: Views) -> Bool {
  claim result == any one in 0..digit_count {
    any other in 0..one {
      is_shared(from_start[one], from_stop[one]) and is_shared(from_start[other], from_stop[other])
    }
  }

  var has_one = false
  for place in 0..digit_count {
    if not is_shared(from_start[place], from_stop[place]) { continue }
    if has_one { return true }
    has_one = true
  }

  false
}

// Print beside a sweep's last digit can pass for a guard, which puts all of its digits some places
// out. They then disagree with the other end's, unless the number repeats itself, as a row of 0s
// does. This tells whether the digits would also agree if the two ends overlapped by more.
fn could_be_misplaced(from_start: Views, from_stop: Views) -> Bool {
  shortest =
    min(from_start.count(view => view is not none), from_stop.count(view => view is not none))
  for shift in 1..=digit_count - shortest {
    var agrees = true
    for place in shift..digit_count {
      (a, b) = (from_start[place - shift], from_stop[place])
      if a is not none and b is not none and not is_shared(a, b) { agrees = false }
    }

    if agrees { return true }
  }

  false
}

// It takes this many mirrored digits to doubt a start that has a sure digit, and this many more for
// each digit that isn't mirrored. Fewer are often mirrored by chance, since six digits have a twin.
const mirrored_to_doubt_sure_start = 3
const mirrored_to_outweigh_mismatch = 2

// A glare can make the stop guard look like the start guard, and the digits beside it are then read
// backward. This tells whether that would explain what was seen from the start. The glare may have
// spoiled a digit too, so they needn't all match.
fn could_be_one_end(from_start: Views, from_stop: Views) -> Bool {
  var mirrored = 0, mismatched = 0
  for place in 0..digit_count {
    a = from_start[place] else continue
    b = from_stop[digit_count - 1 - place] else continue
    seen = cheapest_digit(a.costs)
    if backward_twin(cheapest_digit(b.costs)) is some(twin) {
      if twin == seen { mirrored += 1 } else { mismatched += 1 }
    } else if a.is_sure and backward_twin(seen) is none {
      mismatched += 1
    }
  }

  if from_start.any(each => each is some(view) and view.is_sure) {
    return mirrored >= mirrored_to_doubt_sure_start + mirrored_to_outweigh_mismatch * mismatched
  }

  // Any other start is doubted if its digits are mirrored as often as not.
  mirrored > 0 and mirrored >= mismatched
}

// A digit that looks different from the two ends was cut short, or else it can't be made out.
fn is_shared(a: View?, b: View?) -> Bool {
  a is some(one) and b is some(other) and cheapest_digit(one.costs) == cheapest_digit(other.costs)
}

// The pieces have already settled where each digit lies, so it costs the same on every path.
fn trellis_costs(views: Views) -> Costs {
  claim result.start == [0; band_size] and result.stop == [0; band_size]
  claim every place in 0..digit_count {
    if views[place] is some(view) { result.digits[place] == [rows_of(view.costs); width_count] }
  }

  var costs = Costs {}
  for place in 0..digit_count {
    if views[place] is some(view) { costs.digits[place] = [rows_of(view.costs); width_count] }
  }

  costs
}

fn rows_of(costs: DigitCosts) -> [Row; 10] {
  claim every digit in 0..10 { result[digit] == [costs[digit]; band_size] }

  var rows: [Row; 10] = [[0; band_size]; 10]
  for digit in 0..10 { rows[digit] = [costs[digit]; band_size] }
  rows
}
