// Joins the pieces of a carton's label.
//
// Each place keeps only its best view from each end. Adding up the pieces' costs would count a
// digit as often as it's shown, and enough sweeps over one doubtful digit would then reach any
// margin.

import ../number { digit_count }
import ./blending { ScanCount, max_scan_count, remembered_count }
import ./following { DigitCosts, cheapest_digit, least_cost }
import ./pieces { Piece, Views }
import ./trellis { Costs, Ranking, band_size, search, width_count }
import ./views { View }

// Two pieces from opposite ends have to share this many digits.
const least_shared = 2

pub type Pieces {
  from_start: Views = [none; digit_count],
  from_stop: Views = [none; digit_count],
  // For each place, the digits that no piece has ruled out.
  may_be: [[Bool; 10]; digit_count] = [[true; 10]; digit_count],
  // Whether any of them runs into print.
  has_print: Bool = false,
  // A new one takes the place of the oldest.
  fingerprints: [u64; remembered_count] = [0; remembered_count],
  pub readonly count: ScanCount = 0,
}

pub fn Pieces.new() -> Pieces { Pieces {} }

pub fn Pieces.remembers(self, piece: Piece) -> Bool {
  @fingerprints[..min(@count, remembered_count)].has(piece.fingerprint)
}

pub fn Pieces.add(edit self, piece: Piece) {
  if @remembers(piece) or @count == max_scan_count { return }
  @fingerprints[@count % remembered_count] = piece.fingerprint
  @count += 1
  if piece.runs_into_print { @has_print = true }

  edit kept = if piece.end is :start { @from_start } else { @from_stop }
  for place in 0..digit_count {
    view = piece.views[place] else continue
    kept[place] = better_of(kept[place], view)
    for digit in 0..10 {
      @may_be[place][digit] = @may_be[place][digit] and view.may_be[digit]
    }
  }
}

// An intact view beats any other, and then the one that fits better.
fn better_of(kept: View?, other: View?) -> View? {
  a = kept else return other
  b = other else return kept
  is_better = if a.is_intact == b.is_intact {
    least_cost(b.costs) < least_cost(a.costs)
  } else {
    b.is_intact
  }

  if is_better { other } else { kept }
}

// Whether two pieces clearly show different digits in one place.
pub fn Pieces.are_mixed(self) -> Bool { @may_be.any(digits => not digits.has(true)) }

// Returns the best numbers for the pieces together, or none if they can't be joined.
pub fn Pieces.joined(self) -> Ranking? {
  if @are_mixed() or (@has_print and could_be_misplaced(@from_start, @from_stop)) { return none }
  var shared_count = 0
  var places: [DigitCosts; digit_count] = [[0; 10]; digit_count]
  for place in 0..digit_count {
    (a, b) = (@from_start[place], @from_stop[place])
    best = try better_of(a, b)
    if not best.is_intact { return none }
    places[place] = best.costs
    if is_shared(a, b) { shared_count += 1 }
  }

  if shared_count < least_shared { none } else { search(trellis_costs(places)) }
}

// Print beside a sweep's last digit can pass for a guard, which puts all of its digits some places
// out. They then disagree with the other end's, unless the number repeats itself, as a row of 0s
// does. This tells whether the digits would also agree if the two ends overlapped by more.
fn could_be_misplaced(from_start: Views, from_stop: Views) -> Bool {
  shortest =
    min(from_start.count(view => view is not none), from_stop.count(view => view is not none))
  for shift in 1..=digit_count - shortest {
    var agrees = true
    for place in shift..digit_count {
      (a, b) = (from_start[place - shift], from_stop[place])
      if a is not none and b is not none and not is_shared(a, b) { agrees = false }
    }

    if agrees { return true }
  }

  false
}

// A digit that looks different from the two ends was cut short, or else it can't be made out.
fn is_shared(a: View?, b: View?) -> Bool {
  a is some(one) and b is some(other) and cheapest_digit(one.costs) == cheapest_digit(other.costs)
}

// The pieces have already settled where each digit lies, so it costs the same on every path.
fn trellis_costs(places: [DigitCosts; digit_count]) -> Costs {
  var costs = Costs {}
  for place in 0..digit_count {
    var rows = costs.digits[place][0]
    for digit in 0..10 { rows[digit] = [places[place][digit]; band_size] }
    costs.digits[place] = [rows; width_count]
  }

  costs
}
