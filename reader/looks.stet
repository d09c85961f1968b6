// Judges what a whole scan can vouch for in each of its digits, as views.stet does for a piece.

import arrays
import math

import ../label { are_lookalikes, digit_modules, ink_share }
import ../number { digit_count }
import ./decoding { Decoded, Sighting }
import ./disputes { Vote }
import ./following { DigitCosts, cheapest_digit, clear_lead, least_cost }
import ./matching { costs_of }
import ./recognizing {
  DigitLevels, Shades, digit_levels, end_shades, guards_in_view, module_levels,
}
import ./trellis { best_path, is_connected, max_cost, max_drift }
import ./upright { Upright }

// What one scan shows in one place.
pub data Look { costs: DigitCosts = [0; 10], is_glared: Bool = false, vote: Vote = Vote {} }

pub type Looks = [Look; digit_count]

// A digit that costs this much more than usual probably has a flaw, and at this much it surely has.
const doubtful_excess = 80
const flawed_excess = 240

// If a scan's digits usually cost this much, noise hides what the light on them would tell.
const noisy_cost = 280

pub fn looks_of(sighting: Sighting, trace: Upright) -> Looks {
  require sighting.candidate.span.end <= trace.size
  proved require is_connected(best_path(sighting.decoded.ranking))

  scan = sighting.decoded
  all_costs = costs_along(scan)
  usual = usual_cost(all_costs)
  samples = trace.samples[..trace.size]
  levels = module_levels(samples, sighting.candidate.span, scan.ranking, scan.is_reversed)
  ends = end_shades(levels)

  var papers: [F32?; digit_count] = [none; digit_count]
  for at, costs in all_costs {
    if least_cost(costs) < usual + doubtful_excess {
      papers[at] = paper_under(digit_levels(levels, at), costs, ends)
    }
  }

  has_both_guards = guards_in_view(scan.ranking) == 2
  var looks: Looks = [Look {}; digit_count]
  for at, costs in all_costs {
    paper = paper_beside(papers, at, ends)
    is_glared = usual < noisy_cost and shows_a_glare(digit_levels(levels, at), paper, ends)
    looks[at] = Look { costs, is_glared }

    // A glare can't have made a 1, which has more ink than its lookalikes.
    if not is_glared or cheapest_digit(costs) == 1 {
      looks[at].vote.rules_out = ruled_out(costs, usual, has_both_guards)
    }
  }

  looks
}

// What each digit would cost on each stretch of the best path. The path's own digit may be one that
// the checksum forced on a clean stretch, to make up for a flaw elsewhere.
fn costs_along(scan: Decoded) -> [DigitCosts; digit_count] {
  proved require is_connected(best_path(scan.ranking))

  costs = costs_of(scan.line)
  offsets = scan.ranking.offsets
  var all: [DigitCosts; digit_count] = [[0; 10]; digit_count]
  for at in 0..digit_count {
    width = offsets[at + 1] - offsets[at] + max_drift
    for digit, row in costs.digits[at][width] { all[at][digit] = row[offsets[at]] }
  }

  all
}

// The cost of the fourth best digit, which is clean even if most are flawed.
fn usual_cost(all_costs: [DigitCosts; digit_count]) -> Int {
  least = arrays.map(all_costs, least_cost)
  var usual = max_cost
  for cost in least {
    if least.count(other => other <= cost) >= 4 { usual = min(usual, cost) }
  }

  usual
}

// A flaw's perfect lookalike can outweigh the clean view in an average, so even a rough view rules
// that out. It takes more for any other digit, or noise and slipped digits would cost good reads.
fn ruled_out(costs: DigitCosts, usual: Int, has_both_guards: Bool) -> [Bool; 10] {
  (seen, least) = (cheapest_digit(costs), least_cost(costs))
  var is_out = [false; 10]
  for digit, cost in costs {
    lead = Int(cost) - least
    is_out[digit] = lead >= clear_lead
      and if are_lookalikes(seen, u8(digit)) {
        least - flawed_excess < usual
      } else {
        least - doubtful_excess < usual and lead >= least and has_both_guards
      }
  }

  is_out
}

// Blur keeps a digit's spaces from reaching the paper's level, but it doesn't change their mean
// with its bars. So that tells how much more light the digit has than the label's ends.
fn paper_under(levels: DigitLevels, costs: DigitCosts, ends: Shades) -> F32 {
  mean_at_ends = ends.paper - ink_share(cheapest_digit(costs)) * ends.contrast()
  ends.paper * math.sum(levels) / F32(digit_modules) / mean_at_ends
}

// Takes the nearest that's known on each side, and returns the brighter.
fn paper_beside(papers: [F32?; digit_count], at: Size, ends: Shades) -> F32 {
  require at < digit_count

  var before = ends.paper, after = ends.paper
  for paper in papers[..at] { before = paper else before }
  for paper in reverse papers[at + 1..] { after = paper else after }
  max(before, after)
}

// Whether the digit is plainly brighter than the paper, and nearer to white.
fn shows_a_glare(levels: DigitLevels, paper: F32, ends: Shades) -> Bool {
  brightest_in(levels) - paper > max(0.125 * ends.contrast(), (255.0 - paper) / 2.0)
}

// The first and last modules are left out, since a glare on a neighbor may blur into them.
fn brightest_in(levels: DigitLevels) -> F32 {
  var brightest: F32 = 0.0
  for level in levels[1..digit_modules - 1] { brightest = max(brightest, level) }
  brightest
}
