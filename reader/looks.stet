// Judges what a whole scan can vouch for in each of its digits, as views.stet does for a piece.
// fits.stet says how the words relate.

import math

import ../label { are_lookalikes, digit_modules, ink_share }
import ../number { digit_count }
import ./decoding { Decoded, Sighting }
import ./disputes { Vote, Votes }
import ./fits { DigitCosts, cheapest_digit, clear_lead, least_cost }
import ./glare { Glare, glare_in_whole_scan }
import ./matching { costs_of }
import ./recognizing {
  DigitLevels, Shades, digit_levels, end_shades, guards_in_view, module_levels,
}
import ./trellis { best_path, is_connected, max_cost, max_drift }
import ./upright { Upright }

// What one scan shows in one place.
pub data Look { costs: DigitCosts = [0; 10], glare: Glare = :possible, vote: Vote = Vote {} }

pub type Looks = [Look; digit_count]

pub fn votes_in(looks: Looks) -> Votes {
  var votes: Votes = [Vote {}; digit_count]
  for at, look in looks { votes[at] = look.vote }
  votes
}

// A digit that costs this much more than usual probably has a flaw, and at this much it surely has.
const doubtful_excess = 80
const flawed_excess = 240

// If a scan's digits usually cost this much, noise hides what the light on them would tell.
const noisy_cost = 310

// A digit that costs less than this has too little noise to hide a faded bar.
const exact_cost = 200

pub fn looks_of(sighting: Sighting, trace: Upright) -> Looks {
  require sighting.candidate.span.end <= trace.size
  proved require is_connected(best_path(sighting.decoded.ranking))

  scan = sighting.decoded
  all_costs = costs_along(scan)
  usual = usual_cost(all_costs)
  samples = trace.samples[..trace.size]
  levels = module_levels(samples, sighting.candidate.span, scan.ranking, scan.is_reversed)
  ends = end_shades(levels)

  var papers: [F32?; digit_count] = [none; digit_count]
  for at, costs in all_costs {
    if least_cost(costs) < usual + doubtful_excess {
      papers[at] = paper_under(digit_levels(levels, at), costs, ends)
    }
  }

  has_both_guards = guards_in_view(scan.ranking) == 2
  var looks: Looks = [Look {}; digit_count]
  for at, costs in all_costs {
    shades = Shades { ink: ends.ink, paper: paper_beside(papers, at, ends) }
    glare = if usual < noisy_cost {
      glare_in_whole_scan(digit_levels(levels, at), cheapest_digit(costs), shades)
    } else {
      Glare.possible
    }

    looks[at] = Look { costs, glare, vote: vote_of(costs, glare, usual, has_both_guards) }
  }

  looks
}

// What each digit would cost on each stretch of the best path. The path's own digit may be one that
// the checksum forced on a clean stretch, to make up for a flaw elsewhere.
fn costs_along(scan: Decoded) -> [DigitCosts; digit_count] {
  proved require is_connected(best_path(scan.ranking))

  costs = costs_of(scan.line)
  offsets = scan.ranking.offsets
  var all: [DigitCosts; digit_count] = [[0; 10]; digit_count]
  for at in 0..digit_count {
    width = offsets[at + 1] - offsets[at] + max_drift
    for digit, row in costs.digits[at][width] { all[at][digit] = row[offsets[at]] }
  }

  all
}

// The cost of the fourth best digit, which is clean even if most are flawed.
fn usual_cost(all_costs: [DigitCosts; digit_count]) -> Size {
  var least = [0; digit_count]
  for at, costs in all_costs { least[at] = least_cost(costs) }

  var usual = max_cost
  for cost in least {
    if least.count(other => other <= cost) >= 4 { usual = min(usual, cost) }
  }

  usual
}

fn vote_of(costs: DigitCosts, glare: Glare, usual: Size, has_both_guards: Bool) -> Vote {
  seen = cheapest_digit(costs)

  // A glare can't have made a 1, which has more ink than its lookalikes.
  if glare is :obvious and seen != 1 { return Vote {} }
  var vote = Vote { rules_out: ruled_out(costs, usual, has_both_guards) }
  if glare is :impossible and least_cost(costs) < exact_cost and has_both_guards {
    vote.certain_of = seen
  }

  vote
}

// A noisy label's digits usually cost more than this, and so does print that passes for a label.
const quiet_cost = 256

// A flaw's perfect lookalike can outweigh the clean digit in an average, so even one that's roughly
// clear rules that out. It takes more to rule out any other, or noise, print and slipped digits
// would cost good reads.
fn ruled_out(costs: DigitCosts, usual: Size, has_both_guards: Bool) -> [Bool; 10] {
  (seen, least) = (cheapest_digit(costs), least_cost(costs))
  (excess, is_quiet) = (least - usual, usual < quiet_cost)
  is_roughly_clear = excess < flawed_excess and (is_quiet or has_both_guards)
  is_fully_clear = excess < doubtful_excess and is_quiet and has_both_guards
  var is_out = [false; 10]
  for digit, cost in costs {
    lead = Int(cost) - least
    is_out[digit] = lead >= clear_lead
      and if are_lookalikes(seen, u8(digit)) {
        is_roughly_clear
      } else {
        is_fully_clear and lead >= least
      }
  }

  is_out
}

// Blur keeps a digit's spaces from reaching the paper's level, but it doesn't change their mean
// with its bars. So that tells how much more light the digit has than the label's ends.
fn paper_under(levels: DigitLevels, costs: DigitCosts, ends: Shades) -> F32 {
  mean_at_ends = ends.paper - ink_share(cheapest_digit(costs)) * ends.contrast()
  ends.paper * math.sum(levels) / F32(digit_modules) / mean_at_ends
}

// Takes the nearest that's known on each side, and returns the brighter.
fn paper_beside(papers: [F32?; digit_count], at: Size, ends: Shades) -> F32 {
  require at < digit_count

  var before = ends.paper, after = ends.paper
  for paper in papers[..at] { before = paper else before }
  for paper in reverse papers[at + 1..] { after = paper else after }
  max(before, after)
}
