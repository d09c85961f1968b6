// Finds the best number in a trace, whichever way round its label is.

import ./line { Line, resample }
import ./locating { likely_spans }
import ./matching { fill_costs }
import ./trellis { Costs, Ranking, search }
import ./upright { Upright }

// A line that runs from the start guard to the stop guard, and the best numbers on it. The line
// is reversed if the stop guard came first.
pub data Decoded { line: Line, ranking: Ranking, is_reversed: Bool = false }

// Nine in ten traces of bare cardboard and print cost more than this. A lower limit would throw
// away noisy scans that are still worth combining.
const max_label_cost = 6400

// A path that costs less than this is surely on the label, so no other span need be tried.
const sure_label_cost = 4500

// Returns none if nothing in the trace looks like a label.
pub fn decode_trace(trace: Upright) -> Decoded? {
  samples = trace.samples[..trace.size]
  var best: Decoded? = none
  for candidate in likely_spans(samples) {
    span = candidate else break
    decoded = decode_line(resample(samples, span))
    cost = decoded.ranking.cost
    if cost < sure_label_cost { return decoded }
    if cost < (best?.ranking.cost else max_label_cost) { best = decoded }
  }

  best
}

// The best number and the runner-up may each come from either direction.
pub fn decode_line(line: Line) -> Decoded {
  var costs = Costs {}
  fill_costs(line, edit costs)
  forward = search(costs)

  var reversed = line
  reversed.reverse()
  fill_costs(reversed, edit costs)
  backward = search(costs)

  if forward.cost <= backward.cost {
    Decoded { line, ranking: with_rivals(forward, backward) }
  } else {
    Decoded { line: reversed, ranking: with_rivals(backward, forward), is_reversed: true }
  }
}

// Lets the numbers of a losing direction compete for second place.
fn with_rivals(winner: Ranking, loser: Ranking) -> Ranking {
  rival_cost = if loser.best == winner.best { loser.runner_up_cost } else { loser.cost }
  Ranking { ..winner, runner_up_cost: min(winner.runner_up_cost, rival_cost) }
}
