// Finds the best number in a trace, whichever way round its label is.

import ./line { Line, Span, has_room, line_size, max_samples, resample }
import ./locating { Candidate, each_guarded_candidate, is_near, strongest_candidates }
import ./matching { costs_of }
import ./recognizing { guards_in_view, stray_ink }
import ./trellis {
  Costs, Ranking, best_path, cost_of, is_cost_of_another, is_valid, no_number_is_cheaper,
  no_other_is_cheaper, search,
}
import ./upright { Upright }

// A line that runs from the start guard to the stop guard, and the best numbers on it. The line
// is reversed if the stop guard came first.
pub data Decoded { line: Line, ranking: Ranking, is_reversed: Bool = false }

// A span with both guards in view is a label if its best number leads by this much. The lead isn't
// enough by itself, since a row of dashes can look like twelve clear digits.
const readable_margin = 500

// Any other span is a label if it has a guard in view, and is within both of these. The cost limits
// how much of a label can be lost to noise and glare, and stray ink judges the rest.
const max_label_cost = 6400
const max_stray_ink: F32 = 0.12

// A candidate that shows a label.
pub data Sighting { candidate: Candidate, decoded: Decoded, is_sure: Bool }

spec fn is_sighting_in(sighting: Sighting, samples: [u8]) -> Bool {
  span = sighting.candidate.span
  has_room(span, samples.size)
    and identical(sighting.decoded, decode_line(resample(samples, span)))
    and guards_in_view(sighting.decoded.ranking) > 0
}

pub spec fn strongest_line(samples: [u8]) -> Line? {
  require samples.size <= max_samples

  resample(samples, try strongest_candidates(samples)[0]?.span)
}

// Returns none if the trace doesn't show a label.
pub fn decode_trace(trace: Upright) -> Sighting? {
  claim if result is some(sighting) { sighting.candidate.span.end <= trace.size }

  find_label(trace.samples[..trace.size])
}

// Whether the trace shows no label on either side of this one.
pub fn Sighting.is_alone_in(self, trace: Upright) -> Bool {
  require @candidate.span.end <= trace.size

  not has_label_beside(trace, @candidate.span.start, @candidate.span.end)
}

// Whether it shows one before `start`, or after `end`.
pub fn has_label_beside(trace: Upright, start: Size, end: Size) -> Bool {
  require start <= trace.size and end <= trace.size

  samples = trace.samples[..trace.size]
  find_label(samples[..start]) is not none or find_label(samples[end..]) is not none
}

fn find_label(samples: [u8]) -> Sighting? {
  require samples.size <= max_samples

  claim if result is some(sighting) { is_sighting_in(sighting, samples) }

  // A whole, readable label between the strongest marks is never passed over.
  claim if strongest_line(samples) is some(line) and is_whole_and_readable(decode_line(line)) {
    result is some(sighting) and identical(sighting.decoded, decode_line(line))
  }

  strongest = strongest_candidates(samples)
  var best: Sighting? = none
  var tried_count = 0
  spec marked = strongest_line(samples)
  spec is_marked_readable = marked is some(line) and is_whole_and_readable(decode_line(line))
  for at, each in strongest {
    invariant best is none and (at == 0 or not is_marked_readable)

    candidate = each else break
    tried_count += 1
    best = examine(samples, candidate)
    if best is not none { break }
  }

  if best is some(sighting) and is_readable(sighting.decoded) { return sighting }

  // Other print can have any number of marks that are stronger than the label's. Even a sure
  // sighting may be a part of the label, with one end in the print beside it.
  each_guarded_candidate(samples, candidate => {
    // Whichever candidate wins, it came from this trace.
    invariant if best is some(sighting) { is_sighting_in(sighting, samples) }

    tried = strongest[..tried_count]
    if tried.any(each => each is some(other) and is_near(other.span, candidate.span)) { return }
    if best is some(rival) and rival.outranks(candidate) { return }
    sighting = examine(samples, candidate) else return
    if best is some(rival) and not sighting.is_better_than(rival) { return }
    best = sighting
  })

  best
}

// Returns none if the candidate doesn't show a label.
fn examine(samples: [u8], candidate: Candidate) -> Sighting? {
  require has_room(candidate.span, samples.size)

  spec spanned = decode_line(resample(samples, candidate.span))

  claim if result is some(sighting) { is_sighting_in(sighting, samples) }
  claim if is_whole_and_readable(spanned) {
    result is some(sighting) and identical(sighting.decoded, spanned)
  }

  decoded = decode_line(resample(samples, candidate.span))
  if is_whole_and_readable(decoded) { return Sighting { candidate, decoded, is_sure: true } }

  cost = decoded.ranking.cost
  if cost >= max_label_cost or guards_in_view(decoded.ranking) == 0 { return none }
  stray = stray_ink(samples, candidate.span, decoded.ranking, decoded.is_reversed)
  if stray > max_stray_ink { return none }
  Sighting { candidate, decoded, is_sure: is_readable(decoded) or is_sure_label(cost, stray) }
}

// Other print sometimes has a low cost or little stray ink, but it takes a label to have both. The
// ink that's allowed falls from all of max_stray_ink at a cost of 3,500 to a third of it at 4,500.
fn is_sure_label(cost: Size, stray: F32) -> Bool {
  cost < 4500 and stray <= F32(5000 - cost) / 12_500.0
}

fn is_readable(decoded: Decoded) -> Bool {
  decoded.ranking.runner_up_cost - decoded.ranking.cost >= readable_margin
}

fn is_whole_and_readable(decoded: Decoded) -> Bool {
  is_readable(decoded) and guards_in_view(decoded.ranking) == 2
}

// Of two labels, the one with the stronger marks is chosen, even if only the other can be read.
fn Sighting.outranks(self, other: Candidate) -> Bool {
  @is_sure and are_apart(@candidate.span, other.span) and @candidate.strength >= other.strength
}

// A sure label beats whatever else doesn't outrank it, except for a cheaper view of the same place.
fn Sighting.is_better_than(self, rival: Sighting) -> Bool {
  if are_apart(@candidate.span, rival.candidate.span) and (@is_sure or rival.is_sure) {
    return @is_sure
  }

  @decoded.ranking.cost < rival.decoded.ranking.cost
}

fn are_apart(a: Span, b: Span) -> Bool { a.end <= b.start or b.end <= a.start }

// Whether the ranking has the cheapest valid number on the line, and the cost of the next cheapest.
// Each may come from either direction.
pub spec fn is_ranking_of(ranking: Ranking, line: Line) -> Bool {
  is_ranking_among(ranking, costs_of(line), costs_of(reversed(line)))
}

spec fn is_ranking_among(ranking: Ranking, forward: Costs, backward: Costs) -> Bool {
  path = best_path(ranking)
  (best, cost, runner_up_cost) = (ranking.best, ranking.cost, ranking.runner_up_cost)
  is_valid(path)
    and (cost_of(path, forward) == cost or cost_of(path, backward) == cost)
    and no_number_is_cheaper(cost, forward)
    and no_number_is_cheaper(cost, backward)
    and (is_cost_of_another(runner_up_cost, best, forward)
      or is_cost_of_another(runner_up_cost, best, backward))
    and no_other_is_cheaper(runner_up_cost, best, forward)
    and no_other_is_cheaper(runner_up_cost, best, backward)
}

pub fn decode_line(line: Line) -> Decoded {
  claim is_ranking_of(result.ranking, line)

  // The path that's returned is on the line that's returned.
  claim identical(result.line, if result.is_reversed { reversed(line) } else { line })
  claim cost_of(best_path(result.ranking), costs_of(result.line)) == result.ranking.cost

  forward = search_line(line)
  backward_line = reversed(line)
  backward = search_line(backward_line)
  if forward.cost <= backward.cost {
    Decoded { line, ranking: with_rivals(forward, backward) }
  } else {
    Decoded { line: backward_line, ranking: with_rivals(backward, forward), is_reversed: true }
  }
}

// The costs are large, so only one direction's are kept at a time.
fn search_line(line: Line) -> Ranking { search(costs_of(line)) }

fn reversed(line: Line) -> Line {
  claim every at in 0..line_size { identical(result[at], line[line_size - 1 - at]) }

  var turned = line
  turned.reverse()
  turned
}

// Lets the numbers of a losing direction compete for second place.
fn with_rivals(winner: Ranking, loser: Ranking) -> Ranking {
  rival_cost = if loser.best == winner.best { loser.runner_up_cost } else { loser.cost }
  Ranking { ..winner, runner_up_cost: min(winner.runner_up_cost, rival_cost) }
}
