// Follows a label's digits outward from one of its guards, until they stop looking like digits.
//
// This is a trellis without the checksum or a second guard. A node is just an offset, and a path
// may end at any layer.

import ../number { digit_count }
import ./fits { DigitCosts }
import ./line { Line, layer_start }
import ./matching { fill_steps, first_guard_costs }
import ./templates { TemplateSet }
import ./trellis {
  Boundary, Cost, Offset, Steps, Width, band_size, max_cost, max_drift, width_count,
}

// The cheapest way along the first `count` digits. They're in order from the guard. In each place,
// the cheapest digit pays for its own stretch, and the others also pay for moving its neighbors.
pub data Track {
  count: Boundary = 0,
  guard_cost: Cost = 0,
  offsets: [Offset; digit_count + 1] = [0; digit_count + 1],
  widths: [Width; digit_count] = [0; digit_count],
  digits: [DigitCosts; digit_count] = [[0; 10]; digit_count],
}

// A stretch that costs this much leaves nearly half of its variance unexplained.
pub const hopeless_cost = 500

// How far a guard may end from its even place, in points.
const guard_slack = 6

// This is above any path's cost, and yet two of these and a step fit in 16 bits.
const unreachable = 30_000

type Total = u16 where it <= unreachable
type Totals = [Total; band_size]

// An offset's total is at offset + max_drift, so a step that would leave the band needs no test.
type Padded = [Total; band_size + 2 * max_drift]

// Follows at most `limit` digits, on a line that begins with the guard of these templates.
pub fn follow(line: Line, set: TemplateSet, limit: Boundary) -> Track {
  guard_costs = first_guard_costs(line, set)
  var arrivals: [Totals; digit_count + 1] = [[unreachable; band_size]; digit_count + 1]
  for k in band_size / 2 - guard_slack..=band_size / 2 + guard_slack {
    arrivals[0][k] = guard_costs[k]
  }

  var steps: [Steps; digit_count] = [[[[0; band_size]; 10]; width_count]; digit_count]
  var track = Track {}
  for at in 0..limit {
    fill_steps(line, layer_start(at), set, edit steps[at])
    arrivals[at + 1] = advanced(arrivals[at], steps[at])
    if Int(least(arrivals[at + 1])) - least(arrivals[at]) >= hopeless_cost { break }
    track.count = at + 1
  }

  // On the way back, `rest` has the least that it costs to finish from each offset.
  var rest: Totals = [0; band_size]
  var offset = cheapest_offset(arrivals[track.count])
  track.offsets[track.count] = offset
  for at in reverse 0..track.count {
    (start, width, cost) = cheapest_origin(arrivals[at], steps[at], offset)
    var totals = [0; 10], earlier: Totals = [unreachable; band_size]
    for digit in 0..10 {
      finishes = retreated(rest, steps[at], digit)
      totals[digit] = least_sum(arrivals[at], finishes)
      for k in 0..band_size { earlier[k] = min(earlier[k], finishes[k]) }
    }

    // Any digit can take the best path's own stretch, so the clamp only fits the result to its
    // type.
    best = least_sum(arrivals[at], earlier)
    for digit, total in totals {
      track.digits[at][digit] = u16((cost + total - best).clamp(0, max_cost))
    }

    (track.offsets[at], track.widths[at]) = (start, width)
    (rest, offset) = (earlier, start)
  }

  track.guard_cost = guard_costs[offset]
  track
}

// The least that it costs to reach each offset with one more digit.
simd fn advanced(totals: Totals, steps: Steps) -> Totals {
  var padded: Padded = [unreachable; band_size + 2 * max_drift]
  for width in 0..width_count {
    var cheapest = steps[width][0]
    for row in steps[width] {
      for k in 0..band_size { cheapest[k] = min(cheapest[k], row[k]) }
    }

    for k in 0..band_size {
      padded[k + width] = min(padded[k + width], totals[k] + cheapest[k])
    }
  }

  var next: Totals = [0; band_size]
  for k in 0..band_size { next[k] = padded[k + max_drift] }
  next
}

// The least that it costs to finish from each offset, beginning with this digit.
simd fn retreated(rest: Totals, steps: Steps, digit: Size) -> Totals {
  require digit < 10

  var padded: Padded = [unreachable; band_size + 2 * max_drift]
  for k in 0..band_size { padded[k + max_drift] = rest[k] }

  var totals: Totals = [unreachable; band_size]
  for width in 0..width_count {
    for k in 0..band_size {
      totals[k] = min(totals[k], steps[width][digit][k] + padded[k + width])
    }
  }

  totals
}

// Returns where the cheapest way to an offset comes from, and its last step's width and cost.
fn cheapest_origin(totals: Totals, steps: Steps, end: Offset) -> (Offset, Width, Cost) {
  var origin: (Offset, Width, Cost) = (end, max_drift, max_cost), lowest = Int.max_value()
  for width in 0..width_count {
    start = Offset.of(end + max_drift - width) else continue
    for row in steps[width] {
      total = Int(totals[start]) + row[start]
      if total < lowest { (origin, lowest) = ((start, width, row[start]), total) }
    }
  }

  origin
}

fn cheapest_offset(totals: Totals) -> Offset {
  var cheapest: Offset = 0
  for offset, total in totals {
    if total < totals[cheapest] { cheapest = offset }
  }

  cheapest
}

fn least(totals: Totals) -> Total { totals[cheapest_offset(totals)] }

fn least_sum(a: Totals, b: Totals) -> u16 {
  var lowest: u16 = 2 * unreachable
  for k in 0..band_size { lowest = min(lowest, a[k] + b[k]) }
  lowest
}
