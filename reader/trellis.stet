// Finds the cheapest valid number, and what the next cheapest costs.
//
// The trellis has a layer for each boundary between digits. A node is a running checksum and an
// offset, which says where the boundary lies in a band around its place on an evenly printed label.
// A step to the next layer chooses a digit and a width, and the width moves the offset.
//
// The offsets of one checksum form a row of 16-bit costs, so each step is taken from all of them at
// once with a few vector instructions.

part trellis_proofs

import ../number { Checksum, Digit, Number, checksum_after, checksum_of, digit_count }

pub const band_size = 32

// A digit of width w moves the offset by w - max_drift.
pub const max_drift = 4
pub const width_count = 2 * max_drift + 1

pub const max_cost = 1023

// A boundary between digits, or between a digit and a guard.
pub type Boundary = Int where 0 <= it <= digit_count

pub type Offset = Int where 0 <= it < band_size
pub type Width = Int where 0 <= it < width_count
pub type Cost = u16 where it <= max_cost

// A cost for each offset.
pub type Row = [Cost; band_size]

// The cost of each width and digit, by the offset at which the digit begins.
pub type Steps = [[Row; 10]; width_count]

// The start guard ends at the first layer's offset, and the stop guard begins at the last layer's.
pub data Costs {
  start: Row = [0; band_size],
  digits: [Steps; digit_count] = [[[[0; band_size]; 10]; width_count]; digit_count],
  stop: Row = [0; band_size],
}

// A number's cost is that of its cheapest path. The runner-up is another number, and not just
// another path.
pub data Ranking {
  best: Number,
  offsets: [Offset; digit_count + 1],
  // What the best path pays for the start guard, each digit and the stop guard.
  step_costs: [Cost; digit_count + 2],
  cost: Size,
  runner_up_cost: Size,
}

// A way through the trellis: some digits, and the offsets before, between and after them. One with
// fewer than twelve digits is the end of a longer one.
pub spec data Path { digits: [Digit], offsets: [Offset] }

pub spec fn is_connected(path: Path) -> Bool {
  path.digits.size <= digit_count
    and path.offsets.size == path.digits.size + 1
    and every at in 0..path.digits.size {
      -max_drift <= path.offsets[at + 1] - path.offsets[at] <= max_drift
    }
}

// Whether it goes from guard to guard, and spells a number that satisfies the checksum.
pub spec fn is_valid(path: Path) -> Bool {
  is_connected(path) and path.digits.size == digit_count and checksum_of(path.digits) == 0
}

pub spec fn cost_of(path: Path, costs: Costs) -> Int {
  require is_connected(path)

  costs.start[path.offsets[0]] + cost_to_finish(path, costs)
}

spec fn cost_to_finish(path: Path, costs: Costs) -> Int {
  require is_connected(path)
  decreases path.digits.size

  claim 0 <= result <= (path.digits.size + 1) * max_cost

  offset = path.offsets[0]
  if path.digits.size == 0 { return costs.stop[offset] }
  steps = costs.digits[digit_count - path.digits.size]
  steps[path.offsets[1] - offset + max_drift][path.digits[0]][offset]
    + cost_to_finish(after_first(path), costs)
}

spec fn after_first(path: Path) -> Path {
  require path.digits.size > 0, path.offsets.size > 0

  Path { digits: path.digits[1..], offsets: path.offsets[1..] }
}

pub spec fn best_path(ranking: Ranking) -> Path {
  Path { digits: ranking.best.digits, offsets: ranking.offsets }
}

pub spec fn no_number_is_cheaper(cost: Int, costs: Costs) -> Bool {
  every path: Path {
    if is_valid(path) { cost <= cost_of(path, costs) }
  }
}

pub spec fn is_cost_of_another(cost: Int, number: Number, costs: Costs) -> Bool {
  any path: Path {
    is_valid(path) and path.digits != number.digits and cost_of(path, costs) == cost
  }
}

pub spec fn no_other_is_cheaper(cost: Int, number: Number, costs: Costs) -> Bool {
  every path: Path {
    if is_valid(path) and path.digits != number.digits { cost <= cost_of(path, costs) }
  }
}

// This is above any path's cost, and yet two of these and a step fit in 16 bits.
const unreachable = 30_000

type Total = u16 where it <= unreachable

// An offset's total is at offset + max_drift. Those around the band stay unreachable, so a step
// that would leave it needs no test.
type PaddedRow = [Total; band_size + 2 * max_drift]

const unreachable_row: PaddedRow = [unreachable; band_size + 2 * max_drift]

// For each checksum and offset, the least that it costs to finish a valid number from there.
type Layer = [PaddedRow; 10]

type Layers = [Layer; digit_count + 1]

// A total for each offset.
type Totals = [Total; band_size]

pub fn search(costs: Costs) -> Ranking {
  claim is_valid(best_path(result)) and cost_of(best_path(result), costs) == result.cost
  claim no_number_is_cheaper(result.cost, costs)

  // The runner-up is the cheapest of the other numbers.
  claim is_cost_of_another(result.runner_up_cost, result.best, costs)
  claim no_other_is_cheaper(result.runner_up_cost, result.best, costs)

  layers = finishing_costs(costs)
  var offsets: [Offset; digit_count + 1] = [0; digit_count + 1]
  var cost = unreachable
  for offset in 0..band_size {
    invariant every k in 0..offset { cost <= costs.start[k] + layers[0][0][k + max_drift] }
    invariant if offset == 0 {
      cost == unreachable
    } else {
      cost == costs.start[offsets[0]] + layers[0][0][offsets[0] + max_drift] and cost < unreachable
    }

    total = Int(costs.start[offset]) + layers[0][0][offset + max_drift]
    if total < cost { (cost, offsets[0]) = (total, offset) }
  }

  var digits: [Digit; digit_count] = [0; digit_count]
  var step_costs: [Cost; digit_count + 2] = [0; digit_count + 2]
  var checksum: Checksum = 0
  for at in 0..digit_count {
    invariant checksum == checksum_of(digits[..at])
    invariant layers[at][checksum][offsets[at] + max_drift] < unreachable
    invariant every done in 0..at { is_cheapest_step_of(costs, layers, digits, offsets, done) }

    (digit, width) = cheapest_step(costs.digits[at], layers[at + 1], checksum, offsets[at])
    digits[at] = digit
    step_costs[at + 1] = costs.digits[at][width][digit][offsets[at]]
    offsets[at + 1] = offsets[at] + width - max_drift
    checksum = checksum_after(checksum, digit)
  }

  step_costs[0] = costs.start[offsets[0]]
  step_costs[digit_count + 1] = costs.stop[offsets[digit_count]]

  proof cheapest_steps_add_up(costs, layers, digits, offsets, 0)
  prove every path: Path {
    if is_valid(path) { cost <= cost_of(path, costs) }
  } by {
    no_finish_is_cheaper(costs, layers, path, 0)
  }

  best = Number.from_digits(digits) else never
  Ranking { best, offsets, step_costs, cost, runner_up_cost: runner_up_cost(costs, layers, best) }
}

inline fn finishing_costs(costs: Costs) -> Layers {
  claim are_layers_of(costs, result)
  claim every at in 0..digit_count { is_within(result[at], (digit_count + 1 - at) * max_cost) }

  var layers: Layers = [[unreachable_row; 10]; digit_count + 1]

  // Only a checksum of 0 may go on to the stop guard.
  for offset in 0..band_size {
    invariant every k in 0..offset { layers[digit_count][0][k + max_drift] == costs.stop[k] }
    invariant every checksum in 1..10 { layers[digit_count][checksum] == unreachable_row }
    invariant every each in 0..digit_count + 1 { is_padded(layers[each]) }

    layers[digit_count][0][offset + max_drift] = costs.stop[offset]
  }

  for at in reverse 0..digit_count {
    invariant every done in at..digit_count {
      is_filled(costs.digits[done], layers[done + 1], layers[done])
    }

    fill_layer(costs.digits[at], layers[at + 1], edit layers[at])

    // Every node of this layer can be finished, so `unreachable` never hides a real cost.
    proof one_step_more(costs.digits[at], layers[at + 1], layers[at], (digit_count - at) * max_cost)
  }

  layers
}

simd fn fill_layer(steps: Steps, next: Layer, edit layer: Layer) {
  claim is_filled(steps, next, layer)
  claim if is_padded(old layer) { is_padded(layer) }

  for checksum in 0..10 {
    invariant if is_padded(old layer) { is_padded(layer) }
    invariant every done in 0..checksum {
      every k in 0..band_size {
        is_least(layer[done][k + max_drift], steps, next, u8(done), k)
      }
    }

    var least: Totals = [unreachable; band_size]
    for digit in 0..10 {
      invariant every k in 0..band_size {
        least[k] == least_before(steps, next, u8(checksum), k, digit, 0)
      }

      rest = next[checksum_after(u8(checksum), u8(digit))]
      for width in 0..width_count {
        invariant every k in 0..band_size {
          least[k] == least_before(steps, next, u8(checksum), k, digit, width)
        }

        for k in 0..band_size {
          least[k] = min(least[k], steps[width][digit][k] + rest[k + width])
        }
      }
    }

    for k in 0..band_size { layer[checksum][k + max_drift] = least[k] }
  }
}

fn cheapest_step(steps: Steps, next: Layer, checksum: Checksum, offset: Offset) -> (Digit, Width) {
  spec cheapest = least_before(steps, next, checksum, offset, 10, 0)

  claim if cheapest < unreachable {
    cost_by(steps, next, checksum, offset, result.0, result.1) == cheapest
  }

  var least = unreachable
  var step: (Digit, Width) = (0, max_drift)
  for digit in 0..10 {
    rest = next[checksum_after(checksum, u8(digit))]
    for width in 0..width_count {
      invariant least == least_before(steps, next, checksum, offset, digit, width)
      invariant least == unreachable
        or least == cost_by(steps, next, checksum, offset, step.0, step.1)

      total = Int(steps[width][digit][offset]) + rest[offset + width]
      if total < least { (least, step) = (total, (u8(digit), width)) }
    }
  }

  step
}

// Any other number shares some first digits with the best, and then has a different one. The layers
// already hold the cheapest way to finish from there, so only the best number has to be followed.
fn runner_up_cost(costs: Costs, layers: Layers, best: Number) -> Total {
  proved require are_layers_of(costs, layers) and is_within(layers[1], digit_count * max_cost)

  claim is_cost_of_another(result, best, costs)
  claim no_other_is_cheaper(result, best, costs)

  shared = arrival_costs(costs, best)
  var least: Total = unreachable
  var checksum: Checksum = 0
  for at, best_digit in best.digits {
    invariant checksum == checksum_of(best.digits[..at])
    invariant every done in 0..at {
      no_detour_is_cheaper(
        least,
        shared[done],
        costs.digits[done],
        layers[done + 1],
        checksum_of(best.digits[..done]),
        best.digits[done],
      )
    }

    invariant if at == 0 {
      least == unreachable
    } else {
      least < unreachable and is_cost_of_another(least, best, costs)
    }

    detour = cheapest_detour(shared[at], costs.digits[at], layers[at + 1], checksum, best_digit)
    prove if at == 0 { detour < unreachable } by {
      prove detour
        <= shared[0][0] + cost_by(
          costs.digits[0],
          layers[1],
          0,
          0,
          if best_digit == 0 { 1 } else { 0 },
          max_drift,
        )
    }

    prove if detour < unreachable { is_cost_of_another(detour, best, costs) } by {
      a_detour_is_another_number(costs, layers, shared, best, at, detour)
    }

    least = min(least, detour)
    checksum = checksum_after(checksum, best_digit)
  }

  prove every path: Path {
    if is_valid(path) and path.digits != best.digits { least <= cost_of(path, costs) }
  } by {
    another_number_takes_a_detour(costs, layers, shared, best, least, path, 0)
  }

  least
}

// For each layer and offset, the least that it costs to get there by the number's own digits.
type Arrivals = [Totals; digit_count + 1]

fn arrival_costs(costs: Costs, number: Number) -> Arrivals {
  claim are_arrivals_of(costs, number, result)

  var arrivals: Arrivals = [[0; band_size]; digit_count + 1]
  for k in 0..band_size { arrivals[0][k] = costs.start[k] }
  for at, digit in number.digits {
    arrivals[at + 1] = advanced(arrivals[at], costs.digits[at], digit)
  }

  arrivals
}

simd fn advanced(totals: Totals, steps: Steps, digit: Digit) -> Totals {
  claim is_advanced(totals, steps, digit, result)

  var padded = unreachable_row
  for width in 0..width_count {
    invariant every k in 0..band_size {
      padded[k + max_drift] == least_arrival(totals, steps, digit, k, width)
    }

    for k in 0..band_size {
      padded[k + width] = min(padded[k + width], totals[k] + steps[width][digit][k])
    }
  }

  var next: Totals = [0; band_size]
  for k in 0..band_size { next[k] = padded[k + max_drift] }
  next
}

// Returns the least that a number costs, if it arrives at these totals and then has another digit.
simd fn cheapest_detour(
  totals: Totals,
  steps: Steps,
  next: Layer,
  checksum: Checksum,
  avoided: Digit,
) -> Total {
  claim no_detour_is_cheaper(result, totals, steps, next, checksum, avoided)
  claim result == unreachable or any k in 0..band_size {
    is_detour_at(k, result, totals, steps, next, checksum, avoided)
  }

  var least: Totals = [unreachable; band_size]
  for digit in 0..10 {
    invariant every k in 0..band_size {
      every done in 0..digit {
        every width in 0..width_count {
          done == avoided
            or least[k] <= totals[k] + cost_by(steps, next, checksum, k, u8(done), width)
        }
      }
    }

    invariant every k in 0..band_size {
      least[k] == unreachable or is_detour_at(k, least[k], totals, steps, next, checksum, avoided)
    }

    if digit == avoided { continue }
    rest = next[checksum_after(checksum, u8(digit))]
    spec outer = least
    for width in 0..width_count {
      invariant every k in 0..band_size { least[k] <= outer[k] }
      invariant every k in 0..band_size {
        every done in 0..width {
          least[k] <= totals[k] + cost_by(steps, next, checksum, k, u8(digit), done)
        }
      }

      for k in 0..band_size {
        least[k] = min(least[k], totals[k] + steps[width][digit][k] + rest[k + width])
      }
    }
  }

  var cost: Total = unreachable
  for total in least { cost = min(cost, total) }

  cost
}
