// Finds the cheapest valid number, and what the next cheapest costs.
//
// The trellis has a layer for each boundary between digits. A node is a running checksum and an
// offset, which says where the boundary lies in a band around its place on an evenly printed label.
// A step to the next layer chooses a digit and a width, and the width moves the offset.
//
// The offsets of one checksum form a row of 16-bit costs, so each step is taken from all of them at
// once with a few vector instructions.

import ../number { Checksum, Digit, Number, checksum_after, digit_count }

pub const band_size = 32

// A digit of width w moves the offset by w - max_drift.
pub const max_drift = 4
pub const width_count = 2 * max_drift + 1

pub const max_cost = 1023

pub type Offset = Int where 0 <= it < band_size
pub type Width = Int where 0 <= it < width_count
pub type Cost = u16 where it <= max_cost

// A cost for each offset.
pub type Row = [Cost; band_size]

// The cost of each width and digit, by the offset at which the digit begins.
pub type Steps = [[Row; 10]; width_count]

// The start guard ends at the first layer's offset, and the stop guard begins at the last layer's.
pub data Costs {
  start: Row = [0; band_size],
  digits: [Steps; digit_count] = [[[[0; band_size]; 10]; width_count]; digit_count],
  stop: Row = [0; band_size],
}

// A number's cost is that of its cheapest path. The runner-up is another number, and not just
// another path.
pub data Ranking {
  best: Number,
  offsets: [Offset; digit_count + 1],
  // What the best path pays for the start guard, each digit and the stop guard.
  step_costs: [Cost; digit_count + 2],
  cost: Int,
  runner_up_cost: Int,
}

// This is above any path's cost, and yet two of these and a step fit in 16 bits.
const unreachable = 30_000

type Total = u16 where it <= unreachable

// An offset's total is at offset + max_drift. Those around the band stay unreachable, so a step
// that would leave it needs no test.
type PaddedRow = [Total; band_size + 2 * max_drift]

const unreachable_row: PaddedRow = [unreachable; band_size + 2 * max_drift]

// For each checksum and offset, the least that it costs to finish a valid number from there.
type Layer = [PaddedRow; 10]

pub fn search(costs: Costs) -> Ranking {
  var layers: [Layer; digit_count + 1] = [[unreachable_row; 10]; digit_count + 1]

  // Only a checksum of 0 may go on to the stop guard.
  for offset in 0..band_size {
    layers[digit_count][0][offset + max_drift] = costs.stop[offset]
  }

  for at in reverse 0..digit_count {
    fill_layer(costs.digits[at], layers[at + 1], edit layers[at])
  }

  var offsets: [Offset; digit_count + 1] = [0; digit_count + 1]
  var cost = unreachable
  for offset in 0..band_size {
    total = Int(costs.start[offset]) + layers[0][0][offset + max_drift]
    if total < cost { (cost, offsets[0]) = (total, offset) }
  }

  var digits: [Digit; digit_count] = [0; digit_count]
  var step_costs: [Cost; digit_count + 2] = [0; digit_count + 2]
  var checksum: Checksum = 0
  for at in 0..digit_count {
    (digit, width) = cheapest_step(costs.digits[at], layers[at + 1], checksum, offsets[at])
    digits[at] = digit
    step_costs[at + 1] = costs.digits[at][width][digit][offsets[at]]
    offsets[at + 1] = offsets[at] + width - max_drift
    checksum = checksum_after(checksum, digit)
  }

  step_costs[0] = costs.start[offsets[0]]
  step_costs[digit_count + 1] = costs.stop[offsets[digit_count]]

  best = Number.from_digits(digits) else panic("every path ends with a checksum of 0")
  Ranking { best, offsets, step_costs, cost, runner_up_cost: runner_up_cost(costs, layers, best) }
}

simd fn fill_layer(steps: Steps, next: Layer, edit layer: Layer) {
  for checksum in 0..10 {
    var least: [Total; band_size] = [unreachable; band_size]
    for digit in 0..10 {
      rest = next[checksum_after(u8(checksum), u8(digit))]
      for width in 0..width_count {
        for k in 0..band_size {
          least[k] = min(least[k], steps[width][digit][k] + rest[k + width])
        }
      }
    }

    for k in 0..band_size { layer[checksum][k + max_drift] = least[k] }
  }
}

fn cheapest_step(steps: Steps, next: Layer, checksum: Checksum, offset: Offset) -> (Digit, Width) {
  var least = unreachable
  var step: (Digit, Width) = (0, max_drift)
  for digit in 0..10 {
    rest = next[checksum_after(checksum, u8(digit))]
    for width in 0..width_count {
      total = Int(steps[width][digit][offset]) + rest[offset + width]
      if total < least { (least, step) = (total, (u8(digit), width)) }
    }
  }

  step
}

// Any other number shares some first digits with the best, and then has a different one. The layers
// already hold the cheapest way to finish from there, so only the best number has to be followed.
simd fn runner_up_cost(costs: Costs, layers: [Layer; digit_count + 1], best: Number) -> Int {
  var least: [Total; band_size] = [unreachable; band_size]
  var shared: [Total; band_size] = [0; band_size]
  for k in 0..band_size { shared[k] = costs.start[k] }

  var checksum: Checksum = 0
  for at, best_digit in best.digits {
    steps = costs.digits[at]
    for digit in 0..10 {
      if digit == best_digit { continue }
      rest = layers[at + 1][checksum_after(checksum, u8(digit))]
      for width in 0..width_count {
        for k in 0..band_size {
          least[k] = min(least[k], shared[k] + steps[width][digit][k] + rest[k + width])
        }
      }
    }

    var next = unreachable_row
    for width in 0..width_count {
      for k in 0..band_size {
        next[k + width] = min(next[k + width], shared[k] + steps[width][best_digit][k])
      }
    }

    for k in 0..band_size { shared[k] = next[k + max_drift] }
    checksum = checksum_after(checksum, best_digit)
  }

  var cost: Total = unreachable
  for total in least { cost = min(cost, total) }
  cost
}
