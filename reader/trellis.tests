import random { Rng }

import ../number { Serial }

// Every cost is from low to high.
fn random_costs(low: Cost, high: Cost, edit rng: Rng) -> Costs {
  var costs = Costs {}
  for offset in 0..band_size {
    costs.start[offset] = u16(rng.between(low, high))
    costs.stop[offset] = u16(rng.between(low, high))
  }

  for edit steps in costs.digits {
    for edit rows in steps {
      for edit row in rows {
        for edit cost in row { cost = u16(rng.between(low, high)) }
      }
    }
  }

  costs
}

// The first digits of a number, written as an integer, and what they cost.
data Prefix { digits: Int, cost: Int }

// A node's two cheapest prefixes with different digits, cheapest first.
fn keep_two(edit kept: List<Prefix>, prefix: Prefix) {
  if kept.size == 2 and kept[1].cost <= prefix.cost { return }
  if kept.any(other => other.digits == prefix.digits and other.cost <= prefix.cost) { return }
  kept.retain(other => other.digits != prefix.digits)
  kept.push(prefix)
  kept.sort_by(each => each.cost)
  kept.truncate(2)
}

// The plain version goes forward one node at a time, and carries the two best prefixes to each.
fn plain_best_two(costs: Costs) -> List<Prefix> {
  empty_layer = List.filled(10, List.filled(32, List<Prefix>()))
  var layer = copy empty_layer
  for offset, cost in costs.start { layer[0][offset].push(Prefix { digits: 0, cost }) }

  for steps in costs.digits {
    var next = copy empty_layer
    for checksum, nodes in layer {
      for offset, prefixes in nodes {
        for prefix in prefixes {
          for to in max(offset - 4, 0)..=min(offset + 4, 31) {
            for digit, row in steps[to - offset + 4] {
              longer = Prefix {
                digits: 10 * prefix.digits + digit,
                cost: prefix.cost + row[offset],
              }

              keep_two(edit next[checksum_after(u8(checksum), u8(digit))][to], longer)
            }
          }
        }
      }
    }

    layer = next
  }

  var finished = List<Prefix>()
  for offset, prefixes in layer[0] {
    for prefix in prefixes {
      keep_two(edit finished, Prefix { ..prefix, cost: prefix.cost + costs.stop[offset] })
    }
  }

  finished
}

fn cost_of_path(costs: Costs, number: Number, offsets: [Offset]) -> Int {
  var total = Int(costs.start[offsets[0]]) + costs.stop[offsets[12]]
  for at, digit in number.digits {
    total += costs.digits[at][offsets[at + 1] - offsets[at] + 4][digit][offsets[at]]
  }

  total
}

test "the search agrees with a plain version" (seed: u32, a: Cost, b: Cost) {
  var rng = random.new(seed)
  costs = random_costs(min(a, b), max(a, b), edit rng)
  ranking = search(costs)
  expect [ranking.cost, ranking.runner_up_cost] == plain_best_two(costs).map(each => each.cost)
  expect cost_of_path(costs, ranking.best, ranking.offsets) == ranking.cost
  expect ranking.step_costs.sum(cost => Int(cost)) == ranking.cost

  offsets = ranking.offsets
  expect ranking.step_costs[0] == costs.start[offsets[0]]
  for at, digit in ranking.best.digits {
    expect ranking.step_costs[at + 1]
      == costs.digits[at][offsets[at + 1] - offsets[at] + 4][digit][offsets[at]]
  }
}

// These digits are free at every width and offset, and any other costs 100.
fn costs_favoring(digits: Str) -> Costs {
  var costs = Costs {}
  for at, byte in digits.bytes {
    for edit rows in costs.digits[at] {
      for digit in 0..10 {
        rows[digit] = [if digit == byte - '0' { 0 } else { 100 }; band_size]
      }
    }
  }

  costs
}

test "a rival has to differ in two digits" (serial: Serial) {
  number = Number.from_serial(serial)
  ranking = search(costs_favoring("{number}"))
  expect ranking.best == number and ranking.cost == 0 and ranking.runner_up_cost == 200
}

test "the checksum fills in a digit that's missing" {
  ranking = search(costs_favoring("01234?678906"))
  expect "{ranking.best}" == "012345678906"
  expect ranking.cost == 100 and ranking.runner_up_cost == 200
}

test "two missing digits, or a wrong one, leave a tie" {
  ranking = search(costs_favoring(each("01?34?678906", "012345678907")))
  expect ranking.runner_up_cost == ranking.cost
}

test "the highest costs don't overflow" {
  var rng = random.new(0)
  ranking = search(random_costs(max_cost, max_cost, edit rng))
  expect ranking.cost == 14 * max_cost and ranking.runner_up_cost == ranking.cost
}
