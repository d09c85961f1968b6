// Why the search finds the cheapest number and the runner-up.
//
// Each table that the search fills is shown to be right in two ways: no path costs less than it
// says, and some path costs just that.

part of trellis

// What it costs to take one step from a node, and then to finish as cheaply as possible.
spec fn cost_by(
  steps: Steps,
  next: Layer,
  checksum: Checksum,
  offset: Offset,
  digit: Digit,
  width: Width,
) -> Int {
  steps[width][digit][offset] + next[checksum_after(checksum, digit)][offset + width]
}

// The least of those, among the steps that come before this digit and width.
spec fn least_before(
  steps: Steps,
  next: Layer,
  checksum: Checksum,
  offset: Offset,
  digit: Int,
  width: Int,
) -> Int {
  require 0 <= digit <= 10, 0 <= width <= width_count, digit < 10 or width == 0
  decreases (digit, width)

  claim 0 <= result <= unreachable

  if width > 0 {
    min(
      least_before(steps, next, checksum, offset, digit, width - 1),
      cost_by(steps, next, checksum, offset, u8(digit), width - 1),
    )
  } else if digit > 0 {
    least_before(steps, next, checksum, offset, digit - 1, width_count)
  } else {
    unreachable
  }
}

spec fn is_least(
  total: Int,
  steps: Steps,
  next: Layer,
  checksum: Checksum,
  offset: Offset,
) -> Bool {
  total == least_before(steps, next, checksum, offset, 10, 0)
}

proof fn no_step_is_cheaper(
  steps: Steps,
  next: Layer,
  checksum: Checksum,
  offset: Offset,
  digit: Digit,
  width: Width,
  end_digit: Int,
  end_width: Int,
) {
  require 0 <= end_digit <= 10, 0 <= end_width <= width_count, end_digit < 10 or end_width == 0
  require digit < end_digit or (digit == end_digit and width < end_width)
  decreases (end_digit, end_width)

  claim least_before(steps, next, checksum, offset, end_digit, end_width)
    <= cost_by(steps, next, checksum, offset, digit, width)

  if end_width == 0 {
    no_step_is_cheaper(steps, next, checksum, offset, digit, width, end_digit - 1, width_count)
  } else if digit < end_digit or width < end_width - 1 {
    no_step_is_cheaper(steps, next, checksum, offset, digit, width, end_digit, end_width - 1)
  }
}

spec fn is_filled(steps: Steps, next: Layer, layer: Layer) -> Bool {
  every checksum in 0..10 {
    every k in 0..band_size {
      is_least(layer[checksum][k + max_drift], steps, next, u8(checksum), k)
    }
  }
}

spec fn is_padded(layer: Layer) -> Bool {
  every checksum in 0..10 {
    every k in 0..band_size + 2 * max_drift {
      max_drift <= k < band_size + max_drift or layer[checksum][k] == unreachable
    }
  }
}

spec fn is_last_layer(stop: Row, layer: Layer) -> Bool {
  every checksum in 0..10 {
    every k in 0..band_size {
      layer[checksum][k + max_drift] == if checksum == 0 { Int(stop[k]) } else { unreachable }
    }
  }
}

spec fn are_layers_of(costs: Costs, layers: Layers) -> Bool {
  is_last_layer(costs.stop, layers[digit_count])
    and (every at in 0..digit_count + 1 { is_padded(layers[at]) })
    and every at in 0..digit_count { is_filled(costs.digits[at], layers[at + 1], layers[at]) }
}

spec fn is_within(layer: Layer, limit: Int) -> Bool {
  every checksum in 0..10 {
    every k in 0..band_size { layer[checksum][k + max_drift] <= limit }
  }
}

// From any checksum, the digit that equals it leads to a checksum of 0.
proof fn one_step_more(steps: Steps, next: Layer, layer: Layer, limit: Int) {
  require is_filled(steps, next, layer)
  require every k in 0..band_size { next[0][k + max_drift] <= limit }

  claim is_within(layer, limit + max_cost)
}

// No end of a valid path costs less than the layers say.
proof fn no_finish_is_cheaper(costs: Costs, layers: Layers, path: Path, at: Int) {
  require are_layers_of(costs, layers), is_valid(path), 0 <= at <= digit_count
  decreases digit_count - at

  claim layers[at][checksum_of(path.digits[..at])][path.offsets[at] + max_drift]
    <= cost_to_finish(from(path, at), costs)

  if at < digit_count {
    no_finish_is_cheaper(costs, layers, path, at + 1)
    checksum = checksum_of(path.digits[..at])
    width = path.offsets[at + 1] - path.offsets[at] + max_drift
    prove after_first(from(path, at)) == from(path, at + 1)
    no_step_is_cheaper(
      costs.digits[at],
      layers[at + 1],
      checksum,
      path.offsets[at],
      path.digits[at],
      width,
      10,
      0,
    )
  }
}

spec fn from(path: Path, at: Int) -> Path {
  require is_connected(path), 0 <= at <= path.digits.size

  claim is_connected(result)

  Path { digits: path.digits[at..], offsets: path.offsets[at..] }
}

spec fn is_cheapest_step_of(
  costs: Costs,
  layers: Layers,
  digits: [Digit; digit_count],
  offsets: [Offset; digit_count + 1],
  at: Int,
) -> Bool {
  require 0 <= at < digit_count

  checksum = checksum_of(digits[..at])
  width = offsets[at + 1] - offsets[at] + max_drift
  0 <= width < width_count
    and layers[at][checksum][offsets[at] + max_drift]
      == cost_by(costs.digits[at], layers[at + 1], checksum, offsets[at], digits[at], width)
}

proof fn cheapest_steps_add_up(
  costs: Costs,
  layers: Layers,
  digits: [Digit; digit_count],
  offsets: [Offset; digit_count + 1],
  at: Int,
) {
  require is_last_layer(costs.stop, layers[digit_count]),
    checksum_of(digits) == 0,
    0 <= at <= digit_count
  require every each in 0..digit_count { is_cheapest_step_of(costs, layers, digits, offsets, each) }
  require is_connected(Path { digits, offsets })
  decreases digit_count - at

  claim layers[at][checksum_of(digits[..at])][offsets[at] + max_drift]
    == cost_to_finish(from(Path { digits, offsets }, at), costs)

  if at < digit_count {
    cheapest_steps_add_up(costs, layers, digits, offsets, at + 1)
    prove after_first(from(Path { digits, offsets }, at)) == from(Path { digits, offsets }, at + 1)
  }
}

// The least that it costs to reach an offset with one more digit, by the widths before this one.
spec fn least_arrival(
  totals: Totals,
  steps: Steps,
  digit: Digit,
  offset: Offset,
  width: Int,
) -> Int {
  require 0 <= width <= width_count
  decreases width

  claim 0 <= result <= unreachable

  if width == 0 { return unreachable }
  earlier = least_arrival(totals, steps, digit, offset, width - 1)
  start = offset + max_drift - (width - 1)
  if 0 <= start < band_size {
    min(earlier, totals[start] + steps[width - 1][digit][start])
  } else {
    earlier
  }
}

spec fn is_advanced(totals: Totals, steps: Steps, digit: Digit, next: Totals) -> Bool {
  every k in 0..band_size {
    next[k] == least_arrival(totals, steps, digit, k, width_count)
  }
}

spec fn are_arrivals_of(costs: Costs, number: Number, arrivals: Arrivals) -> Bool {
  (every k in 0..band_size { arrivals[0][k] == costs.start[k] }) and every at in 0..digit_count {
    is_advanced(arrivals[at], costs.digits[at], number.digits[at], arrivals[at + 1])
  }
}

proof fn no_arrival_is_cheaper(
  totals: Totals,
  steps: Steps,
  digit: Digit,
  start: Offset,
  end: Offset,
  count: Int,
) {
  require 0 <= end - start + max_drift < count <= width_count
  decreases count

  claim least_arrival(totals, steps, digit, end, count)
    <= totals[start] + steps[end - start + max_drift][digit][start]

  if end - start + max_drift < count - 1 {
    no_arrival_is_cheaper(totals, steps, digit, start, end, count - 1)
  }
}

// Where the cheapest way to an offset comes from.
spec fn origin_of(totals: Totals, steps: Steps, digit: Digit, end: Offset, count: Int) -> Int {
  require 0 <= count <= width_count
  require least_arrival(totals, steps, digit, end, count) < unreachable
  decreases count

  claim 0 <= result < band_size and 0 <= end - result + max_drift < count
  claim least_arrival(totals, steps, digit, end, count)
    == totals[result] + steps[end - result + max_drift][digit][result]

  if least_arrival(totals, steps, digit, end, count)
      == least_arrival(totals, steps, digit, end, count - 1) {
    origin_of(totals, steps, digit, end, count - 1)
  } else {
    end + max_drift - (count - 1)
  }
}

spec fn no_detour_is_cheaper(
  cost: Int,
  totals: Totals,
  steps: Steps,
  next: Layer,
  checksum: Checksum,
  avoided: Digit,
) -> Bool {
  every k in 0..band_size {
    every digit in 0..10 {
      every width in 0..width_count {
        digit == avoided or cost <= totals[k] + cost_by(steps, next, checksum, k, u8(digit), width)
      }
    }
  }
}

spec fn is_detour_at(
  k: Offset,
  cost: Int,
  totals: Totals,
  steps: Steps,
  next: Layer,
  checksum: Checksum,
  avoided: Digit,
) -> Bool {
  any digit in 0..10 {
    any width in 0..width_count {
      digit != avoided and cost == totals[k] + cost_by(steps, next, checksum, k, u8(digit), width)
    }
  }
}

// Follows a path for as long as it has the best number's digits.
proof fn another_number_takes_a_detour(
  costs: Costs,
  layers: Layers,
  arrivals: Arrivals,
  best: Number,
  least: Int,
  path: Path,
  at: Int,
) {
  require are_layers_of(costs, layers), are_arrivals_of(costs, best, arrivals)
  require every each in 0..digit_count {
    no_detour_is_cheaper(
      least,
      arrivals[each],
      costs.digits[each],
      layers[each + 1],
      checksum_of(best.digits[..each]),
      best.digits[each],
    )
  }

  require is_valid(path), path.digits != best.digits
  require 0 <= at <= digit_count, path.digits[..at] == best.digits[..at]
  decreases digit_count - at

  claim least <= arrivals[at][path.offsets[at]] + cost_to_finish(from(path, at), costs)

  prove after_first(from(path, at)) == from(path, at + 1)

  (start, end, digit) = (path.offsets[at], path.offsets[at + 1], path.digits[at])

  // The path pays for this digit, and then for the rest.
  prove cost_to_finish(from(path, at), costs)
    == costs.digits[at][end - start + max_drift][digit][start]
      + cost_to_finish(from(path, at + 1), costs)
  if digit == best.digits[at] {
    another_number_takes_a_detour(costs, layers, arrivals, best, least, path, at + 1)
    no_arrival_is_cheaper(arrivals[at], costs.digits[at], digit, start, end, width_count)
  } else {
    no_finish_is_cheaper(costs, layers, path, at + 1)
    checksum = checksum_of(best.digits[..at])

    // The path shares the best one's checksum up to here, and this digit carries it on.
    prove checksum_of(path.digits[..at + 1]) == checksum_after(checksum, digit)

    // This digit is one of the detours that were tried.
    prove least
      <= arrivals[at][start]
        + cost_by(costs.digits[at], layers[at + 1], checksum, start, digit, end - start + max_drift)
  }
}

spec fn with_first(digit: Digit, offset: Offset, path: Path) -> Path {
  require is_connected(path), path.digits.size < digit_count
  require -max_drift <= path.offsets[0] - offset <= max_drift

  claim is_connected(result) and after_first(result) == path

  Path { digits: [digit] + path.digits, offsets: [offset] + path.offsets }
}

// Whether a path goes on from these digits to make a valid number.
spec fn completes(path: Path, digits: [Digit]) -> Bool {
  is_connected(path)
    and digits.size + path.digits.size == digit_count
    and checksum_of(digits + path.digits) == 0
}

spec fn can_finish_for(cost: Int, costs: Costs, digits: [Digit], offset: Offset) -> Bool {
  any path: Path {
    completes(path, digits) and path.offsets[0] == offset and cost_to_finish(path, costs) == cost
  }
}

// What the layers say is the cost of a real path.
proof fn some_finish_is_as_cheap(costs: Costs, layers: Layers, digits: [Digit], offset: Offset) {
  require are_layers_of(costs, layers), digits.size <= digit_count
  require layers[digits.size][checksum_of(digits)][offset + max_drift] < unreachable
  decreases digit_count - digits.size

  claim can_finish_for(
    layers[digits.size][checksum_of(digits)][offset + max_drift],
    costs,
    digits,
    offset,
  )

  at = digits.size
  total = layers[at][checksum_of(digits)][offset + max_drift]
  if at == digit_count {
    path = Path { digits: [], offsets: [offset] }
    prove completes(path, digits) and cost_to_finish(path, costs) == total
  } else {
    (digit, width) = cheapest_step(costs.digits[at], layers[at + 1], checksum_of(digits), offset)
    longer = digits + [digit]
    prove checksum_of(longer) == checksum_after(checksum_of(digits), digit)
    rest = layers[at + 1][checksum_of(longer)][offset + width]
    prove total == costs.digits[at][width][digit][offset] + rest
    end = offset + width - max_drift
    prove 0 <= end < band_size
    some_finish_is_as_cheap(costs, layers, longer, end)
    prove every path: Path {
      if completes(path, longer)
          and path.offsets[0] == end
          and cost_to_finish(path, costs) == rest {
        can_finish_for(total, costs, digits, offset)
      }
    } by {
      whole = with_first(digit, offset, path)
      prove digits + whole.digits == longer + path.digits
      prove completes(whole, digits) and cost_to_finish(whole, costs) == total
    }
  }
}

// So is what the arrivals say. This goes back from a path's end to the start guard.
proof fn some_arrival_is_as_cheap(
  costs: Costs,
  arrivals: Arrivals,
  best: Number,
  at: Int,
  path: Path,
) {
  require are_arrivals_of(costs, best, arrivals), 0 <= at <= digit_count
  require completes(path, best.digits[..at]), path.digits != best.digits[at..]
  require arrivals[at][path.offsets[0]] < unreachable
  decreases at

  claim is_cost_of_another(arrivals[at][path.offsets[0]] + cost_to_finish(path, costs), best, costs)

  if at > 0 {
    digit = best.digits[at - 1]
    start = origin_of(arrivals[at - 1], costs.digits[at - 1], digit, path.offsets[0], width_count)
    longer = with_first(digit, start, path)
    some_arrival_is_as_cheap(costs, arrivals, best, at - 1, longer)
  }
}

proof fn a_detour_is_another_number(
  costs: Costs,
  layers: Layers,
  arrivals: Arrivals,
  best: Number,
  at: Int,
  cost: Int,
) {
  require are_layers_of(costs, layers), are_arrivals_of(costs, best, arrivals)
  require 0 <= at < digit_count, cost < unreachable
  require any k in 0..band_size {
    is_detour_at(
      k,
      cost,
      arrivals[at],
      costs.digits[at],
      layers[at + 1],
      checksum_of(best.digits[..at]),
      best.digits[at],
    )
  }

  claim is_cost_of_another(cost, best, costs)

  checksum = checksum_of(best.digits[..at])
  prove every k in 0..band_size {
    every digit in 0..10 {
      every width in 0..width_count {
        if digit != best.digits[at]
            and cost
              == arrivals[at][k]
                + cost_by(costs.digits[at], layers[at + 1], checksum, k, u8(digit), width) {
          is_cost_of_another(cost, best, costs)
        }
      }
    }
  } by {
    longer = best.digits[..at] + [u8(digit)]
    rest = layers[at + 1][checksum_of(longer)][k + width]
    end = k + width - max_drift
    some_finish_is_as_cheap(costs, layers, longer, end)
    prove every path: Path {
      if completes(path, longer)
          and path.offsets[0] == end
          and cost_to_finish(path, costs) == rest {
        is_cost_of_another(cost, best, costs)
      }
    } by {
      whole = with_first(u8(digit), k, path)
      some_arrival_is_as_cheap(costs, arrivals, best, at, whole)
    }
  }
}
