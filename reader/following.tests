import random

import ../label { End }
import ../number { Number, Serial }
import ../simulation { Scene }
import ./fits { cheapest_digit, least_cost }
import ./labels { digits_from, modules_from }
import ./line { Span, resample }
import ./matching { costs_of }
import ./templates { templates_from }
import ./trellis { Costs }

// The label's line, from the guard of this end. Only that many digits are left on it.
fn line_from(end: End, number: Number, count: Boundary, scene: Scene) -> Line {
  var rng = random.new(1), modules = modules_from(end, number)
  modules[23 + 10 * count..].fill(false)
  resample(simulation.scan(modules, scene, edit rng), Span { start: 40, end: 624 })
}

test "the digits are followed from either guard, as far as they go" (
  serial: Serial,
  end: End,
  count: Boundary,
) {
  number = Number.from_serial(serial)
  track = follow(
    line_from(end, number, count, Scene { blur: 0.6, slant: 0.05 }),
    templates_from(end, 1),
    12,
  )
  expect track.digits[..track.count].map(cheapest_digit) == digits_from(end, number, count)
}

test "each guard fits only its own end" {
  (end, other) = each((End.start, End.stop), (End.stop, End.start))
  line = line_from(end, Number.from_serial(31_415_926_535), 12, Scene { blur: 0.6 })
  expect follow(line, templates_from(end, 1), 12).guard_cost < 150
  expect follow(line, templates_from(other, 1), 12).guard_cost > 400
}

// The least that the guard and the first digits can cost, with this digit in this place.
fn plain_total(costs: Costs, count: Boundary, place: Int, forced: Int) -> Int {
  far = 1_000_000
  var totals = List.filled_by(32, k => if (k - 16).abs() <= 6 { Int(costs.start[k]) } else { far })
  for at in 0..count {
    var next = List.filled(32, far)
    for start in 0..32 {
      for end in max(start - 4, 0)..min(start + 5, 32) {
        for digit, row in costs.digits[at][end - start + 4] {
          if at != place or digit == forced {
            next[end] = min(next[end], totals[start] + row[start])
          }
        }
      }
    }

    totals = next
  }

  totals.min() else far
}

test "each digit costs what a plain search says that it adds" (serial: Serial, last: Boundary) {
  line = line_from(:start, Number.from_serial(serial), last, Scene {})
  costs = costs_of(line)
  track = follow(line, templates_from(:start, 0), 12)
  best = plain_total(costs, track.count, -1, 0)
  cheapest = track.digits[..track.count].map(least_cost)
  expect cheapest.sum() + track.guard_cost == best

  place = serial % digit_count
  if place >= track.count { return }
  for digit, cost in track.digits[place] {
    expect cost - cheapest[place] == plain_total(costs, track.count, place, digit) - best
  }
}
