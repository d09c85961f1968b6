import random

import ../label
import ../number { Number }
import ../simulation { Glare, Scene }
import ./line { Span, line_size, resample }
import ./trellis

fn line_of(text: Str, scene: Scene) -> Line {
  var rng = random.new(1)
  number = Number.parse(text) else panic("the check digit is right")
  samples = simulation.scan(label.modules_of(number), scene, edit rng)
  resample(samples, Span { start: 40, end: 40 + 4 * 146 })
}

test "the cheapest path follows the label's digits, however blurred" {
  blur = each(0.1, 0.5, 0.8, 1.1)
  ranking = trellis.search(costs_of(line_of("012345678906", Scene { blur })))
  expect "{ranking.best}" == "012345678906"
  expect ranking.offsets.all(offset => (offset - 16).abs() <= 1)
  expect ranking.runner_up_cost - ranking.cost > 500
}

test "the path drifts with the bars" {
  ranking = trellis.search(costs_of(line_of("012345678906", Scene { blur: 0.5, slant: 0.08 })))
  expect "{ranking.best}" == "012345678906"

  // The first half is 4% short, so the middle comes 3 modules early.
  expect (ranking.offsets[6] - (16 - 9)).abs() <= 1
}

test "a washed-out digit backs none of the ten" {
  glares = [Glare { start: 50.0, width: 16.0 }]
  costs = costs_of(line_of("012345678906", Scene { blur: 0.5, glares }))
  expect costs.digits[3][max_drift].all(row => 635 <= row[16] <= 644)
}

// This follows the definition at the top of matching.stet, with a true logarithm.
fn plain_cost(line: Line, first: Int, width: Width, template: Template) -> F64 {
  taps = tap_points[width].map(point => F64(line[first + point]))
  var mean = 0.0, variation = 0.0, dot = 0.0
  for tap in taps { mean += tap / 15.0 }
  for at, tap in taps {
    variation += (tap - mean).powi(2)
    dot += (tap - mean) * F64(template[at])
  }

  explained = if dot > 0.0 { dot * dot / (variation + 0.15) } else { 0.0 }
  128.0 * ((1.0 + 32.0 * (1.0 - explained)).log2() + (1.0 + F64((width - 4).pow(2)) / 100.0).log2())
}

test "the vector code agrees with a plain version" (samples: [u8; 166], blur: Blur) {
  line = resample(samples, Span { start: 10, end: 156 })
  var costs = Costs {}
  fill_steps(line, 100, templates[blur], edit costs.digits[0])
  for width, rows in costs.digits[0] {
    for digit, row in rows {
      for offset, cost in row {
        exact = plain_cost(line, 100 + offset, width, templates[blur][width].digits[digit])

        // A float's bits are at most 0.087 below its logarithm, and the cost is rounded down.
        expect -0.1 < exact - F64(cost) < 0.087 * 128.0 + 1.0
      }
    }
  }
}
