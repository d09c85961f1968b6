// Compares stretches of a line with the templates, which gives the trellis its costs.
//
// A stretch's cost grows with the logarithm of the share of its variance that the template leaves
// unexplained, by 128 for each doubling. That makes it a log likelihood for which each stretch has
// its own brightness, contrast and noise. So shadows don't matter, and a stretch that's washed out
// or fits nothing well gives all digits about the same cost, instead of backing a wrong one.

import ../number { digit_count }
import ./line { Line, digit_points, layer_start, line_size }
import ./templates {
  Blur, Template, TemplateSet, blur_count, points_in, tap_count, tap_points, templates,
}
import ./trellis { Cost, Costs, Row, Steps, Width, band_size, max_cost, max_drift, width_count }

// No template is trusted to explain the last 1/32 of a stretch, so an almost perfect fit isn't
// worth much more than a good one.
const trusted_parts: F32 = 32.0

// This is added to each stretch's variance, as a share of the line's, so that faint ripples in a
// washed-out stretch explain nothing.
const least_variance: F32 = 0.01

// A value for each offset in the band.
type Lanes = [F32; band_size]

// Where a band begins. It leaves room for the widest stretch at its last offset.
pub type BandStart = Int where 0 <= it <= line_size - band_size - digit_points - max_drift

// The stretches of one width that begin at each offset in a band.
data Stretches {
  first: BandStart,
  width: Width,
  // What a squared dot product is multiplied by to give the parts that are explained.
  scales: Lanes,
}

// Works out every cost, with the blur that suits the guards best.
pub fn costs_of(line: Line) -> Costs {
  var costs = Costs {}
  var blur: Blur = 0, least = 2 * max_cost + 1
  for each in 0..blur_count {
    (start, stop) = guard_costs(line, each)
    total = Int(start.min() else max_cost) + (stop.min() else max_cost)
    if total < least {
      (blur, least, costs.start, costs.stop) = (each, total, start, stop)
    }
  }

  for at in 0..digit_count {
    fill_steps(line, layer_start(at), templates[blur], edit costs.digits[at])
  }

  costs
}

// A guard has no choice of digit, so each offset keeps only its cheapest width.
simd fn guard_costs(line: Line, blur: Blur) -> (Row, Row) {
  var start: Row = [max_cost; band_size], stop: Row = [max_cost; band_size]
  for width in 0..width_count {
    before = stretches_at(line, layer_start(0) - points_in(width), width)
    start_costs = compare(line, before, templates[blur][width].start)
    for k in 0..band_size { start[k] = min(start[k], start_costs[k]) }

    after = stretches_at(line, layer_start(digit_count), width)
    stop_costs = compare(line, after, templates[blur][width].stop)
    for k in 0..band_size { stop[k] = min(stop[k], stop_costs[k]) }
  }

  (start, stop)
}

// The same for a line that has only the guard that it begins with.
pub simd fn first_guard_costs(line: Line, set: TemplateSet) -> Row {
  var least: Row = [max_cost; band_size]
  for width in 0..width_count {
    before = stretches_at(line, layer_start(0) - points_in(width), width)
    costs = compare(line, before, set[width].start)
    for k in 0..band_size { least[k] = min(least[k], costs[k]) }
  }

  least
}

pub simd fn fill_steps(line: Line, first: BandStart, set: TemplateSet, edit steps: Steps) {
  for width in 0..width_count {
    stretches = stretches_at(line, first, width)
    for digit in 0..10 {
      steps[width][digit] = compare(line, stretches, set[width].digits[digit])
    }
  }
}

inline fn stretches_at(line: Line, first: BandStart, width: Width) -> Stretches {
  var sums: Lanes = [0.0; band_size], squares: Lanes = [0.0; band_size]
  for point in tap_points[width] {
    taps = line[first + point..][..band_size]
    for k in 0..band_size {
      sums[k] += taps[k]
      squares[k] = taps[k].mul_add(taps[k], squares[k])
    }
  }

  count = F32(tap_count)
  var scales: Lanes = [0.0; band_size]
  for k in 0..band_size {
    scales[k] =
      trusted_parts / (squares[k] - sums[k] * sums[k] * (1.0 / count) + least_variance * count)
  }

  Stretches { first, width, scales }
}

inline fn compare(line: Line, stretches: Stretches, template: Template) -> Row {
  var dots: Lanes = [0.0; band_size]
  for tap, point in tap_points[stretches.width] {
    taps = line[stretches.first + point..][..band_size]
    for k in 0..band_size { dots[k] = taps[k].mul_add(template[tap], dots[k]) }
  }

  // The further a width is from the label's average, the less likely it is.
  drift = F32(stretches.width - max_drift)
  penalty = 1.0 + 0.01 * drift * drift

  var row: Row = [0; band_size]
  for k in 0..band_size {
    // A stretch that's the template's negative isn't explained at all.
    dot = if dots[k] > 0.0 { dots[k] } else { 0.0 }
    row[k] = scaled_log(penalty * (1.0 + trusted_parts - dot * dot * stretches.scales[k]))
  }

  row
}

// Returns about 128 × log2(x), for an x from 1 up to 256. Twice such a number has an exponent
// whose low three bits are the logarithm's whole part, and the next seven bits are close to the
// rest.
inline fn scaled_log(x: F32) -> Cost { u16(((x + x).bits() >> 16) & 0x3ff) }
