// Measures how well a number's label accounts for a span of a trace, which tells it from other
// print.
//
// The trellis can't tell. It lets each digit have its own brightness and contrast, so some path
// fits lettering as well as the true one fits a noisy label. Here the whole label has one contrast,
// its quiet zones count, and neither noise nor glare is held against it.

import math

import ../label {
  digit_modules, guard_modules, label_modules, mark_distance, printed_modules, quiet_modules,
}
import ../number { Number, digit_count }
import ./line { Span, has_room, max_samples, points_per_module }
import ./templates { blur_count, blurs }
import ./trellis { Boundary, Ranking, band_size }

// A guard that costs this much more than the digits do leaves twice as much unexplained. A label's
// own guards usually fit better than its digits.
pub const hidden_guard_excess = 128

pub type GuardCount = Int where 0 <= it <= 2

// How many of the two guards fit about as well as the digits between them. A margin can't tell,
// since both numbers that it compares pay the same for a guard that isn't there.
pub fn guards_in_view(ranking: Ranking) -> GuardCount {
  costs = ranking.step_costs
  digits_cost = costs[1..=digit_count].sum(cost => Int(cost))
  limit = digits_cost / digit_count + hidden_guard_excess
  [costs[0], costs[digit_count + 1]].count(cost => cost < limit)
}

// The rest of each quiet zone is left out, since the print beside it may blur into it.
const quiet_size = 8

const size = label_modules + 2 * quiet_size

// A value for each module, from the start's quiet zone to the stop's.
pub type Modules = [F32; size]

// The label is cut into this many parts, each with its own brightness, so that shadows don't
// matter.
const part_count = 5

// Returns the share of the span's variation that's stray ink: darkness that neither the best
// number's bars nor noise would give. It's near 0 for a label, and may be a little below. Missing
// ink doesn't count, since a small glare would explain it.
pub fn stray_ink(samples: [u8], span: Span, ranking: Ranking, is_reversed: Bool) -> F32 {
  require has_room(span, samples.size)

  var levels = module_levels(samples, span, ranking, is_reversed)
  ends = end_shades(levels)
  (paper, contrast) = (ends.paper, ends.contrast())

  // A glare is brighter than the paper, and its soft edges go with it. If the paper is already
  // white, a glare looks like a gap in lettering, so only the inside of a wide one is left out.
  var weights: Modules = [1.0; size]
  leave_out_runs(levels, above: paper + 0.1 * contrast, run_size: 4, edge: 1, edit weights)
  leave_out_runs(levels, above: paper - 0.05 * contrast, run_size: 12, edge: -1, edit weights)

  // What's left of a glare counts as paper.
  for edit level in levels { level = min(level, paper) }
  center(edit levels, weights)

  fit = closest_fit(levels, weights, ranking.best)
  stray = math.sum_of_pairs(levels, fit, (level, fitted) => min(level - fitted, 0.0).powi(2))

  // Half of the noise is darker than it should be.
  noise = counted_noise * module_noise(samples[span.start..span.end]) * math.sum(weights)
  variation = math.dot(levels, levels) - noise

  // A span that's flat, apart from noise and rounding, is nothing like a label.
  if variation > 1.0 { (stray - noise / 2.0) / variation } else { 1.0 }
}

// Returns the number's label with the blur and contrast that bring it closest to the centered
// levels.
fn closest_fit(levels: Modules, weights: Modules, number: Number) -> Modules {
  var ink = [F32(0); printed_modules]
  for at, is_dark in label.fixed_modules_of(number) {
    ink[at] = if is_dark { 1.0 } else { 0.0 }
  }

  var fit: Modules = [0.0; size], most_explained: F32 = 0.0
  for spread in spreads {
    var expected = blurred(ink, spread)
    center(edit expected, weights)
    agreement = math.dot(levels, expected)
    if agreement <= 0.0 { continue }
    contrast = agreement / math.dot(expected, expected)
    if contrast * agreement > most_explained {
      most_explained = contrast * agreement
      for at in 0..size { fit[at] = contrast * expected[at] }
    }
  }

  fit
}

// Only this share of the noise is taken off. Some was cut away above the paper's level, and sharp
// edges add to the estimate.
const counted_noise: F32 = 0.68

// Estimates the variance that noise gives a module's level, from how far each sample is from the
// mean of its two neighbors.
simd fn module_noise(samples: [u8]) -> F32 {
  require samples.size <= max_samples

  var bends: u32 = 0
  for at in 2..samples.size {
    bends += (i32(samples[at - 2]) - 2 * i32(samples[at - 1]) + i32(samples[at])).abs()
  }

  // For Gaussian noise, a bend has 6 times a sample's variance, and its mean size squared is 2 / π
  // of that.
  mean_bend = F32(bends) / F32(samples.size - 2)
  sample_variance = mean_bend * mean_bend * F32(math.pi) / 12.0
  sample_variance * F32(label_modules) / F32(samples.size)
}

// Returns each module's mean brightness, at the place where the best path puts it.
pub fn module_levels(samples: [u8], span: Span, ranking: Ranking, is_reversed: Bool) -> Modules {
  require span.end <= samples.size

  module_size = F32(span.end - span.start) / F32(label_modules)
  var edges = [F32(0); size + 1]
  for at in 0..size + 1 {
    invariant edges.all(edge => edge.abs() <= 1e6)

    distance = drifted(at - quiet_size, ranking) * module_size
    edges[at] = if is_reversed { F32(span.end) - distance } else { F32(span.start) + distance }
  }

  var levels: Modules = [0.0; size]
  for at in 0..size {
    levels[at] = mean_between(samples, min(edges[at], edges[at + 1]), max(edges[at], edges[at + 1]))
  }

  levels
}

pub type DigitLevels = [F32; digit_modules]

pub fn digit_levels(levels: Modules, at: Size) -> DigitLevels {
  require at < digit_count

  var own: DigitLevels = [0.0; digit_modules]
  own.copy_from(levels[quiet_size + guard_modules + at * digit_modules..][..digit_modules])
  own
}

// The brightness of the ink and of the paper in one part of a trace.
pub data Shades { ink: F32 = 0.0, paper: F32 = 0.0 }

pub fn Shades.contrast(self) -> F32 { @paper - @ink }

// Returns 0 for ink, and 1 for paper.
pub fn Shades.lightness(self, level: F32) -> F32 { (level - @ink) / @contrast() }

// The middles of the quiet zones and of the wide bars are clear of any blur.
pub fn end_shades(levels: Modules) -> Shades {
  Shades {
    ink: mean_at_both_ends(levels, quiet_size + 1, 3),
    paper: mean_at_both_ends(levels, quiet_size - 6, 4),
  }
}

// Returns where a module begins, in average modules from the first bar. The drift changes evenly
// along each digit, and fades to nothing at the marks.
fn drifted(module: Int, ranking: Ranking) -> F32 {
  require -quiet_size <= module <= label_modules + quiet_size

  claim result.abs() <= 200.0

  from_first = module - guard_modules
  from_last = from_first - digit_count * digit_modules
  drift = if from_first < 0 {
    drift_at(ranking, 0) * max(0.0, 1.0 + F32(from_first) / mark_distance)
  } else if from_last >= 0 {
    drift_at(ranking, digit_count) * max(0.0, 1.0 - F32(from_last) / mark_distance)
  } else {
    layer = from_first / digit_modules
    along = F32(from_first % digit_modules) / F32(digit_modules)
    (1.0 - along) * drift_at(ranking, layer) + along * drift_at(ranking, layer + 1)
  }

  F32(module) + drift
}

fn drift_at(ranking: Ranking, layer: Boundary) -> F32 {
  F32(ranking.offsets[layer] - band_size / 2) / F32(points_per_module)
}

// Beyond its ends, a trace is taken to go on as it ended.
pub fn mean_between(samples: [u8], start: F32, end: F32) -> F32 {
  require samples.size > 0
  proved require start <= end

  first = start.to_int_clamped(0, samples.size - 1)
  last = end.to_int_clamped(0, samples.size - 1)
  whole = samples[first..last].sum(sample => Int(sample))
  area =
    F32(whole) - (start - F32(first)) * F32(samples[first]) + (end - F32(last)) * F32(samples[last])
  area / (end - start)
}

fn mean_at_both_ends(levels: Modules, skipped: Size, count: Size) -> F32 {
  require skipped + count <= size

  total = math.sum(levels[skipped..][..count]) + math.sum(levels[size - skipped - count..][..count])
  total / F32(2 * count)
}

// Gives no weight to runs of light modules between the quiet zones, and to `edge` more on each
// side.
fn leave_out_runs(levels: Modules, above: F32, run_size: Size, edge: Int, edit weights: Modules) {
  require -quiet_size <= edge <= quiet_size, run_size + 2 * edge >= 0

  var run = 0
  for at in quiet_size..size - quiet_size {
    run = if levels[at] > above { run + 1 } else { 0 }
    if run >= run_size { weights[at + 1 - run_size - edge..at + 1 + edge].fill(0.0) }
  }
}

// Brings each part's mean to 0, along with the modules that have no weight.
fn center(edit levels: Modules, weights: Modules) {
  for part in 0..part_count {
    (start, end) = (part * size / part_count, (part + 1) * size / part_count)
    count = math.sum(weights[start..end])
    if count == 0.0 {
      levels[start..end].fill(0.0)
      continue
    }

    mean = math.dot(levels[start..end], weights[start..end]) / count
    for at in start..end { levels[at] = (levels[at] - mean) * weights[at] }
  }
}

// Ink blurs into this many modules on each side, which the rest of each quiet zone has room for.
const reach = quiet_modules - quiet_size

// The share of a module's ink that's seen in each of the modules around it.
type Spread = [F32; 2 * reach + 1]

const spreads = all_spreads()

fn all_spreads() -> [Spread; blur_count] {
  var all = [[F32(0); 2 * reach + 1]; blur_count]
  for at, blur in blurs {
    // Taking a module's mean adds a variance of 1/12.
    scale = (2.0 * (blur * blur + 1.0 / 12.0)).sqrt()
    for k in 0..=2 * reach {
      distance = F64(k - reach)
      all[at][k] = F32((((distance + 0.5) / scale).erf() - ((distance - 0.5) / scale).erf()) / 2.0)
    }
  }

  all
}

// Returns the levels that the ink gives, with 0 for paper and -1 for the inside of a wide bar.
simd fn blurred(ink: [F32; printed_modules], spread: Spread) -> Modules {
  var levels: Modules = [0.0; size]
  for k, share in spread {
    for at in 0..size { levels[at] -= share * ink[at + k] }
  }

  levels
}
