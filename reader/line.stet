// Redraws a label at one size and contrast, whatever it had in the trace.

import math

import ../label { digit_modules, guard_modules, label_modules }
import ./trellis { Boundary, band_size, max_drift }

// The workspace is sized for this.
pub const max_samples = 8192

pub const points_per_module = 3

// The width of a digit that hasn't drifted.
pub const digit_points = digit_modules * points_per_module

// As much of each quiet zone as is needed for a guard to be compared at any offset and width.
const edge_points = band_size / 2 + max_drift - (guard_modules - digit_modules) * points_per_module

const label_points = label_modules * points_per_module

pub const line_size = label_points + 2 * edge_points + 1

// Brightness at evenly spaced points. A label's edges are as far from one end as from the other.
pub type Line = [F32; line_size]

// Where a label's first bar begins and its last bar ends, in samples.
pub data Span { start: Size, end: Size } where start < end <= max_samples

// The point at which a layer of the trellis has its offset 0.
pub fn layer_start(layer: Boundary) -> Int {
  edge_points + guard_modules * points_per_module + layer * digit_points - band_size / 2
}

// How many samples a line takes from beyond each end of its span, at most.
fn overhang(span: Span) -> Int {
  (span.end - span.start) * (edge_points + 1) / label_points + 1
}

pub fn has_room(span: Span, sample_count: Size) -> Bool {
  overhang(span) <= span.start and span.end + overhang(span) <= sample_count
}

// Each point is the mean of the trace between its two neighbors, so every sample counts, however
// many there are.
pub fn resample(samples: [u8], span: Span) -> Line {
  require has_room(span, samples.size)

  step = F64(span.end - span.start) / F64(label_points)
  first = F64(span.start) - F64(edge_points + 1) * step

  // The area under the trace up to each point, and up to one more at each end.
  var areas = [0.0; line_size + 2]
  var at = span.start - overhang(span), area = 0
  for point in 0..line_size + 2 {
    position = first + F64(point) * step

    // Rounding can't take it past the room that the span has.
    prove position <= F64(span.end + overhang(span))
    while F64(at + 1) < position {
      area += samples[at]
      at += 1
    }

    areas[point] = F64(area) + (position - F64(at)) * F64(samples[at])
  }

  var line = [F32(0); line_size]
  for point in 0..line_size {
    line[point] = F32((areas[point + 2] - areas[point]) / (2.0 * step))
  }

  normalize(edit line)
  line
}

// Rounding to whole levels of brightness gives even a flat trace this much variance.
const rounding_variance: F32 = 1.0 / 12.0

// Brings the mean to 0 and the variance to 1.
fn normalize(edit line: Line) {
  mean = math.sum(line) / F32(line_size)
  for edit point in line { point -= mean }
  scale = 1.0 / (math.dot(line, line) / F32(line_size) + rounding_variance).sqrt()
  for edit point in line { point *= scale }
}
