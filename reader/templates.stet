// What each digit and guard looks like through a blurry scanner, at each width. They're all worked
// out when the package is built.

import math

import ../label { End, digit_modules, digit_patterns, guard_modules, start_guard, stop_guard }
import ./line { digit_points }
import ./trellis { Width, max_drift, width_count }

// A stretch of a line is compared at this many of its points, whatever its width.
pub const tap_count = 15

// The standard deviations of the blurs that have templates, in modules.
pub const blurs = [0.35, 0.6, 0.85, 1.1]

pub const blur_count = 4

pub type Blur = Int where 0 <= it < blur_count

// The brightness at each tap, with a mean of 0 and a length of 1.
pub type Template = [F32; tap_count]

// A guard's template covers the ten modules that are next to the digits.
pub data Templates {
  digits: [Template; 10] = [[0.0; tap_count]; 10],
  // What each digit's length was before it was scaled to 1, if paper is 1 and ink is 0.
  lengths: [F32; 10] = [0.0; 10],
  start: Template = [0.0; tap_count],
  stop: Template = [0.0; tap_count],
}

// One blur's templates, at each width.
pub type TemplateSet = [Templates; width_count]

pub const templates = all_templates(is_backward: false)

// For a line that runs from the stop guard, which here is `start`.
const backward_templates = all_templates(is_backward: true)

// The templates for a line that begins with the guard of this end.
pub fn templates_from(end: End, blur: Blur) -> read TemplateSet {
  if end is :start { templates[blur] } else { backward_templates[blur] }
}

// Where each width's taps are, in points from the start of its stretch.
pub const tap_points = all_tap_points()

pub fn points_in(width: Width) -> Int { digit_points - max_drift + width }

// Each tap is the point that's nearest to the middle of its share of the stretch.
fn all_tap_points() -> [[u8; tap_count]; width_count] {
  var points = [[u8(0); tap_count]; width_count]
  for width in 0..width_count {
    for tap in 0..tap_count {
      points[width][tap] = u8(((2 * tap + 1) * points_in(width) + tap_count) / (2 * tap_count))
    }
  }

  points
}

fn all_templates(is_backward: Bool) -> [TemplateSet; blur_count] {
  // A neighbor could be any digit, so it's drawn as the average of the ten.
  neighbor = List.filled_by(
    digit_modules,
    at => F64(digit_patterns.count(pattern => pattern[at] == '#')) / 10.0,
  )

  var start = ink_of(start_guard) + neighbor
  var stop = neighbor + ink_of(stop_guard)
  var digits = digit_patterns.map(pattern => copy neighbor + ink_of(pattern) + copy neighbor)
  if is_backward {
    (start, stop) = (stop.reversed(), start.reversed())
    for edit ink in digits { ink.reverse() }
  }

  var all = [[Templates {}; width_count]; blur_count]
  for at, blur in blurs {
    for width in 0..width_count {
      edit each = all[at][width]
      each.start = blurred(start, guard_modules - digit_modules, blur, width).0
      each.stop = blurred(stop, digit_modules, blur, width).0
      for digit, ink in digits {
        (each.digits[digit], each.lengths[digit]) = blurred(ink, digit_modules, blur, width)
      }
    }
  }

  all
}

fn ink_of(pattern: Str) -> List<F64> {
  pattern.bytes.map(module => if module == '#' { 1.0 } else { 0.0 })
}

// Returns the template of the ten modules from `first` on, and its length before it was scaled. The
// others' ink blurs into them.
fn blurred(ink: [F64], first: Int, blur: F64, width: Width) -> (Template, F32) {
  scale = blur * 2.0.sqrt()
  var levels = [0.0; tap_count]
  for tap, point in tap_points[width] {
    position = F64(first) + F64(Int(point) * digit_modules) / F64(points_in(width))
    for module, amount in ink {
      distance = position - F64(module)
      levels[tap] -= amount * ((distance / scale).erf() - ((distance - 1.0) / scale).erf())
    }
  }

  mean = math.sum(levels) / F64(tap_count)
  for edit level in levels { level -= mean }
  length = math.dot(levels, levels).sqrt()
  var template: Template = [0.0; tap_count]
  for tap, level in levels { template[tap] = F32(level / length) }

  // The differences of erf go up to 2.
  (template, F32(length / 2.0))
}
