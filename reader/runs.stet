// Measures the run of whole digits that begins at one guard.
//
// With no second guard to give the label's size, the digits have to. A few are followed at the size
// that the guard suggests, the trace is redrawn at the size that they have, and so on.

import math

import ../label { End, digit_modules, ink_share, mark_distance }
import ../number { digit_count }
import ./fits { DigitCosts, cheapest_digit, lead_of, least_cost }
import ./following { Track, follow, hopeless_cost }
import ./line { Line, layer_start, line_size, points_per_module }
import ./locating { LoneGuard }
import ./recognizing { Shades, mean_between }
import ./templates { Blur, TemplateSet, blur_count, tap_count, tap_points, templates_from }
import ./trellis { Boundary, Cost, band_size }

// Where a label's digits begin, and how large a module is, in samples. Modules are counted from
// there, away from the guard, so `module` is negative if that's backward in the trace.
pub data Ruler { origin: F32, module: F32 }

pub fn Ruler.sample_at(self, modules: F32) -> F32 { @origin + modules * @module }

pub fn Ruler.modules_to(self, sample: F32) -> F32 { (sample - @origin) / @module }

// Returns none if the middle of that part is outside the trace.
pub fn Ruler.mean(self, samples: [u8], from: F32, to: F32) -> F32? {
  (a, b) = (@sample_at(from), @sample_at(to))
  if not (0.0 <= (a + b) / 2.0 < F32(samples.size)) { return none }
  if a < b { mean_between(samples, a, b) } else { mean_between(samples, b, a) }
}

const steps_per_look = 20

// The levels of the darkest and the brightest module between two places. If that's all beyond the
// trace, nothing is dark and nothing is bright.
pub fn Ruler.extremes(self, samples: [u8], from: F32, to: F32) -> (F32, F32) {
  var darkest: F32 = 255.0, brightest: F32 = 0.0
  for step in 0..=steps_per_look {
    start = from + (to - from - 1.0) * F32(step) / F32(steps_per_look)
    level = @mean(samples, start, start + 1.0) else continue
    (darkest, brightest) = (min(darkest, level), max(brightest, level))
  }

  (darkest, brightest)
}

// One digit of a run. Its ends are in modules along the ruler.
pub data RunDigit {
  costs: DigitCosts = [0; 10],
  from: F32 = 0.0,
  to: F32 = 0.0,
  shades: Shades = Shades {},
  // Whether it fits about as well as the digits before it.
  fits_well: Bool = false,
}

// The digits are in order from the guard, and those after `count` mean nothing.
pub data Run {
  end: End,
  ruler: Ruler,
  blur: Blur,
  guard_shades: Shades,
  guard_cost: Cost,
  // If not, other bars may have passed for the guard, and the digits may belong anywhere.
  is_guard_convincing: Bool = false,
  count: Boundary = 0,
  digits: [RunDigit; digit_count] = [RunDigit {}; digit_count],
}

// A piece has at least this many whole digits, so these are the ones that can be trusted to say how
// large and how blurred it is.
pub const least_digits = 4

// The blur that's assumed until the size is known.
const middling_blur: Blur = 1

// Returns none unless the guard has its quiet zone, and enough whole digits for a piece.
pub fn run_from(samples: [u8], guard: LoneGuard) -> Run? {
  claim if result is some(run) { run.count >= least_digits }

  var ruler = ruler_at(guard)
  shades = try guard_shades(samples, ruler)
  for limit in [2, least_digits] {
    line = line_along(samples, ruler, shades)
    track = follow(line, templates_from(guard.end, middling_blur), limit)
    if track.guard_cost >= hopeless_cost or track.count < limit / 2 { return none }
    ruler = ruler.fitted(boundary(track, 0), boundary(track, track.count), track.count)
  }

  blur = best_blur(line_along(samples, ruler, shades), guard.end)
  var run = run_along(samples, ruler, shades, guard.end, blur)
  for _ in 0..2 {
    if run.count < least_digits { return none }
    ruler = ruler.fitted(run.digits[0].from, run.digits[run.count - 1].to, run.count)
    run = run_along(samples, ruler, shades, guard.end, blur)
  }

  if run.count >= least_digits and run.has_guard_at(guard.middle) and run.has_real_digits() {
    Run { ..run, is_guard_convincing: run.has_convincing_guard() }
  } else {
    none
  }
}

// Whether the guard fits about as well as the digits, and has their size.
fn Run.has_guard_at(self, middle: F32) -> Bool {
  distance = @digits[0].from - @ruler.modules_to(middle)
  @guard_cost < @usual_cost() + guard_excess and (distance - mark_distance).abs() < 1.5
}

// The most that a guard may cost above the digits. This is stricter than for a whole label, since
// no second guard and no checksum confirm where the digits are.
const guard_excess = 60

pub fn Run.usual_cost(self) -> Int {
  @digits[..least_digits].sum(digit => least_cost(digit.costs)) / least_digits
}

// Some blurred digit fits almost any print. But others then fit it nearly as well, and it seldom
// has the guard's ink.
fn Run.has_real_digits(self) -> Bool {
  first = @digits[..least_digits]
  usual_lead = first.sum(digit => lead_of(digit.costs)) / least_digits
  ink = math.sum_of(first, digit => digit.shades.ink) / F32(least_digits)
  allowance = if @has_steady_light() { 100 } else { 0 }
  usual_lead + allowance > @usual_cost()
    and @guard_shades.lightness(ink).abs() < ink_tolerance
    and first[0].shades.contrast() < 1.75 * @guard_shades.contrast()
}

// The most that a shadow changes the light from one digit to the next, as a share of the contrast.
const shadow_step: F32 = 0.2

// Looks at the gray that's halfway from ink to paper, from the guard through the first digits. It
// jumps if the quiet zone is really cardboard, or narrow bars that have blurred together.
fn Run.has_steady_light(self) -> Bool {
  var earlier: F32 = 0.5
  for digit in @digits[..least_digits] {
    gray = @guard_shades.lightness((digit.shades.ink + digit.shades.paper) / 2.0)
    if (gray - earlier).abs() > shadow_step { return false }
    earlier = gray
  }

  true
}

// A real guard seldom costs this much, even under a blur of a whole module. Nor does it, or the
// digit beside it, cost this much more than the digits usually do.
const doubtful_guard_cost = 220
const doubtful_guard_excess = 28
const doubtful_digit_excess = 90

// A few real guards fail this, so it limits what a piece can vouch for, and doesn't refuse it.
fn Run.has_convincing_guard(self) -> Bool {
  @guard_cost < min(doubtful_guard_cost, @usual_cost() + doubtful_guard_excess)
    and least_cost(@digits[0].costs) < @usual_cost() + doubtful_digit_excess
    and is_like(@digits[0].shades, @guard_shades)
    and @has_steady_light()
}

// Whether no glare could have made this guard from the other one. A stop guard that passes for a
// start guard is a module too long or too short. Blur and a wrinkle can hide that, so this also
// asks for a sharp run.
pub fn Run.is_end_certain(self, samples: [u8]) -> Bool {
  // If the wide bar is in its place, these two are centered on its edges, and are equally bright.
  from = @digits[0].from
  outer = @ruler.mean(samples, from - 14.5, from - 11.5) else return false
  inner = @ruler.mean(samples, from - 9.5, from - 6.5) else return false
  modules_out = 1.5 * (inner - outer).abs() / @guard_shades.contrast()
  @is_guard_convincing and @blur == 0 and modules_out < 0.3
}

// A run of any length, at the size that the guard suggests. Returns none if the guard lacks its
// quiet zone or any of its bars.
pub fn rough_run_from(samples: [u8], guard: LoneGuard, blur: Blur) -> Run? {
  ruler = ruler_at(guard)
  run_along(samples, ruler, try guard_shades(samples, ruler), guard.end, blur)
}

fn ruler_at(guard: LoneGuard) -> Ruler {
  Ruler { origin: guard.middle + mark_distance * guard.module, module: guard.module }
}

// Returns the ruler on which these digits begin at 0, and have their even width.
fn Ruler.fitted(self, from: F32, to: F32, count: Boundary) -> Ruler {
  Ruler { origin: @sample_at(from), module: @module * (to - from) / F32(count * digit_modules) }
}

// Where a track has a boundary, in modules along its ruler.
fn boundary(track: Track, at: Boundary) -> F32 {
  F32(at * digit_modules) + F32(track.offsets[at] - band_size / 2) / F32(points_per_module)
}

// The insides of a guard's parts, in modules from the digits, with the least and the most lightness
// that each may have. The first three are its quiet zone, which has to be the paper of its space.
const guard_parts: [(F32, F32, F32, F32); 7] = [
  (-18.5, -17.2, 0.7, 1.3),
  (-17.2, -15.8, 0.7, 1.3),
  (-15.8, -14.5, 0.7, 1.3),
  (-12.0, -10.5, -0.25, 0.25),
  (-10.5, -9.0, -0.25, 0.25),
  (-7.2, -5.8, 0.5, 1.4),
  (-4.7, -3.3, -0.4, 0.65),
]

// Returns those of the quiet zone and the wide bar, or none if the guard isn't all ink and paper.
fn guard_shades(samples: [u8], ruler: Ruler) -> Shades? {
  ink = try ruler.mean(samples, -12.0, -9.0)
  shades = Shades { ink, paper: try ruler.mean(samples, -18.5, -14.5) }
  if shades.paper <= ink { return none }
  for (from, to, least, most) in guard_parts {
    if not (least <= shades.lightness(try ruler.mean(samples, from, to)) <= most) { return none }
  }

  shades
}

// A sharp label's line has about this much between ink and paper, once its variance is 1.
const line_contrast: F32 = 2.1

// The guard sets the contrast, so that darker print beyond the digits doesn't make them faint.
// Beyond the trace, the line is halfway between ink and paper.
fn line_along(samples: [u8], ruler: Ruler, shades: Shades) -> Line {
  step = 1.0 / F32(points_per_module)
  var line: Line = [0.0; line_size]
  for point in 0..line_size {
    middle = F32(point - layer_start(0) - band_size / 2) * step
    level = ruler.mean(samples, middle - step, middle + step) else continue
    line[point] = line_contrast * (shades.lightness(level) - 0.5)
  }

  line
}

// The blur that suits the guard and the first digits best.
fn best_blur(line: Line, end: End) -> Blur {
  var best: Blur = 0, lowest = Int.max_value()
  for blur in 0..blur_count {
    track = follow(line, templates_from(end, blur), least_digits)
    total = track.guard_cost
      + track.digits[..track.count].sum(costs => least_cost(costs))
      + (least_digits - track.count) * hopeless_cost
    if total < lowest { (best, lowest) = (blur, total) }
  }

  best
}

// A guard usually costs this much less than its digits do.
const guard_advantage = 64

// A digit that costs this much more than the average of those before it ends a run. The last one
// has to do better, since part of a digit may fit fairly well.
const run_ending_excess = 224
const cut_excess = 136

fn run_along(samples: [u8], ruler: Ruler, shades: Shades, end: End, blur: Blur) -> Run {
  line = line_along(samples, ruler, shades)
  set = templates_from(end, blur)
  track = follow(line, set, digit_count)
  var run = Run { end, ruler, blur, guard_shades: shades, guard_cost: track.guard_cost }
  var total = Int(track.guard_cost) + guard_advantage
  for at, costs in track.digits[..track.count] {
    excess = least_cost(costs) - total / (at + 1)
    own = digit_shades(line, track, at, set, shades)
    if excess >= run_ending_excess or (at > 0 and not is_like(own, run.digits[at - 1].shades)) {
      break
    }

    fits_well = excess < cut_excess
    (from, to) = (boundary(track, at), boundary(track, at + 1))
    run.digits[at] = RunDigit { costs, from, to, shades: own, fits_well }
    if fits_well { run.count = at + 1 }
    total += least_cost(costs)
  }

  run
}

// How far the ink may seem to change, as a share of the contrast.
const ink_tolerance: F32 = 0.3

// A shadow changes them only slowly. Bold print can have the shape of a blurred digit, but it has
// far more contrast.
fn is_like(shades: Shades, earlier: Shades) -> Bool {
  0.6 < shades.contrast() / earlier.contrast() < 1.5
    and earlier.lightness(shades.ink).abs() < ink_tolerance
}

// The ink and paper that would give the cheapest digit the look that it has.
fn digit_shades(line: Line, track: Track, at: Size, set: TemplateSet, of_guard: Shades) -> Shades {
  require at < digit_count

  digit = cheapest_digit(track.digits[at])
  width = track.widths[at]
  var mean: F32 = 0.0, dot: F32 = 0.0
  for tap, point in tap_points[width] {
    lightness = line[layer_start(at) + track.offsets[at] + point] / line_contrast + 0.5
    level = of_guard.ink + lightness * of_guard.contrast()
    mean += level / F32(tap_count)
    dot += level * set[width].digits[digit][tap]
  }

  contrast = dot / set[width].lengths[digit]
  paper = mean + ink_share(digit) * contrast
  Shades { ink: paper - contrast, paper }
}
